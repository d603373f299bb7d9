const ann = PersonId(0)
const bob = PersonId(1)
const cat = PersonId(2)
const dan = PersonId(3)
const from_ann = Heading { sender: ann, to: [bob, cat], cc: [ann, dan] }

expect for_reply(from_ann, bob, false) == Heading { sender: bob, to: [ann] }
expect for_reply(from_ann, bob, true) == Heading { sender: bob, to: [ann], cc: [cat, dan] }

test "naming someone who is already filled in moves them" {
  expect with_named(for_reply(from_ann, bob, true), Named { to: [dan], bcc: [ann] })
    == Heading { sender: bob, to: [dan], cc: [cat] }
}

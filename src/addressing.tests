import ./post { ListId }

const ann = PersonId(0)
const bob = PersonId(1)
const cat = PersonId(2)
const dan = PersonId(3)
const dev = Recipient.list(ListId(0))

const from_ann = Heading {
  sender: ann,
  to: [:person(bob), :person(cat)],
  cc: [:person(ann), :person(dan)],
}

expect for_reply(from_ann, bob, false) == Heading { sender: bob, to: [:person(ann)] }

expect for_reply(from_ann, bob, true)
  == Heading { sender: bob, to: [:person(ann)], cc: [:person(cat), :person(dan)] }

expect for_reply(Heading { sender: ann, to: [dev] }, bob, true)
  == Heading { sender: bob, to: [:person(ann)], cc: [dev] }

test "naming someone who is already filled in moves them" {
  expect with_named(for_reply(from_ann, bob, true), Named { to: [:person(dan)], bcc: [ann] })
    == Heading { sender: bob, to: [:person(dan)], cc: [:person(cat)] }
}

test "Reply-To takes the sender's place" {
  to_list = Heading { sender: ann, to: [dev, :person(bob)], cc: [:person(cat)] }
  expect for_reply(to_list, bob, false, dev) == Heading { sender: bob, to: [dev] }
  expect for_reply(to_list, bob, true, dev)
    == Heading { sender: bob, to: [dev], cc: [:person(cat)] }
  expect for_reply(from_ann, bob, true, dev).cc.has(:person(ann))
}

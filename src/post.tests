const ann = PersonId(0)
const bob = PersonId(1)
const cat = PersonId(2)
const dan = PersonId(3)
const first = MessageId(0)

// Ann has written to Bob, with a blind copy to Cat.
fn after_one_message() -> Post {
  var post = Post.new()
  _ = post.send(Heading { sender: ann, to: [:person(bob)] }, [cat]) catch _ {
    panic("it can be sent")
  }

  post
}

fn Post.answer(
  edit self,
  sender: PersonId,
  relation: Relation,
  route: Route = :direct,
) -> MessageId {
  @send(Heading { sender, to: [:person(dan)] }, [], Link { relation, parent: first, route })
}

test "only the sender's copy lists the blind copies" {
  post = after_one_message()
  expect post.holdings(ann, :sent) == [Holding { message: first, bcc: [cat] }]
  expect post.holdings(each(bob, cat), :inbox) == [Holding { message: first, bcc: [] }]
  expect post.holdings(each(ann, dan), :inbox).is_empty()
  expect post.holdings(each(bob, cat, dan), :sent).is_empty()
}

test "a message to oneself is in both folders, until it's deleted" {
  var post = Post.new()
  _ = post.send(Heading { sender: ann, to: [:person(ann)] }, [cat])
  expect post.holdings(ann, :inbox) == [Holding { message: first, bcc: [] }]
  expect post.holdings(ann, :sent) == [Holding { message: first, bcc: [cat] }]

  post.delete(ann, first)
  expect post.holdings(ann, each(Folder.all)).is_empty()
  expect post.holdings(cat, :inbox).size == 1
}

test "recipients reply, the sender follows up, and all of them forward" {
  var post = after_one_message()
  expect post.answer(each(ann, dan), :reply) fails :not_received
  expect post.answer(bob, :follow_up) fails :not_the_sender
  expect post.answer(dan, :forward) fails :never_had
  expect post.answer(each(bob, cat), :reply) == MessageId(1)
  expect post.answer(ann, :follow_up) == MessageId(2)
  expect post.answer(each(ann, bob, cat), :forward) == MessageId(3)
}

test "a deleted message can't be used again" {
  var post = after_one_message()
  post.delete(bob, first)
  expect post.answer(bob, each(Relation.reply, Relation.forward)) fails :deleted
  expect post.delete(bob, first) fails :deleted
  expect post.delete(dan, first) fails :never_had
}

test "a message needs a recipient, and a blind one can't also be shown" {
  var post = Post.new()
  expect post.send(Heading { sender: ann }, []) fails :no_recipients
  expect post.send(Heading { sender: ann, cc: [:person(bob)] }, [bob]) fails :blind_copy_shown
}

const dev = ListId(0)
const ops = ListId(1)

// Ann and Bob are in dev, and Bob and Cat in ops. Ann has written to both, and to Bob.
fn after_list_message() -> Post {
  var post = Post.new()
  for (person, list) in [(ann, dev), (bob, dev), (bob, ops), (cat, ops)] {
    _ = post.set_member(person, list, true)
  }

  heading = Heading { sender: ann, to: [:list(ops)], cc: [:list(dev), :person(bob)] }
  _ = post.send(heading, []) catch _ { panic("it can be sent") }
  post
}

fn Post.routes(self, owner: PersonId, folder: Folder) -> List<Route> {
  @holdings(owner, folder).flat_map(held => held.routes)
}

test "someone who's reached in several ways gets a copy for each, and deletes them all" {
  var post = after_list_message()
  expect post.routes(bob, :inbox) == [:direct, :via(ops), :via(dev)]
  expect post.routes(ann, :inbox) == [:via(dev)] and post.routes(ann, :sent) == [:direct]

  post.delete(bob, first)
  expect post.routes(bob, :inbox).is_empty() and post.routes(cat, :inbox) == [:via(ops)]
}

test "joining and leaving leave earlier mail alone" {
  var post = after_list_message()
  expect post.set_member(cat, ops, false) and post.set_member(dan, ops, true)
  expect post.routes(cat, :inbox) == [:via(ops)] and post.routes(dan, :inbox).is_empty()
  expect post.answer(dan, :reply) fails :not_received

  _ = post.send(Heading { sender: ann, to: [:list(ops)] }, [])
  expect [cat, dan].map(person => post.holds(person, MessageId(1))) == [false, true]
}

test "an answer is made from a copy that its sender holds" {
  var post = after_list_message()
  expect [ann, bob, cat, dan].map(person => post.first_route(person, first))
    == [:via(dev), :direct, :via(ops), none]

  relation = each(Relation.reply, Relation.forward)
  expect post.answer(cat, relation, each(Route.direct, Route.via(dev))) fails :no_such_copy
  expect post.answer(ann, :reply, :direct) fails :no_such_copy
  expect post.answer(ann, :follow_up, :via(dev)) fails :no_such_copy
  expect post.answer(cat, relation, :via(ops)) == MessageId(1)
  expect post.answer(ann, relation, :via(dev)) == MessageId(2)
}

// The sample messages here are also used by the tests of the modules that work on a message.
const ann = Person { handle: "ann", name: "Ann Lee", address: "ann@lee.example", zone: 60 }
pub const bob = Person { handle: "bob", name: "Bob", address: "bob@example.com" }

pub fn lunch() -> Message {
  Message {
    unique_id: "1@lee.example",
    sent_at: Moment.epoch(),
    sender: ann,
    to: [bob],
    cc: [],
    subject: "Lunch",
    lines: ["Noon?"],
  }
}

pub const dev = MailingList {
  contact: Person { handle: "dev", name: "Developers", address: "dev@lists.example" },
}

pub const via_dev = Route.via(ListId(0))

pub fn lunch_for(settings: MailingList) -> Message {
  var sent = Message {
    ..lunch(),
    to: [settings.contact],
    list_copies: [ListCopy { list: ListId(0), settings }],
  }

  sent.add_list_ids()
  sent
}

pub const busy_dev = MailingList {
  ..dev,
  tag: "[dev]",
  footer: "Sent through dev",
  reply_to: :list,
  message_id: :replace,
}

test "the copies' file names differ, and sort in the order of delivery" {
  list_copies = List.filled_by(12, at => ListCopy { list: ListId(20 - at), settings: dev })
  sent = Message { ..lunch(), list_copies }
  routes = [Route.direct] + list_copies.map(relayed => Route.via(relayed.list))
  flags = each("", ":2,")
  names = routes.map(route => sent.file_name(route) + flags)
  expect names.is_sorted() and Set.of(names).size == 13
}

test "an id has the time, a hash of the contents and the sender's domain" {
  id = new_id(lunch(), "", [])
  expect id.starts_with("19700101000000.") and id.ends_with("@lee.example")
  expect id != new_id(Message { ..lunch(), subject: "Dinner" }, "", [])
  expect id != new_id(lunch(), "0@lee.example", [])
}

test "the same words sent a second later have another id" (seconds: i32) {
  sent_at = Moment.from_seconds(seconds)
  expect new_id(Message { ..lunch(), sent_at }, "", [])
    != new_id(Message { ..lunch(), sent_at: sent_at + 1s }, "", [])
}

test "a message has another id if its list would send another copy" {
  other = each(
    MailingList { ..dev, tag: "x" },
    MailingList { ..dev, footer: "x" },
    MailingList { ..dev, reply_to: :list },
    MailingList { ..dev, message_id: :replace },
  )

  expect new_id(lunch_for(other), "", []) != new_id(lunch_for(dev), "", [])
}

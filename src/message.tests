// The sample messages here are also used by the tests of the modules that work on a message.
const ann = Person { handle: "ann", name: "Ann Lee", address: "ann@lee.example", zone: 60 }
pub const bob = Person { handle: "bob", name: "Bob", address: "bob@example.com" }

pub fn lunch() -> Message {
  Message {
    unique_id: "1@lee.example",
    sent_at: Moment.epoch(),
    sender: ann,
    to: [bob],
    cc: [],
    subject: "Lunch",
    lines: ["Noon?"],
  }
}

pub const dev = MailingList {
  contact: Person { handle: "dev", name: "Developers", address: "dev@lists.example" },
}

pub const via_dev = Route.via(ListId(0))

// If the list replaces ids, its copy has the id 1@lists.example.
pub fn lunch_for(settings: MailingList) -> Message {
  own_id: Text? = if settings.message_id is :replace { "1@lists.example" } else { none }
  Message {
    ..lunch(),
    to: [settings.contact],
    list_copies: [ListCopy { list: ListId(0), settings, own_id }],
  }
}

pub const busy_dev = MailingList {
  ..dev,
  tag: "[dev]",
  footer: "Sent through dev",
  reply_to: :list,
  message_id: :replace,
}

test "the copies' file names differ, and sort in the order of delivery" {
  list_copies = List.filled_by(12, at => ListCopy { list: ListId(20 - at), settings: dev })
  sent = Message { ..lunch(), list_copies }
  routes = [Route.direct] + list_copies.map(relayed => Route.via(relayed.list))
  flags = each("", ":2,")
  names = routes.map(route => sent.file_name(route) + flags)
  expect names.is_sorted() and Set.of(names).size == 13
}

// Does what a person's mail program does when they press Send.
import ./filler
import ./habits { Habits }
import ./message { ListCopy, Message }
import ./post { Link, ListId }
import ./quoting
import ./reply_headers
import ./script { MailingList, Person }
import ./subjects

// What the sender filled in, apart from blind copies, which play no part in composing.
pub data Window {
  sent_at: Moment,
  sender: Person,
  to: List<Person>,
  cc: List<Person>,
  lists: List<(ListId, MailingList)>,  // Those of `to` and `cc` that are lists, in order.
  subject: Text?,
  text: List<Text>,
  link: Link?,
}

// `earlier` is every message so far, indexed by MessageId.
pub fn compose(window: Window, program: Habits, earlier: [Message]) -> Message {
  // No mail program changes who a message is from or to, or when it was sent.
  claim result.sender == window.sender and result.to == window.to and result.cc == window.cc
  claim result.sent_at == window.sent_at

  claim result.has_right_ids(program.message_id is :fixed)

  typed = if window.text.is_empty() {
    filler.text(window.sent_at, window.sender, window.to, window.link?.relation)
  } else {
    window.text
  }

  var composed = Message {
    unique_id: "",
    fixed_id: if program.message_id is :fixed { message.fixed_id(window.sender) } else { none },
    sent_at: window.sent_at,
    sender: window.sender,
    to: window.to,
    cc: window.cc,
    subject: "",
    mailer: program.mailer,
    lines: quoting.signed(typed, program),
  }

  var parent_id = ""
  if window.link is some(link) {
    parent = earlier[Int(link.parent)]
    parent_id = parent.id_of(link.route)
    build_on(edit composed, parent, link, program)
  }

  composed.subject = subjects.shortened(window.subject else composed.subject, program)
  composed.list_copies = window.lists.map(((list, settings)) => ListCopy { list, settings })
  composed.unique_id = message.new_id(composed, parent_id, earlier)
  composed.add_list_ids()
  composed
}

// Adds what a program takes from the message that's being answered or forwarded.
fn build_on(edit composed: Message, parent: Message, link: Link, program: Habits) {
  composed.subject = subjects.derived(parent.subject_of(link.route), link.relation, program)
  composed.reply_headers = reply_headers.derived(link, parent.reply_headers, program)
  if link.relation is not :forward {
    composed.lines = quoting.reply(composed.lines, parent, link.route, program)
    return
  }

  match program.forwarding {
    :attached => composed.attachment = link.source()
    :inline => {
      composed.lines = quoting.inline_forward(composed.lines, parent, link.route, program)
      composed.attachment = parent.attachment
    }
  }
}

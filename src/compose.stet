// Does what a person's mail program does when they press Send.
import ./filler
import ./habits { Habits }
import ./ids
import ./message { ListCopy, Message }
import ./post { CopyId, Link, ListId }
import ./quoting
import ./reply_headers { ReplyHeaders }
import ./script { MailingList, Person }
import ./subjects

// What the sender filled in, apart from blind copies, which play no part in composing.
pub data Window {
  sent_at: Moment,
  sender: Person,
  to: List<Person>,
  cc: List<Person>,
  lists: List<(ListId, MailingList)>,  // Those of `to` and `cc` that are lists, in order.
  subject: Text?,
  text: List<Text>,
  link: Link?,
}

// `earlier` is every message so far, indexed by MessageId.
pub fn compose(window: Window, program: Habits, earlier: [Message]) -> Message {
  // No mail program changes who a message is from or to, or when it was sent.
  claim result.sender == window.sender and result.to == window.to and result.cc == window.cc
  claim result.sent_at == window.sent_at

  claim ids.has_right_ids(result, program.message_id is :fixed)

  typed = if window.text.is_empty() {
    filler.text(window.sent_at, window.sender, window.to, window.link?.relation)
  } else {
    window.text
  }

  signed = quoting.signed(typed, program)
  contents = if window.link is some(link) {
    built_on(earlier[Int(link.parent)], link, signed, program)
  } else {
    Contents { lines: signed }
  }

  composed = Message {
    unique_id: ids.not_made_yet,
    sent_at: window.sent_at,
    sender: window.sender,
    to: window.to,
    cc: window.cc,
    subject: subjects.shortened(window.subject else contents.subject, program),
    reply_headers: contents.reply_headers,
    mailer: program.mailer,
    lines: contents.lines,
    attachment: contents.attachment,
    list_copies: window.lists.map(((list, settings)) => ListCopy { list, settings }),
  }

  ids.with_ids(composed, program.message_id is :fixed, contents.parent_id, earlier)
}

// The parts of a message that depend on the one that it answers or forwards. The defaults are for a
// message that begins a conversation.
data Contents {
  parent_id: Text = "",
  subject: Text = "",  // A typed subject takes its place.
  reply_headers: ReplyHeaders = ReplyHeaders {},
  lines: List<Text>,
  attachment: CopyId? = none,
}

fn built_on(parent: Message, link: Link, typed: [Text], program: Habits) -> Contents {
  (lines, attachment): (List<Text>, CopyId?) = if link.relation is not :forward {
    (quoting.reply(typed, parent, link.route, program), none)
  } else {
    match program.forwarding {
      :attached => (typed, link.source())
      :inline => (quoting.inline_forward(typed, parent, link.route, program), parent.attachment)
    }
  }

  Contents {
    parent_id: parent.id_of(link.route),
    subject: subjects.derived(parent.subject_of(link.route), link.relation, program),
    reply_headers: reply_headers.derived(link, parent.reply_headers, program),
    lines,
    attachment,
  }
}

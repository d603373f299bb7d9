// Does what a person's mail program does when they press Send.
import ./message { Message }
import ./post { Link }
import ./script { Person }

// What the sender filled in, apart from blind copies, which play no part in composing.
pub data Window {
  sent_at: Moment,
  sender: Person,
  to: List<Person>,
  cc: List<Person>,
  subject: Text?,
  text: List<Text>,
  link: Link?,
}

// `earlier` is every message so far, indexed by MessageId.
pub fn compose(window: Window, earlier: [Message]) -> Message {
  parent = window.link.map(link => earlier[Int(link.parent)])
  subject = window.subject else parent?.subject else ""
  Message {
    id: message.new_id(window.sent_at, window.sender, [parent?.id else "", subject] + window.text),
    sent_at: window.sent_at,
    sender: window.sender,
    to: window.to,
    cc: window.cc,
    subject,
    lines: window.text,
  }
}

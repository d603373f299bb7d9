// Does what a person's mail program does when they press Send.
import ./habits { Habits }
import ./message { Message }
import ./post { Link }
import ./script { Person }
import ./subjects

// What the sender filled in, apart from blind copies, which play no part in composing.
pub data Window {
  sent_at: Moment,
  sender: Person,
  to: List<Person>,
  cc: List<Person>,
  subject: Text?,
  text: List<Text>,
  link: Link?,
}

// `earlier` is every message so far, indexed by MessageId.
pub fn compose(window: Window, program: Habits, earlier: [Message]) -> Message {
  parent = window.link.map(link => earlier[Int(link.parent)])
  subject = subjects.shortened(
    window.subject else filled_in_subject(window.link, program, earlier),
    program,
  )
  Message {
    id: message.new_id(window.sent_at, window.sender, [parent?.id else "", subject] + window.text),
    sent_at: window.sent_at,
    sender: window.sender,
    to: window.to,
    cc: window.cc,
    subject,
    lines: window.text,
  }
}

fn filled_in_subject(link: Link?, program: Habits, earlier: [Message]) -> Text {
  known = link else return ""
  subjects.derived(earlier[Int(known.parent)].subject, known.relation, program)
}

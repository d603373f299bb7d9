// A composed message, and how the copies of it differ.
import ./post { CopyId, ListId, Route }
import ./reply_headers { ReplyHeaders }
import ./script { MailingList, Person }
import ./subjects

// A message as its sender wrote it, which is what a direct copy has. It has no place for blind
// copies or a list's members, so quoting it can't reveal one.
pub data Message {
  unique_id: Text,         // An id that's made for this message alone, without angle brackets.
  fixed_id: Text? = none,  // The Message-ID that's shown in its place, if the program reuses one.
  sent_at: Moment,
  sender: Person,
  to: List<Person>,
  cc: List<Person>,
  subject: Text,
  reply_headers: ReplyHeaders = ReplyHeaders {},
  mailer: Text = "",
  lines: List<Text>,
  attachment: CopyId? = none,
  list_copies: List<ListCopy> = [],  // In the order of To and Cc.
}

// What one list makes of a message. Every member gets the same.
pub data ListCopy { list: ListId, settings: MailingList, own_id: Text? = none }

// Where a route's copy is in `list_copies`, or none for the direct copy.
fn Message.position_of(self, route: Route) -> Int? {
  :via(list) = route else return none
  @list_copies.find_where(relayed => relayed.list == list)
    else panic("a copy comes only from a list that the message went to")
}

pub fn Message.list_copy(self, route: Route) -> read ListCopy? {
  @list_copies[try @position_of(route)]
}

// The Message-ID that one copy shows.
pub fn Message.id_of(self, route: Route) -> Str {
  if @list_copy(route) is some(relayed) and relayed.own_id is some(own) { return own }
  if @fixed_id is some(fixed) { fixed } else { @unique_id }
}

pub fn Message.subject_of(self, route: Route) -> Text {
  relayed = @list_copy(route) else return @subject
  subjects.tagged(@subject, relayed.settings.tag)
}

// The lines that end one copy's text, below the sender's.
pub fn Message.footer_of(self, route: Route) -> List<Text> {
  relayed = @list_copy(route) else return []
  if relayed.settings.footer.is_empty() { [] } else { ["", relayed.settings.footer] }
}

// The unique id without its domain. These names sort by time.
pub fn Message.unique_name(self) -> Str { @unique_id.cut('@').0 }

// A name for one copy's file. A message's copies may share an id, so those from lists are numbered.
// These names sort in the order of delivery.
pub fn Message.file_name(self, route: Route) -> Text {
  at = @position_of(route) else return @unique_name()
  digits = "{@list_copies.size}".size
  "{@unique_name()}_{(at + 1).zero_pad(digits)}"
}

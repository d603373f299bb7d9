// A composed message, and how the copies of it differ.
import codec
import sha256
import time
import ./mail_text
import ./post { CopyId, ListId, Route }
import ./reply_headers { ReplyHeaders }
import ./script { MailingList, Person }
import ./subjects

// A message as its sender wrote it, which is what a direct copy has. It has no place for blind
// copies or a list's members, so quoting it can't reveal one.
pub data Message {
  unique_id: Text,         // An id that's made for this message alone, without angle brackets.
  fixed_id: Text? = none,  // The Message-ID that's shown in its place, if the program reuses one.
  sent_at: Moment,
  sender: Person,
  to: List<Person>,
  cc: List<Person>,
  subject: Text,
  reply_headers: ReplyHeaders = ReplyHeaders {},
  mailer: Text = "",
  lines: List<Text>,
  attachment: CopyId? = none,
  list_copies: List<ListCopy> = [],  // In the order of To and Cc.
}

// What one list makes of a message. Every member gets the same.
pub data ListCopy { list: ListId, settings: MailingList, own_id: Text? = none }

// Where a route's copy is in `list_copies`, or none for the direct copy.
fn Message.position_of(self, route: Route) -> Int? {
  :via(list) = route else return none
  @list_copies.find_where(relayed => relayed.list == list)
    else panic("a copy comes only from a list that the message went to")
}

pub fn Message.list_copy(self, route: Route) -> read ListCopy? {
  @list_copies[try @position_of(route)]
}

// The Message-ID that one copy shows.
pub fn Message.id_of(self, route: Route) -> Str {
  if @list_copy(route) is some(relayed) and relayed.own_id is some(own) { return own }
  if @fixed_id is some(fixed) { fixed } else { @unique_id }
}

pub fn Message.subject_of(self, route: Route) -> Text {
  relayed = @list_copy(route) else return @subject
  subjects.tagged(@subject, relayed.settings.tag)
}

// The lines that end one copy's text, below the sender's.
pub fn Message.footer_of(self, route: Route) -> List<Text> {
  relayed = @list_copy(route) else return []
  if relayed.settings.footer.is_empty() { [] } else { ["", relayed.settings.footer] }
}

// The time keeps a script's ids apart, since it sends one message at a time. The hash keeps them
// apart from other scripts' ids, so that several outputs can be loaded into one server. It covers
// all of a direct copy, and what each list will change. It mustn't cover Bcc or a list's members,
// or a reader could test a guess at who got a copy.
pub fn new_id(message: Message, parent_id: Str, all: [Message]) -> Text {
  changes = message.list_copies.map(relayed => {
    list = relayed.settings
    "\n{list.contact.address}\n{list.tag}\n{list.footer}\n{list.reply_to.name} {list.message_id.name}"
  })

  contents = mail_text.copy_text(message, :direct, [], all) + parent_id + changes.join("")
  hashed_id(message.sent_at, contents, message.sender)
}

// Gives an id to the copy from each list that replaces them. The message must have its own by now.
pub fn Message.add_list_ids(edit self) {
  for edit relayed in @list_copies {
    list = relayed.settings.contact
    if relayed.settings.message_id is :replace {
      relayed.own_id = hashed_id(@sent_at, "{@unique_id} {list.address}", list)
    }
  }
}

fn hashed_id(sent_at: Moment, contents: Str, issuer: Person) -> Text {
  claim not looks_fixed(result)

  (to_the_second, _) = time.format(sent_at).cut('.')
  digits = to_the_second.bytes.filter(byte => byte.is_digit()).utf8_lossy()
  hash = sha256.sha256(contents)
  "{digits}.{codec.hex(hash[..8])}@{domain_of(issuer)}"
}

// The one id of a person whose program reuses it.
pub fn fixed_id(sender: Person) -> Text {
  claim is_fixed_id_of(result, sender)

  "{sender.handle}.fixed@{domain_of(sender)}"
}

// Whether `id` is NAME.fixed@DOMAIN, with this person's name in the script and their domain.
pub spec fn is_fixed_id_of(id: Str, person: Person) -> Bool {
  (local, domain) = id.cut_last('@')
  looks_fixed(id)
    and local.strip_suffix(".fixed") == person.handle
    and domain == person.address.cut_last('@').1
}

spec fn looks_fixed(id: Str) -> Bool { id.cut_last('@').0.ends_with(".fixed") }

// Whether this message has its sender's fixed id exactly if `is_fixed`, and none of its other ids
// could be taken for anyone's.
pub spec fn Message.has_right_ids(self, is_fixed: Bool) -> Bool {
  opaque

  (if @fixed_id is some(fixed) {
    is_fixed and is_fixed_id_of(fixed, @sender)
  } else {
    not is_fixed
  })
    and not looks_fixed(@unique_id)
    and every relayed in @list_copies {
      if relayed.own_id is some(own) { not looks_fixed(own) }
    }
}

fn domain_of(contact: Person) -> Str {
  contact.address.cut_last('@').1 else panic("an address was checked when it was read")
}

// The unique id without its domain. These names sort by time.
pub fn Message.unique_name(self) -> Str { @unique_id.cut('@').0 }

// A name for one copy's file. A message's copies may share an id, so those from lists are numbered.
// These names sort in the order of delivery.
pub fn Message.file_name(self, route: Route) -> Text {
  at = @position_of(route) else return @unique_name()
  digits = "{@list_copies.size}".size
  "{@unique_name()}_{(at + 1).zero_pad(digits)}"
}

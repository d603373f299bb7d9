// A composed message, and the text of each copy of it.
import codec
import sha256
import smtp
import time
import ./headers
import ./post { CopyId, ListId, Route }
import ./reply_headers { ReplyHeaders }
import ./script { MailingList, Person }
import ./subjects

// A message as its sender wrote it, which is what a direct copy has. It has no place for blind
// copies or a list's members, so quoting it can't reveal one.
pub data Message {
  unique_id: Text,         // An id that's made for this message alone, without angle brackets.
  fixed_id: Text? = none,  // The Message-ID that's shown in its place, if the program reuses one.
  sent_at: Moment,
  sender: Person,
  to: List<Person>,
  cc: List<Person>,
  subject: Text,
  reply_headers: ReplyHeaders = ReplyHeaders {},
  mailer: Text = "",
  lines: List<Text>,
  attachment: CopyId? = none,
  list_copies: List<ListCopy> = [],  // In the order of To and Cc.
}

// What one list makes of a message. Every member gets the same.
pub data ListCopy { list: ListId, settings: MailingList, own_id: Text? = none }

// Where a route's copy is in `list_copies`, or none for the direct copy.
fn Message.position_of(self, route: Route) -> Int? {
  :via(list) = route else return none
  @list_copies.find_where(relayed => relayed.list == list)
    else panic("a copy comes only from a list that the message went to")
}

fn Message.list_copy(self, route: Route) -> read ListCopy? { @list_copies[try @position_of(route)] }

// The Message-ID that one copy shows.
pub fn Message.id_of(self, route: Route) -> Str {
  if @list_copy(route) is some(relayed) and relayed.own_id is some(own) { return own }
  if @fixed_id is some(fixed) { fixed } else { @unique_id }
}

pub fn Message.subject_of(self, route: Route) -> Text {
  relayed = @list_copy(route) else return @subject
  subjects.tagged(@subject, relayed.settings.tag)
}

// The lines that end one copy's text, below the sender's.
pub fn Message.footer_of(self, route: Route) -> List<Text> {
  relayed = @list_copy(route) else return []
  if relayed.settings.footer.is_empty() { [] } else { ["", relayed.settings.footer] }
}

const max_line_bytes = 998
const max_encoded_line_bytes = 76  // In quoted-printable.

// Quoted-printable never writes "=_", so no line in that encoding can be taken for a boundary.
const boundary_start = "=_"

const attachment_head =
  "Content-Type: message/rfc822\nContent-Disposition: attachment; filename=\"forwarded.eml\"\n\n"

// The time keeps a script's ids apart, since it sends one message at a time. The hash keeps them
// apart from other scripts' ids, so that several outputs can be loaded into one server. It covers
// all of a direct copy, and what each list will change. It mustn't cover Bcc or a list's members,
// or a reader could test a guess at who got a copy.
pub fn new_id(message: Message, parent_id: Str, all: [Message]) -> Text {
  changes = message.list_copies.map(relayed => {
    list = relayed.settings
    "\n{list.contact.address}\n{list.tag}\n{list.footer}\n{list.reply_to.name} {list.message_id.name}"
  })

  contents = copy_text(message, :direct, [], all) + parent_id + changes.join("")
  hashed_id(message.sent_at, contents, message.sender)
}

// Gives an id to the copy from each list that replaces them. The message must have its own by now.
pub fn Message.add_list_ids(edit self) {
  for edit relayed in @list_copies {
    list = relayed.settings.contact
    if relayed.settings.message_id is :replace {
      relayed.own_id = hashed_id(@sent_at, "{@unique_id} {list.address}", list)
    }
  }
}

fn hashed_id(sent_at: Moment, contents: Str, issuer: Person) -> Text {
  claim not looks_fixed(result)

  (to_the_second, _) = time.format(sent_at).cut('.')
  digits = to_the_second.bytes.filter(byte => byte.is_digit()).utf8_lossy()
  hash = sha256.sha256(contents)
  "{digits}.{codec.hex(hash[..8])}@{domain_of(issuer)}"
}

// The one id of a person whose program reuses it.
pub fn fixed_id(sender: Person) -> Text {
  claim is_fixed_id_of(result, sender)

  "{sender.handle}.fixed@{domain_of(sender)}"
}

// Whether `id` is NAME.fixed@DOMAIN, with this person's name in the script and their domain.
pub spec fn is_fixed_id_of(id: Str, person: Person) -> Bool {
  (local, domain) = id.cut_last('@')
  looks_fixed(id)
    and local.strip_suffix(".fixed") == person.handle
    and domain == person.address.cut_last('@').1
}

spec fn looks_fixed(id: Str) -> Bool { id.cut_last('@').0.ends_with(".fixed") }

// Whether this message has its sender's fixed id exactly if `is_fixed`, and none of its other ids
// could be taken for anyone's.
pub spec fn Message.has_right_ids(self, is_fixed: Bool) -> Bool {
  opaque

  (if @fixed_id is some(fixed) {
    is_fixed and is_fixed_id_of(fixed, @sender)
  } else {
    not is_fixed
  })
    and not looks_fixed(@unique_id)
    and every relayed in @list_copies {
      if relayed.own_id is some(own) { not looks_fixed(own) }
    }
}

fn domain_of(contact: Person) -> Str {
  contact.address.cut_last('@').1 else panic("an address was checked when it was read")
}

// The unique id without its domain. These names sort by time.
pub fn Message.unique_name(self) -> Str { @unique_id.cut('@').0 }

// A name for one copy's file. A message's copies may share an id, so those from lists are numbered.
// These names sort in the order of delivery.
pub fn Message.file_name(self, route: Route) -> Text {
  at = @position_of(route) else return @unique_name()
  digits = "{@list_copies.size}".size
  "{@unique_name()}_{(at + 1).zero_pad(digits)}"
}

// Returns one copy of a message. It lists `bcc`, which is empty unless the copy is the sender's.
// `all` is every message, indexed by MessageId.
pub fn copy_text(message: Message, route: Route, bcc: [Person], all: [Message]) -> Text {
  var text = headers.field("Bcc", headers.address_words(bcc))
  var current: read Message = message, current_route = route, open_boundaries = List<Text>()
  while current.attachment is some(attached) {
    boundary = "{boundary_start}{current.unique_name()}"
    text.add(head(current, current_route, all))
    text.add("Content-Type: multipart/mixed;\n boundary=\"{boundary}\"\n\n")
    text.add("--{boundary}\n{text_part(current, current_route)}\n--{boundary}\n{attachment_head}")
    open_boundaries.push(boundary)
    current = all[Int(attached.message)]
    current_route = attached.route
  }

  text.add(head(current, current_route, all) + text_part(current, current_route))
  while open_boundaries.pop() is some(boundary) { text.add("\n--{boundary}--\n") }
  text
}

fn head(message: Message, route: Route, all: [Message]) -> Text {
  to: List<Text> = if message.to.is_empty() and message.cc.is_empty() {
    ["undisclosed-recipients:;"]
  } else {
    headers.address_words(message.to)
  }

  var answered = List<Text>()
  if message.reply_headers.in_reply_to is some(id) { answered.push(bracketed_id(id, all)) }

  [
    headers.field("From", headers.address_words([message.sender])),
    headers.field("To", to),
    headers.field("Cc", headers.address_words(message.cc)),
    headers.field("Subject", headers.text_words(message.subject_of(route))),
    headers.field("Date", [headers.date(message.sent_at, message.sender.zone)]),
    headers.field("Message-ID", ["<{message.id_of(route)}>"]),
    headers.field("In-Reply-To", answered),
    headers.field("References", message.reply_headers.references.map(id => bracketed_id(id, all))),
    headers.field("X-Mailer", headers.text_words(message.mailer)),
    if message.list_copy(route) is some(relayed) { list_fields(relayed.settings) } else { "" },
    "MIME-Version: 1.0\n",
  ].join("")
}

fn list_fields(list: MailingList) -> Text {
  reply_to: List<Person> = if list.reply_to is :list { [list.contact] } else { [] }
  headers.field("Reply-To", headers.address_words(reply_to)) + headers.list_fields(list.contact)
}

fn bracketed_id(id: CopyId, all: [Message]) -> Text { "<{all[Int(id.message)].id_of(id.route)}>" }

fn text_part(message: Message, route: Route) -> Text {
  footer = message.footer_of(route)
  var text = message.lines.join("\n") + "\n"
  for line in footer { text.add("{line}\n") }

  start = "Content-Type: text/plain; charset=UTF-8\nContent-Transfer-Encoding:"
  if text.is_ascii()
      and message.lines.all(line => can_go_unencoded(line))
      and footer.all(line => can_go_unencoded(line)) {
    "{start} 7bit\n\n{text}"
  } else {
    "{start} quoted-printable\n\n{quoted_printable(text)}"
  }
}

fn can_go_unencoded(line: Str) -> Bool {
  looks_like_boundary = line.strip_prefix("--") is some(rest) and rest.starts_with(boundary_start)
  line.size <= max_line_bytes and not looks_like_boundary and not is_from_line(line)
}

// An mbox puts a ">" before such a line, which only some readers remove. So no copy may have one.
fn is_from_line(line: Str) -> Bool { line[line.skip(0, ">")..].starts_with("From ") }

// Wrapping a long line can make a From line too, so this looks for them after it has encoded.
fn quoted_printable(text: Str) -> Text {
  var encoded = ""
  for line in smtp.quoted_printable(text).lines() {
    if is_from_line(line) { encoded.add(with_f_escaped(line)) } else { encoded.add(line) }
    encoded.push('\n')
  }

  encoded
}

// Writes the F of a From line as =46, and wraps the line there if that makes it too long.
fn with_f_escaped(line: Str) -> Text {
  at = line.skip(0, ">")
  (start, rest) = ("{line[..at]}=46", line[at + 1..])
  if start.size + rest.size <= max_encoded_line_bytes { start + rest } else { "{start}=\n{rest}" }
}

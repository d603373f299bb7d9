// Writes one copy of a message as mail text, with its headers, its MIME parts and their encoding.
import smtp
import ./headers
import ./message { Message }
import ./post { CopyId, Route }
import ./script { MailingList, Person }

const max_line_bytes = 998
const max_encoded_line_bytes = 76  // In quoted-printable.

// Quoted-printable never writes "=_", so no line in that encoding can be taken for a boundary.
const boundary_start = "=_"

const attachment_head =
  "Content-Type: message/rfc822\nContent-Disposition: attachment; filename=\"forwarded.eml\"\n\n"

// Returns one copy of a message. It lists `bcc`, which is empty unless the copy is the sender's.
// `all` is every message, indexed by MessageId.
pub fn copy_text(message: Message, route: Route, bcc: [Person], all: [Message]) -> Text {
  var text = headers.field("Bcc", headers.address_words(bcc))
  var current: read Message = message, current_route = route, open_boundaries = List<Text>()
  while current.attachment is some(attached) {
    boundary = "{boundary_start}{current.unique_name()}"
    text.add(head(current, current_route, all))
    text.add("Content-Type: multipart/mixed;\n boundary=\"{boundary}\"\n\n")
    text.add("--{boundary}\n{text_part(current, current_route)}\n--{boundary}\n{attachment_head}")
    open_boundaries.push(boundary)
    current = all[Int(attached.message)]
    current_route = attached.route
  }

  text.add(head(current, current_route, all) + text_part(current, current_route))
  while open_boundaries.pop() is some(boundary) { text.add("\n--{boundary}--\n") }
  text
}

fn head(message: Message, route: Route, all: [Message]) -> Text {
  to: List<Text> = if message.to.is_empty() and message.cc.is_empty() {
    ["undisclosed-recipients:;"]
  } else {
    headers.address_words(message.to)
  }

  var answered = List<Text>()
  if message.reply_headers.in_reply_to is some(id) { answered.push(bracketed_id(id, all)) }

  [
    headers.field("From", headers.address_words([message.sender])),
    headers.field("To", to),
    headers.field("Cc", headers.address_words(message.cc)),
    headers.field("Subject", headers.text_words(message.subject_of(route))),
    headers.field("Date", [headers.date(message.sent_at, message.sender.zone)]),
    headers.field("Message-ID", ["<{message.id_of(route)}>"]),
    headers.field("In-Reply-To", answered),
    headers.field("References", message.reply_headers.references.map(id => bracketed_id(id, all))),
    headers.field("X-Mailer", headers.text_words(message.mailer)),
    if message.list_copy(route) is some(relayed) { list_fields(relayed.settings) } else { "" },
    "MIME-Version: 1.0\n",
  ].join("")
}

fn list_fields(list: MailingList) -> Text {
  reply_to: List<Person> = if list.reply_to is :list { [list.contact] } else { [] }
  headers.field("Reply-To", headers.address_words(reply_to)) + headers.list_fields(list.contact)
}

fn bracketed_id(id: CopyId, all: [Message]) -> Text { "<{all[Int(id.message)].id_of(id.route)}>" }

fn text_part(message: Message, route: Route) -> Text {
  footer = message.footer_of(route)
  var text = message.lines.join("\n") + "\n"
  for line in footer { text.add("{line}\n") }

  start = "Content-Type: text/plain; charset=UTF-8\nContent-Transfer-Encoding:"
  if text.is_ascii()
      and message.lines.all(line => can_go_unencoded(line))
      and footer.all(line => can_go_unencoded(line)) {
    "{start} 7bit\n\n{text}"
  } else {
    "{start} quoted-printable\n\n{quoted_printable(text)}"
  }
}

fn can_go_unencoded(line: Str) -> Bool {
  looks_like_boundary = line.strip_prefix("--") is some(rest) and rest.starts_with(boundary_start)
  line.size <= max_line_bytes and not looks_like_boundary and not is_from_line(line)
}

// An mbox puts a ">" before such a line, which only some readers remove. So no copy may have one.
fn is_from_line(line: Str) -> Bool { line[line.skip(0, ">")..].starts_with("From ") }

// Wrapping a long line can make a From line too, so this looks for them after it has encoded.
fn quoted_printable(text: Str) -> Text {
  var encoded = ""
  for line in smtp.quoted_printable(text).lines() {
    if is_from_line(line) { encoded.add(with_f_escaped(line)) } else { encoded.add(line) }
    encoded.push('\n')
  }

  encoded
}

// Writes the F of a From line as =46, and wraps the line there if that makes it too long.
fn with_f_escaped(line: Str) -> Text {
  at = line.skip(0, ">")
  (start, rest) = ("{line[..at]}=46", line[at + 1..])
  if start.size + rest.size <= max_encoded_line_bytes { start + rest } else { "{start}=\n{rest}" }
}

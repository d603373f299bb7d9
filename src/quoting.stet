// How mail programs put an earlier message's text into a new one. `route` says which copy of it.
import ./habits { Habits }
import ./headers
import ./message { Message }
import ./post { Route }
import ./script { Person }

const original_marker = "-----Original Message-----"
const forwarded_marker = "---------- Forwarded message ----------"

pub fn signed(typed: [Text], program: Habits) -> List<Text> {
  if program.signature.is_empty() { typed } else { typed + ["", program.signature] }
}

pub fn reply(typed: [Text], original: Message, route: Route, program: Habits) -> List<Text> {
  match program.quoting {
    :below => typed + [""] + quotation(original, route)
    :above => quotation(original, route) + [""] + typed
    :block => typed + ["", original_marker] + with_summary(original, route)
    :nothing => typed
  }
}

pub fn inline_forward(
  typed: [Text],
  original: Message,
  route: Route,
  program: Habits,
) -> List<Text> {
  marker = if program.quoting is :block { original_marker } else { forwarded_marker }
  typed + ["", marker] + with_summary(original, route)
}

fn quotation(original: Message, route: Route) -> List<Text> {
  ["On {date_of(original)}, {shown(original.sender)} wrote:"]
    + original.lines.map(quoted_line)
    + original.footer_of(route).map(quoted_line)
}

fn quoted_line(line: Text) -> Text {
  if line.is_empty() or line.starts_with(">") { ">{line}" } else { "> {line}" }
}

// The original's text, below the headers that a person reads.
fn with_summary(original: Message, route: Route) -> List<Text> {
  var lines: List<Text> = ["From: {shown(original.sender)}", "Date: {date_of(original)}"]
  if not original.to.is_empty() { lines.push("To: {original.to.map(shown).join(", ")}") }
  if not original.cc.is_empty() { lines.push("Cc: {original.cc.map(shown).join(", ")}") }
  lines + ["Subject: {original.subject_of(route)}", ""] + original.lines + original.footer_of(route)
}

fn date_of(original: Message) -> Text { headers.date(original.sent_at, original.sender.zone) }

fn shown(person: Person) -> Text { "{person.name} <{person.address}>".trim_start() }

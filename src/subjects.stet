// What mail programs do to a subject.
import unicode
import ./habits { Habits }
import ./post { Relation }

// In English, German, the Nordic languages and French.
const reply_prefixes: List<Text> = ["Re:", "AW:", "SV:"]
const forward_prefixes: List<Text> = ["Fwd:", "FW:", "WG:", "VS:", "VB:", "TR:"]

// The subject that a program fills in for a message that comes from one with `original`.
pub fn derived(original: Str, relation: Relation, program: Habits) -> Text {
  is_forward = relation is :forward
  prefix = if is_forward { program.forward_prefix } else { program.reply_prefix }
  if prefix.is_empty() { return original }

  match program.prefixing {
    :once => if after(prefix, original) is none { joined(prefix, original) } else { original }
    :stack => joined(prefix, original)
    :replace => joined(prefix, without_prefixes(original, program))
    :count => if is_forward { joined(prefix, original) } else { counted(original, prefix) }
  }
}

pub fn shortened(subject: Str, program: Habits) -> Text {
  limit = program.subject_limit else return subject
  unicode.first_graphemes(subject, limit).trim_end()
}

// The subject of a list's copy.
pub fn tagged(subject: Str, tag: Str) -> Text {
  if subject.contains(tag) { return subject }
  if subject.is_empty() { tag } else { "{tag} {subject}" }
}

fn joined(prefix: Str, subject: Str) -> Text { "{prefix} {subject}".trim_end() }

// What follows `start`, if the subject begins with it in upper or lower case. A match can't end
// inside a word, so "Report" doesn't begin with "Re".
fn after(start: Str, subject: Str) -> Str? {
  head = subject.first_bytes(start.size)
  if not unicode.equals_no_case(head, start) { return none }

  rest = subject[head.size..]
  splits_a_word = is_in_word(head.chars.last()) and is_in_word(rest.chars.first())
  if splits_a_word { none } else { rest.trim_start() }
}

fn is_in_word(char: Char?) -> Bool { char is some(c) and (unicode.is_letter(c) or c.is_digit()) }

// A subject less its first prefix. "Re[3]: Lunch" has the count 3 and the rest "Lunch".
data Prefixed { count: Int, rest: Str }

// Takes the longest that matches, since "Re: Ext:" begins with "Re:".
fn split_prefix(subject: Str, known: [Text]) -> Prefixed? {
  found = known.filter_map(prefix => split_off(subject, prefix))
  found[try found.find_min_by(split => split.rest.size)]
}

fn split_off(subject: Str, prefix: Str) -> Prefixed? {
  if after(stem(prefix), subject) is some(ending) and split_ending(ending) is some(split) {
    return split
  }

  Prefixed { count: 1, rest: try after(prefix, subject) }
}

// A prefix without its colon, which is a wide one in Chinese.
fn stem(prefix: Str) -> Str { prefix.strip_suffix(":") else prefix.trim_suffix("：") }

// Reads the ":" or "[3]:" that follows a stem.
fn split_ending(text: Str) -> Prefixed? {
  (head, some(rest)) = text.cut(':') else return none
  count = if head.is_empty() {
    1
  } else {
    digits = try (try head.strip_prefix("[")).strip_suffix("]")
    try u32.of(try digits.parse_digits(10))
  }

  Prefixed { count, rest: rest.trim_start() }
}

fn without_prefixes(subject: Str, program: Habits) -> Text {
  own: List<Text> = [program.reply_prefix, program.forward_prefix]
  known = reply_prefixes + forward_prefixes + own.filter(prefix => not prefix.is_empty())
  var rest = subject
  while split_prefix(rest, known) is some(first) { rest = first.rest }
  rest
}

fn counted(subject: Str, prefix: Text) -> Text {
  known = reply_prefixes + [prefix]
  var rest = subject, replies = 1
  while split_prefix(rest, known) is some(first) {
    replies += first.count
    rest = first.rest
  }

  joined(if replies == 1 { prefix } else { "{stem(prefix)}[{replies}]:" }, rest)
}

// What mail programs do to a subject.
import unicode
import ./habits { Habits }
import ./post { Relation }

// In English, German, the Nordic languages and French.
const reply_words = ["re", "aw", "sv"]
const forward_words = ["fwd", "fw", "wg", "vs", "vb", "tr"]

// The subject that a program fills in for a message that comes from one with `original`.
pub fn derived(original: Str, relation: Relation, program: Habits) -> Text {
  is_forward = relation is :forward
  prefix = if is_forward { program.forward_prefix } else { program.reply_prefix }
  if prefix.is_empty() { return original }

  match program.prefixing {
    :once => if begins_with(original, prefix) { original } else { joined(prefix, original) }
    :stack => joined(prefix, original)
    :replace => joined(prefix, without_prefixes(original, program))
    :count => if is_forward { joined(prefix, original) } else { counted(original, prefix) }
  }
}

pub fn shortened(subject: Str, program: Habits) -> Text {
  limit = program.subject_limit else return subject
  unicode.first_graphemes(subject, limit).trim_end()
}

fn joined(prefix: Str, subject: Str) -> Text { "{prefix} {subject}".trim_end() }

fn begins_with(subject: Str, prefix: Str) -> Bool {
  unicode.equals_no_case(subject.first_bytes(prefix.size), prefix)
}

// A subject's first prefix. "Re[3]: Lunch" has the word "re", the count 3 and the rest "Lunch".
data Prefixed { word: Text, count: Int, rest: Str }

fn split_prefix(subject: Str) -> Prefixed? {
  (head, some(rest)) = subject.cut(':') else return none
  (word, bracketed) = head.cut('[')
  count = if bracketed is some(digits) {
    try u32.of(try (try digits.strip_suffix("]")).parse_digits(10))
  } else {
    1
  }

  Prefixed { word: prefix_word(word), count, rest: rest.trim_start() }
}

fn prefix_word(prefix: Str) -> Text { unicode.lower(prefix.trim_suffix(":").trim_end()) }

fn without_prefixes(subject: Str, program: Habits) -> Str {
  own = [prefix_word(program.reply_prefix), prefix_word(program.forward_prefix)]
  var rest = subject
  while split_prefix(rest) is some(first) {
    if not (reply_words.has(first.word) or forward_words.has(first.word) or own.has(first.word)) {
      break
    }

    rest = first.rest
  }

  rest
}

fn counted(subject: Str, prefix: Str) -> Text {
  own = prefix_word(prefix)
  var rest = subject, replies = 1
  while split_prefix(rest) is some(first) and (reply_words.has(first.word) or first.word == own) {
    replies += first.count
    rest = first.rest
  }

  joined(if replies == 1 { prefix } else { "{prefix.trim_suffix(":")}[{replies}]:" }, rest)
}

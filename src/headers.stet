// Writes header fields in ASCII, as RFC 5322 and RFC 2047 describe. A field's value is built as a
// list of words, so that it can be folded between any two of them.
import codec
import time
import ./script { Person }

const fold_width = 76

// Leaves room for the field's name and for punctuation, in the 998 bytes that a line may have.
const max_word_bytes = 900

// In base64, this many bytes fit on one line with "Subject: ".
const encoded_word_bytes = 39

const printable = ascii_set_where(c => c is ' '..='~')
const name_specials = ascii_set(`()<>[]:;@\,."`)

const mailto_safe =
  ascii_set_where(c => c is 'a'..='z' | 'A'..='Z' | '0'..='9' or "-._~!$'*+".has(c))

const weekday_names = ["Mon", "Tue", "Wed", "Thu", "Fri", "Sat", "Sun"]

// Returns a whole field, or nothing if there are no words.
pub fn field(name: Str, words: [Text]) -> Text {
  if words.is_empty() { return "" }
  var text = "{name}:", width = text.size
  for at, word in words {
    if at > 0 and width + 1 + word.size > fold_width {
      text.push('\n')
      width = 0
    }

    text.add(" {word}")
    width += 1 + word.size
  }

  text + "\n"
}

// The words of free text, such as a subject.
pub fn text_words(text: Str) -> List<Text> {
  if needs_encoding(text) { encoded_words(text) } else { split_at_spaces(text) }
}

// The words of a list of names and addresses.
pub fn address_words(people: [Person]) -> List<Text> {
  var words = List<Text>()
  for at, person in people {
    words += name_words(person.name)
    address = person.header_address()
    words.push(if at + 1 < people.size { "<{address}>," } else { "<{address}>" })
  }

  words
}

// The fields that say which list a copy came through, as in RFC 2919 and RFC 2369.
pub fn list_fields(list: Person) -> Text {
  (local, domain) = (list.header_address().cut_last('@').0, list.domain())
  url = "mailto:{local.percent_encode(mailto_safe)}@{domain.percent_encode(mailto_safe)}"
  field("List-Id", name_words(list.name) + ["<{list.address.replace("@", ".")}>"])
    + field("List-Post", ["<{url}>"])
}

// Some readers add a space between two encoded words in a name, or tidy the spaces inside one. So
// this encodes only the words that need it, unless that would leave a space at the end of a part.
fn name_words(name: Str) -> List<Text> {
  parts = split_at_spaces(name).chunks_by(word => can_be_quoted(word)).map(run => run.join(" "))
  if parts.any(part => part.is_empty() or part != part.trim()) { return encoded_words(name) }
  parts.flat_map(part => name_part_words(part))
}

fn name_part_words(part: Str) -> List<Text> {
  if part.find_in(name_specials) is none and not needs_encoding(part) {
    return split_at_spaces(part)
  }

  escaped = part.replace(`\`, `\\`).replace(`"`, `\"`)
  if not can_be_quoted(part) or escaped.size > max_word_bytes { return encoded_words(part) }
  ["\"{escaped}\""]
}

fn can_be_quoted(text: Str) -> Bool {
  text.bytes.all(byte => printable.has(byte) or byte == '\t') and not text.contains("=?")
}

fn split_at_spaces(text: Str) -> List<Text> { text.split(' ').map(word => copy word) }

// Readers drop extra spaces, and decode whatever looks like an encoded word, so those count too.
fn needs_encoding(text: Str) -> Bool {
  text.skip(0, printable) < text.size
    or text.contains("=?")
    or text.split(' ').any(word => word.is_empty() or word.size > max_word_bytes)
}

fn encoded_words(text: Str) -> List<Text> {
  var words = List<Text>(), rest = text
  while not rest.is_empty() {
    piece = rest.first_bytes(encoded_word_bytes)
    words.push("=?UTF-8?B?{codec.base64(piece)}?=")
    rest = rest[piece.size..]
  }

  words
}

// Such as "Mon, 4 Mar 2024 10:00:00 +0100".
pub fn date(moment: Moment, zone: time.Offset) -> Text {
  local = moment + Duration.from_seconds(zone * 60)
  day = time.date(local)
  clock = time.time_of_day(local)
  month = time.month_names[day.month - 1].first_bytes(3)
  sign = if zone < 0 { "-" } else { "+" }
  "{weekday_names[day.weekday() - 1]}, {day.day} {month} {day.year} "
    + "{clock.hour.zero_pad(2)}:{clock.minute.zero_pad(2)}:{clock.second.zero_pad(2)} "
    + "{sign}{(zone.abs() / 60).zero_pad(2)}{(zone.abs() % 60).zero_pad(2)}"
}

// Splits a script into paragraphs, and a line into words and quoted texts.
import scan

// What's wrong with a script, in words for its author.
pub data Mistake { line: Int, message: Text }

pub data Line { number: Int, text: Text }

pub fn Line.is_blank_or_comment(self) -> Bool {
  @text.is_empty() or @text.trim_start().starts_with("#")
}

// A line that begins at the margin, and the indented lines below it, less their common indentation.
// It ends at the next line that begins at the margin, even if that's a comment.
pub data Paragraph { head: Line, body: List<Line> = [] }

const blank = ascii_set(" \t")
const word_ends = ascii_set(" \t,\"")
const byte_order_mark = "\u{feff}"

pub fn paragraphs(script: [u8]) -> List<Paragraph> {
  var found = List<Paragraph>(), number = 0, is_open = false
  for bytes in (script.strip_prefix(byte_order_mark) else script).split('\n') {
    number += 1
    line = read_line(number, bytes)
    if line.text.starts_with("#") {
      is_open = false
    } else if not line.text.is_empty() and indentation(line) == 0 {
      found.push(Paragraph { head: line })
      is_open = true
    } else if is_open and edit found.last() is some(paragraph) {
      paragraph.body.push(line)
    } else if not line.is_blank_or_comment() {
      reason = if found.is_empty() {
        "there's nothing above it"
      } else {
        "the comment above it ended the statement"
      }

      fail Mistake { line: number, message: "this line is indented, but {reason}" }
    }
  }

  for edit paragraph in found { paragraph.body = dedented(paragraph.body) }
  found
}

fn read_line(number: Int, bytes: [u8]) -> Line {
  text = (bytes.strip_suffix("\r") else bytes).utf8()
    else fail Mistake { line: number, message: "this line isn't UTF-8" }
  if text.chars.any(c => Int(c) is 0..=0x1f | 0x7f..=0x9f and c != '\t') {
    fail Mistake { line: number, message: "this line has a control character" }
  }

  Line { number, text: text.trim_end() }
}

fn indentation(line: Line) -> Int { line.text.skip(0, blank) }

// Removes the blank lines at both ends, and the indentation that all the others share.
fn dedented(lines: [Line]) -> List<Line> {
  first = lines.find_where(line => not line.text.is_empty()) else return []
  last = lines.find_last_where(line => not line.text.is_empty()) else return []
  var margin = indentation(lines[first])
  for line in lines {
    if not line.text.is_empty() { margin = min(margin, indentation(line)) }
  }

  lines[first..last + 1].map(line => {
    if line.text.is_empty() { line } else { Line { ..line, text: line.text[margin..] } }
  })
}

type Token = word(Text) | quoted(Text) | comma

// The part of a line that hasn't been read yet.
pub type Words { pub readonly line: Int, tokens: Deque<Token> }

pub fn Words.new(line: Line) -> Words {
  var words = Words { line: line.number, tokens: Deque() }, scanner = scan.new(line.text)
  loop {
    scanner.skip_while(blank)
    if scanner.is_at_end() or scanner.eat("#") { return words }
    token: Token = if scanner.eat(",") {
      :comma
    } else if scanner.eat("\"") {
      :quoted(rest_of_quoted(edit scanner) else fail words.mistake("a closing quote is missing"))
    } else {
      :word(scanner.eat_until_one_of(word_ends))
    }

    words.tokens.push_back(token)
  }
}

// Has `read_setting` read each of the settings below a declaration, which must leave no word over.
pub fn each_setting(lines: [Line], read_setting: fn(edit Words) fails Mistake) {
  for line in lines {
    if line.is_blank_or_comment() { continue }
    var setting = Words(line)
    read_setting(edit setting)
    setting.expect_end()
  }
}

// A backslash escapes a quote or another backslash, and otherwise stands for itself.
fn rest_of_quoted(edit scanner: scan.Scanner) -> Text? {
  var text = ""
  while not scanner.eat("\"") {
    if scanner.eat(`\"`) {
      text.push('"')
    } else if scanner.eat(`\\`) {
      text.push('\\')
    } else {
      text.push_char(try scanner.next())
    }
  }

  text
}

pub fn Words.mistake(self, message: Str) -> Mistake { Mistake { line: @line, message } }

// Says that `wanted` should have come next.
pub fn Words.expected(self, wanted: Str) -> Mistake {
  found = match @tokens.first() {
    none => "the line ends"
    some(:word(word)) => "found '{word}'"
    some(:quoted(text)) => "found \"{text}\""
    some(:comma) => "found a comma"
  }

  @mistake("expected {wanted}, but {found}")
}

pub fn Words.is_at_end(self) -> Bool { @tokens.is_empty() }

pub fn Words.expect_end(self) {
  if not @is_at_end() { fail @expected("the end of the line") }
}

// Takes the next word if `parse` makes something of it.
pub fn Words.eat_as<T: Owned>(edit self, parse: fn(Str) -> T?) -> T? {
  some(:word(word)) = @tokens.first() else return none
  value = try parse(word)
  _ = @tokens.pop_front()
  value
}

pub fn Words.word_as<T: Owned>(edit self, wanted: Str, parse: fn(Str) -> T?) -> T {
  @eat_as(parse) else fail @expected(wanted)
}

// Takes the name of one of a variant's cases, which is how a case prints.
pub fn Words.one_of<T: Plain + Shown>(edit self, choices: [T]) -> T {
  for choice in choices {
    if @eat("{choice}") { return choice }
  }

  fail @expected("one of {choices.map(choice => "{choice}").join(", ")}")
}

pub fn Words.eat(edit self, keyword: Str) -> Bool {
  @eat_as(word => if word == keyword { true } else { none }) is not none
}

pub fn Words.expect_word(edit self, keyword: Str) {
  if not @eat(keyword) { fail @expected("'{keyword}'") }
}

pub fn Words.eat_comma(edit self) -> Bool {
  if @tokens.first() is not some(:comma) { return false }
  _ = @tokens.pop_front()
  true
}

pub fn Words.eat_quoted(edit self) -> Text? {
  some(:quoted(text)) = @tokens.first() else return none
  kept = copy text
  _ = @tokens.pop_front()
  kept
}

pub fn Words.quoted(edit self, wanted: Str) -> Text {
  @eat_quoted() else fail @expected("{wanted} in double quotes")
}

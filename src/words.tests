fn tokens_of(text: Str) -> List<Token> {
  Words(Line { number: 1, text }).tokens.map(token => token)
}

test "indented lines belong to the line above, and keep their shape" {
  expect paragraphs("\u{feff}# note\r\none\r\n\n    a\n\n  # b\n\n# note\ntwo") == [
    Paragraph {
      head: Line { number: 2, text: "one" },
      body: [
        Line { number: 4, text: "  a" },
        Line { number: 5, text: "" },
        Line { number: 6, text: "# b" },
      ],
    },
    Paragraph { head: Line { number: 9, text: "two" } },
  ]
}

expect paragraphs("").is_empty()
expect paragraphs("\n  a") fails Mistake { line: 2, .. }
expect paragraphs("a\rBcc: b") fails Mistake { line: 1, .. }
expect paragraphs("a\n  \u{9b}2J") fails Mistake { line: 2, .. }
expect paragraphs(['a', '\n', 0xff]) fails Mistake { line: 2, .. }

expect tokens_of(`to a,b "x \"#\" \\ \y" # comment`)
  == [:word("to"), :word("a"), :comma, :word("b"), :quoted(`x "#" \ \y`)]

expect tokens_of(`"open`) fails Mistake { line: 1, .. }

// All of Unicode's control characters are below U+0100.
test "a line is refused for any control character but a tab, and for no other character" {
  code = each(0..0x200)
  if code == Int('\n') { return }

  text = "a{Char.of(u32(code)) else panic("this is below the surrogates")}b"
  if code is 0..=8 | 0xb..=0x1f | 0x7f..=0x9f {
    expect paragraphs(text) fails Mistake { line: 1, message: "this line has a control character" }
  } else {
    expect paragraphs(text) == [Paragraph { head: Line { number: 1, text } }]
  }
}

table LineKind     | text: Str  | is_at_margin: Bool {
  statement        | "wait 1h"  | true
  comment          | "# note"   | true
  indented         | "  words"  | false
  tabbed           | "\tx # y"  | false
  indented_comment | " \t# old" | false
  empty            | ""         | false
  spaces           | "  "       | false
}

test "an indented line belongs to the margin line right above it, or else is refused" (
  kinds: List<LineKind>,
) {
  script = kinds.map(kind => kind.text).join("\n")

  // The number of each statement's line, with those of its indented lines.
  var expected = Map<Int, List<Int>>()
  for at, kind in kinds {
    if kind is :statement { expected[at + 1] = [] }
    if kind.is_at_margin or kind.text.is_blank() { continue }

    above = kinds[..at].find_last_where(other => other.is_at_margin)
    if above is some(head) and kinds[head] is :statement {
      expected[head + 1].push(at + 1)
    } else if kind is not :indented_comment {
      expect paragraphs(script) fails Mistake { line, .. } and line == at + 1
      return
    }
  }

  expect expected == Map.of(paragraphs(script), found => {
    (
      found.head.number,
      found.body.filter(line => not line.text.is_empty()).map(line => line.number),
    )
  })
}

fn tokens_of(text: Str) -> List<Token> {
  Words(Line { number: 1, text }).tokens.map(token => token)
}

test "indented lines belong to the line above, and keep their shape" {
  expect paragraphs("\u{feff}# note\r\none\r\n\n    a\n\n  # b\n\n# note\ntwo") == [
    Paragraph {
      head: Line { number: 2, text: "one" },
      body: [
        Line { number: 4, text: "  a" },
        Line { number: 5, text: "" },
        Line { number: 6, text: "# b" },
      ],
    },
    Paragraph { head: Line { number: 9, text: "two" } },
  ]
}

expect paragraphs("").is_empty()
expect paragraphs("\n  a") fails Mistake { line: 2, .. }
expect paragraphs("a\rBcc: b") fails Mistake { line: 1, .. }
expect paragraphs("a\n  \u{9b}2J") fails Mistake { line: 2, .. }
expect paragraphs(['a', '\n', 0xff]) fails Mistake { line: 2, .. }

expect tokens_of(`to a,b "x \"#\" \\ \y" # comment`)
  == [:word("to"), :word("a"), :comma, :word("b"), :quoted(`x "#" \ \y`)]

expect tokens_of(`"open`) fails Mistake { line: 1, .. }

// All of Unicode's control characters are below U+0100.
test "a line is refused for any control character but a tab, and for no other character" {
  code = each(0..0x200)
  if code == Int('\n') { return }

  text = "a{Char.of(u32(code)) else panic("this is below the surrogates")}b"
  if code is 0..=8 | 0xb..=0x1f | 0x7f..=0x9f {
    expect paragraphs(text) fails Mistake { line: 1, message: "this line has a control character" }
  } else {
    expect paragraphs(text) == [Paragraph { head: Line { number: 1, text } }]
  }
}

fn tokens_of(text: Str) -> List<Token> {
  Words(Line { number: 1, text }).tokens.map(token => token)
}

test "indented lines belong to the line above, and keep their shape" {
  expect paragraphs("\u{feff}# note\r\none\r\n\n    a\n\n  # b\n\n# note\ntwo") == [
    Paragraph {
      head: Line { number: 2, text: "one" },
      body: [
        Line { number: 4, text: "  a" },
        Line { number: 5, text: "" },
        Line { number: 6, text: "# b" },
      ],
    },
    Paragraph { head: Line { number: 9, text: "two" } },
  ]
}

expect paragraphs("").is_empty()
expect paragraphs("\n  a") fails Mistake { line: 2, .. }
expect paragraphs("a\rBcc: b") fails Mistake { line: 1, .. }
expect paragraphs("a\n  \u{9b}2J") fails Mistake { line: 2, .. }
expect paragraphs(['a', '\n', 0xff]) fails Mistake { line: 2, .. }

expect tokens_of(`to a,b "x \"#\" \\ \y" # comment`)
  == [:word("to"), :word("a"), :comma, :word("b"), :quoted(`x "#" \ \y`)]

expect tokens_of(`"open`) fails Mistake { line: 1, .. }

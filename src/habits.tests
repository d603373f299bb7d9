import ./words { Line, Mistake }

fn after(setting: Str) -> Habits {
  var program = Habits {}
  words.each_setting([Line { number: 7, text: setting }], (edit line) => program.set(edit line))
  program
}

test "each setting changes one habit" {
  expect after(`mailer "X 1"`) == Habits { mailer: "X 1" }
  expect after(`reply-prefix "SV:"`) == Habits { reply_prefix: "SV:" }
  expect after(`forward-prefix ""`) == Habits { forward_prefix: "" }
  expect after("prefixes count") == Habits { prefixing: :count }
  expect after("subject-limit 20") == Habits { subject_limit: 20 }
  expect after("quote block") == Habits { quoting: :block }
  expect after("forward attached") == Habits { forwarding: :attached }
  expect after(`signature "Bye"`) == Habits { signature: "Bye" }
  expect after("in-reply-to no") == Habits { writes_in_reply_to: false }
  expect after("references ends") == Habits { references: :ends }
  expect after("link-forwards yes") == Habits { links_forwards: true }
  expect after("message-id fixed") == Habits { message_id: :fixed }
  expect after(each("", "# a comment", "subject-limit no", "message-id new")) == Habits {}
}

expect after(each("subject-limit 0", "color red", "quote", "in-reply-to no no")) fails Mistake {
  line: 7,
  ..,
}

expect after("forward sideways") fails Mistake {
  line: 7,
  message: "expected one of inline, attached, but found 'sideways'",
}

expect after(each("message-id", "message-id keep", "message-id Fixed")) fails Mistake {
  line: 7,
  ..,
}

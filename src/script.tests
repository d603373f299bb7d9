fn parsed(script: Str) -> Statement { parse(words.paragraphs(script)[0], (_, _) => Habits {}) }

fn mistake_in(script: Str) -> Text {
  _ = parsed(script) catch mistake { return "{mistake.line}: {mistake.message}" }
  "no mistake"
}

test "a person needs only a handle" {
  expect parsed("person ann")
    == :person(Person { handle: "ann", name: "Ann", address: "ann@example.com" }, "standard")
  expect parsed(`person zoe "Zoë Ng" <z@ng.example> uses mutt zone -03:30`) == :person(
    Person { handle: "zoe", name: "Zoë Ng", address: "z@ng.example", zone: -210 },
    "mutt",
  )
}

test "a header quotes just the addresses that the SMTP library does" {
  local = each("?", "a?", "?a", "a?a", "a.?", "?.a", "a?.", ".?a", "a..?")
    .replace("?", "{Char(u8(each(0x20..0x7f)))}")
  address = "{local}@{each("X.example", "[1.2.3.4]", "[IPv6:::1]")}"
  if smtp.Address.parse(address) is some(accepted) {
    expect Person { handle: "ann", name: "", address }.header_address() == accepted.smtp_text()
  }
}

test "a new message" {
  expect parsed("plan: ann sends \"Lunch\" to bob, cc cc dan bcc eve\n  Hi\n\n  Ann")
    == :message(Draft {
      label: "plan",
      sender: "ann",
      to: ["bob", "cc"],
      cc: ["dan"],
      bcc: ["eve"],
      subject: "Lunch",
      text: ["Hi", "", "Ann"],
    })
}

fn source_of(script: Str) -> Source? {
  if parsed(script) is :message(draft) { draft.source } else { none }
}

test "messages that come from another" {
  expect source_of("bob replies to a") == Source { relation: :reply, label: "a" }
  expect source_of("bob replies all to a")
    == Source { relation: :reply, label: "a", is_to_all: true }
  expect source_of("bob follows up a") == Source { relation: :follow_up, label: "a" }
  expect source_of("bob forwards all to cat") == Source { relation: :forward, label: "all" }
}

expect parsed("bob deletes a, b") == :delete("bob", ["a", "b"])
expect parsed("wait 1h30m") == :wait(90m)
expect parsed("start 1970-01-01T01:00:00+01:00") == :start(Moment.epoch())

test "a mistake says what was expected" {
  expect mistake_in("ann sends Lunch")
    == "1: expected a subject in double quotes, but found 'Lunch'"
  expect mistake_in("ann replies a") == "1: expected 'to', but found 'a'"
  expect mistake_in("ann forwards a to bob cat")
    == "1: expected 'to', 'cc', 'bcc', 'subject' or 'via', but found 'cat'"
  expect mistake_in("ann deletes a\n  text") == "2: the statement above takes no indented lines"
  expect mistake_in("wait 1h\n  # note\n\n  text")
    == "4: the statement above takes no indented lines"
  expect mistake_in("x: ann deletes a") == "1: only a message can have a label"
  expect mistake_in("person wait") == "1: 'wait' is a keyword, so it can't be a person"
  expect mistake_in("person ann <ann>") == "1: <ann> isn't a plain ASCII mail address"
}

test "values that are out of range are refused" {
  expect parsed(each("wait -1h", "wait 1.5s", "wait 5", "start today")) fails Mistake { .. }
  expect parsed("person " + each("Ann", "../ann", "1st", "ann bob")) fails Mistake { .. }
  expect parsed("person ann zone " + each("+24:00", "+01:60", "0100", "+é:00")) fails Mistake { .. }
}

test "a mailing list has a person's defaults" {
  expect parsed("mailing-list dev") == :mailing_list(
    MailingList { contact: Person { handle: "dev", name: "Dev", address: "dev@example.com" } },
    [],
  )
  expect parsed(
    "mailing-list dev \"Developers\" <d@lists.example>\n  members ann\n  # More\n  members bob"
  )
    == :mailing_list(
      MailingList {
        contact: Person { handle: "dev", name: "Developers", address: "d@lists.example" },
      },
      [Member { handle: "ann", line: 2 }, Member { handle: "bob", line: 4 }],
    )
}

expect parsed("cat joins dev") == :membership("cat", "dev", true)
expect parsed("cat leaves dev") == :membership("cat", "dev", false)

test "mistakes in a list's statements" {
  expect mistake_in("person mailing-list")
    == "1: 'mailing-list' is a keyword, so it can't be a person"
  expect mistake_in("mailing-list wait") == "1: 'wait' is a keyword, so it can't be a mailing list"
  expect mistake_in("mailing-list dev uses mutt\n  members")
    == "1: expected the end of the line, but found 'uses'"
  expect mistake_in("mailing-list dev\n  members ann bob")
    == "2: expected the end of the line, but found 'bob'"
  expect mistake_in("x: cat joins dev") == "1: only a message can have a label"
  expect mistake_in("cat leaves dev\n  Bye") == "2: the statement above takes no indented lines"
}

test "a list's settings" {
  settings = "  tag \"[dev]\"\n  footer \"Bye\"\n  reply-to list\n  message-id replace"
  expect parsed("mailing-list dev\n{settings}") is :mailing_list(
    MailingList { tag: "[dev]", footer: "Bye", reply_to: :list, message_id: :replace, .. },
    _,
  )
  expect parsed("mailing-list dev\n{settings}\n  reply-to sender\n  message-id keep")
    is :mailing_list(MailingList { reply_to: :sender, message_id: :keep, .. }, _)
  expect parsed(
    "mailing-list dev\n  "
      + each("tag dev", "footer", "reply-to all", "message-id no", "quote above")
  ) fails Mistake { line: 2, .. }
}

test "only a reply or a forward picks a list's copy" {
  expect source_of("bob replies all to a cc cat via dev")
    == Source { relation: :reply, label: "a", is_to_all: true, via: "dev" }
  expect source_of("bob forwards a via dev to cat")
    == Source { relation: :forward, label: "a", via: "dev" }
  expect mistake_in(each("ann sends \"x\" to dev", "ann follows up a") + " via dev")
    == "1: only a reply or a forward can have 'via'"
  expect mistake_in(each("ann deletes a", "ann joins dev") + " via dev")
    == "1: expected the end of the line, but found 'via'"
  expect mistake_in("bob replies to a via dev via ops") == "1: this message already has a 'via'"
}

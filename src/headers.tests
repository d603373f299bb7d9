import extra/mime

fn named(name: Str) -> Person { Person { handle: "ann", name, address: "ann@example.com" } }

expect field("Cc", []) == ""
expect field("Subject", text_words("Re: Lunch")) == "Subject: Re: Lunch\n"
expect field("Subject", text_words("Café")) == "Subject: =?UTF-8?B?Q2Fmw6k=?=\n"

expect field("To", address_words([named("Ann Lee"), named(`Lee, "A"`), named("")]))
  == `To: Ann Lee <ann@example.com>, "Lee, \"A\"" <ann@example.com>,` + "\n <ann@example.com>\n"

expect name_words("Dr. Jörg van Dam") == [`"Dr."`, "=?UTF-8?B?SsO2cmc=?=", "van", "Dam"]

test "an address with a stray dot is quoted" {
  local = each(".ann", "a..nn", "ann.")
  expect address_words([Person { ..named(""), address: "{local}@example.com" }])
    == ["<\"{local}\"@example.com>"]
}

expect date(Moment.epoch(), 0) == "Thu, 1 Jan 1970 00:00:00 +0000"
expect date(Moment.epoch(), -210) == "Wed, 31 Dec 1969 20:30:00 -0330"
expect date(Moment.epoch() + 72h, 60) == "Sun, 4 Jan 1970 01:00:00 +0100"

table Piece | text: Str {
  word      | "lunch"
  space     | " "
  tab       | "\t"
  accent    | "é"
  emoji     | "🥪"
  specials  | `",<\`
  lookalike | "=?UTF-8?B?eA==?="
}

test "a mail library reads back any subject and name" (pieces: List<Piece>) {
  text = pieces.map(piece => piece.text).join("").repeat(each(1, 200))
  written = field("Subject", text_words(text)) + field("To", address_words([named(text)]))
  expect written.is_ascii()
    and written.lines().all(line => line.size <= 998 and not line.is_blank())

  head = mime.Headers.parse(written + "\n")
  expect (head.get_text("Subject") else "") == text
  expect mime.parse_mailboxes_strict(head.get("To") else [])
    == [mime.Mailbox { name: text, address: "ann@example.com" }]
}

test "a list's fields hold any name and address" {
  expect list_fields(named("Developers"))
    == "List-Id: Developers <ann.example.com>\nList-Post: <mailto:ann@example.com>\n"
  expect list_fields(named("")).starts_with("List-Id: <ann.example.com>\n")
  expect list_fields(Person { ..named("R&D, Köln"), address: "r&d+new?@example.com" }) == """
    List-Id: "R&D," =?UTF-8?B?S8O2bG4=?= <r&d+new?.example.com>
    List-Post: <mailto:r%26d+new%3F@example.com>

    """
}

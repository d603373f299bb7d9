import time

const cast = "person ann\nperson bob\nperson cat\nperson dan\n"
const opening = cast + "a: ann sends \"Lunch\" to bob cc cat bcc dan\n"

// Who the script's last message is addressed to, as "To / Cc".
fn last_recipients(script_text: Str) -> Text {
  last = play(script_text).messages.last() else panic("the script sends something")
  [last.to, last.cc].map(people => people.map(person => person.handle).join(" ")).join(" / ")
}

fn mistake_after_opening(rest: Str) -> Text {
  _ = play(opening + rest) catch mistake { return "{mistake.line}: {mistake.message}" }
  "no mistake"
}

test "an answer never goes to the blind copies of the original" {
  expect last_recipients(opening + "bob replies to a") == "ann / "
  expect last_recipients(opening + "bob replies all to a") == "ann / cat"
  expect last_recipients(opening + "dan replies all to a") == "ann / bob cat"
  expect last_recipients(opening + "ann follows up a") == "bob / cat"
  expect last_recipients(opening + "ann forwards a to cat") == "cat / "
}

test "the clock moves with each message and each wait" {
  send = "ann sends \"x\" to bob\n"
  story = play("{cast}start 2030-01-01T00:00:00Z\n{send}{send}wait 2d\n{send}")
  expect story.messages.map(sent => time.format(sent.sent_at))
    == ["2030-01-01T00:00:00.000Z", "2030-01-01T00:05:00.000Z", "2030-01-03T00:10:00.000Z"]
  expect story.label(MessageId(2)) == "#3"
}

test "a message's date has to fit in a header" {
  send = "\nann sends \"x\" to bob"
  expect play(
    cast + "start " + each("1900-01-02T00:00:00Z", "9999-12-30T23:59:59Z") + send
  ).messages.size == 1
  expect play(
    cast + "start " + each("1900-01-01T23:59:59Z", "9999-12-31T00:00:00Z") + send
  ) fails Mistake { line: 6, .. }
  expect play(cast + "wait 9000y\n".repeat(each(1, 5000)) + send) fails Mistake { .. }
}

test "a story that can't happen is refused" {
  expect mistake_after_opening("b: bob replies to a\ncat replies to b")
    == "7: cat didn't receive b, so can't reply to it"
  expect mistake_after_opening("ann replies to a")
    == "6: ann didn't receive a, so can't reply to it"
  expect mistake_after_opening("bob follows up a") == "6: bob didn't send a, so can't follow it up"
  expect mistake_after_opening("bob deletes a\nbob forwards a to cat")
    == "7: bob has already deleted a"
  expect mistake_after_opening("person eve\neve deletes a") == "7: eve never sent or received a"
  expect mistake_after_opening("bob forwards a")
    == "6: this message needs a recipient: add 'to', 'cc' or 'bcc'"
}

test "names are declared once, before they're used" {
  expect mistake_after_opening("eve replies to a") == "6: there's no 'person eve' above this line"
  expect mistake_after_opening("b: bob replies to b")
    == "6: no message above this line is labeled b"
  expect mistake_after_opening("a: bob replies to a") == "6: another message is already labeled a"
  expect mistake_after_opening("person ann") == "6: there's already a person called ann"
  expect mistake_after_opening("person eve <ANN@example.com>")
    == "6: ann already has the address <ANN@example.com>"
  expect mistake_after_opening("bob forwards a to cat bcc cat")
    == "6: cat is listed twice as a recipient"
  expect mistake_after_opening("start 2030-01-01T00:00:00Z")
    == "6: 'start' can come only once, before any message or wait"
}

test "each person's program shapes what they send" {
  story = play("""
    program terse like outlook-german
      quote nothing
    person ann uses the-bat
    person bob uses terse
    person cat uses old-phone
    a: ann sends "Lunch on Friday at noon" to bob, cat
    b: bob replies all to a
      Ja.
    c: ann replies all to b
    cat replies to c subject "Something else altogether, and longer"
    """)
  expect story.messages[1..].map(sent => sent.subject) == [
    "AW: Lunch on Friday at noon",
    "Re[2]: Lunch on Friday at noon",
    "Something else altogether, and",
  ]
  expect story.messages.map(sent => sent.reply_headers.references.size) == [0, 1, 2, 0]
  expect story.messages[1].lines == ["Ja."] and story.messages[1].mailer == "Microsoft Outlook"
}

test "an inline forward passes on an attachment, and a reply doesn't" {
  story = play(
    opening + """
      person eve uses mutt
      b: bob forwards a to eve
      c: eve forwards b to cat
      cat forwards c to dan
      cat replies to c
      """
  )
  expect story.messages.map(sent => sent.attachment?.message)
    == [none, none, MessageId(1), MessageId(1), none]
}

test "programs are declared once, before they're used" {
  expect mistake_after_opening("program mutt") == "6: there's already a program called mutt"
  expect mistake_after_opening(each("person eve uses pine", "program x like pine"))
    .starts_with("6: there's no program called pine, only standard, thunderbird, ")
  expect mistake_after_opening("program x\n  quote above\n  in-reply-to maybe")
    == "8: expected 'yes' or 'no', but found 'maybe'"
}

test "a reply has another Message-ID when another program sends it" {
  ids = ["gmail", "old-phone"].map(program => {
    people = "person ann\nperson bob uses {program}\n"
    copy play(people + "a: ann sends \"Lunch\" to bob\nbob replies to a").messages[1].unique_id
  })

  expect ids[0] != ids[1]
}

// `rest` begins on line 8.
fn mistake_after_list(rest: Str) -> Text {
  mistake_after_opening("mailing-list dev\n  members bob\n{rest}")
}

test "a list shares no handle or address with a person or another list" {
  kind = each("person", "mailing-list")
  expect mistake_after_list("{kind} ann") == "8: there's already a person called ann"
  expect mistake_after_list("{kind} dev") == "8: there's already a mailing list called dev"
  expect mistake_after_list("{kind} x <ANN@example.com>")
    == "8: ann already has the address <ANN@example.com>"
  expect mistake_after_list("{kind} x <DEV@example.com>")
    == "8: dev already has the address <DEV@example.com>"
}

test "of two mistakes in a program, the earlier is reported" {
  setting = each("quote sideways", `mailer "open`)
  expect mistake_after_opening("program mutt like pine\n  {setting}")
    == "6: there's already a program called mutt"
  expect mistake_after_opening("program x like pine\n  {setting}")
    .starts_with("6: there's no program called pine, only ")
  expect mistake_after_opening("program mutt x\n  {setting}")
    == "6: expected the end of the line, but found 'x'"
  expect mistake_after_opening("program x\n  quote above x\n  {setting}")
    == "7: expected the end of the line, but found 'x'"
}

test "a list's settings are read before any of its names is looked up" {
  opening_lines = each("mailing-list ann\n  members bob", "mailing-list dev\n  members eve")
  expect mistake_after_opening("{opening_lines}\n  reply-to all\n  tag \"open")
    == "8: expected 'sender' or 'list', but found 'all'"
  expect mistake_after_opening("mailing-list ann\n  members eve")
    == "6: there's already a person called ann"
}

test "only a member leaves, and only someone else joins" {
  expect mistake_after_list("bob leaves dev\nbob joins dev\ncat joins dev") == "no mistake"
  expect mistake_after_list(each("bob joins dev", "  members bob"))
    == "8: bob is already a member of dev"
  expect mistake_after_list("cat leaves dev") == "8: cat isn't a member of dev"
  expect mistake_after_list("  members eve") == "8: there's no 'person eve' above this line"
  expect mistake_after_list("cat joins ann") == "8: there's no 'mailing-list ann' above this line"
}

test "a list can't act, be a member or get a blind copy" {
  line = each(
    "dev sends \"x\" to ann",
    "dev replies to a",
    "dev deletes a",
    "dev joins dev",
    "  members dev",
    "ann sends \"x\" to bob bcc dev",
  )

  expect mistake_after_list(line) == "8: dev is a mailing list, but this needs a person"
}

test "joining and leaving take no time" {
  story = play("""
    person ann
    mailing-list dev
    ann joins dev
    start 2030-01-01T00:00:00Z
    ann sends "x" to ann
    ann leaves dev
    ann sends "x" to ann
    """)
  expect story.messages.map(sent => time.format(sent.sent_at))
    == ["2030-01-01T00:00:00.000Z", "2030-01-01T00:05:00.000Z"]
}

test "a list is a recipient like any other, even with no members" {
  to_list = cast
    + "mailing-list dev\n  members ann, bob\nmailing-list idle\n"
    + "a: ann sends \"Lunch\" to idle cc dev\n"
  expect last_recipients(to_list + "bob replies all to a") == "ann / idle dev"
  expect last_recipients(to_list + "bob replies all to a to dev") == "ann dev / idle"
  expect last_recipients(to_list + "ann replies to a") == "ann / "
  expect last_recipients(to_list + "ann follows up a") == "idle / dev"
  expect last_recipients(to_list + "ann forwards a to idle") == "idle / "
  expect mistake_after_list("ann sends \"x\" to dev cc dev")
    == "8: dev is listed twice as a recipient"
}

test "a tag is added after the sender's subject limit, and each list gives its own id" {
  sent = play("""
    person ann uses old-phone
    mailing-list dev
      tag "[dev]"
      message-id replace
    mailing-list ops
      message-id replace
    mailing-list all
    ann sends "Something else altogether, and longer" to dev, ops, all
    """).messages[0]
  expect sent.subject_of(:via(ListId(0))) == "[dev] Something else altogether, and"

  ids = sent.list_copies.map(relayed => sent.id_of(:via(relayed.list)))
  expect Set.of(ids).size == 3 and ids[2] == sent.unique_id
}

const two_lists = cast + """
  person eve uses mutt
  mailing-list dev
    members ann, bob, cat, eve
    tag "[dev]"
    reply-to list
  mailing-list ops
    members cat, eve
    tag "[ops]"
  a: ann sends "Lunch" to ops cc dev, bob

  """

fn last_message(script_text: Str) -> Message {
  play(script_text).messages.last() else panic("the script sends something")
}

// The subject and the recipients of one more message.
fn answer_to_lists(line: Str) -> Text {
  "{last_message(two_lists + line).subject} -> {last_recipients(two_lists + line)}"
}

test answer_to_lists {
  "bob replies to a"                                   => "Re: Lunch -> ann / "
  "bob replies to a via dev"                           => "Re: [dev] Lunch -> dev / "
  "bob replies all to a via dev"                       => "Re: [dev] Lunch -> dev / ops"
  "cat replies all to a"                               => "Re: [ops] Lunch -> ann / ops dev bob"
  "ann replies to a"                                   => "Re: [dev] Lunch -> dev / "
  "ann forwards a to dan"                              => "Fwd: [dev] Lunch -> dan / "
  "ann follows up a"                                   => "Re: Lunch -> ops / dev bob"
  "cat leaves dev\ncat replies to a via dev"           => "Re: [dev] Lunch -> dev / "
  "b: dan sends \"Tea\" to dev\ndan forwards b to bob" => "Fwd: Tea -> bob / "
}

test "the copy that's attached is passed on by an inline forward" {
  expect last_message(
    two_lists + "b: eve forwards a via dev to dan\ndan forwards b to bob"
  ).attachment == CopyId { message: MessageId(0), route: :via(ListId(0)) }
}

test "'via' needs a copy from that list" {
  posted = "b: ann sends \"x\" to dev cc cat\ncat joins dev\n"
  expect mistake_after_list(
    posted + each("cat replies to b via dev", "cat forwards b via dev to ann")
  ) == "10: cat has no copy of b from that list"
  expect mistake_after_list("bob replies to a via dev") == "8: bob has no copy of a from that list"
  expect mistake_after_list("bob replies to a via ann")
    == "8: there's no 'mailing-list ann' above this line"
  expect mistake_after_list(posted + "bob deletes b\nbob replies to b via dev")
    == "11: bob has already deleted b"
}

test "no built-in program has a fixed id" {
  for _, program in play("").programs { expect program.message_id is :new }
}

test "all that a person sends has their fixed id, with their domain as it was typed" {
  story = play("""
    program scanner
      message-id fixed
    person scan-2 "Copier" <Hall@Office.Example> uses scanner
    person bob
    a: scan-2 sends "Scan" to bob
    b: bob replies to a
    c: scan-2 replies to b
    scan-2 follows up c
    scan-2 forwards b to bob
    """)
  expect story.messages.map(sent => sent.id_of(:direct) == "scan-2.fixed@Office.Example")
    == [true, false, true, true, true]
}

// This has every kind of statement.
const every_statement = """
  start 2030-01-01T00:00:00Z
  program kiosk
    quote nothing
  person ann uses kiosk
  person bob
  mailing-list dev
    members ann
    tag "[dev]"
  bob joins dev
  a: ann sends "Lunch" to dev
  wait 2h
  bob leaves dev
  bob deletes a
  """

test "an indented comment on any line changes nothing, unless it's in a message's text" {
  var lines = every_statement.lines().map(line => copy line)
  at = each(0..=lines.size)
  comment = each("#", "# wait 1h", `#"open`)
  lines.insert(at, each(" ", "  ", "\t", "      ") + comment)

  commented = play(lines.join("\n"))
  if at > 0 and lines[at - 1].contains(" sends ") {
    expect commented.messages[0].lines == [comment]
  } else {
    expect commented == play(every_statement)
  }
}

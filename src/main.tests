// These tests run the real main on a simulated machine. The scripts and helpers that they share
// come first, and then the tests by topic.
import codec
import json
import sha256
import extra/mbox
import extra/mime
import server/scenarios { CommandResult, check_all_or_nothing, read_file, run_command, write_file }
import ./truth { Mailbox, Truth }

// ---- Scripts ----

const example: [u8] = embed "../examples/offsite.mail"

const first_run: [u8] = embed "../examples/lunch.mail"
const readme: [u8] = embed "../README.md"

const lunch = """
  person ann
  person bob
  person cat
  plan: ann sends "Lunch" to bob bcc cat
    From noon?
  bob replies to plan
    Yes.
  bob deletes plan
  """

const three_people = "person ann\nperson bob\nperson cat\n"

const three_programs = """
  start 2024-03-04T09:00:00Z
  person ann uses the-bat
  person bob uses outlook-german zone +01:00
  person cat uses old-phone
  a: ann sends "Lunch on Friday at noon" to bob, cat
  wait 2h
  b: bob replies all to a
  c: ann replies all to b
  d: cat replies to c

  """

const scanner = """
  program scanner
    message-id fixed
  person scan <copier@office.example> uses scanner
  person bob

  """

const scanner_id = "<scan.fixed@office.example>"

// ---- Running the command ----

fn with_tool(scene: fn()) {
  scenarios.run(main, autostart: false, files: [("lunch", lunch)], scene)
}

// Plays a script into out/, and returns each mailbox's answers.
fn play_script(script: Str, options: Str = "") -> List<Mailbox> {
  write_file("s.mail", script)
  expect run_command("s.mail out {options}") == CommandResult {}
  written_truth().mailboxes
}

// Expects the command to write nothing, and to report `problem`, which begins with a line's number.
fn expect_refused(script: Str, problem: Str) {
  write_file("s.mail", script)
  expect run_command("s.mail out")
    == CommandResult { exit_code: 1, stderr: "mailplay: s.mail:{problem}\n" }
  expect files_under("out/").is_empty()
}

// ---- Reading what it wrote ----

fn written(path: Str) -> Text { read_file("out/{path}") else panic("{path} is missing") }

// The messages in an mbox, for a reader that removes mboxrd's ">" or for one that leaves it.
fn messages_in(path: Str, keeps_quoting: Bool = false) -> List<Text> {
  var file: List<u8>? = written("mailboxes/{path}.mbox").into_bytes()
  var reader = mbox.Reader.new(), found = List<Text>()
  reader.keeps_quoting = keeps_quoting
  while reader.next(() => file.take()) is some(entry) { found.push(entry.bytes.utf8_lossy()) }
  found
}

// The text of each file below a folder, in the order of their paths.
fn files_under(folder: Str) -> List<Text> {
  var paths = List<Text>()
  scenarios.main_host().edit_disk(disk => {
    paths = disk.files.keys().filter(path => path.contains(folder))
  })

  paths.sorted().map(path => read_file(path) else panic("{path} was listed"))
}

fn maildir_of(person: Str) -> List<Text> { files_under("out/mailboxes/{person}/cur/") }

fn header(text: Str, name: Str) -> Text { mime.Headers.parse(text).get_text(name) else "" }

fn text_of(mail: [u8]) -> Text {
  mime.parse(mail, mime.Limits {}).0.body_parts("text/plain")[0].text_strict()
}

fn ids_in(path: Str) -> List<Text> { messages_in(path).map(text => header(text, "Message-ID")) }

fn written_truth() -> Truth { json.decode<Truth>(written("truth.json")) }

// Each conversation's labels and ids, as truth.json has them.
fn written_trees() -> List<List<(Text, Text)>> {
  written_truth().conversations
    .map(tree => tree.messages.map(entry => (entry.label, entry.message_id)))
}

// Each link, as "message verdict", and then its nearest ancestor if it has one.
fn Mailbox.verdicts(self) -> List<Text> {
  @links.map(link => {
    "{link.message} {link.verdict.name} {link.nearest_ancestor else ""}".trim_end()
  })
}

fn Mailbox.threads(self) -> Text {
  @header_threads.map(thread => "({thread.join(" ")})").join(" ")
}

// ---- The output folder ----

test "each person gets an inbox and a folder of sent mail" with scenarios {
  with_tool(() => {
    expect run_command("lunch out") == CommandResult {}
    paths = ["ann/Inbox", "ann/Sent", "bob/Inbox", "bob/Sent", "cat/Inbox", "cat/Sent"]
    expect paths.map(path => messages_in(path).size) == [1, 1, 0, 1, 1, 0]

    received = messages_in("cat/Inbox")[0]
    expect text_of(received) == "From noon?\n" and not received.contains("cat@")
    expect messages_in("ann/Sent") == ["Bcc: Cat <cat@example.com>\n{received}"]
  })
}

test "a Maildir has the same copies, one in each file" with scenarios {
  with_tool(() => {
    expect run_command("lunch out") == CommandResult {}
    expect run_command("lunch other --format maildir") == CommandResult {}

    name = "{story.play(lunch).messages[0].unique_name()}:2,"
    expect read_file("other/mailboxes/cat/cur/{name}") == messages_in("cat/Inbox")[0]
    expect read_file("other/mailboxes/ann/.Sent/cur/{name}") == messages_in("ann/Sent")[0]
    expect read_file("other/mailboxes/bob/cur/{name}") is none
  })
}

test "the answers are beside the mailboxes" with scenarios {
  with_tool(() => {
    expect run_command("lunch out") == CommandResult {}
    expect read_file("out/conversations.txt")
      == "plan: ann sends \"Lunch\"\n  #2: bob replies to plan \"Re: Lunch\"\n"
    expect written("links.txt").contains("#2 -> plan  lost: plan isn't in this mailbox")
    expect written("truth.json").contains(`"verdict": "parent_missing"`)
  })
}

test "the example plays" with scenarios {
  with_tool(() => {
    expect run_command("- out", input: example) == CommandResult {}
    expect written("links.txt").starts_with("ann: 2 of 4 links recoverable\n")
  })
}

// Users keep the output in their own tests, so a change to any byte of it has to be deliberate.
test "README.md shows its first run's script and output as they are" with scenarios {
  with_tool(() => {
    expect run_command("- out", input: first_run) == CommandResult {}
    for shown in [
      first_run.utf8_lossy(),
      written("mailboxes/bob/Sent.mbox"),
      written("conversations.txt"),
      "cat: {written("links.txt").cut_text("\ncat: ").1 else panic("cat has links")}",
    ] {
      expect readme.contains(shown.lines().map(line => copy "    {line}".trim_end()).join("\n"))
    }
  })
}

test "one script's output has exactly these bytes, even with 'message-id new'" with scenarios {
  script = """
    program mine like gmail
    person ann uses mine
    person bob uses mutt
    person cat uses outlook
    mailing-list dev
      members bob, cat
      message-id replace
    plan: ann sends "Lunch" to dev bcc cat
    yes: bob replies all to plan
    fwd: bob forwards yes to ann
    ann replies to fwd cc cat
    """.replace("gmail\n", each("gmail\n", "gmail\n  message-id new\n"))

  with_tool(() => {
    _ = play_script(script)
    paths = ["truth.json", "links.txt", "conversations.txt"]
      + ["ann", "bob", "cat"].flat_map(who => {
        ["Inbox", "Sent"].map(folder => "mailboxes/{who}/{folder}.mbox")
      })

    expect codec.hex(sha256.sha256(paths.map(path => written(path)).join("")))
      == "c06c353cc1a6c7b1668d7a897d69ea6bb4354ca68ca6947f2c63c08b3a222589"
  })
}

test "a missing script, and a folder that's in use" with scenarios {
  with_tool(() => {
    expect run_command("x out")
      == CommandResult { exit_code: 2, stderr: "mailplay: \"x\": no such file or folder\n" }

    write_file("out/mine", "keep")
    expect run_command("lunch out")
      == CommandResult { exit_code: 3, stderr: "mailplay: can't write out: it already exists\n" }
    expect read_file("out/mine") == "keep"
  })
}

test "a second run leaves the first one's files alone" with scenarios {
  with_tool(() => {
    _ = play_script(three_programs)
    before = files_under("out/")
    expect run_command("s.mail out")
      == CommandResult { exit_code: 3, stderr: "mailplay: can't write out: it already exists\n" }
    expect before.size == 9 and files_under("out/") == before
  })
}

test "an unknown format writes nothing" with scenarios {
  with_tool(() => {
    ended = run_command("lunch out --format eml")
    expect ended.exit_code == 2 and ended.stdout == "" and ended.stderr.contains("maildir")
    expect files_under("out/").is_empty()
  })
}

test "whatever fails, the folder is whole or absent" with scenarios {
  with_tool(() => check_all_or_nothing("lunch out"))
}

// ---- Mistakes in a script ----

test "a script with a mistake writes nothing" with scenarios {
  with_tool(() => {
    expect run_command("- out", input: lunch + "\nbob replies to plan")
      == CommandResult { exit_code: 1, stderr: "mailplay: -:9: bob has already deleted plan\n" }
    expect read_file("out/mailboxes/ann/Sent.mbox") is none
  })
}

test "a damaged script is played or refused" (position: u16, new_byte: u8?) {
  var damaged = copy example
  index = Int(position) % damaged.size
  if new_byte is some(byte) { damaged[index] = byte } else { damaged.truncate(index) }
  _ = story.play(damaged) catch mistake {
    expect 1 <= mistake.line <= damaged.split('\n').count()
    return
  }
}

test "a commented-out statement's lines don't go to the one above" with scenarios {
  (script, line) = each(
    (
      three_people + """
        ann sends "Lunch" to bob
          Friday?
        # ann sends "Pay" to cat
          Your raise is approved.
        """,
      7,
    ),
    (
      """
        program kiosk
          quote nothing
        # program scanner

          # not for now
          message-id fixed
        person ann uses kiosk
        """,
      6,
    ),
    ("person ann\nmailing-list dev\n# mailing-list ops\n  members ann\n", 4),
  )

  problem = "this line is indented, but the comment above it ended the statement"
  with_tool(() => expect_refused(script, "{line}: {problem}"))
}

test "a mistake about a list writes nothing" with scenarios {
  (members, rest, problem) = each(
    (
      "bob",
      "plan: ann sends \"Lunch\" to dev\ncat joins dev\ncat replies to plan",
      "8: cat didn't receive plan, so can't reply to it",
    ),
    (
      "cat",
      "ann sends \"Lunch\" to bob bcc dev",
      "6: dev is a mailing list, but this needs a person",
    ),
    (
      "bob, cat",
      "bob leaves dev\nplan: ann sends \"Lunch\" to dev cc bob\nbob joins dev\nbob replies to plan via dev",
      "9: bob has no copy of plan from that list",
    ),
    ("bob", "bob leaves dev\nbob leaves dev", "7: bob isn't a member of dev"),
  )

  script = "{three_people}mailing-list dev\n  members {members}\n{rest}\n"
  with_tool(() => expect_refused(script, problem))
}

test "a program can't have a list's message-id, nor a list a program's" with scenarios {
  (script, problem) = each(
    (
      "program scanner\n  quote nothing\n  message-id replace\nperson ann uses scanner\n",
      "3: expected one of new, fixed, but found 'replace'",
    ),
    (
      "person ann\nmailing-list dev\n  members ann\n  message-id fixed\n",
      "4: expected 'keep' or 'replace', but found 'fixed'",
    ),
  )

  with_tool(() => expect_refused(script, problem))
}

test "a mistake in or above a setting has its own line" with scenarios {
  (script, problem) = each(
    ("program mutt\n  quote sideways\n", "1: there's already a program called mutt"),
    (
      "person dev\nmailing-list dev\n  reply-to all\n",
      "3: expected 'sender' or 'list', but found 'all'",
    ),
    (
      "person ann\nmailing-list dev\n  members ann\n  tag \"[dev]\"\n  members eve\n",
      "5: there's no 'person eve' above this line",
    ),
  )

  with_tool(() => expect_refused(script, problem))
}

test "an address with % or ! is a mistake" with scenarios {
  address = "<bob{each("%", "!")}relay@x.example>"
  with_tool(() => {
    expect run_command("- out", input: "person ann\nperson bob {address}\n") == CommandResult {
      exit_code: 1,
      stderr: "mailplay: -:2: {address} isn't a plain ASCII mail address\n",
    }

    expect files_under("out/").is_empty()
  })
}

test "a person's name that's too long for a folder is a mistake" with scenarios {
  script = "person {"a".repeat(255)} \"A\" <a@x.example>\nperson {"b".repeat(256)}"
    + each(" \"B\" <b@x.example>\n", "\n")
  problem = "a person's name in the script can have at most 255 characters, but this has 256"
  with_tool(() => expect_refused(script, "2: {problem}"))
}

type LongText = person | list | program | label | shown_name | domain | subject

test "no length of anything in a script looks like a broken disk" with scenarios {
  (long, size, format) = (each(LongText.all), each(255, 256, 5000), each(Format.all))
  [person, list, program, label, shown_name, domain, subject] = LongText.all.map(
    kind => if kind == long { kind.name.pad_end(size, 'x') } else { "{kind.name}x" }
  ) else panic("there are seven")

  with_tool(() => {
    write_file(
      "s.mail",
      """
        program {program}
          message-id fixed
        person {person} "{shown_name}" <a@{domain}.example> uses {program}
        mailing-list {list} <dev@x.example>
          members {person}
          message-id replace
        {label}: {person} sends "{subject}" to {person}, {list}
        """,
    )
    ended = run_command("s.mail out --format {format.name}")
    if long is :domain or (long is :person and size > 255) {
      expect ended.exit_code == 1 and ended.stderr.starts_with("mailplay: s.mail:3: ")
    } else {
      expect ended == CommandResult {}
    }
  })
}

// ---- Subjects and text ----

test "each program changes the subject in its own way, and one drops the link" with scenarios {
  with_tool(() => {
    answers = play_script(three_programs)
    (b, c, d) = (messages_in("bob/Sent")[0], messages_in("ann/Sent")[1], messages_in("cat/Sent")[0])
    expect [b, c, d].map(text => header(text, "Subject")) == [
      "AW: Lunch on Friday at noon",
      "Re[2]: Lunch on Friday at noon",
      "Re: Re[2]: Lunch on Friday at",
    ]
    expect header(b, "Date") == "Mon, 4 Mar 2024 12:05:00 +0100"
    expect answers.map(held => held.verdicts().join(", ")) == [
      "b recoverable, c recoverable, d headers_dropped",
      "b recoverable, c recoverable",
      "b recoverable, c recoverable, d headers_dropped",
    ]
  })
}

test "a backslash in quotes escapes only a quote or another backslash" with scenarios {
  with_tool(() => {
    _ = play_script(three_people + `ann sends "\\\\server\share \"new\"" to bob`)
    expect header(messages_in("bob/Inbox")[0], "Subject") == `\\server\share "new"`
  })
}

test "an indented comment is ignored, except in a message's text" with scenarios {
  with_tool(() => {
    _ = play_script("""
        # the cast
      person ann
        # the boss
      person bob
      mailing-list dev
      bob joins dev
        # at last
      m: ann sends "Lunch" to dev
        Friday?
        # 12 is free
      # ann sends "Pay" to bob

        # Your raise is approved.
      wait 2h
        # later
      ann deletes m
        # by accident
      """)
    expect messages_in("bob/Inbox").map(text => copy text.cut_text("\n\n").1)
      == ["Friday?\n# 12 is free\n"]
  })
}

test "a line that begins with From reads back, whether or not a > is removed" with scenarios {
  keeps_quoting = each(true, false)
  typed = [
    "From Monday on, I am away.",
    ">From what I hear, so is Cat.",
    "ééé {"a".repeat(55)} From here it goes on.",
  ]

  with_tool(() => {
    _ = play_script("""
      program phone
        signature "From my phone"
      person ann uses phone
      person bob uses mutt
      person cat
      away: ann sends "Away" to bob
        {typed.join("\n  ")}
      fwd: bob forwards away to cat
      """)
    expected = "{typed.join("\n")}\n\nFrom my phone\n"
    expect text_of(messages_in("bob/Inbox", keeps_quoting)[0]) == expected

    (forward, _) = mime.parse(messages_in("cat/Inbox", keeps_quoting)[0], mime.Limits {})
    expect text_of(forward.attachments()[0].decoded_body_strict()) == expected
  })
}

// ---- Mailing lists ----

test "a list with a tag, a footer and Reply-To, whose members come and go" with scenarios {
  with_tool(() => {
    answers = play_script(
      three_people + """
        mailing-list dev "Developers" <dev@lists.example>
          members ann, bob
          tag "[dev]"
          footer "Sent through dev"
          reply-to list
        plan: ann sends "Lunch" to dev
          Friday?
        cat joins dev
        yes: bob replies to plan
          Yes.
        bob leaves dev
        too: cat replies to yes
          Me too.
        """
    )
    expect answers.map(held => held.inbox.join(" ")) == ["plan yes too", "plan yes", "yes too"]
    expect answers[2].verdicts() == ["yes parent_missing", "too recoverable"]

    inbox = messages_in("ann/Inbox")
    expect messages_in("bob/Inbox") == inbox[..2] and messages_in("cat/Inbox") == inbox[1..]
    expect header(messages_in("ann/Sent")[0], "Subject") == "Lunch"
    expect inbox.map(text => header(text, "Subject"))
      == ["[dev] Lunch", "Re: [dev] Lunch", "Re: [dev] Lunch"]
    expect inbox[1].ends_with("\n> Friday?\n>\n> Sent through dev\n\nSent through dev\n")
    for text in inbox {
      expect header(text, "List-Id") == "Developers <dev.lists.example>"
      expect header(text, "To") == "Developers <dev@lists.example>" and header(text, "Cc") == ""
    }
  })
}

test "a message that comes directly and from two lists" with scenarios {
  with_tool(() => {
    script = three_people.replace("bob", "bob uses mutt") + """
      mailing-list dev
        members bob
        tag "[dev]"
      mailing-list ops
        members bob, cat
        tag "[ops]"
      plan: ann sends "Lunch" to ops, dev cc bob bcc cat
      one: bob replies to plan
      two: bob replies all to plan via dev
      fwd: bob forwards plan via ops to ann
      cat deletes plan
      """
    _ = play_script(script, "--format maildir")
    (ann, bob, cat) = (maildir_of("ann"), maildir_of("bob"), maildir_of("cat"))
    expect bob.map(text => header(text, "Subject"))
      == ["Lunch", "[ops] Lunch", "[dev] Lunch", "[ops] Re: [dev] Lunch", "Re: [dev] Lunch"]
    expect Set.of(bob[..3].map(text => header(text, "Message-ID"))).size == 1
    expect cat == [bob[3]]

    expect ann.map(text => header(text, "Subject"))
      == ["Re: Lunch", "Re: [dev] Lunch", "Fwd: [ops] Lunch"]
    expect ann.all(text => header(text, "To") == "Ann <ann@example.com>")
    expect ann.map(text => header(text, "Cc"))
      == ["", "Ops <ops@example.com>, Dev <dev@example.com>", ""]
    expect mime.parse(ann[2], mime.Limits {}).0.attachments()[0].decoded_body_strict()
      == bob[1].bytes
    expect (ann + bob + cat).all(text => not text.contains("cat@"))
  })
}

// ---- Fixed ids ----

test "an answer names a fixed id as it would any other" with scenarios {
  with_tool(() => {
    answers = play_script(scanner + "doc: scan sends \"Scan 1\" to bob\nok: bob replies to doc\n")
    expect ids_in(each("scan/Sent", "bob/Inbox")) == [scanner_id]
    expect written_trees()[0][0] == ("doc", scanner_id)

    reply = messages_in("scan/Inbox")[0]
    expect header(reply, "In-Reply-To") == scanner_id and header(reply, "References") == scanner_id
    expect answers.map(held => held.verdicts()) == [["ok recoverable"], ["ok recoverable"]]
  })
}

test "two conversations that share an id are one thread" with scenarios {
  with_tool(() => {
    answers = play_script(
      scanner + "one: scan sends \"Scan 1\" to bob\ntwo: scan sends \"Scan 2\" to bob\n"
    )
    expect answers[1].inbox == ["one", "two"] and ids_in("bob/Inbox") == [scanner_id, scanner_id]
    expect written_trees() == [[("one", scanner_id)], [("two", scanner_id)]]
    expect answers[1].threads() == "(one two)"
  })
}

test "'like' passes a fixed id on, and each person has their own" with scenarios {
  with_tool(() => {
    _ = play_script("""
      program form like outlook
        message-id fixed
      program kiosk like form
      program mended like form
        message-id new
      person ann uses form
      person bob uses kiosk
      person cat uses mended
      person dan
      a: ann sends "A" to dan
      b: bob sends "B" to dan
      c: cat sends "C" to dan
      """)
    ids = ids_in("dan/Inbox")
    expect ids[..2] == ["<ann.fixed@example.com>", "<bob.fixed@example.com>"]
    expect ids[2].strip_prefix("<20240108091000.") is some(rest)
      and rest.strip_suffix("@example.com>") is some(hash)
      and codec.from_hex(hash)?.size == 8
  })
}

test "one list keeps a fixed id, and another gives each message its own" with scenarios {
  with_tool(() => {
    answers = play_script(
      scanner + """
        person cat
        mailing-list dev
          members bob
        mailing-list ops
          members cat
          message-id replace
        one: scan sends "Scan" to dev, ops
        two: scan sends "Scan" to dev, ops
        """
    )
    expect ids_in("bob/Inbox") == [scanner_id, scanner_id] and answers[1].threads() == "(one two)"

    replaced = ids_in("cat/Inbox")
    expect replaced.size == 2 and replaced[0] != replaced[1] and not replaced.has(scanner_id)
    expect answers[2].threads() == "(one) (two)"
    expect answers[1..].map(held => held.inbox_copies.map(one => one.message_id))
      == [[scanner_id, scanner_id], replaced]
  })
}

test "a Maildir keeps each message that has a fixed id, in the order of delivery" with scenarios {
  with_tool(() => {
    sends = ["C", "A", "B"].map(subject => "scan sends \"{subject}\" to bob\n")
    _ = play_script(scanner + sends.join(""), "--format maildir")
    expect maildir_of("bob").map(text => "{header(text, "Subject")} {header(text, "Message-ID")}")
      == ["C {scanner_id}", "A {scanner_id}", "B {scanner_id}"]
  })
}

test "messages with one fixed id can be attached inside each other" with scenarios {
  with_tool(() => {
    _ = play_script(
      scanner.replace("program scanner", "program scanner like mutt") + """
        a: scan sends "Scan" to bob
        b: scan forwards a to bob
        c: scan forwards b to bob
        """
    )
    inbox = messages_in("bob/Inbox")
    expect header(inbox[1], "Content-Type") != header(inbox[2], "Content-Type")
    for at in 1..3 {
      (part, errors) = mime.parse(inbox[at], mime.Limits {})
      expect errors.is_empty()
        and part.attachments()[0].decoded_body_strict() == inbox[at - 1].bytes
    }
  })
}

// ---- Links whose ids are shared ----

test "a link is ambiguous where a later message has its parent's id" with scenarios {
  with_tool(() => {
    answers = play_script(
      scanner + """
        person cat
        one: scan sends "Scan" to bob, cat
        ok: bob replies all to one
        two: scan sends "Scan" to bob
        """
    )
    expect answers.map(held => held.verdicts())
      == [["ok ambiguous"], ["ok ambiguous"], ["ok recoverable"]]

    expect written("links.txt").lines().filter(line => line.contains(" link ")) == [
      "scan: 0 of 1 link recoverable",
      "bob: 0 of 1 link recoverable",
      "cat: 1 of 1 link recoverable",
    ]
  })
}

test "an answer can make its own link ambiguous, and an older id still leads back" with scenarios {
  with_tool(() => {
    answers = play_script(
      scanner + """
        person ann
        ask: ann sends "Scans" to scan, bob
        one: scan replies all to ask
        more: scan follows up one
        ok: ann replies all to more
        bob deletes more
        """
    )
    expect answers[each(0, 2)].verdicts()
      == ["one recoverable", "more ambiguous ask", "ok ambiguous ask"]
    expect answers[1].verdicts() == ["one recoverable", "ok parent_missing one"]
  })
}

test "only other messages that are still here spoil a parent's or an ancestor's id" with scenarios {
  with_tool(() => {
    answers = play_script(
      scanner + """
        person cat
        mailing-list dev
          members bob
        one: scan sends "Scan" to bob, cat, dev
        two: scan sends "Scan" to bob, cat
        ok: bob replies all to one
        yes: cat replies all to ok
        bob deletes two
        cat deletes ok
        """
    )
    expect answers[1].verdicts() == ["ok recoverable", "yes recoverable"]
    expect answers[2].verdicts() == ["yes parent_missing"]
  })
}

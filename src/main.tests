// These tests run the real main on a simulated machine.
import extra/mbox
import server/scenarios { CommandResult, check_all_or_nothing, read_file, run_command, write_file }

const lunch = """
  person ann
  person bob
  person cat
  plan: ann sends "Lunch" to bob bcc cat
    From noon?
  bob replies to plan
    Yes.
  bob deletes plan
  """

fn with_tool(scene: fn()) {
  scenarios.run(main, autostart: false, files: [("lunch", lunch)], scene)
}

fn messages_in(path: Str) -> List<Text> {
  file = read_file("out/mailboxes/{path}.mbox") else panic("{path} is missing")
  mbox.parse(file).map(entry => entry.bytes.utf8_lossy())
}

test "each person gets an inbox and a folder of sent mail" with scenarios {
  with_tool(() => {
    expect run_command("lunch out") == CommandResult {}
    paths = ["ann/Inbox", "ann/Sent", "bob/Inbox", "bob/Sent", "cat/Inbox", "cat/Sent"]
    expect paths.map(path => messages_in(path).size) == [1, 1, 0, 1, 1, 0]

    received = messages_in("cat/Inbox")[0]
    expect received.ends_with("\n\nFrom noon?\n") and not received.contains("cat@")
    expect messages_in("ann/Sent") == ["Bcc: Cat <cat@example.com>\n{received}"]
  })
}

test "a Maildir has the same copies, one in each file" with scenarios {
  with_tool(() => {
    expect run_command("lunch out") == CommandResult {}
    expect run_command("lunch other --format maildir") == CommandResult {}

    name = "{story.play(lunch).messages[0].unique_name()}:2,"
    expect read_file("other/mailboxes/cat/cur/{name}") == messages_in("cat/Inbox")[0]
    expect read_file("other/mailboxes/ann/.Sent/cur/{name}") == messages_in("ann/Sent")[0]
    expect read_file("other/mailboxes/bob/cur/{name}") is none
  })
}

test "the answers are beside the mailboxes" with scenarios {
  with_tool(() => {
    expect run_command("lunch out") == CommandResult {}
    expect read_file("out/conversations.txt")
      == "plan: ann sends \"Lunch\"\n  #2: bob replies to plan \"Re: Lunch\"\n"
    expect (read_file("out/links.txt") else "").contains(
      "#2 -> plan  lost: plan isn't in this mailbox"
    )
    expect (read_file("out/truth.json") else "").contains(`"verdict": "parent_missing"`)
  })
}

const example: [u8] = embed "../examples/offsite.mail"

test "the example plays" with scenarios {
  with_tool(() => {
    expect run_command("- out", input: example) == CommandResult {}
    expect (read_file("out/links.txt") else "").starts_with("ann: 2 of 4 links recoverable\n")
  })
}

test "a damaged script is played or refused" (position: u16, new_byte: u8?) {
  var damaged = copy example
  index = Int(position) % damaged.size
  if new_byte is some(byte) { damaged[index] = byte } else { damaged.truncate(index) }
  _ = story.play(damaged) catch mistake {
    expect 1 <= mistake.line <= damaged.split('\n').count()
    return
  }
}

test "a script with a mistake writes nothing" with scenarios {
  with_tool(() => {
    expect run_command("- out", input: lunch + "\nbob replies to plan")
      == CommandResult { exit_code: 1, stderr: "mailplay: -:9: bob has already deleted plan\n" }
    expect read_file("out/mailboxes/ann/Sent.mbox") is none
  })
}

test "a missing script, and a folder that's in use" with scenarios {
  with_tool(() => {
    expect run_command("x out")
      == CommandResult { exit_code: 2, stderr: "mailplay: \"x\": no such file or folder\n" }

    write_file("out/mine", "keep")
    expect run_command("lunch out")
      == CommandResult { exit_code: 3, stderr: "mailplay: can't write out: it already exists\n" }
    expect read_file("out/mine") == "keep"
  })
}

test "whatever fails, the folder is whole or absent" with scenarios {
  with_tool(() => check_all_or_nothing("lunch out"))
}

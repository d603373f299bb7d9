// Checks when two messages may share a Message-ID, in one script and across several.
import extra/mime
import ../mail_text
import ../mailboxes { copies, ids }
import ../post { Folder, Route }
import ../story
import ./model { Step, Who, model_of }

test "two messages share an id only if one person sent both, with a fixed id" (
  steps: List<Step>,
  fixed: List<Who>,
) {
  model = model_of(steps, fixed)
  played = story.play(model.script)
  var first_with = Map<List<Text>, Int>()
  for who in Who.all {
    for folder in Folder.all {
      found = copies(played, who.name, folder)
      for position, (at, _) in model.copies_in(who, folder) {
        id = ids(mime.Headers.parse(found[position]), "Message-ID")
        first = first_with.get_or_insert(id, at)
        sender = model.mails[at].sender
        expect first == at
          or (fixed.has(sender)
            and model.mails[first].sender == sender
            and id == [sender.fixed_id()])
      }
    }
  }
}

// Declares `who` differently in one way: by a name, a zone or any one habit.
fn with_one_change(script: Str, who: Who) -> Text {
  habits = [
    `mailer "Other"`,
    `reply-prefix "Antw:"`,
    `forward-prefix "Doorst:"`,
    "prefixes count",
    "subject-limit 3",
    "quote above",
    "quote nothing",
    "forward attached",
    `signature "Bye"`,
    "in-reply-to no",
    "references parent",
    "link-forwards yes",
    "message-id fixed",
  ]

  (person, uses) = ("person {who.name}", "uses {who.program}")
  declarations = habits.map(habit => {
    "program other like {who.program}\n  {habit}\n{person} uses other"
  }) + ["{person} \"Other\" {uses}", "{person} {uses} zone +01:00"]

  script.replace("{person} {uses}", each(declarations))
}

// A fixed id is meant to be reused, so it's left out. An id that a list gives in its place isn't.
fn expect_one_message_for_each_id(scripts: [Text]) {
  var by_id = Map<Text, List<Text>>()
  for script in scripts {
    played = story.play(script)
    for sent in played.messages {
      routes = [Route.direct] + sent.list_copies.map(relayed => Route.via(relayed.list))
      received = routes.map(route => mail_text.copy_text(sent, route, [], played.messages))
      for route in routes {
        if sent.id_of(route) == "{sent.sender.handle}.fixed@example.com" { continue }
        first_seen = by_id.get_or_insert(sent.id_of(route), received)
        expect first_seen == received
      }
    }
  }
}

test "two scripts share an id only for the same message" (steps: List<Step>, others: List<Step>) {
  expect_one_message_for_each_id([model_of(steps).script, model_of(others).script])
}

test "a change to a person changes the id of each message that it alters" (
  steps: [Step; 6],
  who: Who,
) {
  script = model_of(steps).script
  expect_one_message_for_each_id([script, with_one_change(script, who)])
}

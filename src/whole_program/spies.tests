// Adds a spy to the model's scripts, and checks that nobody else's mail shows a blind copy or a
// list's member.
import ../mailboxes { copies }
import ../post { Folder }
import ../story
import ./model { Group, Step, Who, model_of }

// What a spy adds to a script. A line is known by its position in that script.
data Spy {
  program: Text = "standard",
  blind_copies: List<Int> = [],         // The lines whose messages the spy gets.
  lines_after: Map<Int, Text> = Map(),  // What the spy does after a line.
}

fn with_spy(script: Str, spy: Spy) -> Text {
  var spied_on = "person spy uses {spy.program}\n"
  for at, line in script.lines() {
    spied_on += if spy.blind_copies.has(at) { "{line} bcc spy\n" } else { "{line}\n" }
    if spy.lines_after.get(at) is some(added) { spied_on += added }
  }

  spied_on
}

// The position of each message's line in a model's script, by the message's number.
fn message_lines(script: Str) -> List<Int> {
  var found = List<Int>()
  for at, line in script.lines() {
    if line.starts_with("m{found.size}:") { found.push(at) }
  }

  found
}

test "a blind copy of everything changes no byte of anyone else's inbox" (
  steps: List<Step>,
  fixed: List<Who>,
) {
  script = model_of(steps, fixed).script
  spy = Spy { blind_copies: message_lines(script) }
  (plain, spied_on) = (story.play(script), story.play(with_spy(script, spy)))
  for who in Who.all {
    expect copies(plain, who.name, :inbox) == copies(spied_on, who.name, :inbox)
  }
}

test "a member of every list changes no byte of anyone else's mailbox" (
  steps: List<Step>,
  fixed: List<Who>,
) {
  script = model_of(steps, fixed).script
  joins = Group.all.map(group => "spy joins {group.name}\n").join("")
  spy = Spy { lines_after: Map.of_pairs([(message_lines(script)[0] - 1, joins)]) }
  (plain, spied_on) = (story.play(script), story.play(with_spy(script, spy)))
  for who in Who.all {
    for folder in Folder.all {
      expect copies(plain, who.name, folder) == copies(spied_on, who.name, folder)
    }
  }
}

// Between them, these quote and forward in every way.
table SpyProgram | text: Str {
  quotes_below   | "gmail"
  attaches       | "mutt"
  summarizes     | "outlook"
  quotes_nothing | "old-phone"
}

// What a spy does with a blind copy. An open act writes to someone else.
table SpyAct      | verb: Str        | rest: Str       | is_open: Bool {
  reply           | "replies to"     | ""              | true
  reply_all       | "replies all to" | ""              | true
  forward         | "forwards"       | "to ann cc bob" | true
  forward_to_self | "forwards"       | "to spy"        | false
  delete          | "deletes"        | ""              | false
}

// `back` counts from the newest message.
data SpyMove { act: SpyAct, back: u8 }

// Two versions of a script that nobody else should be able to tell apart. In `busy`, the spy gets a
// blind copy of everything and makes every move. In `quiet`, the spy makes only the open moves, and
// gets only the blind copies that those need.
data SpyScripts { busy: Text, quiet: Text }

// The spy makes one move after each line from the first message on, until the moves run out.
fn with_active_spy(script: Str, program: SpyProgram, moves: [SpyMove]) -> SpyScripts {
  messages = message_lines(script)
  var busy = Spy { program: program.text, blind_copies: messages }
  var quiet = Spy { program: program.text }
  var deleted = Set<Int>()
  for made, move in moves.first_items(script.lines().size - messages[0]) {
    at = messages[0] + made
    target = max(messages.count(line => line <= at) - 1 - Int(move.back) % 4, 0)
    if deleted.has(target) { continue }

    action = "spy {move.act.verb} m{target} {move.act.rest}\n"
    if move.act is :delete {
      busy.lines_after[at] = action
      deleted.add(target)
    } else {
      busy.lines_after[at] = "{action}  Look.\n"
      quiet.lines_after[at] = if move.act.is_open { "{action}  Look.\n" } else { "wait 5m\n" }
      if move.act.is_open { quiet.blind_copies.push(messages[target]) }
    }
  }

  SpyScripts { busy: with_spy(script, busy), quiet: with_spy(script, quiet) }
}

fn expect_spy_stays_hidden(scripts: SpyScripts) {
  (busy, quiet) = (story.play(scripts.busy), story.play(scripts.quiet))
  for who in Who.all {
    inbox = copies(busy, who.name, :inbox)
    expect inbox == copies(quiet, who.name, :inbox)

    // The open moves are in both versions, so that comparison can't see into them. They may show
    // who sent them, but what they quote or attach mustn't name the spy.
    for text in inbox {
      expect not text.trim_prefix("From: Spy <spy@example.com>\n").lower_ascii().contains("spy")
    }
  }
}

test "a blind copy stays hidden when its reader forwards, replies and deletes" (
  steps: List<Step>,
  program: SpyProgram,
  moves: List<SpyMove>,
  fixed: List<Who>,
) {
  expect_spy_stays_hidden(with_active_spy(model_of(steps, fixed).script, program, moves))
}

test "a blind copy stays hidden through any two moves, in each kind of program" {
  // Cat's program attaches, so the spy also gets a message that holds one of the blind copies.
  script = model_of([Step { who: :cat, verb: :forward, back: 0, named: [(:eve, :to)] }]).script
  moves = [
    SpyMove { act: each(SpyAct.all), back: 0 },
    SpyMove { act: each(SpyAct.all), back: each(0, 1) },
  ]
  scripts = with_active_spy(script, each(SpyProgram.all), moves)
  expect scripts.busy.contains("\nspy {moves[0].act.verb} m0")
  expect_spy_stays_hidden(scripts)
}

test "moving someone to Bcc looks the same as dropping them, though a quotation may name them" {
  opening = model_of([]).script.replace("uses old-phone", "uses {each(SpyProgram.all).text}")
  moved = story.play(opening + "bob replies all to m0 bcc cat")
  dropped = story.play(opening + "bob replies to m0")
  expect copies(moved, "cat", :inbox).size == 2 and copies(dropped, "cat", :inbox).size == 1
  expect copies(moved, "ann", :inbox) == copies(dropped, "ann", :inbox)
}

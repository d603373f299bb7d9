// Plays generated scripts, and compares the mail that comes out with a plain model of the spec.
import time
import zone
import extra/mime
import ./story
import ./truth
import ./words { Mistake }

table Who | program: Str {
  ann     | "gmail"
  bob     | "old-phone"
  cat     | "mutt"
  dan     | "helpdesk"
  eve     | "eudora"
}

table Verb  | text: Str {
  send      | "sends"
  reply     | "replies to"
  reply_all | "replies all to"
  follow_up | "follows up"
  forward   | "forwards"
  delete    | "deletes"
}

type Field = to | cc | bcc

// `back` counts from the newest message. A person's last entry in `named` is the one that counts.
data Step { who: Who, verb: Verb, back: u8, named: List<(Who, Field)> }

data Mail { sender: Who, recipients: Map<Who, Field>, parent: Int?, deleted_by: List<Who> = [] }

fn Mail.is_in(self, who: Who, folder: Folder) -> Bool {
  not @deleted_by.has(who) and if folder is :sent { @sender == who } else { @recipients.has(who) }
}

fn Mail.is_held_by(self, who: Who) -> Bool { @is_in(who, :inbox) or @is_in(who, :sent) }

fn Mail.in_field(self, field: Field) -> List<Text> {
  listed = @recipients.keys().filter(who => @recipients[who] == field)
  listed.map(who => "{who.name}@example.com").sorted()
}

// Message number n is labeled mn.
data Model { script: Text, mails: List<Mail> = [] }

// Adds each step that the spec allows to the script, and expects the others to be refused.
fn model_of(steps: [Step]) -> Model {
  var model = Model {
    script: Who.all.map(who => "person {who.name} uses {who.program}\n").join(""),
  }

  model.take_step(Step {
    who: :ann,
    verb: :send,
    back: 0,
    named: [(:bob, :to), (:cat, :cc), (:dan, :bcc)],
  })

  for step in steps { model.take_step(step) }
  model
}

fn Model.take_step(edit self, step: Step) {
  target = max(@mails.size - 1 - Int(step.back) % 4, 0)
  line = line_for(step, "m{@mails.size}", "m{target}")
  recipients = @recipients_of(step, target)
  is_allowed = match step.verb {
    :send => true
    :reply | :reply_all => @mails[target].is_in(step.who, :inbox)
    :follow_up => @mails[target].is_in(step.who, :sent)
    :forward | :delete => @mails[target].is_held_by(step.who)
  }

  if not is_allowed or (recipients.is_empty() and step.verb is not :delete) {
    expect story.play(@script + line) fails Mistake { .. }
    return
  }

  @script += line
  if step.verb is :delete {
    @mails[target].deleted_by.push(step.who)
  } else {
    @mails.push(Mail {
      sender: step.who,
      recipients,
      parent: if step.verb is :send { none } else { target },
    })
  }
}

fn Model.recipients_of(self, step: Step, target: Int) -> Map<Who, Field> {
  var recipients = Map<Who, Field>()
  if step.verb is :reply_all | :follow_up {
    for who, field in @mails[target].recipients {
      if field is :bcc { continue }
      if step.verb is :follow_up {
        recipients[who] = field
      } else if who != step.who {
        recipients[who] = :cc
      }
    }
  }

  if step.verb is :reply | :reply_all { recipients[@mails[target].sender] = :to }
  for (who, field) in step.named { recipients[who] = field }
  recipients
}

fn line_for(step: Step, label: Str, target: Str) -> Text {
  if step.verb is :delete { return "{step.who.name} deletes {target}\n" }
  var line = "{label}: {step.who.name} {step.verb.text} "
  line += if step.verb is :send { "\"Lunch\"" } else { target }
  for who, field in Map.of_pairs(step.named) { line += " {field.name} {who.name}" }
  line + "\n"
}

fn texts_in(played: Story, owner: PersonId, folder: Folder) -> List<Text> {
  played.post.holdings(owner, folder)
    .flat_map(held => { held.routes.map(route => copy_text(played, held, route)) })
}

fn copies(played: Story, who: Who, folder: Folder) -> List<Text> {
  texts_in(played, PersonId(Int(who)), folder)
}

fn addresses(head: mime.Headers, field: Field) -> List<Text> {
  mime.parse_mailboxes_strict(head.get(field.name) else []).map(found => found.address).sorted()
}

fn ids(head: mime.Headers, name: Str) -> List<Text> {
  mime.parse_message_ids(head.get(name) else [])
}

test "each folder has the model's messages, addressed as in the model" (steps: List<Step>) {
  model = model_of(steps)
  played = story.play(model.script)
  for who in Who.all {
    for folder in Folder.all {
      expected =
        List.filled_by(model.mails.size, at => at).filter(at => model.mails[at].is_in(who, folder))
      found = copies(played, who, folder)
      expect found.size == expected.size
      for position, at in expected {
        head = mime.Headers.parse(found[position])
        mail = model.mails[at]
        expect ids(head, "Message-ID") == [played.messages[at].id]
        expect addresses(head, :to) == mail.in_field(:to)
          and addresses(head, :cc) == mail.in_field(:cc)
        expect addresses(head, :bcc) == if folder is :sent { mail.in_field(:bcc) } else { [] }
      }
    }
  }
}

test "a blind copy of everything changes no byte of anyone else's inbox" (steps: List<Step>) {
  script = model_of(steps).script
  with_spy = script.replace("m0:", "person spy\nm0:")
    .lines()
    .map(line => if line.starts_with("m") { "{line} bcc spy" } else { line })
  (plain, spied_on) = (story.play(script), story.play(with_spy.join("\n")))
  for who in Who.all {
    expect copies(plain, who, :inbox) == copies(spied_on, who, :inbox)
  }
}

// Between them, these quote and forward in every way.
table SpyProgram | text: Str {
  quotes_below   | "gmail"
  attaches       | "mutt"
  summarizes     | "outlook"
  quotes_nothing | "old-phone"
}

// What a spy does with a blind copy. An open act writes to someone else.
table SpyAct      | verb: Str        | rest: Str       | is_open: Bool {
  reply           | "replies to"     | ""              | true
  reply_all       | "replies all to" | ""              | true
  forward         | "forwards"       | "to ann cc bob" | true
  forward_to_self | "forwards"       | "to spy"        | false
  delete          | "deletes"        | ""              | false
}

// `back` counts from the newest message.
data SpyMove { act: SpyAct, back: u8 }

// Two versions of a script that nobody else should be able to tell apart. In `busy`, the spy gets a
// blind copy of everything and makes every move. In `quiet`, the spy makes only the open moves, and
// gets only the blind copies that those need.
data SpyScripts { busy: Text, quiet: Text }

// The spy makes one move after each message or deletion in `script`, until the moves run out.
fn with_active_spy(script: Str, program: SpyProgram, moves: [SpyMove]) -> SpyScripts {
  var busy = "person spy uses {program.text}\n", quiet = copy busy
  var sent = 0, moves_made = 0, deleted = Set<Int>(), used_openly = Set<Int>()
  for line in script.lines() {
    is_message = line.starts_with("m")
    busy += if is_message { "{line} bcc spy\n" } else { "{line}\n" }
    quiet += "{line}\n"
    sent += Int(is_message)
    if sent == 0 { continue }

    move = moves.get(moves_made) else continue
    moves_made += 1
    target = max(sent - 1 - Int(move.back) % 4, 0)
    if deleted.has(target) { continue }

    action = "spy {move.act.verb} m{target} {move.act.rest}\n"
    if move.act is :delete {
      busy += action
      deleted.add(target)
    } else {
      busy += "{action}  Look.\n"
      quiet += if move.act.is_open { "{action}  Look.\n" } else { "wait 5m\n" }
      if move.act.is_open { used_openly.add(target) }
    }
  }

  quiet_lines = quiet.lines().map(line => {
    if used_openly.any(at => line.starts_with("m{at}:")) { "{line} bcc spy" } else { line }
  })

  SpyScripts { busy, quiet: quiet_lines.join("\n") }
}

fn inbox_of(played: Story, who: Who) -> List<Text> {
  at = played.people.find_where(person => person.handle == who.name)
    else panic("everyone is declared")
  texts_in(played, PersonId(at), :inbox)
}

fn expect_spy_stays_hidden(scripts: SpyScripts) {
  (busy, quiet) = (story.play(scripts.busy), story.play(scripts.quiet))
  for who in Who.all {
    inbox = inbox_of(busy, who)
    expect inbox == inbox_of(quiet, who)

    // The open moves are in both versions, so that comparison can't see into them. They may show
    // who sent them, but what they quote or attach mustn't name the spy.
    for text in inbox {
      expect not text.trim_prefix("From: Spy <spy@example.com>\n").lower_ascii().contains("spy")
    }
  }
}

test "a blind copy stays hidden when its reader forwards, replies and deletes" (
  steps: List<Step>,
  program: SpyProgram,
  moves: List<SpyMove>,
) {
  expect_spy_stays_hidden(with_active_spy(model_of(steps).script, program, moves))
}

test "a blind copy stays hidden through any two moves, in each kind of program" {
  // Cat's program attaches, so the spy also gets a message that holds one of the blind copies.
  script = model_of([Step { who: :cat, verb: :forward, back: 0, named: [(:eve, :to)] }]).script
  moves = [
    SpyMove { act: each(SpyAct.all), back: 0 },
    SpyMove { act: each(SpyAct.all), back: each(0, 1) },
  ]
  scripts = with_active_spy(script, each(SpyProgram.all), moves)
  expect scripts.busy.contains("\nspy {moves[0].act.verb} m0")
  expect_spy_stays_hidden(scripts)
}

test "moving someone to Bcc looks the same as dropping them, though a quotation may name them" {
  opening = model_of([]).script.replace("uses old-phone", "uses {each(SpyProgram.all).text}")
  moved = story.play(opening + "bob replies all to m0 bcc cat")
  dropped = story.play(opening + "bob replies to m0")
  expect copies(moved, :cat, :inbox).size == 2 and copies(dropped, :cat, :inbox).size == 1
  expect copies(moved, :ann, :inbox) == copies(dropped, :ann, :inbox)
}

test "the answers agree with the model and with the mail's own headers" (steps: List<Step>) {
  model = model_of(steps)
  played = story.play(model.script)
  answers = truth.of(played)
  entries = answers.conversations.flat_map(conversation => conversation.messages)
  expect entries.size == model.mails.size
  expect Map.of(entries, entry => (entry.label, entry.parent)) == Map.of_pairs(
    List.filled_by(model.mails.size, at => ("m{at}", model.mails[at].parent.map(n => "m{n}")))
  )

  for who in Who.all {
    heads = (copies(played, who, :inbox) + copies(played, who, :sent)).map(
      text => mime.Headers.parse(text)
    )
    by_id = Map.of(heads, head => (ids(head, "Message-ID")[0], head))
    var expected = List<(Text, Bool)>()
    for at, mail in model.mails {
      head = by_id.get(played.messages[at].id) else continue
      parent_id = played.messages[mail.parent else continue].id
      is_named = ids(head, "In-Reply-To").has(parent_id) or ids(head, "References").has(parent_id)
      expected.push(("m{at}", is_named and by_id.has(parent_id)))
    }

    expect answers.mailboxes[Int(who)].links.map(
      link => (link.message, link.verdict is :recoverable)
    ) == expected
  }
}

// Declares `who` differently in one way: by a name, a zone or any one habit.
fn with_one_change(script: Str, who: Who) -> Text {
  habits = [
    `mailer "Other"`,
    `reply-prefix "Antw:"`,
    `forward-prefix "Doorst:"`,
    "prefixes count",
    "subject-limit 3",
    "quote above",
    "quote nothing",
    "forward attached",
    `signature "Bye"`,
    "in-reply-to no",
    "references parent",
    "link-forwards yes",
  ]

  (person, uses) = ("person {who.name}", "uses {who.program}")
  declarations = habits.map(habit => {
    "program other like {who.program}\n  {habit}\n{person} uses other"
  }) + ["{person} \"Other\" {uses}", "{person} {uses} zone +01:00"]

  script.replace("{person} {uses}", each(declarations))
}

fn expect_one_message_for_each_id(scripts: [Text]) {
  var by_id = Map<Text, Text>()
  for script in scripts {
    played = story.play(script)
    for sent in played.messages {
      received = message.copy_text(sent, :direct, [], played.messages)
      first_seen = by_id.get_or_insert(sent.id, received)
      expect first_seen == received
    }
  }
}

test "two scripts share an id only for the same message" (steps: List<Step>, others: List<Step>) {
  expect_one_message_for_each_id([model_of(steps).script, model_of(others).script])
}

test "a change to a person changes the id of each message that it alters" (
  steps: [Step; 6],
  who: Who,
) {
  script = model_of(steps).script
  expect_one_message_for_each_id([script, with_one_change(script, who)])
}

fn expect_same_date_in_header_and_answers(start: Str, offset: Str) {
  played = story.play("start {start}\nperson ann zone {offset}\nann sends \"Lunch\" to ann")
  header = mime.Headers.parse(copies(played, :ann, :inbox)[0]).get_text("Date") else ""
  answer = truth.of(played).conversations[0].messages[0].date
  expect zone.parse_email_date(header)?.moment() == answer.moment()
}

test "a start between two seconds gives the header and the answers the same date" {
  expect_same_date_in_header_and_answers(
    each("2024-01-01T00:00:00.5Z", "1969-12-31T23:59:59.5Z", "9999-12-30T23:59:59.999999Z"),
    each("+00:00", "-23:59", "+23:59"),
  )
}

// From 1900-01-02 to 9999-12-30.
type StartInMs = Int where -2_208_902_400_000 <= it < 253_402_214_400_000

test "the header and the answers have the same date" (start: StartInMs, offset: time.Offset) {
  sign = if offset < 0 { "-" } else { "+" }
  expect_same_date_in_header_and_answers(
    time.format(Moment.from_ms(start)),
    "{sign}{(offset.abs() / 60).zero_pad(2)}:{(offset.abs() % 60).zero_pad(2)}",
  )
}

// Plays generated scripts, and compares the mail that comes out with a plain model of the spec.
import time
import zone
import extra/mime
import ./links { Verdict }
import ./post { ListId }
import ./story
import ./truth
import ./words { Mistake }

table Who | program: Str {
  ann     | "gmail"
  bob     | "old-phone"
  cat     | "mutt"
  dan     | "helpdesk"
  eve     | "eudora"
}

fn Who.declaration(self, is_fixed: Bool) -> Text {
  if not is_fixed { return "person {@name} uses {@program}\n" }
  "program {@name}s like {@program}\n  message-id fixed\nperson {@name} uses {@name}s\n"
}

fn Who.fixed_id(self) -> Text { "{@name}.fixed@example.com" }

table Group | replies_to_list: Bool | replaces_id: Bool {
  dev       | true                  | false
  ops       | false                 | true
  fans      | true                  | true
}

fn Group.declaration(self) -> Text {
  """
    mailing-list {@name}
      tag "[{@name}]"
      footer "Sent through {@name}"
      reply-to {if @replies_to_list { "list" } else { "sender" }}
      message-id {if @replaces_id { "replace" } else { "keep" }}

    """
}

table Verb  | text: Str {
  send      | "sends"
  reply     | "replies to"
  reply_all | "replies all to"
  follow_up | "follows up"
  forward   | "forwards"
  delete    | "deletes"
  join      | "joins"
  leave     | "leaves"
}

type Field = to | cc | bcc

data NamedGroup { group: Group, is_cc: Bool }

// `back` counts from the newest message. A person's last entry in `named` is the one that counts,
// and so is a list's in `groups`. `group` is the list to join, to leave, or to answer through.
data Step {
  who: Who,
  verb: Verb,
  back: u8,
  named: List<(Who, Field)>,
  groups: List<NamedGroup> = [],
  group: Group = :dev,
  is_via: Bool = false,
}

fn Step.has_via(self) -> Bool { @is_via and @verb is :reply | :reply_all | :forward }

// Keeps each list's last entry, with those in To before those in Cc.
fn settled(groups: [NamedGroup]) -> List<NamedGroup> {
  var kept = List<NamedGroup>()
  for named in groups {
    kept = kept.filter(other => other.group != named.group) + [named]
  }

  kept.sorted_by(named => named.is_cc)
}

// One copy of a message. It's a direct one if `group` is none.
data Stored { group: Group? = none }

// `source` is the copy of the parent that it was made from, and `members` is as it was when sent.
data Mail {
  sender: Who,
  recipients: Map<Who, Field>,
  groups: List<NamedGroup>,
  members: List<(Who, Group)>,
  parent: Int?,
  source: Stored,
  deleted_by: List<Who> = [],
}

fn Mail.copies_in(self, who: Who, folder: Folder) -> List<Stored> {
  if @deleted_by.has(who) { return [] }
  if folder is :sent {
    return if @sender == who { [Stored {}] } else { [] }
  }

  direct: List<Stored> = if @recipients.has(who) { [Stored {}] } else { [] }
  joined = @groups.filter(named => @members.has((who, named.group)))
  direct + joined.map(named => Stored { group: named.group })
}

fn Mail.is_in(self, who: Who, folder: Folder) -> Bool { not @copies_in(who, folder).is_empty() }

fn Mail.is_held_by(self, who: Who) -> Bool { @is_in(who, :inbox) or @is_in(who, :sent) }

fn Mail.in_field(self, field: Field) -> List<Text> {
  listed = @recipients.keys().filter(who => @recipients[who] == field)
  groups = @groups.filter(named => field == if named.is_cc { Field.cc } else { Field.to })
  names = listed.map(who => who.name) + groups.map(named => named.group.name)
  names.map(name => "{name}@example.com").sorted()
}

// Message number n is labeled mn.
data Model { script: Text, mails: List<Mail> = [], members: List<(Who, Group)> = [] }

// Adds each step that the spec allows to the script, and expects the others to be refused. The
// people in `fixed` have programs with a fixed id.
fn model_of(steps: [Step], fixed: [Who] = []) -> Model {
  var model = Model {
    script: Who.all.map(who => who.declaration(fixed.has(who))).join("")
      + Group.all.map(group => group.declaration()).join(""),
  }

  for (who, group) in [
    (Who.ann, Group.dev),
    (:bob, :dev),
    (:cat, :dev),
    (:cat, :ops),
    (:eve, :ops),
  ] {
    model.take_step(Step { who, verb: :join, back: 0, named: [], group })
  }

  model.take_step(Step {
    who: :ann,
    verb: :send,
    back: 0,
    named: [(:bob, :to), (:cat, :cc), (:dan, :bcc)],
  })

  for step in steps { model.take_step(step) }
  model
}

fn Model.take_step(edit self, step: Step) {
  target = max(@mails.size - 1 - Int(step.back) % 4, 0)
  line = line_for(step, "m{@mails.size}", "m{target}")
  membership = (step.who, step.group)
  is_allowed = match step.verb {
    :send => true
    :reply | :reply_all => @mails[target].is_in(step.who, :inbox)
    :follow_up => @mails[target].is_in(step.who, :sent)
    :forward | :delete => @mails[target].is_held_by(step.who)
    :join => not @members.has(membership)
    :leave => @members.has(membership)
  }

  lacks_copy = step.has_via()
    and not @mails[target].copies_in(step.who, :inbox).has(Stored { group: step.group })
  mail = @mail_for(step, target)
  lacks_recipient = step.verb is not :delete | :join | :leave
    and mail.recipients.is_empty()
    and mail.groups.is_empty()
  if not is_allowed or lacks_copy or lacks_recipient {
    expect story.play(@script + line) fails Mistake { .. }
    return
  }

  @script += line
  match step.verb {
    :delete => @mails[target].deleted_by.push(step.who)
    :join => @members.push(membership)
    :leave => @members.retain(other => other != membership)
    :send | :reply | :reply_all | :follow_up | :forward => @mails.push(mail)
  }
}

fn Model.mail_for(self, step: Step, target: Int) -> Mail {
  source = if step.has_via() {
    Stored { group: step.group }
  } else if step.verb is :reply | :reply_all | :forward {
    @mails[target].copies_in(step.who, :inbox).first() else Stored {}
  } else {
    Stored {}
  }

  var groups: List<NamedGroup> = match step.verb {
    :follow_up => @mails[target].groups
    :reply_all => @mails[target].groups.map(named => NamedGroup { ..named, is_cc: true })
    else => []
  }

  var is_to_sender = step.verb is :reply | :reply_all
  if is_to_sender and source.group is some(group) and group.replies_to_list {
    groups.push(NamedGroup { group, is_cc: false })
    is_to_sender = false
  }

  Mail {
    sender: step.who,
    recipients: @recipients_of(step, target, is_to_sender),
    groups: settled(groups + step.groups),
    members: @members,
    parent: if step.verb is :send { none } else { target },
    source,
  }
}

fn Model.recipients_of(self, step: Step, target: Int, is_to_sender: Bool) -> Map<Who, Field> {
  var recipients = Map<Who, Field>()
  if step.verb is :reply_all | :follow_up {
    for who, field in @mails[target].recipients {
      if field is :bcc { continue }
      if step.verb is :follow_up {
        recipients[who] = field
      } else if who != step.who {
        recipients[who] = :cc
      }
    }
  }

  if is_to_sender { recipients[@mails[target].sender] = :to }
  for (who, field) in step.named { recipients[who] = field }
  recipients
}

fn line_for(step: Step, label: Str, target: Str) -> Text {
  if step.verb is :delete { return "{step.who.name} deletes {target}\n" }
  if step.verb is :join | :leave {
    return "{step.who.name} {step.verb.text} {step.group.name}\n"
  }

  var line = "{label}: {step.who.name} {step.verb.text} "
  line += if step.verb is :send { "\"Lunch\"" } else { target }
  for who, field in Map.of_pairs(step.named) { line += " {field.name} {who.name}" }
  for named in settled(step.groups) {
    line += " {if named.is_cc { "cc" } else { "to" }} {named.group.name}"
  }

  if step.has_via() { line += " via {step.group.name}" }
  line + "\n"
}

// The text of each copy in one of a person's folders, as it would be written.
fn copies(played: Story, who: Who, folder: Folder) -> List<Text> {
  at = played.people.find_where(person => person.handle == who.name)
    else panic("everyone is declared")
  played.post.holdings(PersonId(at), folder)
    .flat_map(held => held.routes.map(route => copy_text(played, held, route)))
}

fn addresses(head: mime.Headers, field: Field) -> List<Text> {
  mime.parse_mailboxes_strict(head.get(field.name) else []).map(found => found.address).sorted()
}

fn ids(head: mime.Headers, name: Str) -> List<Text> {
  mime.parse_message_ids(head.get(name) else [])
}

// Each copy in a folder, with its message's number.
fn Model.copies_in(self, who: Who, folder: Folder) -> List<(Int, Stored)> {
  var found = List<(Int, Stored)>()
  for at, mail in @mails {
    for stored in mail.copies_in(who, folder) { found.push((at, stored)) }
  }

  found
}

test "each folder has the model's messages, addressed as in the model" (
  steps: List<Step>,
  fixed: List<Who>,
) {
  model = model_of(steps, fixed)
  played = story.play(model.script)
  for who in Who.all {
    for folder in Folder.all {
      expected = model.copies_in(who, folder)
      found = copies(played, who, folder)
      expect found.size == expected.size
      for position, (at, stored) in expected {
        head = mime.Headers.parse(found[position])
        mail = model.mails[at]
        sent_id = if fixed.has(mail.sender) {
          mail.sender.fixed_id()
        } else {
          played.messages[at].unique_id
        }

        expect (ids(head, "Message-ID") == [sent_id]) == (stored.group?.replaces_id != true)
        expect head.get_text("List-Post")
          == stored.group.map(group => "<mailto:{group.name}@example.com>")
        expect (head.get("Reply-To") is not none) == (stored.group?.replies_to_list == true)
        expect addresses(head, :to) == mail.in_field(:to)
          and addresses(head, :cc) == mail.in_field(:cc)
        expect addresses(head, :bcc) == if folder is :sent { mail.in_field(:bcc) } else { [] }
      }
    }
  }
}

test "two messages share an id only if one person sent both, with a fixed id" (
  steps: List<Step>,
  fixed: List<Who>,
) {
  model = model_of(steps, fixed)
  played = story.play(model.script)
  var first_with = Map<List<Text>, Int>()
  for who in Who.all {
    for folder in Folder.all {
      found = copies(played, who, folder)
      for position, (at, _) in model.copies_in(who, folder) {
        id = ids(mime.Headers.parse(found[position]), "Message-ID")
        first = first_with.get_or_insert(id, at)
        sender = model.mails[at].sender
        expect first == at
          or (fixed.has(sender)
            and model.mails[first].sender == sender
            and id == [sender.fixed_id()])
      }
    }
  }
}

// What a spy adds to a script. A line is known by its position in that script.
data Spy {
  program: Text = "standard",
  blind_copies: List<Int> = [],         // The lines whose messages the spy gets.
  lines_after: Map<Int, Text> = Map(),  // What the spy does after a line.
}

fn with_spy(script: Str, spy: Spy) -> Text {
  var spied_on = "person spy uses {spy.program}\n"
  for at, line in script.lines() {
    spied_on += if spy.blind_copies.has(at) { "{line} bcc spy\n" } else { "{line}\n" }
    if spy.lines_after.get(at) is some(added) { spied_on += added }
  }

  spied_on
}

// The position of each message's line in a model's script, by the message's number.
fn message_lines(script: Str) -> List<Int> {
  var found = List<Int>()
  for at, line in script.lines() {
    if line.starts_with("m{found.size}:") { found.push(at) }
  }

  found
}

test "a blind copy of everything changes no byte of anyone else's inbox" (
  steps: List<Step>,
  fixed: List<Who>,
) {
  script = model_of(steps, fixed).script
  spy = Spy { blind_copies: message_lines(script) }
  (plain, spied_on) = (story.play(script), story.play(with_spy(script, spy)))
  for who in Who.all {
    expect copies(plain, who, :inbox) == copies(spied_on, who, :inbox)
  }
}

test "a member of every list changes no byte of anyone else's mailbox" (
  steps: List<Step>,
  fixed: List<Who>,
) {
  script = model_of(steps, fixed).script
  joins = Group.all.map(group => "spy joins {group.name}\n").join("")
  spy = Spy { lines_after: Map.of_pairs([(message_lines(script)[0] - 1, joins)]) }
  (plain, spied_on) = (story.play(script), story.play(with_spy(script, spy)))
  for who in Who.all {
    for folder in Folder.all {
      expect copies(plain, who, folder) == copies(spied_on, who, folder)
    }
  }
}

// Between them, these quote and forward in every way.
table SpyProgram | text: Str {
  quotes_below   | "gmail"
  attaches       | "mutt"
  summarizes     | "outlook"
  quotes_nothing | "old-phone"
}

// What a spy does with a blind copy. An open act writes to someone else.
table SpyAct      | verb: Str        | rest: Str       | is_open: Bool {
  reply           | "replies to"     | ""              | true
  reply_all       | "replies all to" | ""              | true
  forward         | "forwards"       | "to ann cc bob" | true
  forward_to_self | "forwards"       | "to spy"        | false
  delete          | "deletes"        | ""              | false
}

// `back` counts from the newest message.
data SpyMove { act: SpyAct, back: u8 }

// Two versions of a script that nobody else should be able to tell apart. In `busy`, the spy gets a
// blind copy of everything and makes every move. In `quiet`, the spy makes only the open moves, and
// gets only the blind copies that those need.
data SpyScripts { busy: Text, quiet: Text }

// The spy makes one move after each line from the first message on, until the moves run out.
fn with_active_spy(script: Str, program: SpyProgram, moves: [SpyMove]) -> SpyScripts {
  messages = message_lines(script)
  var busy = Spy { program: program.text, blind_copies: messages }
  var quiet = Spy { program: program.text }
  var deleted = Set<Int>()
  for made, move in moves.first_items(script.lines().size - messages[0]) {
    at = messages[0] + made
    target = max(messages.count(line => line <= at) - 1 - Int(move.back) % 4, 0)
    if deleted.has(target) { continue }

    action = "spy {move.act.verb} m{target} {move.act.rest}\n"
    if move.act is :delete {
      busy.lines_after[at] = action
      deleted.add(target)
    } else {
      busy.lines_after[at] = "{action}  Look.\n"
      quiet.lines_after[at] = if move.act.is_open { "{action}  Look.\n" } else { "wait 5m\n" }
      if move.act.is_open { quiet.blind_copies.push(messages[target]) }
    }
  }

  SpyScripts { busy: with_spy(script, busy), quiet: with_spy(script, quiet) }
}

fn expect_spy_stays_hidden(scripts: SpyScripts) {
  (busy, quiet) = (story.play(scripts.busy), story.play(scripts.quiet))
  for who in Who.all {
    inbox = copies(busy, who, :inbox)
    expect inbox == copies(quiet, who, :inbox)

    // The open moves are in both versions, so that comparison can't see into them. They may show
    // who sent them, but what they quote or attach mustn't name the spy.
    for text in inbox {
      expect not text.trim_prefix("From: Spy <spy@example.com>\n").lower_ascii().contains("spy")
    }
  }
}

test "a blind copy stays hidden when its reader forwards, replies and deletes" (
  steps: List<Step>,
  program: SpyProgram,
  moves: List<SpyMove>,
  fixed: List<Who>,
) {
  expect_spy_stays_hidden(with_active_spy(model_of(steps, fixed).script, program, moves))
}

test "a blind copy stays hidden through any two moves, in each kind of program" {
  // Cat's program attaches, so the spy also gets a message that holds one of the blind copies.
  script = model_of([Step { who: :cat, verb: :forward, back: 0, named: [(:eve, :to)] }]).script
  moves = [
    SpyMove { act: each(SpyAct.all), back: 0 },
    SpyMove { act: each(SpyAct.all), back: each(0, 1) },
  ]
  scripts = with_active_spy(script, each(SpyProgram.all), moves)
  expect scripts.busy.contains("\nspy {moves[0].act.verb} m0")
  expect_spy_stays_hidden(scripts)
}

test "moving someone to Bcc looks the same as dropping them, though a quotation may name them" {
  opening = model_of([]).script.replace("uses old-phone", "uses {each(SpyProgram.all).text}")
  moved = story.play(opening + "bob replies all to m0 bcc cat")
  dropped = story.play(opening + "bob replies to m0")
  expect copies(moved, :cat, :inbox).size == 2 and copies(dropped, :cat, :inbox).size == 1
  expect copies(moved, :ann, :inbox) == copies(dropped, :ann, :inbox)
}

test "the answers agree with the model and with the mail's own headers" (
  steps: List<Step>,
  fixed: List<Who>,
) {
  model = model_of(steps, fixed)
  played = story.play(model.script)
  answers = truth.of(played)
  entries = answers.conversations.flat_map(conversation => conversation.messages)
  expect entries.size == model.mails.size
  expect Map.of(entries, entry => (entry.label, entry.parent)) == Map.of_pairs(
    List.filled_by(model.mails.size, at => ("m{at}", model.mails[at].parent.map(n => "m{n}")))
  )

  for who in Who.all {
    heads = (copies(played, who, :inbox) + copies(played, who, :sent)).map(
      text => mime.Headers.parse(text)
    )
    held = model.copies_in(who, :inbox) + model.copies_in(who, :sent)
    held_ids = List.filled_by(held.size, at => (held[at].0, ids(heads[at], "Message-ID")[0]))
    var expected = List<(Text, Verdict)>()
    for at, mail in model.mails {
      head = heads[held.find_where(((number, _)) => number == at) else continue]
      parent = mail.parent else continue
      route: Route = if mail.source.group is some(group) {
        :via(ListId(Int(group)))
      } else {
        :direct
      }

      parent_id = played.messages[parent].id_of(route)
      is_named = ids(head, "In-Reply-To").has(parent_id) or ids(head, "References").has(parent_id)
      verdict: Verdict = if not is_named {
        :headers_dropped
      } else if held_ids.has((parent, parent_id)) {
        is_shared = held_ids.any(((other, id)) => other != parent and id == parent_id)
        if is_shared { :ambiguous } else { :recoverable }
      } else if model.mails[parent].is_held_by(who) {
        :id_changed
      } else {
        :parent_missing
      }

      expected.push(("m{at}", verdict))
    }

    expect answers.mailboxes[Int(who)].links.map(link => (link.message, link.verdict)) == expected
  }
}

// Declares `who` differently in one way: by a name, a zone or any one habit.
fn with_one_change(script: Str, who: Who) -> Text {
  habits = [
    `mailer "Other"`,
    `reply-prefix "Antw:"`,
    `forward-prefix "Doorst:"`,
    "prefixes count",
    "subject-limit 3",
    "quote above",
    "quote nothing",
    "forward attached",
    `signature "Bye"`,
    "in-reply-to no",
    "references parent",
    "link-forwards yes",
    "message-id fixed",
  ]

  (person, uses) = ("person {who.name}", "uses {who.program}")
  declarations = habits.map(habit => {
    "program other like {who.program}\n  {habit}\n{person} uses other"
  }) + ["{person} \"Other\" {uses}", "{person} {uses} zone +01:00"]

  script.replace("{person} {uses}", each(declarations))
}

// A fixed id is meant to be reused, so it's left out. An id that a list gives in its place isn't.
fn expect_one_message_for_each_id(scripts: [Text]) {
  var by_id = Map<Text, List<Text>>()
  for script in scripts {
    played = story.play(script)
    for sent in played.messages {
      routes = [Route.direct] + sent.list_copies.map(relayed => Route.via(relayed.list))
      received = routes.map(route => mail_text.copy_text(sent, route, [], played.messages))
      for route in routes {
        if sent.id_of(route) == "{sent.sender.handle}.fixed@example.com" { continue }
        first_seen = by_id.get_or_insert(sent.id_of(route), received)
        expect first_seen == received
      }
    }
  }
}

test "two scripts share an id only for the same message" (steps: List<Step>, others: List<Step>) {
  expect_one_message_for_each_id([model_of(steps).script, model_of(others).script])
}

test "a change to a person changes the id of each message that it alters" (
  steps: [Step; 6],
  who: Who,
) {
  script = model_of(steps).script
  expect_one_message_for_each_id([script, with_one_change(script, who)])
}

fn expect_same_date_in_header_and_answers(start: Str, offset: Str) {
  played = story.play("start {start}\nperson ann zone {offset}\nann sends \"Lunch\" to ann")
  header = mime.Headers.parse(copies(played, :ann, :inbox)[0]).get_text("Date") else ""
  answer = truth.of(played).conversations[0].messages[0].date
  expect zone.parse_email_date(header)?.moment() == answer.moment()
}

test "a start between two seconds gives the header and the answers the same date" {
  expect_same_date_in_header_and_answers(
    each("2024-01-01T00:00:00.5Z", "1969-12-31T23:59:59.5Z", "9999-12-30T23:59:59.999999Z"),
    each("+00:00", "-23:59", "+23:59"),
  )
}

// From 1900-01-02 to 9999-12-30.
type StartInMs = Int where -2_208_902_400_000 <= it < 253_402_214_400_000

test "the header and the answers have the same date" (start: StartInMs, offset: time.Offset) {
  sign = if offset < 0 { "-" } else { "+" }
  expect_same_date_in_header_and_answers(
    time.format(Moment.from_ms(start)),
    "{sign}{(offset.abs() / 60).zero_pad(2)}:{(offset.abs() % 60).zero_pad(2)}",
  )
}

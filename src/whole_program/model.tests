// A plain model of the spec, which turns generated steps into a script and says what mail it leads
// to. The other files in this folder play those scripts, and check the mail that comes out.
import ../post { Folder }
import ../story
import ../words { Mistake }

pub table Who | program: Str {
  ann         | "gmail"
  bob         | "old-phone"
  cat         | "mutt"
  dan         | "helpdesk"
  eve         | "eudora"
}

fn Who.declaration(self, is_fixed: Bool) -> Text {
  if not is_fixed { return "person {@name} uses {@program}\n" }
  "program {@name}s like {@program}\n  message-id fixed\nperson {@name} uses {@name}s\n"
}

pub fn Who.fixed_id(self) -> Text { "{@name}.fixed@example.com" }

pub table Group | replies_to_list: Bool | replaces_id: Bool {
  dev           | true                  | false
  ops           | false                 | true
  fans          | true                  | true
}

fn Group.declaration(self) -> Text {
  """
    mailing-list {@name}
      tag "[{@name}]"
      footer "Sent through {@name}"
      reply-to {if @replies_to_list { "list" } else { "sender" }}
      message-id {if @replaces_id { "replace" } else { "keep" }}

    """
}

pub table Verb | text: Str {
  send         | "sends"
  reply        | "replies to"
  reply_all    | "replies all to"
  follow_up    | "follows up"
  forward      | "forwards"
  delete       | "deletes"
  join         | "joins"
  leave        | "leaves"
}

pub type Field = to | cc | bcc

pub data NamedGroup { group: Group, is_cc: Bool }

// `back` counts from the newest message. A person's last entry in `named` is the one that counts,
// and so is a list's in `groups`. `group` is the list to join, to leave, or to answer through.
pub data Step {
  who: Who,
  verb: Verb,
  back: u8,
  named: List<(Who, Field)>,
  groups: List<NamedGroup> = [],
  group: Group = :dev,
  is_via: Bool = false,
}

fn Step.has_via(self) -> Bool { @is_via and @verb is :reply | :reply_all | :forward }

// Keeps each list's last entry, with those in To before those in Cc.
fn settled(groups: [NamedGroup]) -> List<NamedGroup> {
  var kept = List<NamedGroup>()
  for named in groups {
    kept = kept.filter(other => other.group != named.group) + [named]
  }

  kept.sorted_by(named => named.is_cc)
}

// One copy of a message. It's a direct one if `group` is none.
pub data Stored { group: Group? = none }

// `source` is the copy of the parent that it was made from, and `members` is as it was when sent.
pub data Mail {
  sender: Who,
  recipients: Map<Who, Field>,
  groups: List<NamedGroup>,
  members: List<(Who, Group)>,
  parent: Int?,
  source: Stored,
  deleted_by: List<Who> = [],
}

fn Mail.copies_in(self, who: Who, folder: Folder) -> List<Stored> {
  if @deleted_by.has(who) { return [] }
  if folder is :sent {
    return if @sender == who { [Stored {}] } else { [] }
  }

  direct: List<Stored> = if @recipients.has(who) { [Stored {}] } else { [] }
  joined = @groups.filter(named => @members.has((who, named.group)))
  direct + joined.map(named => Stored { group: named.group })
}

fn Mail.is_in(self, who: Who, folder: Folder) -> Bool { not @copies_in(who, folder).is_empty() }

pub fn Mail.is_held_by(self, who: Who) -> Bool { @is_in(who, :inbox) or @is_in(who, :sent) }

pub fn Mail.in_field(self, field: Field) -> List<Text> {
  listed = @recipients.keys().filter(who => @recipients[who] == field)
  groups = @groups.filter(named => field == if named.is_cc { Field.cc } else { Field.to })
  names = listed.map(who => who.name) + groups.map(named => named.group.name)
  names.map(name => "{name}@example.com").sorted()
}

// Message number n is labeled mn.
pub data Model { script: Text, mails: List<Mail> = [], members: List<(Who, Group)> = [] }

// Adds each step that the spec allows to the script, and expects the others to be refused. The
// people in `fixed` have programs with a fixed id.
pub fn model_of(steps: [Step], fixed: [Who] = []) -> Model {
  var model = Model {
    script: Who.all.map(who => who.declaration(fixed.has(who))).join("")
      + Group.all.map(group => group.declaration()).join(""),
  }

  for (who, group) in [
    (Who.ann, Group.dev),
    (:bob, :dev),
    (:cat, :dev),
    (:cat, :ops),
    (:eve, :ops),
  ] {
    model.take_step(Step { who, verb: :join, back: 0, named: [], group })
  }

  model.take_step(Step {
    who: :ann,
    verb: :send,
    back: 0,
    named: [(:bob, :to), (:cat, :cc), (:dan, :bcc)],
  })

  for step in steps { model.take_step(step) }
  model
}

fn Model.take_step(edit self, step: Step) {
  target = max(@mails.size - 1 - Int(step.back) % 4, 0)
  line = line_for(step, "m{@mails.size}", "m{target}")
  membership = (step.who, step.group)
  is_allowed = match step.verb {
    :send => true
    :reply | :reply_all => @mails[target].is_in(step.who, :inbox)
    :follow_up => @mails[target].is_in(step.who, :sent)
    :forward | :delete => @mails[target].is_held_by(step.who)
    :join => not @members.has(membership)
    :leave => @members.has(membership)
  }

  lacks_copy = step.has_via()
    and not @mails[target].copies_in(step.who, :inbox).has(Stored { group: step.group })
  mail = @mail_for(step, target)
  lacks_recipient = step.verb is not :delete | :join | :leave
    and mail.recipients.is_empty()
    and mail.groups.is_empty()
  if not is_allowed or lacks_copy or lacks_recipient {
    expect story.play(@script + line) fails Mistake { .. }
    return
  }

  @script += line
  match step.verb {
    :delete => @mails[target].deleted_by.push(step.who)
    :join => @members.push(membership)
    :leave => @members.retain(other => other != membership)
    :send | :reply | :reply_all | :follow_up | :forward => @mails.push(mail)
  }
}

fn Model.mail_for(self, step: Step, target: Int) -> Mail {
  source = if step.has_via() {
    Stored { group: step.group }
  } else if step.verb is :reply | :reply_all | :forward {
    @mails[target].copies_in(step.who, :inbox).first() else Stored {}
  } else {
    Stored {}
  }

  var groups: List<NamedGroup> = match step.verb {
    :follow_up => @mails[target].groups
    :reply_all => @mails[target].groups.map(named => NamedGroup { ..named, is_cc: true })
    else => []
  }

  var is_to_sender = step.verb is :reply | :reply_all
  if is_to_sender and source.group is some(group) and group.replies_to_list {
    groups.push(NamedGroup { group, is_cc: false })
    is_to_sender = false
  }

  Mail {
    sender: step.who,
    recipients: @recipients_of(step, target, is_to_sender),
    groups: settled(groups + step.groups),
    members: @members,
    parent: if step.verb is :send { none } else { target },
    source,
  }
}

fn Model.recipients_of(self, step: Step, target: Int, is_to_sender: Bool) -> Map<Who, Field> {
  var recipients = Map<Who, Field>()
  if step.verb is :reply_all | :follow_up {
    for who, field in @mails[target].recipients {
      if field is :bcc { continue }
      if step.verb is :follow_up {
        recipients[who] = field
      } else if who != step.who {
        recipients[who] = :cc
      }
    }
  }

  if is_to_sender { recipients[@mails[target].sender] = :to }
  for (who, field) in step.named { recipients[who] = field }
  recipients
}

fn line_for(step: Step, label: Str, target: Str) -> Text {
  if step.verb is :delete { return "{step.who.name} deletes {target}\n" }
  if step.verb is :join | :leave {
    return "{step.who.name} {step.verb.text} {step.group.name}\n"
  }

  var line = "{label}: {step.who.name} {step.verb.text} "
  line += if step.verb is :send { "\"Lunch\"" } else { target }
  for who, field in Map.of_pairs(step.named) { line += " {field.name} {who.name}" }
  for named in settled(step.groups) {
    line += " {if named.is_cc { "cc" } else { "to" }} {named.group.name}"
  }

  if step.has_via() { line += " via {step.group.name}" }
  line + "\n"
}

// Each copy in a folder, with its message's number.
pub fn Model.copies_in(self, who: Who, folder: Folder) -> List<(Int, Stored)> {
  var found = List<(Int, Stored)>()
  for at, mail in @mails {
    for stored in mail.copies_in(who, folder) { found.push((at, stored)) }
  }

  found
}

// Compares each folder, and the answers for truth.json, with the model.
import extra/mime
import ../links { Verdict }
import ../mailboxes { copies, ids }
import ../post { Folder, ListId, Route }
import ../story
import ../truth
import ./model { Field, Step, Who, model_of }

fn addresses(head: mime.Headers, field: Field) -> List<Text> {
  mime.parse_mailboxes_strict(head.get(field.name) else []).map(found => found.address).sorted()
}

test "each folder has the model's messages, addressed as in the model" (
  steps: List<Step>,
  fixed: List<Who>,
) {
  model = model_of(steps, fixed)
  played = story.play(model.script)
  for who in Who.all {
    for folder in Folder.all {
      expected = model.copies_in(who, folder)
      found = copies(played, who.name, folder)
      expect found.size == expected.size
      for position, (at, stored) in expected {
        head = mime.Headers.parse(found[position])
        mail = model.mails[at]
        sent_id = if fixed.has(mail.sender) {
          mail.sender.fixed_id()
        } else {
          played.messages[at].unique_id
        }

        expect (ids(head, "Message-ID") == [sent_id]) == (stored.group?.replaces_id != true)
        expect head.get_text("List-Post")
          == stored.group.map(group => "<mailto:{group.name}@example.com>")
        expect (head.get("Reply-To") is not none) == (stored.group?.replies_to_list == true)
        expect addresses(head, :to) == mail.in_field(:to)
          and addresses(head, :cc) == mail.in_field(:cc)
        expect addresses(head, :bcc) == if folder is :sent { mail.in_field(:bcc) } else { [] }
      }
    }
  }
}

test "the answers agree with the model and with the mail's own headers" (
  steps: List<Step>,
  fixed: List<Who>,
) {
  model = model_of(steps, fixed)
  played = story.play(model.script)
  answers = truth.of(played)
  entries = answers.conversations.flat_map(conversation => conversation.messages)
  expect entries.size == model.mails.size
  expect Map.of(entries, entry => (entry.label, entry.parent)) == Map.of_pairs(
    List.filled_by(model.mails.size, at => ("m{at}", model.mails[at].parent.map(n => "m{n}")))
  )

  for who in Who.all {
    heads = (copies(played, who.name, :inbox) + copies(played, who.name, :sent)).map(
      text => mime.Headers.parse(text)
    )
    held = model.copies_in(who, :inbox) + model.copies_in(who, :sent)
    held_ids = List.filled_by(held.size, at => (held[at].0, ids(heads[at], "Message-ID")[0]))
    var expected = List<(Text, Verdict)>()
    for at, mail in model.mails {
      head = heads[held.find_where(((number, _)) => number == at) else continue]
      parent = mail.parent else continue
      route: Route = if mail.source.group is some(group) {
        :via(ListId(Int(group)))
      } else {
        :direct
      }

      parent_id = played.messages[parent].id_of(route)
      is_named = ids(head, "In-Reply-To").has(parent_id) or ids(head, "References").has(parent_id)
      verdict: Verdict = if not is_named {
        :headers_dropped
      } else if held_ids.has((parent, parent_id)) {
        is_shared = held_ids.any(((other, id)) => other != parent and id == parent_id)
        if is_shared { :ambiguous } else { :recoverable }
      } else if model.mails[parent].is_held_by(who) {
        :id_changed
      } else {
        :parent_missing
      }

      expected.push(("m{at}", verdict))
    }

    expect answers.mailboxes[Int(who)].links.map(link => (link.message, link.verdict)) == expected
  }
}

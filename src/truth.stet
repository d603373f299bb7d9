// The answers that go with the mailboxes: truth.json for tests, and links.txt for people. Both call
// a message by its label.
import json { Json }
import time
import unicode
import ./links { Finding, Verdict }
import ./post { CopyId, Folder, Holding, MessageId, PersonId, Relation }
import ./story { Story }
import ./threads
import ./trees { Node }

pub data Truth { conversations: List<Conversation>, mailboxes: List<Mailbox> }

// A parent comes before its children, so the first message is the root.
pub data Conversation { messages: List<Entry> }

pub data Entry {
  label: Text,
  message_id: Text,
  sender: Text,
  date: time.Timestamp,
  subject: Text,
  parent: Text?,
  relation: Relation?,
}

pub data Mailbox {
  person: Text,
  address: Text,
  inbox: List<Text>,
  inbox_copies: List<StoredCopy>,
  sent: List<Text>,
  links: List<JudgedLink>,
  header_threads: List<List<Text>>,
}

// `list` is none for a direct copy.
pub data StoredCopy { label: Text, list: Text?, message_id: Text, subject: Text }

pub data JudgedLink { message: Text, parent: Text, verdict: Verdict, nearest_ancestor: Text? }

pub Truth is Json
pub Mailbox is Json
pub Entry is Json { writes_null = true }
pub StoredCopy is Json { writes_null = true }
pub JudgedLink is Json { writes_null = true }

// Whether `written` has this message's label, sender, date and subject, and its true link.
spec fn describes(written: Entry, played: Story, id: MessageId) -> Bool {
  some(sent) = played.messages.get(Int(id)) else return false
  written.label == played.labels[Int(id)]
    and written.sender == sent.sender.handle
    and written.date.moment() == sent.sent_at
    and written.subject == sent.subject
    and if played.post.link(id) is some(link) {
      written.parent == played.labels[Int(link.parent)] and written.relation == link.relation
    } else {
      written.parent is none and written.relation is none
    }
}

// Whether `written` lists the messages of `nodes`, in the same order.
spec fn lists_tree(written: Conversation, played: Story, nodes: [Node]) -> Bool {
  written.messages.size == nodes.size
    and every at, node in nodes { describes(written.messages[at], played, node.message) }
}

// Whether `labels` are those of the messages in one of a person's folders, once each.
spec fn lists_folder(labels: [Text], played: Story, owner: PersonId, folder: Folder) -> Bool {
  (every label in labels { played.labels.has(label) })
    and (every later, label in labels {
      every earlier in 0..later { labels[earlier] != label }
    })
    and every at, label in played.labels {
      labels.has(label) == played.post.has_in(owner, folder, MessageId(at))
    }
}

spec fn names_copy(written: StoredCopy, played: Story, stored: CopyId) -> Bool {
  played.labels.get(Int(stored.message)) == written.label and match stored.route {
    :direct => written.list is none
    :via(list) =>
      written.list is some(handle) and played.lists.get(Int(list))?.contact.handle == handle
  }
}

// Whether `copies` has the label and the list of each copy in a person's inbox, and of no other.
spec fn lists_copies(copies: [StoredCopy], played: Story, owner: PersonId) -> Bool {
  (every written in copies {
    any stored: CopyId {
      played.post.has_copy_in(owner, :inbox, stored.message, stored.route)
        and names_copy(written, played, stored)
    }
  })
    and every stored: CopyId {
      if played.post.has_copy_in(owner, :inbox, stored.message, stored.route) {
        any written in copies { names_copy(written, played, stored) }
      }
    }
}

spec fn reports(written: JudgedLink, played: Story, found: Finding) -> Bool {
  played.labels.get(Int(found.message)) == written.message
    and played.labels.get(Int(found.link.parent)) == written.parent
    and written.verdict == found.verdict
    and if found.nearest_ancestor is some(id) {
      written.nearest_ancestor is some(label) and played.labels.get(Int(id)) == label
    } else {
      written.nearest_ancestor is none
    }
}

pub fn of(played: Story) -> Truth {
  // The answers have the proved trees, folders and verdicts, each under the right label.
  spec true_trees = trees.conversations(played.post)
  claim result.conversations.size == true_trees.size
  claim every at, nodes in true_trees { lists_tree(result.conversations[at], played, nodes) }

  claim result.mailboxes.size == played.people.size
  claim every at, held in result.mailboxes {
    held.person == played.people[at].handle
      and lists_folder(held.inbox, played, PersonId(at), :inbox)
      and lists_copies(held.inbox_copies, played, PersonId(at))
      and lists_folder(held.sent, played, PersonId(at), :sent)
  }

  claim every at, held in result.mailboxes {
    owner = PersonId(at)
    (sent, inbox) = (played.post.holdings(owner, :sent), played.post.holdings(owner, :inbox))
    all_found = links.findings(played, owner, post.copies_in_mailbox(sent, inbox))
    held.links.size == all_found.size
      and every i, found in all_found { reports(held.links[i], played, found) }
  }

  Truth {
    conversations: trees.conversations(played.post).map(nodes => conversation(played, nodes)),
    mailboxes: List.filled_by(played.people.size, at => mailbox(played, PersonId(at))),
  }
}

fn conversation(played: Story, nodes: [Node]) -> Conversation {
  claim lists_tree(result, played, nodes)

  Conversation { messages: nodes.map(node => entry(played, node.message)) }
}

fn entry(played: Story, id: MessageId) -> Entry {
  claim describes(result, played, id)

  sent = played.message(id)
  link = played.post.link(id)
  Entry {
    label: played.label(id),
    message_id: "<{sent.id_of(:direct)}>",
    sender: sent.sender.handle,
    date: time.Timestamp.of(sent.sent_at),
    subject: sent.subject,
    parent: link.map(known => copy played.label(known.parent)),
    relation: link?.relation,
  }
}

fn mailbox(played: Story, owner: PersonId) -> Mailbox {
  claim lists_folder(result.inbox, played, owner, :inbox)
  claim lists_copies(result.inbox_copies, played, owner)
  claim lists_folder(result.sent, played, owner, :sent)

  inbox = played.post.holdings(owner, :inbox)
  sent = played.post.holdings(owner, :sent)
  stored = post.copies_in_mailbox(sent, inbox)
  Mailbox {
    person: played.person(owner).handle,
    address: played.person(owner).address,
    inbox: labels_of(played, inbox),
    inbox_copies: post.copies_in(inbox).map(one => stored_copy(played, one)),
    sent: labels_of(played, sent),
    links: links.findings(played, owner, stored).map(found => judged(played, found)),
    header_threads: threads.by_headers(played, stored)
      .map(thread => thread.map(id => copy played.label(id))),
  }
}

fn labels_of(played: Story, holdings: [Holding]) -> List<Text> {
  holdings.map(held => copy played.label(held.message))
}

fn stored_copy(played: Story, stored: CopyId) -> StoredCopy {
  claim names_copy(result, played, stored)

  CopyId { message: id, route } = stored
  sent = played.message(id)
  StoredCopy {
    label: played.label(id),
    list: if route is :via(list) { played.lists[Int(list)].contact.handle } else { none },
    message_id: "<{sent.id_of(route)}>",
    subject: sent.subject_of(route),
  }
}

fn judged(played: Story, found: Finding) -> JudgedLink {
  claim reports(result, played, found)

  JudgedLink {
    message: played.label(found.message),
    parent: played.label(found.link.parent),
    verdict: found.verdict,
    nearest_ancestor: found.nearest_ancestor.map(id => copy played.label(id)),
  }
}

pub fn Truth.json_text(self) -> Text { json.pretty(json.encode(self)) + "\n" }

pub fn Truth.links_note(self) -> Text { @mailboxes.map(held => held.links_note()).join("\n") }

fn Mailbox.links_note(self) -> Text {
  recoverable = @links.count(link => link.verdict is :recoverable)
  var note = "{@person}: {recoverable.with_commas()} of {@links.size.with_noun("link", "links")} recoverable\n"
  rows: List<List<Text>> =
    @links.map(link => ["{link.message} -> {link.parent}", link.explanation()])
  for row in unicode.format_table(rows, [:left, :left]).lines() { note.add("  {row}\n") }
  if not @header_threads.is_empty() {
    shown = @header_threads.map(thread => "({thread.join(" ")})")
    note.add("  threads by headers: {shown.join(" ")}\n")
  }

  note
}

fn JudgedLink.explanation(self) -> Text {
  reason: Text = match @verdict {
    :recoverable => "recoverable"
    :ambiguous => "lost: another message in this mailbox has the same Message-ID as {@parent}"
    :headers_dropped => "lost: the headers don't name {@parent}"
    :parent_missing => "lost: {@parent} isn't in this mailbox"
    :id_changed => "lost: a list changed the id, so {@parent} is here only under another Message-ID"
  }

  ancestor = @nearest_ancestor else return reason
  "{reason}, but the headers lead back to {ancestor}"
}

// The answers that go with the mailboxes: truth.json for tests, and links.txt for people. Both call
// a message by its label.
import json { Json }
import time
import unicode
import ./links { Finding, Verdict }
import ./post { Folder, MessageId, PersonId, Relation }
import ./story { Story }
import ./trees

pub data Truth { conversations: List<Conversation>, mailboxes: List<Mailbox> }

// A parent comes before its children, so the first message is the root.
pub data Conversation { messages: List<Entry> }

pub data Entry {
  label: Text,
  message_id: Text,
  sender: Text,
  date: time.Timestamp,
  subject: Text,
  parent: Text?,
  relation: Relation?,
}

pub data Mailbox {
  person: Text,
  address: Text,
  inbox: List<Text>,
  sent: List<Text>,
  links: List<JudgedLink>,
  header_threads: List<List<Text>>,
}

pub data JudgedLink { message: Text, parent: Text, verdict: Verdict, nearest_ancestor: Text? }

pub Truth is Json
pub Mailbox is Json
pub Entry is Json { writes_null = true }
pub JudgedLink is Json { writes_null = true }

pub fn of(played: Story) -> Truth {
  Truth {
    conversations: trees.conversations(played.post)
      .map(nodes => Conversation { messages: nodes.map(node => entry(played, node.message)) }),
    mailboxes: List.filled_by(played.people.size, at => mailbox(played, PersonId(at))),
  }
}

fn entry(played: Story, id: MessageId) -> Entry {
  sent = played.message(id)
  link = played.post.link(id)
  Entry {
    label: played.label(id),
    message_id: "<{sent.id}>",
    sender: sent.sender.handle,
    date: time.Timestamp.of(sent.sent_at),
    subject: sent.subject,
    parent: link.map(known => copy played.label(known.parent)),
    relation: link?.relation,
  }
}

fn mailbox(played: Story, owner: PersonId) -> Mailbox {
  Mailbox {
    person: played.person(owner).handle,
    address: played.person(owner).address,
    inbox: labels_in(played, owner, :inbox),
    sent: labels_in(played, owner, :sent),
    links: links.findings(played, owner).map(found => judged(played, found)),
    header_threads: links.header_threads(played, owner)
      .map(thread => thread.map(id => copy played.label(id))),
  }
}

fn labels_in(played: Story, owner: PersonId, folder: Folder) -> List<Text> {
  played.post.holdings(owner, folder).map(held => copy played.label(held.message))
}

fn judged(played: Story, found: Finding) -> JudgedLink {
  JudgedLink {
    message: played.label(found.message),
    parent: played.label(found.link.parent),
    verdict: found.verdict,
    nearest_ancestor: found.nearest_ancestor.map(id => copy played.label(id)),
  }
}

pub fn Truth.json_text(self) -> Text { json.pretty(json.encode(self)) + "\n" }

pub fn Truth.links_note(self) -> Text { @mailboxes.map(held => held.links_note()).join("\n") }

fn Mailbox.links_note(self) -> Text {
  recoverable = @links.count(link => link.verdict is :recoverable)
  var note = "{@person}: {recoverable.with_commas()} of {@links.size.with_noun("link", "links")} recoverable\n"
  rows: List<List<Text>> =
    @links.map(link => ["{link.message} -> {link.parent}", link.explanation()])
  for row in unicode.format_table(rows, [:left, :left]).lines() { note.add("  {row}\n") }
  if not @header_threads.is_empty() {
    threads = @header_threads.map(thread => "({thread.join(" ")})")
    note.add("  threads by headers: {threads.join(" ")}\n")
  }

  note
}

fn JudgedLink.explanation(self) -> Text {
  match (@verdict, @nearest_ancestor) {
    (:recoverable, _) => "recoverable"
    (:headers_dropped, _) => "lost: the headers don't name {@parent}"
    (:parent_missing, none) => "lost: {@parent} isn't in this mailbox"
    (:parent_missing, some(ancestor)) =>
      "lost: {@parent} isn't in this mailbox, but the headers lead back to {ancestor}"
  }
}

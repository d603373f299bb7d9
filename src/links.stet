// Judges which true links can be recovered from the headers in one person's mailbox.
import ./message { Message }
import ./post { Link, MessageId, PersonId, Post }
import ./reply_headers { ReplyHeaders }

pub type Verdict =
  | recoverable      // The headers name the parent, and the mailbox holds it.
  | parent_missing   // The headers name the parent, but it was deleted or never came here.
  | headers_dropped  // The sender's program didn't name the parent.

pub data Finding {
  message: MessageId,
  link: Link,
  verdict: Verdict,
  // If the parent is missing, the newest message that the headers name and the mailbox holds.
  nearest_ancestor: MessageId? = none,
}

// A reader takes a message's parent from In-Reply-To, or from the end of References.
spec fn names_parent(headers: ReplyHeaders, parent: MessageId) -> Bool {
  headers.in_reply_to == parent
    or (headers.references.size > 0 and headers.references[headers.references.size - 1] == parent)
}

// Judges the link of each message that `owner` holds, apart from those that begin a conversation.
// `messages` is indexed by MessageId.
pub fn findings(post: Post, messages: [Message], owner: PersonId) -> List<Finding> {
  // Each finding is about a true link of a message in this mailbox, and none is left out.
  claim every found in result {
    post.holds(owner, found.message) and post.link(found.message) == found.link
  }

  claim every at in 0..messages.size {
    if post.holds(owner, MessageId(at)) and post.link(MessageId(at)) is not none {
      any found in result { found.message == MessageId(at) }
    }
  }

  // It's called recoverable exactly when this mailbox contains the evidence.
  claim every found in result {
    Int(found.message) < messages.size
      and (found.verdict is :recoverable)
        == (post.holds(owner, found.link.parent)
          and names_parent(messages[Int(found.message)].reply_headers, found.link.parent))
  }

  // Nobody is sent to look for a message that isn't there.
  claim every found in result {
    if found.nearest_ancestor is some(ancestor) { post.holds(owner, ancestor) }
  }

  var all_found = List<Finding>()
  for at, sent in messages {
    id = MessageId(at)
    if post.holds(owner, id) and post.link(id) is some(link) {
      all_found.push(judge(post, owner, id, link, sent.reply_headers))
    }
  }

  all_found
}

fn judge(post: Post, owner: PersonId, id: MessageId, link: Link, headers: ReplyHeaders) -> Finding {
  if headers.in_reply_to != link.parent and headers.references.last() != link.parent {
    return Finding { message: id, link, verdict: :headers_dropped }
  }

  if post.holds(owner, link.parent) { return Finding { message: id, link, verdict: :recoverable } }

  nearest_ancestor = headers.references.last_where(named => post.holds(owner, named))
  Finding { message: id, link, verdict: :parent_missing, nearest_ancestor }
}

// Groups a mailbox's messages as far as their headers allow. Two messages that name the same
// missing one are in one thread. The threads, and the messages in each, are oldest first.
pub fn header_threads(post: Post, messages: [Message], owner: PersonId) -> List<List<MessageId>> {
  var held = List<MessageId>(), groups = Groups {}
  for at, sent in messages {
    if not post.holds(owner, MessageId(at)) { continue }
    held.push(MessageId(at))
    for named in sent.reply_headers.ancestors() { groups.join(MessageId(at), named) }
  }

  var threads = Map<MessageId, List<MessageId>>()
  for id in held { threads.get_or_insert(groups.leader(id), []).push(id) }
  threads.values()
}

// Disjoint sets of messages. A message with no entry leads its own.
type Groups { toward_leader: Map<MessageId, MessageId> = Map() }

fn Groups.leader(edit self, member: MessageId) -> MessageId {
  var current = member
  while @toward_leader.get(current) is some(next) {
    after_next = @toward_leader.get(next) else next
    @toward_leader[current] = after_next  // This halves the path for the next search.
    current = after_next
  }

  current
}

fn Groups.join(edit self, a: MessageId, b: MessageId) {
  (leader_of_a, leader_of_b) = (@leader(a), @leader(b))
  if leader_of_a != leader_of_b { @toward_leader[leader_of_a] = leader_of_b }
}

// Judges which true links can be recovered from the headers in one person's mailbox.
import ./post { CopyId, Link, MessageId, PersonId }
import ./reply_headers { ReplyHeaders }
import ./story { Story }

pub type Verdict =
  | recoverable      // The headers name the parent, and the mailbox holds it.
  | parent_missing   // The headers name the parent, but it was deleted or never came here.
  | headers_dropped  // The sender's program didn't name the parent.

pub data Finding {
  message: MessageId,
  link: Link,
  verdict: Verdict,
  // If the parent is missing, the newest message that the headers name and the mailbox holds.
  nearest_ancestor: MessageId? = none,
}

// A reader takes a message's parent from In-Reply-To, or from the end of References.
spec fn names_parent(headers: ReplyHeaders, parent: CopyId) -> Bool {
  headers.in_reply_to == parent
    or (headers.references.size > 0 and headers.references[headers.references.size - 1] == parent)
}

// The spec's rule for a link: it's recoverable only when this mailbox contains the evidence.
spec fn is_judged_rightly(played: Story, owner: PersonId, found: Finding) -> Bool {
  some(sent) = played.messages.get(Int(found.message)) else return false
  is_named = names_parent(sent.reply_headers, found.link.source())
  is_here = played.post.holds(owner, found.link.parent)
  match found.verdict {
    :recoverable => is_named and is_here and found.nearest_ancestor is none
    :parent_missing => is_named
      and not is_here
      and is_newest_held(played, owner, sent.reply_headers, found.nearest_ancestor)
    :headers_dropped => not is_named and found.nearest_ancestor is none and every named: CopyId {
      if sent.reply_headers.names(named) { named.message != found.link.parent }
    }
  }
}

// Whether `newest` is the newest message that the headers name and the mailbox holds, if any.
spec fn is_newest_held(
  played: Story,
  owner: PersonId,
  headers: ReplyHeaders,
  newest: MessageId?,
) -> Bool {
  (if newest is some(id) {
    any named in headers.references { named.message == id and played.post.holds(owner, id) }
  })
    and every other: CopyId {
      if headers.names(other) and played.post.holds(owner, other.message) {
        newest is some(id) and Int(other.message) <= Int(id)
      }
    }
}

// Judges the link of each message that `owner` holds, apart from those that begin a conversation.
pub fn findings(played: Story, owner: PersonId) -> List<Finding> {
  // Each finding is about a true link of a message in this mailbox, and each of those has one.
  claim every found in result {
    played.post.holds(owner, found.message) and played.post.link(found.message) == found.link
  }

  claim every at in 0..played.post.size() {
    if played.post.holds(owner, MessageId(at)) and played.post.link(MessageId(at)) is not none {
      any found in result { found.message == MessageId(at) }
    }
  }

  claim every i in 1..result.size { Int(result[i - 1].message) < Int(result[i].message) }

  claim every found in result { is_judged_rightly(played, owner, found) }

  // Nobody is sent to look for a message that isn't there, or that's no ancestor of this one.
  claim every found in result {
    if found.nearest_ancestor is some(ancestor) {
      played.post.holds(owner, ancestor) and played.post.is_ancestor(ancestor, found.message)
    }
  }

  var all_found = List<Finding>()
  for at in 0..played.messages.size {
    id = MessageId(at)
    if played.post.holds(owner, id) and played.post.link(id) is some(link) {
      all_found.push(judge(played, owner, id, link))
    }
  }

  all_found
}

fn judge(played: Story, owner: PersonId, id: MessageId, link: Link) -> Finding {
  proved require Int(id) < played.post.size() and played.post.link(id) == link

  claim result.message == id and result.link == link and is_judged_rightly(played, owner, result)
  claim if result.nearest_ancestor is some(ancestor) { played.post.is_ancestor(ancestor, id) }

  headers = played.message(id).reply_headers
  if headers.in_reply_to != link.source() and headers.references.last() != link.source() {
    return Finding { message: id, link, verdict: :headers_dropped }
  }

  if played.post.holds(owner, link.parent) {
    return Finding { message: id, link, verdict: :recoverable }
  }

  nearest = headers.references.last_where(named => played.post.holds(owner, named.message))
  proof if nearest is some(named) { story.headers_name_only_ancestors(played, id, named) }
  Finding { message: id, link, verdict: :parent_missing, nearest_ancestor: nearest?.message }
}

// Groups a mailbox's messages as far as their headers allow. Two messages that name the same
// missing one are in one thread. The threads, and the messages in each, are oldest first.
pub fn header_threads(played: Story, owner: PersonId) -> List<List<MessageId>> {
  var held = List<MessageId>(), groups = Groups {}
  for at, sent in played.messages {
    if not played.post.holds(owner, MessageId(at)) { continue }
    held.push(MessageId(at))
    for named in sent.reply_headers.ancestors() { groups.join(MessageId(at), named.message) }
  }

  var threads = Map<MessageId, List<MessageId>>()
  for id in held { threads.get_or_insert(groups.leader(id), []).push(id) }
  threads.values()
}

// Disjoint sets of messages. A message with no entry leads its own.
type Groups { toward_leader: Map<MessageId, MessageId> = Map() }

fn Groups.leader(edit self, member: MessageId) -> MessageId {
  var current = member
  while @toward_leader.get(current) is some(next) {
    after_next = @toward_leader.get(next) else next
    @toward_leader[current] = after_next  // This halves the path for the next search.
    current = after_next
  }

  current
}

fn Groups.join(edit self, a: MessageId, b: MessageId) {
  (leader_of_a, leader_of_b) = (@leader(a), @leader(b))
  if leader_of_a != leader_of_b { @toward_leader[leader_of_a] = leader_of_b }
}

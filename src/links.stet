// Judges which true links can be recovered from the headers in one person's mailbox.
import ./post { CopyId, Link, MessageId, PersonId, Route }
import ./reply_headers { ReplyHeaders }
import ./story { Story }

pub type Verdict =
  | recoverable      // The headers name the parent, and it's the only message here with that id.
  | ambiguous        // The headers name the parent, and another message here shares its id.
  | id_changed       // The headers name the parent, but the mailbox holds it only under other ids.
  | parent_missing   // The headers name the parent, but it was deleted or never came here.
  | headers_dropped  // The sender's program didn't name the parent.

pub data Finding {
  message: MessageId,
  link: Link,
  verdict: Verdict,
  // If the headers can't pick out the parent here, the newest message that they can.
  nearest_ancestor: MessageId? = none,
}

// A reader takes a message's parent from In-Reply-To, or from the end of References.
spec fn names_parent(headers: ReplyHeaders, parent: CopyId) -> Bool {
  headers.in_reply_to == parent
    or (headers.references.size > 0 and headers.references[headers.references.size - 1] == parent)
}

// Whether a mailbox has a copy of `held` that shows this Message-ID.
spec fn is_held_under(played: Story, owner: PersonId, held: MessageId, id: Str) -> Bool {
  played.messages.get(Int(held)) is some(sent) and any route: Route {
    played.post.holds_copy(owner, held, route) and sent.id_of(route) == id
  }
}

// Whether a reader who looks up `named`'s Message-ID in a mailbox finds that message, and no other.
spec fn picks_out(played: Story, owner: PersonId, named: CopyId) -> Bool {
  played.messages.get(Int(named.message)) is some(sent) and every held: MessageId {
    is_held_under(played, owner, held, sent.id_of(named.route)) == (held == named.message)
  }
}

// The spec's rule for a link: it's recoverable only when this mailbox contains the evidence.
spec fn is_judged_rightly(played: Story, owner: PersonId, found: Finding) -> Bool {
  some(sent) = played.messages.get(Int(found.message)) else return false
  some(parent) = played.messages.get(Int(found.link.parent)) else return false
  is_named = names_parent(sent.reply_headers, found.link.source())
  is_here = played.post.holds(owner, found.link.parent)
  is_id_here = is_held_under(played, owner, found.link.parent, parent.id_of(found.link.route))
  is_picked_out = picks_out(played, owner, found.link.source())
  match found.verdict {
    :recoverable => is_named and is_id_here and is_picked_out and found.nearest_ancestor is none
    :ambiguous => is_named
      and is_id_here
      and not is_picked_out
      and is_newest_picked_out(played, owner, sent.reply_headers, found.nearest_ancestor)
    :id_changed => is_named
      and is_here
      and not is_id_here
      and is_newest_picked_out(played, owner, sent.reply_headers, found.nearest_ancestor)
    :parent_missing => is_named
      and not is_here
      and is_newest_picked_out(played, owner, sent.reply_headers, found.nearest_ancestor)
    :headers_dropped => not is_named and found.nearest_ancestor is none and every named: CopyId {
      if sent.reply_headers.names(named) { named.message != found.link.parent }
    }
  }
}

// Whether `newest` is the newest message that the headers name by an id that picks it out, if any.
spec fn is_newest_picked_out(
  played: Story,
  owner: PersonId,
  headers: ReplyHeaders,
  newest: MessageId?,
) -> Bool {
  (if newest is some(id) {
    any named in headers.references { named.message == id and picks_out(played, owner, named) }
  })
    and every other: CopyId {
      if headers.names(other) and picks_out(played, owner, other) {
        newest is some(id) and Int(other.message) <= Int(id)
      }
    }
}

spec fn lists_mailbox(stored: [CopyId], played: Story, owner: PersonId) -> Bool {
  every one: CopyId {
    stored.has(one) == played.post.holds_copy(owner, one.message, one.route)
  }
}

// Judges the link of each message that `owner` holds, apart from those that begin a conversation.
// `stored` is every copy in their mailbox, oldest first.
pub fn findings(played: Story, owner: PersonId, stored: [CopyId]) -> List<Finding> {
  proved require lists_mailbox(stored, played, owner) and post.is_oldest_first(stored)

  // Each finding is about a true link of a message in this mailbox, and each of those has one.
  claim every found in result {
    played.post.holds(owner, found.message) and played.post.link(found.message) == found.link
  }

  claim every at in 0..played.post.size() {
    if played.post.holds(owner, MessageId(at)) and played.post.link(MessageId(at)) is not none {
      any found in result { found.message == MessageId(at) }
    }
  }

  claim every i in 1..result.size { Int(result[i - 1].message) < Int(result[i].message) }

  claim every found in result { is_judged_rightly(played, owner, found) }

  // Nobody is sent to look for a message that isn't there, or that's no ancestor of this one.
  claim every found in result {
    if found.nearest_ancestor is some(ancestor) {
      played.post.holds(owner, ancestor) and played.post.is_ancestor(ancestor, found.message)
    }
  }

  // A correct reader finds the message that a finding promises, and can't be led to another.
  claim every found in result {
    if found.verdict is :recoverable { picks_out(played, owner, found.link.source()) }
  }

  claim every found in result {
    if found.nearest_ancestor is some(ancestor) {
      any named in played.message(found.message).reply_headers.references {
        named.message == ancestor and picks_out(played, owner, named)
      }
    }
  }

  ids = index_ids(played, owner, stored)
  var all_found = List<Finding>()
  for id in messages_held(played, owner, stored) {
    if played.post.link(id) is some(link) { all_found.push(judge(played, owner, ids, id, link)) }
  }

  all_found
}

// Each message that has a copy in the mailbox, once.
fn messages_held(played: Story, owner: PersonId, stored: [CopyId]) -> List<MessageId> {
  proved require lists_mailbox(stored, played, owner) and post.is_oldest_first(stored)

  claim every id: MessageId { result.has(id) == played.post.holds(owner, id) } by {
    post.held_message_has_a_copy(played.post, owner, id)
  }

  claim every later, id in result {
    every earlier in 0..later { Int(result[earlier]) < Int(id) }
  }

  var held = stored.map(one => one.message)
  held.dedup()
  held
}

// The messages that a mailbox holds under one Message-ID. Most ids have just one, and keeping the
// first out of the set saves allocating a set for each of those.
data Sharers { first: MessageId, others: Set<MessageId> = Set() }

fn Sharers.has(self, message: MessageId) -> Bool { @first == message or @others.has(message) }

// What a reader finds who looks up each Message-ID in a mailbox.
type IdIndex = Map<Str, Sharers>

spec fn is_index_of(ids: IdIndex, played: Story, owner: PersonId) -> Bool {
  every id: Str {
    every held: MessageId {
      (ids.get(id) is some(found) and found.has(held)) == is_held_under(played, owner, held, id)
    }
  }
}

fn index_ids(played: Story, owner: PersonId, stored: [CopyId]) -> IdIndex {
  proved require lists_mailbox(stored, played, owner)

  claim is_index_of(result, played, owner)

  var ids = IdIndex()
  for done, one in stored {
    invariant every id: Str {
      every held: MessageId {
        (ids.get(id) is some(found) and found.has(held))
          == any other in stored[..done] { other.message == held and played.id_of(other) == id }
      }
    }

    edit found = ids.get_or_insert(played.id_of(one), Sharers { first: one.message })
    if found.first != one.message { found.others.add(one.message) }
  }

  ids
}

fn judge(played: Story, owner: PersonId, ids: IdIndex, id: MessageId, link: Link) -> Finding {
  proved require Int(id) < played.post.size() and played.post.link(id) == link
  proved require is_index_of(ids, played, owner)

  claim result.message == id and result.link == link and is_judged_rightly(played, owner, result)
  claim if result.nearest_ancestor is some(ancestor) { played.post.is_ancestor(ancestor, id) }

  headers = played.message(id).reply_headers
  if headers.in_reply_to != link.source() and headers.references.last() != link.source() {
    return Finding { message: id, link, verdict: :headers_dropped }
  }

  verdict: Verdict = match look_up(played, ids, link.source()) {
    :alone => return Finding { message: id, link, verdict: :recoverable }
    :among_others => :ambiguous
    :absent => if played.post.holds(owner, link.parent) { :id_changed } else { :parent_missing }
  }

  nearest = last_picked_out(played, owner, ids, headers.references)
  proof if nearest is some(named) { story.headers_name_only_ancestors(played, id, named) }
  Finding { message: id, link, verdict, nearest_ancestor: nearest?.message }
}

// The last of `references` whose id picks it out in this mailbox.
fn last_picked_out(played: Story, owner: PersonId, ids: IdIndex, references: [CopyId]) -> CopyId? {
  proved require is_index_of(ids, played, owner)

  claim if result is some(named) { references.has(named) and picks_out(played, owner, named) }
  claim every at, other in references {
    if picks_out(played, owner, other) { result is some(named) and references[at..].has(named) }
  }

  for named in reverse references {
    if look_up(played, ids, named) is :alone { return named }
  }

  none
}

// What a reader finds who looks up the Message-ID of one copy: its message and no other, its
// message among others, or not its message, even if another has the same fixed id.
type Match = alone | among_others | absent

fn look_up(played: Story, ids: IdIndex, named: CopyId) -> Match {
  claim every owner: PersonId {
    if is_index_of(ids, played, owner) {
      (result is :alone) == picks_out(played, owner, named)
        and (result is not :absent)
          == is_held_under(played, owner, named.message, played.id_of(named))
    }
  }

  found = ids.get(played.id_of(named)) else return :absent
  if not found.has(named.message) { return :absent }
  is_alone = found.first == named.message and found.others.all(held => held == named.message)
  if is_alone { :alone } else { :among_others }
}

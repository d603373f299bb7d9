// The In-Reply-To and References headers, and how much of them each mail program keeps.
import ./habits { Habits }
import ./post { CopyId, Link }

// Each entry stands for the Message-ID of one copy of an earlier message.
pub data ReplyHeaders { in_reply_to: CopyId? = none, references: List<CopyId> = [] }

// The earlier messages that these headers name, oldest first. As in RFC 5322, In-Reply-To stands in
// for References if there are none.
pub fn ReplyHeaders.ancestors(self) -> List<CopyId> {
  if @references.is_empty() and @in_reply_to is some(parent) { [parent] } else { @references }
}

pub spec fn ReplyHeaders.names(self, earlier: CopyId) -> Bool {
  @in_reply_to == earlier or @references.has(earlier)
}

// Whether these headers are true of a child of `parent`. They may leave things out, but they never
// name a wrong parent or make up an ancestor.
pub spec fn ReplyHeaders.follow_from(self, parent: CopyId, of_parent: ReplyHeaders) -> Bool {
  (@in_reply_to is none or @in_reply_to == parent)
    and (@references.is_empty() or @references.last() == parent)
    and every named in @references { named == parent or of_parent.names(named) }
}

// Whether these headers name only messages that are older than number `limit`, and list them
// oldest first.
pub spec fn ReplyHeaders.are_in_order_before(self, limit: Int) -> Bool {
  (if @in_reply_to is some(parent) { Int(parent.message) < limit })
    and (every named in @references { Int(named.message) < limit })
    and every later, named in @references {
      every earlier in 0..later { Int(@references[earlier].message) < Int(named.message) }
    }
}

// The headers that a program writes, given those of the message that it answers or forwards.
pub fn derived(link: Link, of_parent: ReplyHeaders, program: Habits) -> ReplyHeaders {
  claim result.follow_from(link.source(), of_parent)
  claim if of_parent.are_in_order_before(Int(link.parent)) {
    result.are_in_order_before(Int(link.parent) + 1)
  }

  // A header is left out only by a program that has that habit.
  spec is_linked = link.relation is not :forward or program.links_forwards
  claim (result.in_reply_to is not none) == (is_linked and program.writes_in_reply_to)
  claim (result.references.size > 0) == (is_linked and program.references is not :nothing)

  if link.relation is :forward and not program.links_forwards { return ReplyHeaders {} }
  ancestors = of_parent.ancestors()
  parent = link.source()
  references: List<CopyId> = match program.references {
    :full => ancestors + [parent]
    :ends => ancestors.first_items(1) + [parent]
    :parent => [parent]
    :nothing => []
  }

  ReplyHeaders { in_reply_to: if program.writes_in_reply_to { parent } else { none }, references }
}

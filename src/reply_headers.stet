// The In-Reply-To and References headers, and how much of them each mail program keeps.
import ./habits { Habits }
import ./post { Link, MessageId }

pub data ReplyHeaders { in_reply_to: MessageId? = none, references: List<MessageId> = [] }

// The earlier messages that these headers name, oldest first. As in RFC 5322, In-Reply-To stands in
// for References if there are none.
pub fn ReplyHeaders.ancestors(self) -> List<MessageId> {
  if @references.is_empty() and @in_reply_to is some(parent) { [parent] } else { @references }
}

// The headers that a program writes, given those of the message that it answers or forwards.
pub fn derived(link: Link, of_parent: ReplyHeaders, program: Habits) -> ReplyHeaders {
  // A program may leave things out, but it never names a wrong parent or makes up an ancestor.
  claim result.in_reply_to is none or result.in_reply_to == link.parent
  claim result.references.is_empty() or result.references.last() == link.parent
  claim every named in result.references {
    named == link.parent or named == of_parent.in_reply_to or of_parent.references.has(named)
  }

  if link.relation is :forward and not program.links_forwards { return ReplyHeaders {} }
  ancestors = of_parent.ancestors()
  references: List<MessageId> = match program.references {
    :full => ancestors + [link.parent]
    :ends => ancestors.first_items(1) + [link.parent]
    :parent => [link.parent]
    :nothing => []
  }

  ReplyHeaders {
    in_reply_to: if program.writes_in_reply_to { link.parent } else { none },
    references,
  }
}

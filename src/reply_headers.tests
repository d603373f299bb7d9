import ./habits { References }

fn ids(numbers: [Size]) -> List<MessageId> { numbers.map(number => MessageId(number)) }

const reply_to_2 = Link { relation: :reply, parent: MessageId(2) }
const forward_of_2 = Link { relation: :forward, parent: MessageId(2) }
const headers_of_2 = ReplyHeaders { in_reply_to: MessageId(1), references: ids([0, 1]) }

fn kept(references: References) -> List<MessageId> {
  derived(reply_to_2, headers_of_2, Habits { references }).references
}

expect kept(:full) == ids([0, 1, 2])
expect kept(:ends) == ids([0, 2])
expect kept(:parent) == ids([2])
expect kept(:nothing).is_empty()

test "a chain starts again from In-Reply-To" {
  expect derived(reply_to_2, ReplyHeaders { in_reply_to: MessageId(1) }, Habits {})
    == ReplyHeaders { in_reply_to: MessageId(2), references: ids([1, 2]) }
}

test "some programs drop In-Reply-To, and only some link their forwards" {
  expect derived(reply_to_2, headers_of_2, Habits { writes_in_reply_to: false }).in_reply_to is none
  expect derived(forward_of_2, headers_of_2, Habits {}) == ReplyHeaders {}
  expect derived(forward_of_2, headers_of_2, Habits { links_forwards: true })
    == ReplyHeaders { in_reply_to: MessageId(2), references: ids([0, 1, 2]) }
}

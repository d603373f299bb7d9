import ./habits { References }
import ./post { ListId, MessageId }

fn id(number: Size) -> CopyId { CopyId { message: MessageId(number) } }
fn ids(numbers: [Size]) -> List<CopyId> { numbers.map(number => id(number)) }

const reply_to_2 = Link { relation: :reply, parent: MessageId(2) }
const forward_of_2 = Link { relation: :forward, parent: MessageId(2) }
const headers_of_2 = ReplyHeaders { in_reply_to: id(1), references: ids([0, 1]) }

fn kept(references: References) -> List<CopyId> {
  derived(reply_to_2, headers_of_2, Habits { references }).references
}

expect kept(:full) == ids([0, 1, 2])
expect kept(:ends) == ids([0, 2])
expect kept(:parent) == ids([2])
expect kept(:nothing).is_empty()

test "a chain starts again from In-Reply-To" {
  expect derived(reply_to_2, ReplyHeaders { in_reply_to: id(1) }, Habits {})
    == ReplyHeaders { in_reply_to: id(2), references: ids([1, 2]) }
}

test "some programs drop In-Reply-To, and only some link their forwards" {
  expect derived(reply_to_2, headers_of_2, Habits { writes_in_reply_to: false }).in_reply_to is none
  expect derived(forward_of_2, headers_of_2, Habits {}) == ReplyHeaders {}
  expect derived(forward_of_2, headers_of_2, Habits { links_forwards: true })
    == ReplyHeaders { in_reply_to: id(2), references: ids([0, 1, 2]) }
}

test "the headers name the copy that was answered" {
  answered = CopyId { message: MessageId(2), route: :via(ListId(0)) }
  expect derived(Link { ..reply_to_2, route: answered.route }, headers_of_2, Habits {})
    == ReplyHeaders { in_reply_to: answered, references: ids([0, 1]) + [answered] }
}

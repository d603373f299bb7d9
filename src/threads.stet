// Groups one person's mailbox into the threads that a reader could rebuild from its headers.
import ./post { CopyId, MessageId }
import ./story { Story }

// Two copies that have the same Message-ID, or name the same missing one, are in one thread, and a
// message is in each thread that has a copy of it. `stored` is every copy in the mailbox, oldest
// first, and the threads and the messages in each keep that order.
pub fn by_headers(played: Story, stored: [CopyId]) -> List<List<MessageId>> {
  var groups = Groups {}
  own_ids = stored.map(held => groups.number_of(played.id_of(held)))
  for at, held in stored {
    for named in played.message(held.message).reply_headers.ancestors() {
      groups.join(own_ids[at], groups.number_of(played.id_of(named)))
    }
  }

  var threads = Map<Int, List<MessageId>>()
  for at, held in stored {
    edit thread = threads.get_or_insert(groups.leader(own_ids[at]), [])
    if thread.last() != held.message { thread.push(held.message) }
  }

  threads.values()
}

// Disjoint sets of Message-IDs. Each id gets a number, so that a search hashes its text only once.
// A set's leader points to itself in `toward_leader`.
type Groups { numbers: Map<Str, Int> = Map(), toward_leader: List<Int> = [] }

// An id that's new begins a set of its own.
fn Groups.number_of(edit self, id: Str) -> Int {
  from id

  next = @toward_leader.size
  number = @numbers.get_or_insert(id, next)
  if number == next { @toward_leader.push(next) }
  number
}

fn Groups.leader(edit self, member: Int) -> Int {
  var current = member
  while @toward_leader[current] != current {
    after_next = @toward_leader[@toward_leader[current]]
    @toward_leader[current] = after_next  // This halves the path for the next search.
    current = after_next
  }

  current
}

fn Groups.join(edit self, a: Int, b: Int) {
  (leader_of_a, leader_of_b) = (@leader(a), @leader(b))
  @toward_leader[leader_of_a] = leader_of_b
}

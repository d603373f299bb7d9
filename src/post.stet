// Records who sent each message to whom and who deleted it, and so decides what each person holds.
// Blind copies are private to this module, which gives them out only with the sender's own copy.
// So are the members of mailing lists, which it never gives out.

pub type PersonId = distinct Int where it >= 0

pub type ListId = distinct Int where it >= 0

// What a name in a script stands for.
pub type Recipient = person(PersonId) | list(ListId)

// Messages are numbered from 0, in the order that they were sent.
pub type MessageId = distinct Int where it >= 0

pub type Relation = reply | follow_up | forward

// How a copy of a message came to a folder. The sender's own copy is a direct one.
pub type Route = direct | via(ListId)

// One version of a message, which is the same for everyone who gets it by that route.
pub data CopyId { message: MessageId, route: Route = :direct }

// Where a message truly came from, whatever its headers say. `route` is that of the parent's copy
// that it was made from.
pub data Link { relation: Relation, parent: MessageId, route: Route = :direct }

pub fn Link.source(self) -> CopyId { CopyId { message: @parent, route: @route } }

// The people and lists that every reader of a message can see.
pub data Heading { sender: PersonId, to: List<Recipient> = [], cc: List<Recipient> = [] }

pub spec fn Heading.shows(self, named: Recipient) -> Bool { @to.has(named) or @cc.has(named) }

pub fn Heading.is_addressed_to(self, person: PersonId) -> Bool {
  claim result == (@to + @cc).has(:person(person))

  @to.has(:person(person)) or @cc.has(:person(person))
}

// The lists that a message goes to, in the order of To and Cc.
pub fn Heading.lists(self) -> List<ListId> {
  claim every list: ListId { result.has(list) == @shows(:list(list)) }

  (@to + @cc).filter_map(named => if named is :list(list) { list } else { none })
}

pub type Folder = inbox | sent

// A message in someone's folder, with the blind copies that it may show there. The folder has one
// copy of it for each of `routes`, in that order.
pub data Holding { message: MessageId, bcc: List<PersonId>, routes: List<Route> = [:direct] }

// Lists each copy in a folder, in the order that they're stored.
pub fn copies_in(holdings: [Holding]) -> List<CopyId> {
  claim every stored: CopyId {
    result.has(stored) == any held in holdings {
      held.message == stored.message and held.routes.has(stored.route)
    }
  }

  holdings.flat_map(held => held.routes.map(route => CopyId { message: held.message, route }))
}

pub spec fn is_oldest_first(copies: [CopyId]) -> Bool {
  every later, stored in copies {
    every earlier in 0..later { Int(copies[earlier].message) <= Int(stored.message) }
  }
}

// Lists each copy in both of a mailbox's folders, oldest first. A message's copies keep their
// order, with the one in Sent first.
pub fn copies_in_mailbox(sent: [Holding], inbox: [Holding]) -> List<CopyId> {
  claim is_oldest_first(result)
  claim every stored: CopyId { result.has(stored) == copies_in(sent + inbox).has(stored) }

  copies_in(sent + inbox).sorted_by(stored => Int(stored.message))
}

pub type Refusal =
  | no_recipients
  | blind_copy_shown
  | not_received
  | not_the_sender
  | never_had
  | deleted
  | no_such_copy

// A list that a message went to, and its members at that time.
type Mailing { list: ListId, members: Set<PersonId> }

type Envelope {
  heading: Heading,
  bcc: List<PersonId>,
  mailings: List<Mailing>,
  link: Link?,
  deleted_by: List<PersonId>,
}

fn Envelope.went_directly_to(self, person: PersonId) -> Bool {
  @heading.is_addressed_to(person) or @bcc.has(person)
}

fn Envelope.was_received_by(self, person: PersonId) -> Bool {
  @went_directly_to(person) or @mailings.any(mailing => mailing.members.has(person))
}

// The ways that this message reached a person: directly first, and then through each list.
fn Envelope.routes_to(self, person: PersonId) -> List<Route> {
  claim every route: Route { result.has(route) == reached(self, person, route) }
  claim if reached(self, person, :direct) { result.first() == :direct }

  var routes = List<Route>()
  if @went_directly_to(person) { routes.push(:direct) }
  for mailing in @mailings {
    if mailing.members.has(person) { routes.push(:via(mailing.list)) }
  }

  routes
}

// `members` has each list's current members. A list that nobody has joined has no entry.
pub type Post { envelopes: List<Envelope> = [], members: Map<ListId, Set<PersonId>> = Map() }
  // Nobody who gets a blind copy is among the recipients that everyone sees.
  claim every envelope in @envelopes {
    every person in envelope.bcc { not envelope.heading.shows(:person(person)) }
  }
  // A parent is older than its child, so the links form trees.
  claim every at, envelope in @envelopes {
    if envelope.link is some(link) { Int(link.parent) < at }
  }
  // Nobody replies to a message that they haven't received.
  claim every envelope in @envelopes {
    if envelope.link is some(link) and link.relation is :reply {
      Int(link.parent) < @envelopes.size
        and is_recipient(@envelopes[Int(link.parent)], envelope.heading.sender)
    }
  }

spec fn reached(envelope: Envelope, person: PersonId, route: Route) -> Bool {
  match route {
    :direct => envelope.heading.shows(:person(person)) or envelope.bcc.has(person)
    :via(list) => any mailing in envelope.mailings {
      mailing.list == list and mailing.members.has(person)
    }
  }
}

spec fn is_recipient(envelope: Envelope, person: PersonId) -> Bool {
  reached(envelope, person, :direct)
    or any mailing in envelope.mailings { mailing.members.has(person) }
}

// The spec's rule for what a folder holds.
spec fn belongs_in(envelope: Envelope, owner: PersonId, folder: Folder) -> Bool {
  not envelope.deleted_by.has(owner) and match folder {
    :inbox => is_recipient(envelope, owner)
    :sent => envelope.heading.sender == owner
  }
}

spec fn copy_belongs_in(envelope: Envelope, owner: PersonId, folder: Folder, route: Route) -> Bool {
  belongs_in(envelope, owner, folder) and match folder {
    :inbox => reached(envelope, owner, route)
    :sent => route is :direct
  }
}

spec fn is_held(envelope: Envelope, owner: PersonId) -> Bool {
  belongs_in(envelope, owner, :inbox) or belongs_in(envelope, owner, :sent)
}

spec fn may_answer(parent: Envelope, person: PersonId, link: Link) -> Bool {
  is_in_inbox = copy_belongs_in(parent, person, :inbox, link.route)
  is_in_sent = copy_belongs_in(parent, person, :sent, link.route)
  match link.relation {
    :reply => is_in_inbox
    :follow_up => is_in_sent
    :forward => is_in_inbox or is_in_sent
  }
}

pub fn Post.new() -> Post {
  claim result.envelopes.is_empty() and result.members.is_empty()

  Post {}
}

// Other modules call these three from both their code and their claims, so a slip here would change
// both. That's why each has a claim of its own.
pub fn Post.size(self) -> Size {
  claim result == @envelopes.size

  @envelopes.size
}

pub fn Post.heading(self, message: MessageId) -> read Heading {
  claim result == @envelopes[Int(message)].heading

  @envelopes[Int(message)].heading
}

pub fn Post.link(self, message: MessageId) -> Link? {
  claim result == @envelopes[Int(message)].link

  @envelopes[Int(message)].link
}

// Other modules state their claims in these terms.
pub spec fn Post.has_in(self, owner: PersonId, folder: Folder, message: MessageId) -> Bool {
  @envelopes.get(Int(message)) is some(envelope) and belongs_in(envelope, owner, folder)
}

pub spec fn Post.has_copy_in(
  self,
  owner: PersonId,
  folder: Folder,
  message: MessageId,
  route: Route,
) -> Bool {
  @envelopes.get(Int(message)) is some(envelope) and copy_belongs_in(envelope, owner, folder, route)
}

pub spec fn Post.holds_copy(self, owner: PersonId, message: MessageId, route: Route) -> Bool {
  @has_copy_in(owner, :inbox, message, route) or @has_copy_in(owner, :sent, message, route)
}

// Whether `route` is a list's copy that a person got, if they got only those, or else the direct
// one.
pub spec fn Post.is_first_route(self, person: PersonId, message: MessageId, route: Route) -> Bool {
  some(envelope) = @envelopes.get(Int(message)) else return false
  if is_recipient(envelope, person) and not reached(envelope, person, :direct) {
    reached(envelope, person, route)
  } else {
    route is :direct
  }
}

pub spec fn Post.has_blind_copy(self, person: PersonId, message: MessageId) -> Bool {
  @envelopes.get(Int(message)) is some(envelope) and envelope.bcc.has(person)
}

pub spec fn Post.is_member(self, person: PersonId, list: ListId) -> Bool {
  @members.get(list) is some(current) and current.has(person)
}

pub spec fn Post.parent(self, message: MessageId) -> MessageId? {
  claim if result is some(parent) { Int(parent) < Int(message) < @envelopes.size }

  (try (try @envelopes.get(Int(message))).link).parent
}

pub spec fn Post.is_ancestor(self, ancestor: MessageId, message: MessageId) -> Bool {
  decreases Int(message)

  @parent(message) is some(parent) and (parent == ancestor or @is_ancestor(ancestor, parent))
}

// The message that began this one's conversation.
pub spec fn Post.root(self, message: MessageId) -> MessageId {
  decreases Int(message)

  claim @parent(result) is none and Int(result) <= Int(message)

  if @parent(message) is some(parent) { @root(parent) } else { message }
}

// Whether one message has been added to `before`, and nothing else has changed.
pub spec fn Post.adds_one_to(self, before: Post) -> Bool {
  @envelopes.size == before.envelopes.size + 1
    and every at, envelope in before.envelopes { identical(@envelopes[at], envelope) }
}

// Whether the same messages were sent as in `before`, whoever has deleted them since.
pub spec fn Post.has_same_history_as(self, before: Post) -> Bool {
  @envelopes.size == before.envelopes.size and every at, envelope in before.envelopes {
    @envelopes[at].heading == envelope.heading
      and @envelopes[at].bcc == envelope.bcc
      and identical(@envelopes[at].mailings, envelope.mailings)
      and @envelopes[at].link == envelope.link
  }
}

// Whether the same messages were sent and deleted as in `before`.
pub spec fn Post.has_same_mail_as(self, before: Post) -> Bool {
  identical(@envelopes, before.envelopes)
}

pub spec fn Post.has_same_members_as(self, before: Post) -> Bool {
  every person: PersonId {
    every list: ListId { @is_member(person, list) == before.is_member(person, list) }
  }
}

// Makes a person join a list or leave it. Returns false if that changes nothing.
pub fn Post.set_member(edit self, person: PersonId, list: ListId, is_joining: Bool) -> Bool {
  claim result == ((old self).is_member(person, list) != is_joining)
  claim identical(@envelopes, old @envelopes)
  claim every who: PersonId {
    every which: ListId {
      @is_member(who, which)
        == if who == person and which == list {
          is_joining
        } else {
          (old self).is_member(who, which)
        }
    }
  }

  edit current = @members.get_or_insert(list, Set())
  if is_joining { current.add(person) } else { current.swap_remove(person) }
}

fn Envelope.refusal_to_use(self, person: PersonId) -> Refusal? {
  if @heading.sender != person and not @was_received_by(person) { return :never_had }
  if @deleted_by.has(person) { :deleted } else { none }
}

// Whether a message is in either of a person's folders.
pub fn Post.holds(self, owner: PersonId, message: MessageId) -> Bool {
  claim result == (Int(message) < @envelopes.size and is_held(@envelopes[Int(message)], owner))

  @envelopes.get(Int(message)) is some(envelope) and envelope.refusal_to_use(owner) is none
}

pub proof fn held_message_has_a_copy(post: Post, owner: PersonId, message: MessageId) {
  claim post.holds(owner, message) == any route: Route { post.holds_copy(owner, message, route) }

  if post.holds(owner, message) {
    prove post.holds_copy(owner, message, :direct)
      or any mailing in post.envelopes[Int(message)].mailings {
        post.holds_copy(owner, message, :via(mailing.list))
      }
  }
}

// The first way that a message reached a person, if any did.
pub fn Post.first_route(self, person: PersonId, message: MessageId) -> Route? {
  claim @is_first_route(person, message, result else :direct)

  @envelopes[Int(message)].routes_to(person).first()
}

fn Envelope.refusal_to_answer(self, person: PersonId, link: Link) -> Refusal? {
  is_in_inbox = @routes_to(person).has(link.route)
  is_in_sent = @heading.sender == person and link.route is :direct
  has_copy = match link.relation {
    :reply if not @was_received_by(person) => return :not_received
    :follow_up if @heading.sender != person => return :not_the_sender
    :reply => is_in_inbox
    :follow_up => is_in_sent
    :forward => is_in_inbox or is_in_sent
  }

  @refusal_to_use(person) else if has_copy { none } else { :no_such_copy }
}

// Delivers a message to everyone in `heading` and `bcc`, and to the members of the lists in
// `heading`. It keeps a copy for its sender.
pub fn Post.send(edit self, heading: Heading, bcc: [PersonId], link: Link? = none) -> MessageId {
  require if link is some(known) { Int(known.parent) < @envelopes.size }

  claim succeeds
    == (heading.to.size + heading.cc.size + bcc.size > 0
      and (every person in bcc { not heading.shows(:person(person)) })
      and if link is some(known) {
        may_answer((old @envelopes)[Int(known.parent)], heading.sender, known)
      })

  claim if succeeds {
    Int(result) == (old @envelopes).size
      and @adds_one_to(old self)
      and @envelopes.last() is some(added)
      and added.heading == heading
      and added.bcc == bcc
      and added.link == link
      and added.deleted_by.is_empty()
  }

  // I get a list's copy exactly when the message is sent to that list while I'm a member.
  claim if succeeds {
    every person: PersonId {
      every list: ListId {
        @has_copy_in(person, :inbox, result, :via(list))
          == (heading.shows(:list(list)) and (old self).is_member(person, list))
      }
    }
  }

  // It's in my inbox exactly when some copy of it is.
  claim if succeeds {
    every person: PersonId {
      @has_in(person, :inbox, result)
        == any route: Route { @has_copy_in(person, :inbox, result, route) }
    }
  }

  claim @has_same_members_as(old self)
  claim if fails { identical(@envelopes, old @envelopes) }

  if link is some(known) {
    parent = @envelopes[Int(known.parent)]
    if parent.refusal_to_answer(heading.sender, known) is some(refusal) { fail refusal }
  }

  if heading.to.is_empty() and heading.cc.is_empty() and bcc.is_empty() {
    fail Refusal.no_recipients
  }

  if bcc.any(person => heading.is_addressed_to(person)) { fail Refusal.blind_copy_shown }

  message = MessageId(@envelopes.size)
  mailings = heading.lists().map(list => Mailing { list, members: @members.get(list) else Set() })
  @envelopes.push(Envelope { heading, bcc, mailings, link, deleted_by: [] })
  message
}

// Removes every copy of a message from both of one person's folders.
pub fn Post.delete(edit self, person: PersonId, message: MessageId) {
  require Int(message) < @envelopes.size

  claim succeeds == is_held((old @envelopes)[Int(message)], person)
  claim @envelopes.size == (old @envelopes).size and @has_same_members_as(old self)
  claim every at, before in old @envelopes {
    if succeeds and at == Int(message) {
      identical(@envelopes[at], Envelope { ..before, deleted_by: before.deleted_by + [person] })
    } else {
      identical(@envelopes[at], before)
    }
  }

  if @envelopes[Int(message)].refusal_to_use(person) is some(refusal) { fail refusal }
  @envelopes[Int(message)].deleted_by.push(person)
}

// Lists what one of a person's folders holds, oldest first.
pub fn Post.holdings(self, owner: PersonId, folder: Folder) -> List<Holding> {
  // Everything that belongs there is there, once, and nothing else is.
  claim every at, envelope in @envelopes {
    if belongs_in(envelope, owner, folder) {
      any held in result { Int(held.message) == at }
    }
  }

  claim every held in result {
    Int(held.message) < @envelopes.size and belongs_in(@envelopes[Int(held.message)], owner, folder)
  }

  claim every i in 1..result.size { Int(result[i - 1].message) < Int(result[i].message) }

  // Each has every copy that came to this folder, and no other.
  claim every held in result {
    every route: Route {
      held.routes.has(route) == @has_copy_in(owner, folder, held.message, route)
    }
  }

  // Only the sender learns of blind copies, and never from a received copy.
  claim every held in result {
    held.bcc.is_empty()
      or (folder is :sent and @envelopes[Int(held.message)].heading.sender == owner)
  }

  // The sender's own copy lists exactly the blind copies that were sent.
  claim every held in result {
    if folder is :sent { held.bcc == @envelopes[Int(held.message)].bcc }
  }

  var holdings = List<Holding>()
  for at, envelope in @envelopes {
    if envelope.deleted_by.has(owner) { continue }
    match folder {
      :inbox => if envelope.was_received_by(owner) {
        holdings.push(Holding {
          message: MessageId(at),
          bcc: [],
          routes: envelope.routes_to(owner),
        })
      }
      :sent => if envelope.heading.sender == owner {
        holdings.push(Holding { message: MessageId(at), bcc: envelope.bcc })
      }
    }
  }

  holdings
}

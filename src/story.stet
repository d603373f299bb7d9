// Plays a script from top to bottom: looks up its names, keeps its clock, and has each message
// composed and delivered.
part story_rules

import ./addressing { Named }
import ./compose
import ./habits { Habits }
import ./ids
import ./message { Message }
import ./post {
  CopyId, Folder, Heading, Link, ListId, MessageId, PersonId, Post, Recipient, Refusal, Route,
}
import ./reply_headers { ReplyHeaders }
import ./script { Draft, MailingList, Member, Person, Source, Statement }
import ./words { Mistake }

const built_in_programs: [u8] = embed "programs.mail"
const default_start = Moment.from_seconds(1_704_704_400)  // 2024-01-08T09:00:00Z
const time_per_message = 5m

// A Date header's year runs from 1900 to 9999. These leave a day at each end for time zones.
const earliest = Moment.from_seconds(-2_208_902_400)
const latest = Moment.from_seconds(253_402_214_399)

// `people` and `programs_used` are indexed by PersonId, `lists` by ListId, and `messages` and
// `labels` by MessageId.
pub type Story {
  pub readonly people: List<Person> = [],
  pub readonly lists: List<MailingList> = [],
  pub readonly post: Post = Post.new(),
  pub readonly messages: List<Message> = [],
  pub readonly labels: List<Text> = [],
  programs_used: List<Habits> = [],
  programs: Map<Text, Habits> = Map(),
  by_handle: Map<Text, Recipient> = Map(),
  by_label: Map<Text, MessageId> = Map(),
  handles_by_address: Map<Text, Text> = Map(),
  clock: Moment? = none,  // When the next message is sent, once anything has set it.
}
  // Every recorded message has one composed message and one label.
  claim @messages.size == @post.size() and @labels.size == @post.size()
  claim @programs_used.size == @people.size
  // A label stands for one message, and a handle for one person or one list.
  claim every at, label in @labels { @by_label.get(label) is some(id) and Int(id) == at }
  claim every label, id in @by_label { @labels.get(Int(id)) == label }
  claim every at, person in @people {
    @by_handle.get(person.handle) is some(:person(id)) and Int(id) == at
  }
  claim every at, list in @lists {
    @by_handle.get(list.contact.handle) is some(:list(id)) and Int(id) == at
  }
  claim every handle, named in @by_handle { contact_in(@people, @lists, named)?.handle == handle }
  // A list has no members before it's declared.
  claim every person: PersonId {
    every list: ListId {
      if @post.is_member(person, list) { Int(list) < @lists.size }
    }
  }
  // A message's From, To and Cc are the recorded ones.
  claim every at, sent in @messages {
    is_addressed_as(sent, @post.heading(MessageId(at)), @people, @lists)
  }
  // A message has a fixed id exactly if its sender's program has that habit.
  claim every at, sent in @messages {
    ids.has_right_ids(sent, uses_fixed_id(@programs_used, @post.heading(MessageId(at)).sender))
  }
  // Reply headers say nothing false about where a message came from.
  claim every at, sent in @messages {
    sent.reply_headers.are_in_order_before(at)
      and agree_with_link(sent.reply_headers, @post.link(MessageId(at)), @messages)
  }
  // A Date header can give each message's time exactly, and no two have the same one.
  claim every sent in @messages {
    is_on_the_second(sent.sent_at) and earliest <= sent.sent_at <= latest
  }
  claim every at in 1..@messages.size { @messages[at - 1].sent_at < @messages[at].sent_at }
  claim every sent in @messages {
    @clock is some(next) and sent.sent_at + time_per_message <= next
  }

// A mistake that doesn't know its line yet.
data Problem { message: Text }

pub fn play(source: [u8]) -> Story {
  var story = Story {}
  story.programs[script.default_program] = Habits {}
  story.run(built_in_programs)
  story.run(source)
  story
}

fn Story.run(edit self, source: [u8]) {
  for paragraph in words.paragraphs(source) {
    {
      statement = script.parse(paragraph, (name, like) => @starting_habits(name, like))
      @apply(statement)
    } catch Problem { message: reason } {
      fail Mistake { line: paragraph.head.number, message: reason }
    }
  }
}

pub fn Story.person(self, id: PersonId) -> read Person { @people[Int(id)] }

pub fn Story.persons(self, ids: [PersonId]) -> List<Person> {
  claim are_same_people(result, ids, @people)

  ids.map(id => @person(id))
}

fn Story.contacts(self, recipients: [Recipient]) -> List<Person> {
  claim are_same_contacts(result, recipients, @people, @lists)

  recipients.map(named => match named {
    :person(id) => @people[Int(id)]
    :list(id) => @lists[Int(id)].contact
  })
}

pub fn Story.message(self, id: MessageId) -> read Message { @messages[Int(id)] }

// The Message-ID that a copy shows. Two copies share an id exactly when this is the same for both.
pub fn Story.id_of(self, held: CopyId) -> Str { @message(held.message).id_of(held.route) }

// The script's label for a message, or else its number, as in "#3".
pub fn Story.label(self, id: MessageId) -> Str { @labels[Int(id)] }

fn Story.now(self) -> Moment { @clock else default_start }

fn Story.apply(edit self, statement: Statement) {
  // A statement that's accepted does what it says to the mail, and nothing else.
  claim if succeeds {
    match statement {
      :message(draft) => is_sending(old self, self, draft)
      :delete(handle, labels) => is_deleting(old self, self, handle, labels)
      :mailing_list(list, members) => is_declaring(old self, self, list, members)
      :membership(person, list, is_joining) =>
        is_changing_membership(old self, self, person, list, is_joining)
      :start(_) | :wait(_) | :program(_, _) | :person(_, _) =>
        leaves_mail_alone(old self, self) and leaves_lists_alone(old self, self)
    }
  }

  match statement {
    :start(moment) => {
      if @clock is not none {
        fail Problem { message: "'start' can come only once, before any message or wait" }
      }

      @clock = moment
    }
    :wait(duration) => @clock = @now() + duration
    :program(name, program) => @programs[name] = program
    :person(person, program) => @add_person(person, program)
    :mailing_list(list, members) => @add_list(list, members)
    :membership(person, list, is_joining) => @set_member(person, list, is_joining)
    :message(draft) => @send(draft)
    :delete(handle, labels) => @delete(handle, labels)
  }
}

// The habits that a new program has before its own settings.
fn Story.starting_habits(self, name: Str, like: Str) -> Habits {
  if @programs.has(name) {
    fail Problem { message: "there's already a program called {name}" }
  }

  @find_program(like)
}

fn Story.find_program(self, name: Str) -> Habits {
  @programs.get(name) else fail Problem {
    message: "there's no program called {name}, only {@programs.keys().join(", ")}",
  }
}

// Fails if a person or a list already has this handle or this address.
fn Story.check_is_new(self, contact: Person) {
  if @by_handle.get(contact.handle) is some(other) {
    kind = if other is :person(_) { "person" } else { "mailing list" }
    fail Problem { message: "there's already a {kind} called {contact.handle}" }
  }

  if @handles_by_address.get(contact.address.lower_ascii()) is some(other) {
    fail Problem { message: "{other} already has the address <{contact.address}>" }
  }
}

fn Story.add_person(edit self, person: Person, program: Str) {
  @check_is_new(person)
  @programs_used.push(@find_program(program))
  @handles_by_address[person.address.lower_ascii()] = person.handle
  @by_handle[person.handle] = :person(PersonId(@people.size))
  @people.push(person)
}

fn Story.add_list(edit self, list: MailingList, members: [Member]) {
  claim if succeeds { is_declaring(old self, self, list, members) }

  @check_is_new(list.contact)
  @handles_by_address[list.contact.address.lower_ascii()] = list.contact.handle
  @by_handle[list.contact.handle] = :list(ListId(@lists.size))
  @lists.push(list)
  for done, member in members {
    invariant is_declaring(old self, self, list, members[..done])

    @set_member(member.handle, list.contact.handle, true) catch Problem { message: reason } {
      fail Mistake { line: member.line, message: reason }
    }
  }
}

fn Story.set_member(edit self, person: Str, list: Str, is_joining: Bool) {
  claim if succeeds {
    is_changing_membership(old self, self, person, list, is_joining)
  }

  if not @post.set_member(@find_person(person), @find_list(list), is_joining) {
    state = if is_joining { "is already" } else { "isn't" }
    fail Problem { message: "{person} {state} a member of {list}" }
  }
}

fn Story.find_recipient(self, handle: Str) -> Recipient {
  @by_handle.get(handle)
    else fail Problem { message: "there's no 'person {handle}' above this line" }
}

fn Story.find_person(self, handle: Str) -> PersonId {
  :person(id) = @find_recipient(handle)
    else fail Problem { message: "{handle} is a mailing list, but this needs a person" }
  id
}

fn Story.find_list(self, handle: Str) -> ListId {
  some(:list(id)) = @by_handle.get(handle)
    else fail Problem { message: "there's no 'mailing-list {handle}' above this line" }
  id
}

fn Story.find_people(self, handles: [Text]) -> List<PersonId> {
  claim if succeeds {
    every at, person in @people { result.has(PersonId(at)) == handles.has(person.handle) }
  }

  claim if succeeds {
    every list in @lists { not handles.has(list.contact.handle) }
  }

  var found = List<PersonId>()
  for done, handle in handles {
    invariant every list in @lists { not handles[..done].has(list.contact.handle) }
    invariant every at, person in @people {
      found.has(PersonId(at)) == handles[..done].has(person.handle)
    }

    found.push(@find_person(handle))
  }

  found
}

fn Story.find_recipients(self, handles: [Text]) -> List<Recipient> {
  claim if succeeds {
    every handle, named in @by_handle { result.has(named) == handles.has(handle) }
  }

  handles.map(handle => @find_recipient(handle))
}

fn Story.find_message(self, label: Str) -> MessageId {
  @by_label.get(label)
    else fail Problem { message: "no message above this line is labeled {label}" }
}

fn Story.delete(edit self, handle: Str, labels: [Text]) {
  claim if succeeds { is_deleting(old self, self, handle, labels) }

  for at, label in labels {
    invariant is_deleting(old self, self, handle, labels[..at])

    @post.delete(@find_person(handle), @find_message(label)) catch Refusal(refusal) {
      fail explain(refusal, handle, label)
    }
  }
}

fn Story.find_named(self, draft: Draft) -> Named {
  claim if succeeds { is_named_by(draft, result, self) }

  var seen = Set<Text>()
  for handle in draft.to + draft.cc + draft.bcc {
    if seen.has(handle) {
      fail Problem { message: "{handle} is listed twice as a recipient" }
    }

    seen.add(handle)
  }

  Named {
    to: @find_recipients(draft.to),
    cc: @find_recipients(draft.cc),
    bcc: @find_people(draft.bcc),
  }
}

// Finds the message that a draft comes from, and picks one of the sender's copies of it.
fn Story.find_link(self, sender: PersonId, source: Source) -> Link {
  claim if succeeds { is_link_from(result, source, sender, self) }

  parent = @find_message(source.label)
  route: Route = if source.relation is :follow_up {
    :direct
  } else if source.via is some(list) {
    :via(@find_list(list))
  } else {
    @post.first_route(sender, parent) else :direct  // The copy in Sent, if there's none in Inbox.
  }

  Link { relation: source.relation, parent, route }
}

// The Reply-To of a copy that came by this route.
fn Story.reply_to(self, route: Route) -> Recipient? {
  if route is :via(list) and @lists[Int(list)].reply_to is :list { :list(list) } else { none }
}

// Who the sender's program addresses a message to, before the script adds anyone.
fn Story.filled_in(self, sender: PersonId, link: Link?, is_to_all: Bool) -> Heading {
  some(known) = link else return Heading { sender }
  original = @post.heading(known.parent)
  match known.relation {
    :reply => addressing.for_reply(original, sender, is_to_all, @reply_to(known.route))
    :follow_up => Heading { ..original, sender }
    :forward => Heading { sender }
  }
}

fn Story.heading_for(self, draft: Draft, sender: PersonId, named: Named, link: Link?) -> Heading {
  proved require is_named_by(draft, named, self) and @by_handle.get(draft.sender) == :person(sender)
  proved require link?.relation == draft.source?.relation

  claim result.sender == sender and is_heading_of(result, draft, link, self)

  is_to_all = draft.source?.is_to_all else false
  addressing.with_named(@filled_in(sender, link, is_to_all), named)
}

fn Story.send(edit self, draft: Draft) {
  claim if succeeds { is_sending(old self, self, draft) }

  label = draft.label else "#{@messages.size + 1}"
  if @by_label.has(label) {
    fail Problem { message: "another message is already labeled {label}" }
  }

  sent_at = @now().round_down(1s)  // A Date header has no fractions of a second.
  if not earliest <= sent_at <= latest {
    fail Problem { message: "a message has to be sent between 1900-01-02 and 9999-12-30" }
  }

  named = @find_named(draft)
  sender = @find_person(draft.sender)
  link: Link? = if draft.source is some(source) { @find_link(sender, source) } else { none }
  heading = @heading_for(draft, sender, named, link)

  window = compose.Window {
    sent_at,
    sender: @person(heading.sender),
    to: @contacts(heading.to),
    cc: @contacts(heading.cc),
    lists: heading.lists().map(list => (list, @lists[Int(list)])),
    subject: draft.subject,
    text: draft.text,
    link,
  }

  id = @post.send(heading, named.bcc, link) catch refusal {
    fail explain(refusal, draft.sender, draft.source?.label else label)
  }

  @messages.push(compose.compose(window, @programs_used[Int(heading.sender)], @messages))
  @labels.push(label)
  @by_label[label] = id
  @clock = sent_at + time_per_message
}

// `label` names the message that the person tried to use.
fn explain(refusal: Refusal, handle: Str, label: Str) -> Problem {
  message: Text = match refusal {
    :no_recipients => "this message needs a recipient: add 'to', 'cc' or 'bcc'"
    :blind_copy_shown => panic("with_named moves blind copies out of the heading")
    :not_received => "{handle} didn't receive {label}, so can't reply to it"
    :not_the_sender => "{handle} didn't send {label}, so can't follow it up"
    :never_had => "{handle} never sent or received {label}"
    :deleted => "{handle} has already deleted {label}"
    :no_such_copy => "{handle} has no copy of {label} from that list"
  }

  Problem { message }
}

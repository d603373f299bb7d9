// What the story's claims mean. These say what a statement does in the script's own terms, which
// are handles and labels, and none of them is ever run.
part of story

spec fn is_on_the_second(moment: Moment) -> Bool { moment.micros() % 1_000_000 == 0 }

spec fn contact_in(people: [Person], lists: [MailingList], named: Recipient) -> Person? {
  match named {
    :person(id) => people.get(Int(id))
    :list(id) => lists.get(Int(id))?.contact
  }
}

spec fn is_addressed_as(
  sent: Message,
  heading: Heading,
  people: [Person],
  lists: [MailingList],
) -> Bool {
  people.get(Int(heading.sender)) == sent.sender
    and are_same_contacts(sent.to, heading.to, people, lists)
    and are_same_contacts(sent.cc, heading.cc, people, lists)
}

spec fn are_same_contacts(
  listed: [Person],
  recipients: [Recipient],
  people: [Person],
  lists: [MailingList],
) -> Bool {
  listed.size == recipients.size
    and every at, named in recipients { contact_in(people, lists, named) == listed[at] }
}

spec fn are_same_people(listed: [Person], ids: [PersonId], people: [Person]) -> Bool {
  listed.size == ids.size and every at, id in ids { people.get(Int(id)) == listed[at] }
}

spec fn agree_with_link(headers: ReplyHeaders, link: Link?, messages: [Message]) -> Bool {
  some(known) = link else return headers.in_reply_to is none and headers.references.is_empty()
  messages.get(Int(known.parent)) is some(parent)
    and headers.follow_from(known.source(), parent.reply_headers)
}

// Every message that another's headers name is truly its ancestor.
pub proof fn headers_name_only_ancestors(played: Story, id: MessageId, named: CopyId) {
  require Int(id) < played.messages.size and played.messages[Int(id)].reply_headers.names(named)
  decreases Int(id)

  claim played.post.is_ancestor(named.message, id)

  if played.post.link(id) is some(link) and named != link.source() {
    headers_name_only_ancestors(played, link.parent, named)
  }
}

spec fn uses_fixed_id(programs_used: [Habits], person: PersonId) -> Bool {
  programs_used.get(Int(person)) is some(program) and program.message_id is :fixed
}

// All that I send from a program with a fixed id has my one id in Sent.
pub proof fn sent_mail_has_fixed_id(played: Story, me: PersonId, id: MessageId, route: Route) {
  require uses_fixed_id(played.programs_used, me) and played.post.has_copy_in(me, :sent, id, route)

  claim ids.is_fixed_id_of(played.messages[Int(id)].id_of(route), played.people[Int(me)])
}

// No copy of anyone else's message has my fixed id, and nor has mine unless my program has that
// habit.
pub proof fn fixed_id_is_only_mine(played: Story, me: PersonId, id: MessageId, route: Route) {
  require Int(me) < played.people.size and Int(id) < played.messages.size

  claim if ids.is_fixed_id_of(played.messages[Int(id)].id_of(route), played.people[Int(me)]) {
    played.post.heading(id).sender == me and uses_fixed_id(played.programs_used, me)
  }
}

// Whether `after` is `before` with the one message that `draft` describes.
spec fn is_sending(before: Story, after: Story, draft: Draft) -> Bool {
  id = MessageId(before.post.size())
  after.post.adds_one_to(before.post)
    and leaves_lists_alone(before, after)
    and after.people == before.people
    and before.messages.is_prefix_of(after.messages)
    and before.labels.is_prefix_of(after.labels)
    and (draft.label is none or after.labels.last() == draft.label)
    and (if draft.source is some(source) {
      after.post.link(id) is some(link)
        and is_link_from(link, source, after.post.heading(id).sender, before)
    } else {
      after.post.link(id) is none
    })
    and is_heading_of(after.post.heading(id), draft, after.post.link(id), before)
    and every at, person in after.people {
      is_delivered_as(after, id, draft, PersonId(at), person.handle)
    }
}

// Whether `link` leads to the message that `source` names, and to the right copy of it.
spec fn is_link_from(link: Link, source: Source, sender: PersonId, before: Story) -> Bool {
  link.relation == source.relation
    and before.labels.get(Int(link.parent)) == source.label
    and if source.relation is :follow_up {
      link.route is :direct
    } else if source.via is some(handle) {
      link.route is :via(list) and before.lists.get(Int(list))?.contact.handle == handle
    } else {
      before.post.is_first_route(sender, link.parent, link.route)
    }
}

spec fn is_named_by(draft: Draft, named: Named, before: Story) -> Bool {
  (every handle, who in before.by_handle {
    named.to.has(who) == draft.to.has(handle) and named.cc.has(who) == draft.cc.has(handle)
  })
    and (every at, person in before.people {
      named.bcc.has(PersonId(at)) == draft.bcc.has(person.handle)
    })
    and every list in before.lists { not draft.bcc.has(list.contact.handle) }
}

// Whether each person and each list is in To and in Cc just as `draft` says.
spec fn is_heading_of(heading: Heading, draft: Draft, link: Link?, before: Story) -> Bool {
  every handle, who in before.by_handle { is_shown_as(heading, draft, link, before, who, handle) }
}

spec fn is_shown_as(
  heading: Heading,
  draft: Draft,
  link: Link?,
  before: Story,
  who: Recipient,
  handle: Text,
) -> Bool {
  is_named = draft.to.has(handle) or draft.cc.has(handle) or draft.bcc.has(handle)
  var is_in_to = draft.to.has(handle), is_in_cc = draft.cc.has(handle)
  if not is_named and draft.source is some(source) and link is some(known) {
    original = before.post.heading(known.parent)
    match source.relation {
      :reply => {
        is_in_to = if known.route is :via(list) and before.lists.get(Int(list))?.reply_to == :list {
          who == :list(list)
        } else {
          who == :person(original.sender)
        }

        is_in_cc =
          source.is_to_all and not is_in_to and handle != draft.sender and original.shows(who)
      }
      :follow_up => {
        is_in_to = original.to.has(who)
        is_in_cc = original.cc.has(who)
      }
      :forward => {}
    }
  }

  heading.to.has(who) == is_in_to and heading.cc.has(who) == is_in_cc
}

// Whether one person has the copies that they should, given who the message is addressed to.
spec fn is_delivered_as(
  after: Story,
  id: MessageId,
  draft: Draft,
  person: PersonId,
  handle: Text,
) -> Bool {
  heading = after.post.heading(id)
  after.post.has_blind_copy(person, id) == draft.bcc.has(handle)
    and after.post.has_in(person, :sent, id) == (handle == draft.sender)
    and after.post.has_in(person, :inbox, id)
      == (any route: Route { after.post.has_copy_in(person, :inbox, id, route) })
    and after.post.has_copy_in(person, :inbox, id, :direct)
      == (heading.shows(:person(person)) or draft.bcc.has(handle))
    and every list: ListId {
      after.post.has_copy_in(person, :inbox, id, :via(list))
        == (heading.shows(:list(list)) and after.post.is_member(person, list))
    }
}

// Whether `after` is `before` less one person's copies of the messages with these labels.
spec fn is_deleting(before: Story, after: Story, handle: Str, labels: [Text]) -> Bool {
  after.post.has_same_history_as(before.post)
    and leaves_lists_alone(before, after)
    and after.people == before.people
    and after.messages == before.messages
    and after.labels == before.labels
    and every owner, person in before.people {
      every at, label in before.labels {
        every folder: Folder {
          after.post.has_in(PersonId(owner), folder, MessageId(at))
            == (before.post.has_in(PersonId(owner), folder, MessageId(at))
              and not (person.handle == handle and labels.has(label)))
        }
      }
    }
}

// Whether `after` is `before` with one more list, which has just these members.
spec fn is_declaring(before: Story, after: Story, list: MailingList, members: [Member]) -> Bool {
  leaves_mail_alone(before, after)
    and after.people == before.people
    and after.lists == before.lists + [list]
    and every who, person in before.people {
      every which, _ in after.lists {
        after.post.is_member(PersonId(who), ListId(which))
          == if which == before.lists.size {
            any member in members { member.handle == person.handle }
          } else {
            before.post.is_member(PersonId(who), ListId(which))
          }
      }
    }
}

// Whether `after` is `before`, except that one person has joined or left one list.
spec fn is_changing_membership(
  before: Story,
  after: Story,
  handle: Str,
  list_handle: Str,
  is_joining: Bool,
) -> Bool {
  leaves_mail_alone(before, after)
    and after.people == before.people
    and after.lists == before.lists
    and after.clock == before.clock
    and every who, person in before.people {
      every which, list in before.lists {
        was_member = before.post.is_member(PersonId(who), ListId(which))
        is_member = after.post.is_member(PersonId(who), ListId(which))
        if person.handle == handle and list.contact.handle == list_handle {
          is_member == is_joining and was_member != is_joining
        } else {
          is_member == was_member
        }
      }
    }
}

spec fn leaves_lists_alone(before: Story, after: Story) -> Bool {
  after.lists == before.lists and after.post.has_same_members_as(before.post)
}

spec fn leaves_mail_alone(before: Story, after: Story) -> Bool {
  after.post.has_same_mail_as(before.post)
    and after.messages == before.messages
    and after.labels == before.labels
    and before.people.is_prefix_of(after.people)
}

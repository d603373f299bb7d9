// What the story's claims mean. These say what a statement does in the script's own terms, which
// are handles and labels, and none of them is ever run.
part of story

spec fn is_on_the_second(moment: Moment) -> Bool { moment.micros() % 1_000_000 == 0 }

spec fn contact_in(people: [Person], lists: [MailingList], named: Recipient) -> Person? {
  match named {
    :person(id) => people.get(Int(id))
    :list(id) => lists.get(Int(id))?.contact
  }
}

spec fn is_addressed_as(
  sent: Message,
  heading: Heading,
  people: [Person],
  lists: [MailingList],
) -> Bool {
  people.get(Int(heading.sender)) == sent.sender
    and are_same_contacts(sent.to, heading.to, people, lists)
    and are_same_contacts(sent.cc, heading.cc, people, lists)
}

spec fn are_same_contacts(
  listed: [Person],
  recipients: [Recipient],
  people: [Person],
  lists: [MailingList],
) -> Bool {
  listed.size == recipients.size
    and every at, named in recipients { contact_in(people, lists, named) == listed[at] }
}

spec fn are_same_people(listed: [Person], ids: [PersonId], people: [Person]) -> Bool {
  listed.size == ids.size and every at, id in ids { people.get(Int(id)) == listed[at] }
}

spec fn agree_with_link(headers: ReplyHeaders, link: Link?, messages: [Message]) -> Bool {
  some(known) = link else return headers.in_reply_to is none and headers.references.is_empty()
  messages.get(Int(known.parent)) is some(parent)
    and headers.follow_from(known.source(), parent.reply_headers)
}

// Every message that another's headers name is truly its ancestor.
pub proof fn headers_name_only_ancestors(played: Story, id: MessageId, named: CopyId) {
  require Int(id) < played.messages.size and played.messages[Int(id)].reply_headers.names(named)
  decreases Int(id)

  claim played.post.is_ancestor(named.message, id)

  if played.post.link(id) is some(link) and named != link.source() {
    headers_name_only_ancestors(played, link.parent, named)
  }
}

// Whether `after` is `before` with the one message that `draft` describes.
spec fn is_sending(before: Story, after: Story, draft: Draft) -> Bool {
  id = MessageId(before.post.size())
  after.post.adds_one_to(before.post)
    and leaves_lists_alone(before, after)
    and after.people == before.people
    and before.messages.is_prefix_of(after.messages)
    and before.labels.is_prefix_of(after.labels)
    and (draft.label is none or after.labels.last() == draft.label)
    and is_link_from(after.post.link(id), draft, before)
    and (every at, list in after.lists {
      is_shown_as(after, id, draft, :list(ListId(at)), list.contact.handle)
    })
    and every at, person in after.people {
      is_shown_as(after, id, draft, :person(PersonId(at)), person.handle)
        and is_delivered_as(after, id, draft, PersonId(at), person.handle)
    }
}

spec fn is_link_from(link: Link?, draft: Draft, before: Story) -> Bool {
  some(named) = draft.source else return link is none
  link is some(known)
    and known.relation == named.relation
    and before.labels.get(Int(known.parent)) == named.label
    and before.by_handle.get(draft.sender) is some(:person(sender))
    and is_copy_chosen(known, named.via, sender, before)
}

// Whether an answer is made from a copy that its sender holds, and that `via` allows.
spec fn is_copy_chosen(link: Link, via: Text?, sender: PersonId, before: Story) -> Bool {
  is_in_inbox = before.post.has_copy_in(sender, :inbox, link.parent, link.route)
  is_in_sent = before.post.has_copy_in(sender, :sent, link.parent, link.route)
  if link.relation is :follow_up { return is_in_sent }
  if via is some(handle) {
    return is_in_inbox
      and link.route is :via(list)
      and before.lists.get(Int(list))?.contact.handle == handle
  }

  if before.post.has_copy_in(sender, :inbox, link.parent, :direct) { return link.route is :direct }
  if before.post.has_in(sender, :inbox, link.parent) { is_in_inbox } else { is_in_sent }
}

// Whether one person or list is in To and in Cc just as `draft` says.
spec fn is_shown_as(
  after: Story,
  id: MessageId,
  draft: Draft,
  who: Recipient,
  handle: Text,
) -> Bool {
  heading = after.post.heading(id)
  is_named = draft.to.has(handle) or draft.cc.has(handle) or draft.bcc.has(handle)
  var is_in_to = draft.to.has(handle), is_in_cc = draft.cc.has(handle)
  if not is_named and draft.source is some(source) and after.post.link(id) is some(link) {
    original = after.post.heading(link.parent)
    match source.relation {
      :reply => {
        is_in_to = if link.route is :via(list) and after.lists.get(Int(list))?.reply_to == :list {
          who == :list(list)
        } else {
          who == :person(original.sender)
        }

        is_in_cc = source.is_to_all
          and not is_in_to
          and handle != draft.sender
          and (original.to.has(who) or original.cc.has(who))
      }
      :follow_up => {
        is_in_to = original.to.has(who)
        is_in_cc = original.cc.has(who)
      }
      :forward => {}
    }
  }

  heading.to.has(who) == is_in_to and heading.cc.has(who) == is_in_cc
}

// Whether one person has the copies that they should, given who the message is addressed to.
spec fn is_delivered_as(
  after: Story,
  id: MessageId,
  draft: Draft,
  person: PersonId,
  handle: Text,
) -> Bool {
  heading = after.post.heading(id)
  after.post.has_blind_copy(person, id) == draft.bcc.has(handle)
    and after.post.has_in(person, :sent, id) == (handle == draft.sender)
    and after.post.has_copy_in(person, :inbox, id, :direct)
      == (heading.shows(:person(person)) or draft.bcc.has(handle))
    and every list: ListId {
      after.post.has_copy_in(person, :inbox, id, :via(list))
        == (heading.shows(:list(list)) and after.post.is_member(person, list))
    }
}

// Whether `after` is `before` less one person's copies of the messages with these labels.
spec fn is_deleting(before: Story, after: Story, handle: Str, labels: [Text]) -> Bool {
  after.post.has_same_history_as(before.post)
    and leaves_lists_alone(before, after)
    and after.people == before.people
    and after.messages == before.messages
    and after.labels == before.labels
    and every owner, person in before.people {
      every at, label in before.labels {
        every folder: Folder {
          after.post.has_in(PersonId(owner), folder, MessageId(at))
            == (before.post.has_in(PersonId(owner), folder, MessageId(at))
              and not (person.handle == handle and labels.has(label)))
        }
      }
    }
}

// Whether `after` is `before` with one more list, which has just these members.
spec fn is_declaring(before: Story, after: Story, list: MailingList, members: [Member]) -> Bool {
  leaves_mail_alone(before, after)
    and after.people == before.people
    and after.lists == before.lists + [list]
    and every who, person in before.people {
      every which, _ in after.lists {
        after.post.is_member(PersonId(who), ListId(which))
          == if which == before.lists.size {
            any member in members { member.handle == person.handle }
          } else {
            before.post.is_member(PersonId(who), ListId(which))
          }
      }
    }
}

// Whether `after` is `before`, except that one person has joined or left one list.
spec fn is_changing_membership(
  before: Story,
  after: Story,
  handle: Str,
  list_handle: Str,
  is_joining: Bool,
) -> Bool {
  leaves_mail_alone(before, after)
    and after.people == before.people
    and after.lists == before.lists
    and after.clock == before.clock
    and every who, person in before.people {
      every which, list in before.lists {
        was_member = before.post.is_member(PersonId(who), ListId(which))
        is_member = after.post.is_member(PersonId(who), ListId(which))
        if person.handle == handle and list.contact.handle == list_handle {
          is_member == is_joining and was_member != is_joining
        } else {
          is_member == was_member
        }
      }
    }
}

spec fn leaves_lists_alone(before: Story, after: Story) -> Bool {
  after.lists == before.lists and after.post.has_same_members_as(before.post)
}

spec fn leaves_mail_alone(before: Story, after: Story) -> Bool {
  after.post.has_same_mail_as(before.post)
    and after.messages == before.messages
    and after.labels == before.labels
    and before.people.is_prefix_of(after.people)
}

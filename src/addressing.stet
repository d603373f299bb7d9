// Works out who a message goes to. It sees only the earlier message's heading, so an answer can't
// reach or reveal anyone who got a blind copy of it.
import ./post { Heading, PersonId }

// The people that a line of the script lists.
pub data Named { to: List<PersonId> = [], cc: List<PersonId> = [], bcc: List<PersonId> = [] }

// Who a mail program fills in for a reply.
pub fn for_reply(original: Heading, sender: PersonId, is_to_all: Bool) -> Heading {
  claim result.sender == sender and result.to == [original.sender]
  claim every person: PersonId {
    result.cc.has(person)
      == (is_to_all
        and (original.to.has(person) or original.cc.has(person))
        and person != sender
        and person != original.sender)
  }

  if not is_to_all { return Heading { sender, to: [original.sender] } }
  others =
    (original.to + original.cc).filter(person => person != sender and person != original.sender)
  Heading { sender, to: [original.sender], cc: others }
}

// Adds the people that the script names. Anyone who was already filled in moves to where the script
// puts them, as in "moving Bob to bcc".
pub fn with_named(filled_in: Heading, named: Named) -> Heading {
  claim result.sender == filled_in.sender
  claim every person: PersonId {
    result.to.has(person)
      == (named.to.has(person)
        or (filled_in.to.has(person) and not named.cc.has(person) and not named.bcc.has(person)))
  }

  claim every person: PersonId {
    result.cc.has(person)
      == (named.cc.has(person)
        or (filled_in.cc.has(person) and not named.to.has(person) and not named.bcc.has(person)))
  }

  moved = named.to + named.cc + named.bcc
  Heading {
    sender: filled_in.sender,
    to: filled_in.to.filter(person => not moved.has(person)) + named.to,
    cc: filled_in.cc.filter(person => not moved.has(person)) + named.cc,
  }
}

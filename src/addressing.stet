// Works out who a message goes to. It sees only the earlier message's heading, so an answer can't
// reach or reveal anyone who got a blind copy of it, or who got it from a list.
import ./post { Heading, PersonId, Recipient }

// The people and lists that a line of the script names.
pub data Named { to: List<Recipient> = [], cc: List<Recipient> = [], bcc: List<PersonId> = [] }

spec fn Named.has_in_bcc(self, who: Recipient) -> Bool { who is :person(id) and @bcc.has(id) }

// Who a mail program fills in for a reply to a copy that has `reply_to` as its Reply-To.
pub fn for_reply(
  original: Heading,
  sender: PersonId,
  is_to_all: Bool,
  reply_to: Recipient? = none,
) -> Heading {
  claim result.sender == sender and result.to == [reply_to else :person(original.sender)]
  claim every who: Recipient {
    result.cc.has(who)
      == (is_to_all
        and (original.to.has(who) or original.cc.has(who))
        and who != :person(sender)
        and not result.to.has(who))
  }

  target = reply_to else :person(original.sender)
  if not is_to_all { return Heading { sender, to: [target] } }
  others = (original.to + original.cc).filter(who => who != :person(sender) and who != target)
  Heading { sender, to: [target], cc: others }
}

// Adds those that the script names. Anyone who was already filled in moves to where the script
// puts them, as in "moving Bob to bcc".
pub fn with_named(filled_in: Heading, named: Named) -> Heading {
  claim result.sender == filled_in.sender
  claim every who: Recipient {
    result.to.has(who)
      == (named.to.has(who)
        or (filled_in.to.has(who) and not named.cc.has(who) and not named.has_in_bcc(who)))
  }

  claim every who: Recipient {
    result.cc.has(who)
      == (named.cc.has(who)
        or (filled_in.cc.has(who) and not named.to.has(who) and not named.has_in_bcc(who)))
  }

  moved = named.to + named.cc + named.bcc.map(id => Recipient.person(id))
  Heading {
    sender: filled_in.sender,
    to: filled_in.to.filter(who => not moved.has(who)) + named.to,
    cc: filled_in.cc.filter(who => not moved.has(who)) + named.cc,
  }
}

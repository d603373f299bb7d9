// Makes the Message-IDs of a message and of its lists' copies.
import codec
import sha256
import time
import ./mail_text
import ./message { Message }
import ./script { MailingList, Person }

// A message's unique id is a hash of its text, which can't have that id in it yet. So the text
// that's hashed has this in its place, in the Message-ID header and the MIME boundary. Anything
// else here would change every id.
pub const not_made_yet = ""

// Gives a finished message all of its ids. `parent_id` is that of the copy that it answers or
// forwards, if any, and `all` is every message so far, indexed by MessageId.
pub fn with_ids(take message: Message, is_fixed: Bool, parent_id: Str, all: [Message]) -> Message {
  require message.unique_id == not_made_yet and message.fixed_id is none

  claim has_right_ids(result, is_fixed)
  claim result == Message {
    ..old message,
    unique_id: result.unique_id,
    fixed_id: result.fixed_id,
    list_copies: result.list_copies,
  }

  if is_fixed { message.fixed_id = fixed_id(message.sender) }  // The hash covers this one.
  message.unique_id = new_id(message, parent_id, all)
  for edit relayed in message.list_copies {
    relayed.own_id = list_id(relayed.settings, message.sent_at, message.unique_id)
  }

  message
}

// The time keeps a script's ids apart, since it sends one message at a time. The hash keeps them
// apart from other scripts' ids, so that several outputs can be loaded into one server. It covers
// all of a direct copy, and what each list will change. It mustn't cover Bcc or a list's members,
// or a reader could test a guess at who got a copy.
fn new_id(message: Message, parent_id: Str, all: [Message]) -> Text {
  changes = message.list_copies.map(relayed => {
    list = relayed.settings
    "\n{list.contact.address}\n{list.tag}\n{list.footer}\n{list.reply_to.name} {list.message_id.name}"
  })

  contents = mail_text.copy_text(message, :direct, [], all) + parent_id + changes.join("")
  hashed_id(message.sent_at, contents, message.sender)
}

// The id that a list gives its copy of a message, if it replaces them.
fn list_id(list: MailingList, sent_at: Moment, unique_id: Str) -> Text? {
  if list.message_id is :keep { return none }
  hashed_id(sent_at, "{unique_id} {list.contact.address}", list.contact)
}

fn hashed_id(sent_at: Moment, contents: Str, issuer: Person) -> Text {
  claim not looks_fixed(result)

  (to_the_second, _) = time.format(sent_at).cut('.')
  digits = to_the_second.bytes.filter(byte => byte.is_digit()).utf8_lossy()
  hash = sha256.sha256(contents)
  "{digits}.{codec.hex(hash[..8])}@{issuer.domain()}"
}

// The one id of a person whose program reuses it.
fn fixed_id(sender: Person) -> Text {
  claim is_fixed_id_of(result, sender)

  "{sender.handle}.fixed@{sender.domain()}"
}

// Whether `id` is NAME.fixed@DOMAIN, with this person's name in the script and their domain.
pub spec fn is_fixed_id_of(id: Str, person: Person) -> Bool {
  (local, domain) = id.cut_last('@')
  looks_fixed(id)
    and local.strip_suffix(".fixed") == person.handle
    and domain == person.address.cut_last('@').1
}

spec fn looks_fixed(id: Str) -> Bool { id.cut_last('@').0.ends_with(".fixed") }

// Whether a message has its sender's fixed id exactly if `is_fixed`, and none of its other ids
// could be taken for anyone's.
pub spec fn has_right_ids(message: Message, is_fixed: Bool) -> Bool {
  (if message.fixed_id is some(fixed) {
    is_fixed and is_fixed_id_of(fixed, message.sender)
  } else {
    not is_fixed
  })
    and not looks_fixed(message.unique_id)
    and every relayed in message.list_copies {
      if relayed.own_id is some(own) { not looks_fixed(own) }
    }
}

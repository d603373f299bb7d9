// The habits that tell mail programs apart, and the settings that choose them in a script.
import ./words { Words }

pub data Habits {
  mailer: Text = "",  // What it calls itself in X-Mailer.
  reply_prefix: Text = "Re:",
  forward_prefix: Text = "Fwd:",
  prefixing: Prefixing = :once,
  subject_limit: SubjectLimit? = none,
  quoting: Quoting = :below,
  forwarding: Forwarding = :inline,
  signature: Text = "",
  writes_in_reply_to: Bool = true,
  references: References = :full,
  links_forwards: Bool = false,  // Whether a forward has reply headers too.
  message_id: ProgramIdPolicy = :new,
}

pub type SubjectLimit = Int where it >= 1

// What a program does about the prefixes that a subject already has.
pub type Prefixing =
  | once     // Adds its own, unless the subject begins with it.
  | stack    // Always adds its own.
  | replace  // Removes every prefix that it knows, and adds its own.
  | count    // Counts the replies, as in "Re[3]:".

// Where a reply puts the text that it answers.
pub type Quoting =
  | below    // Marked with ">", below the answer.
  | above    // Marked with ">", above the answer.
  | block    // Unmarked, below the answer and a summary of its headers.
  | nothing  // Nowhere.

pub type Forwarding = inline | attached

// Which earlier messages a program lists in References.
pub type References =
  | full     // All that the parent lists, and the parent.
  | ends     // The first that the parent lists, and the parent.
  | parent   // Only the parent.
  | nothing  // It leaves the header out.

// Which Message-ID a program puts on what it sends.
pub type ProgramIdPolicy =
  | new    // Another for each message.
  | fixed  // The same for all of one person's messages.

// Applies one of the indented lines below `program`.
pub fn Habits.set(edit self, edit line: Words) {
  if line.eat("mailer") {
    @mailer = line.quoted("a name")
  } else if line.eat("reply-prefix") {
    @reply_prefix = line.quoted("a prefix").trim()
  } else if line.eat("forward-prefix") {
    @forward_prefix = line.quoted("a prefix").trim()
  } else if line.eat("prefixes") {
    @prefixing = line.one_of(Prefixing.all)
  } else if line.eat("subject-limit") {
    @subject_limit = read_limit(edit line)
  } else if line.eat("quote") {
    @quoting = line.one_of(Quoting.all)
  } else if line.eat("forward") {
    @forwarding = line.one_of(Forwarding.all)
  } else if line.eat("signature") {
    @signature = line.quoted("a signature")
  } else if line.eat("in-reply-to") {
    @writes_in_reply_to = read_yes_or_no(edit line)
  } else if line.eat("references") {
    @references = line.one_of(References.all)
  } else if line.eat("link-forwards") {
    @links_forwards = read_yes_or_no(edit line)
  } else if line.eat("message-id") {
    @message_id = line.one_of(ProgramIdPolicy.all)
  } else {
    fail line.expected("a habit, such as 'quote', 'prefixes' or 'references'")
  }
}

fn read_limit(edit line: Words) -> SubjectLimit? {
  if line.eat("no") { return none }
  line.word_as("a number from 1 up, or 'no'", word => SubjectLimit.of(try word.to_int()))
}

fn read_yes_or_no(edit line: Words) -> Bool {
  if line.eat("yes") { return true }
  if line.eat("no") { return false }
  fail line.expected("'yes' or 'no'")
}

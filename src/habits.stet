// The habits that tell mail programs apart.

pub data Habits {
  reply_prefix: Text = "Re:",
  forward_prefix: Text = "Fwd:",
  prefixing: Prefixing = :once,
  subject_limit: SubjectLimit? = none,
  quoting: Quoting = :below,
  forwarding: Forwarding = :inline,
  signature: Text = "",
  writes_in_reply_to: Bool = true,
  references: References = :full,
  links_forwards: Bool = false,  // Whether a forward has reply headers too.
}

pub type SubjectLimit = Int where it >= 1

// What a program does about the prefixes that a subject already has.
pub type Prefixing =
  | once     // Adds its own, unless the subject begins with it.
  | stack    // Always adds its own.
  | replace  // Removes every prefix that it knows, and adds its own.
  | count    // Counts the replies, as in "Re[3]:".

// Where a reply puts the text that it answers.
pub type Quoting =
  | below    // Marked with ">", below the answer.
  | above    // Marked with ">", above the answer.
  | block    // Unmarked, below the answer and a summary of its headers.
  | nothing  // Nowhere.

pub type Forwarding = inline | attached

// Which earlier messages a program lists in References.
pub type References =
  | full     // All that the parent lists, and the parent.
  | ends     // The first that the parent lists, and the parent.
  | parent   // Only the parent.
  | nothing  // It leaves the header out.

// Each script here is checked for both its verdicts and its threads, since the two can disagree.
import ./threads { by_headers }

const ann = PersonId(0)
const cat = PersonId(2)

// Bob uses `program`, and Cat is brought in by the third message.
fn chain(program: Str) -> Text {
  """
    person ann
    person bob uses {program}
    person cat
    a: ann sends "Lunch" to bob
    b: bob replies to a
    c: ann replies to b cc cat

    """
}

fn copies_held(played: Story, owner: PersonId) -> List<CopyId> {
  post.copies_in_mailbox(played.post.holdings(owner, :sent), played.post.holdings(owner, :inbox))
}

fn verdicts(script: Str, owner: PersonId) -> List<(Verdict, MessageId?)> {
  played = story.play(script)
  findings(played, owner, copies_held(played, owner))
    .map(found => (found.verdict, found.nearest_ancestor))
}

fn threads(script: Str, owner: PersonId) -> Text {
  played = story.play(script)
  by_headers(played, copies_held(played, owner))
    .map(thread => thread.map(id => played.label(id)).join(""))
    .join(" ")
}

test "either header is enough" {
  script = chain(each("standard", "eudora", "helpdesk"))
  expect verdicts(script, ann) == [(:recoverable, none), (:recoverable, none)]
  expect threads(script, ann) == "abc"
}

test "a program that drops both headers splits the thread" {
  expect verdicts(chain("old-phone"), ann) == [(:headers_dropped, none), (:recoverable, none)]
  expect threads(chain("old-phone"), ann) == "a bc"
}

test "a parent in someone else's mailbox is no evidence" {
  expect verdicts(chain("standard"), cat) == [(:parent_missing, none)]
}

test "References can bridge a deleted parent, but the link isn't recoverable" {
  script = chain("standard") + "ann deletes b"
  expect verdicts(script, ann) == [(:parent_missing, MessageId(0))]
  expect threads(script, ann) == "ac"
}

test "replies to one missing message share a thread" {
  script = chain("eudora") + "d: bob replies to c\ne: cat replies to c\nann deletes a, b, c"
  expect verdicts(script, ann) == [(:parent_missing, none), (:parent_missing, none)]
  expect threads(script, ann) == "de"
}

const bob = PersonId(1)

// Ann has written to a list that replaces ids.
fn posted_to(members: Str) -> Text {
  """
    person ann
    person bob
    person cat uses old-phone
    mailing-list dev
      members {members}
      message-id replace
    a: ann sends "Lunch" to dev

    """
}

const two_answers = "b: bob replies all to a\nc: ann follows up a\n"

test "a parent that's here only under another id is no evidence" {
  script = posted_to("bob, cat") + two_answers
  expect verdicts(script, ann) == [(:id_changed, none), (:recoverable, none)]
  expect verdicts(script, each(bob, cat)) == [(:recoverable, none), (:id_changed, none)]
  expect threads(script, ann) == "ac b" and threads(script, each(bob, cat)) == "ab c"
}

test "a message with two ids is in two threads, and the one from Sent is first" {
  script = posted_to("ann, bob, cat") + two_answers
  expect verdicts(script, ann) == [(:recoverable, none), (:recoverable, none)]
  expect threads(script, ann) == "ac ab"
}

test "a list that keeps ids leaves one thread" {
  script = posted_to(each("bob", "ann, bob")).replace("replace", "keep") + two_answers
  expect verdicts(script, each(ann, bob)) == [(:recoverable, none), (:recoverable, none)]
  expect threads(script, each(ann, bob)) == "abc"
}

test "the nearest ancestor is one whose id is here" {
  // d's headers name Ann's own ids for a and c, and Bob has only the list's.
  script = posted_to("bob") + "c: ann follows up a\nd: ann follows up c\n"
  expect verdicts(script, bob) == [(:id_changed, none), (:id_changed, none)]
  expect verdicts(script + "bob deletes c", bob) == [(:parent_missing, none)]

  // Now he has Ann's id for a too.
  with_direct = script.replace("to dev", "to dev bcc bob")
  expect verdicts(with_direct, bob)[1] == (:id_changed, MessageId(0))
  expect verdicts(with_direct + "bob deletes c", bob) == [(:parent_missing, MessageId(0))]
}

test "with no reply headers, each id of a message begins its own thread" {
  script = posted_to("bob, cat") + "b: cat replies all to a"
  expect verdicts(script, cat) == [(:headers_dropped, none)]
  expect threads(script, cat) == "a b b"
}

// Ann's program has a fixed id, and she has begun two conversations.
const two_scans = """
  program scanner
    message-id fixed
  person ann uses scanner
  person bob
  person cat uses scanner
  mailing-list dev
    members bob
    message-id replace
  a: ann sends "Scan" to bob
  b: ann sends "Scan" to bob

  """

test "a fixed id joins one sender's threads, and nobody else's" {
  script = two_scans + "c: cat sends \"Scan\" to bob\nd: bob replies to a\ne: bob replies to b"
  expect threads(script, bob) == "abde c"
  expect threads(script + "\nbob deletes a, b", bob) == "c de"
  expect verdicts(script, each(ann, bob)) == [(:ambiguous, none), (:ambiguous, none)]
}

test "another message with the parent's fixed id isn't the parent, or an ancestor" {
  script = two_scans + "c: bob replies to a\nbob deletes a"
  expect verdicts(script, bob) == [(:parent_missing, none)]
  expect threads(script, bob) == "bc"

  relayed = two_scans + "c: ann sends \"Scan\" to dev\nd: ann follows up c to bob"
  expect verdicts(relayed, bob) == [(:id_changed, none)]
  expect threads(relayed, bob) == "abd c"
}

test "a message that names its own fixed id isn't its own parent" {
  script = two_scans + "c: ann follows up a\nd: ann follows up c\n"
  expect verdicts(script, bob) == [(:ambiguous, none), (:ambiguous, none)]
  expect verdicts(script + "bob deletes b, d", bob) == [(:ambiguous, none)]
  expect verdicts(script + "bob deletes c", bob) == [(:parent_missing, none)]
  expect verdicts(script + "bob deletes a, b, c", bob) == [(:parent_missing, none)]
}

test "a message that's here only under a list's id doesn't spoil a fixed one" {
  script = two_scans + "ann sends \"Scan\" to dev\nbob replies to a\nbob deletes b"
  expect verdicts(script, bob) == [(:recoverable, none)]
  expect verdicts(script, ann) == [(:ambiguous, none)]
}

test "a changed id leads back only to an ancestor whose id no other message has" {
  // Bob has only the list's id for c, and d's headers name the one that it was sent with.
  script = two_scans + """
    person dan
    again: ann follows up a to dan
    c: dan replies to again to dev
    d: dan follows up c

    """
  expect verdicts(script, bob).last() == (:id_changed, none)
  expect verdicts(script + "bob deletes b, again", bob).last() == (:id_changed, MessageId(0))
}

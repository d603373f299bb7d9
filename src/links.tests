const ann = PersonId(0)
const cat = PersonId(2)

// Bob uses `program`, and Cat is brought in by the third message.
fn chain(program: Str) -> Text {
  """
    person ann
    person bob uses {program}
    person cat
    a: ann sends "Lunch" to bob
    b: bob replies to a
    c: ann replies to b cc cat

    """
}

fn verdicts(script: Str, owner: PersonId) -> List<(Verdict, MessageId?)> {
  played = story.play(script)
  findings(played, owner).map(found => (found.verdict, found.nearest_ancestor))
}

fn threads(script: Str, owner: PersonId) -> Text {
  played = story.play(script)
  header_threads(played, owner).map(thread => thread.map(id => played.label(id)).join("")).join(" ")
}

test "either header is enough" {
  script = chain(each("standard", "eudora", "helpdesk"))
  expect verdicts(script, ann) == [(:recoverable, none), (:recoverable, none)]
  expect threads(script, ann) == "abc"
}

test "a program that drops both headers splits the thread" {
  expect verdicts(chain("old-phone"), ann) == [(:headers_dropped, none), (:recoverable, none)]
  expect threads(chain("old-phone"), ann) == "a bc"
}

test "a parent in someone else's mailbox is no evidence" {
  expect verdicts(chain("standard"), cat) == [(:parent_missing, none)]
}

test "References can bridge a deleted parent, but the link isn't recoverable" {
  script = chain("standard") + "ann deletes b"
  expect verdicts(script, ann) == [(:parent_missing, MessageId(0))]
  expect threads(script, ann) == "ac"
}

test "replies to one missing message share a thread" {
  script = chain("eudora") + "d: bob replies to c\ne: cat replies to c\nann deletes a, b, c"
  expect verdicts(script, ann) == [(:parent_missing, none), (:parent_missing, none)]
  expect threads(script, ann) == "de"
}

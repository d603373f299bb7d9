const script = """
  person ann
  person bob uses old-phone
  person cat
  person idle
  a: ann sends "Lunch" to bob, cat
  b: cat replies to a
  c: ann replies to b cc bob
  late: bob replies to c
  ann deletes b
  """

test "the note explains each link in each mailbox" {
  expect of(story.play(script)).links_note() == """
    ann: 0 of 2 links recoverable
      c -> b     lost: b isn't in this mailbox, but the headers lead back to a
      late -> c  lost: the headers don't name c
      threads by headers: (a c) (late)

    bob: 0 of 2 links recoverable
      c -> b     lost: b isn't in this mailbox, but the headers lead back to a
      late -> c  lost: the headers don't name c
      threads by headers: (a c) (late)

    cat: 2 of 2 links recoverable
      b -> a  recoverable
      c -> b  recoverable
      threads by headers: (a b c)

    idle: 0 of 0 links recoverable

    """
}

test "the JSON has the same answers" {
  played = story.play(script)
  written = json.parse(of(played).json_text())
  messages = written.at("conversations").item(0).at("messages")
  expect messages.item(0).json().contains(`"parent":null,"relation":null`)
  expect json.encode(messages.item(1).decode<Entry>())
    == `{"label":"b","message_id":"<`
      + played.messages[1].unique_id
      + `>","sender":"cat",`
      + `"date":"2024-01-08T09:05:00Z","subject":"Re: Lunch","parent":"a","relation":"reply"}`
  expect json.encode(written.root().decode<Truth>().mailboxes[0])
    == `{"person":"ann","address":"ann@example.com","inbox":["late"],"inbox_copies":[`
      + `{"label":"late","list":null,"message_id":"<`
      + played.messages[3].unique_id
      + `>","subject":"Re: Re: Lunch"}],"sent":["a","c"],"links":[`
      + `{"message":"c","parent":"b","verdict":"parent_missing","nearest_ancestor":"a"},`
      + `{"message":"late","parent":"c","verdict":"headers_dropped","nearest_ancestor":null}],`
      + `"header_threads":[["a","c"],["late"]]}`
}

const with_list = """
  person ann
  mailing-list dev
    tag "[dev]"
    message-id replace
  person bob
  bob joins dev
  a: ann sends "Lunch" to dev cc bob
  b: ann follows up a subject "Dinner"
  """

test "the note explains a changed id" {
  played = story.play(with_list + "\nc: bob replies all to b via dev")
  expect of(played).links_note().starts_with("""
    ann: 1 of 2 links recoverable
      b -> a  recoverable
      c -> b  lost: a list changed the id, so b is here only under another Message-ID, but the headers lead back to a
      threads by headers: (a b c)
    """)
}

test "the note explains an id that fits several messages" {
  played = story.play("""
    program scanner
      message-id fixed
    person ann
    person scan uses scanner
    a: ann sends "Scans" to scan
    b: scan replies to a
    c: scan follows up b
    """)
  expect of(played).links_note().starts_with("""
    ann: 1 of 2 links recoverable
      b -> a  recoverable
      c -> b  lost: another message in this mailbox has the same Message-ID as b, but the headers lead back to a
      threads by headers: (a b c)
    """)
}

test "the inbox has each label once, and inbox_copies has each copy" {
  answers = of(story.play(with_list))
  (copies, sent) = (answers.mailboxes[1].inbox_copies, answers.conversations[0].messages)
  expect answers.mailboxes.map(held => held.inbox) == [[], ["a", "b"]]
  expect copies.map(one => "{one.label} {one.list else "direct"} {one.subject}")
    == ["a direct Lunch", "a dev [dev] Lunch", "b direct Dinner", "b dev [dev] Dinner"]
  expect copies.map(one => sent.any(entry => entry.message_id == one.message_id))
    == [true, false, true, false]
  expect sent.map(entry => entry.subject) == ["Lunch", "Dinner"]
}

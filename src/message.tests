import extra/mime

const ann = Person { handle: "ann", name: "Ann Lee", address: "ann@lee.example", zone: 60 }
const bob = Person { handle: "bob", name: "Bob", address: "bob@example.com" }

fn lunch() -> Message {
  Message {
    id: "1@lee.example",
    sent_at: Moment.epoch(),
    sender: ann,
    to: [bob],
    cc: [],
    subject: "Lunch",
    lines: ["Noon?"],
  }
}

test "a received copy" {
  expect copy_text(lunch(), [], []) == """
    From: Ann Lee <ann@lee.example>
    To: Bob <bob@example.com>
    Subject: Lunch
    Date: Thu, 1 Jan 1970 01:00:00 +0100
    Message-ID: <1@lee.example>
    MIME-Version: 1.0
    Content-Type: text/plain; charset=UTF-8
    Content-Transfer-Encoding: 7bit

    Noon?

    """
}

test "the sender's copy of a message that has only blind copies" {
  expect copy_text(Message { ..lunch(), to: [] }, [bob], []).starts_with(
    "Bcc: Bob <bob@example.com>\nFrom: Ann Lee <ann@lee.example>\nTo: undisclosed-recipients:;\n"
  )
}

test "a mail library reads back text that isn't ASCII, or has long lines" {
  line = each("café = 1 ", "x", ".", "From ").repeat(each(1, 998, 999))
  written = copy_text(Message { ..lunch(), lines: [line, "", line] }, [], [])
  expect written.is_ascii() and written.lines().all(row => row.size <= 998)

  (part, errors) = mime.parse(written, mime.Limits {})
  expect errors.is_empty() and part.text_strict() == "{line}\n\n{line}\n"
}

test "an id has the time, a hash of the contents and the sender's domain" {
  id = new_id(lunch(), "", [])
  expect id.starts_with("19700101000000.") and id.ends_with("@lee.example")
  expect id != new_id(Message { ..lunch(), subject: "Dinner" }, "", [])
  expect id != new_id(lunch(), "0@lee.example", [])
}

test "an attached message is whole, with its own attachment and no blind copies" {
  inner = Message { ..lunch(), id: "2@lee.example", lines: ["See."], attachment: MessageId(0) }
  outer = Message { ..lunch(), id: "3@lee.example", lines: ["Look."], attachment: MessageId(1) }
  all = [lunch(), inner, outer]

  (part, errors) = mime.parse(copy_text(outer, [bob], all), mime.Limits {})
  expect errors.is_empty() and part.body_parts("text/plain")[0].text_strict() == "Look.\n"
  expect part.attachments()[0].decoded_body_strict() == copy_text(inner, [], all).bytes
}

test "reply headers name messages by their ids" {
  all = [lunch(), Message { ..lunch(), id: "2@lee.example" }]
  reply_headers = ReplyHeaders {
    in_reply_to: MessageId(1),
    references: [MessageId(0), MessageId(1)],
  }

  expect copy_text(Message { ..lunch(), id: "3@lee.example", reply_headers }, [], all)
    .contains("\nIn-Reply-To: <2@lee.example>\nReferences: <1@lee.example> <2@lee.example>\n")
}

test "a line that looks like a boundary doesn't end its part" {
  line = "--=_2" + each("", "--")
  inner = Message { ..lunch(), lines: ["Noon?", line] }
  outer = Message {
    ..lunch(),
    id: "2@lee.example",
    lines: ["See.", line],
    attachment: MessageId(0),
  }

  (part, errors) = mime.parse(copy_text(outer, [], [inner]), mime.Limits {})
  expect errors.is_empty() and part.body_parts("text/plain")[0].text_strict() == "See.\n{line}\n"
  expect part.attachments().map(attached => attached.decoded_body_strict())
    == [copy_text(inner, [], []).into_bytes()]
}

test "the same words sent a second later have another id" (seconds: i32) {
  sent_at = Moment.from_seconds(seconds)
  expect new_id(Message { ..lunch(), sent_at }, "", [])
    != new_id(Message { ..lunch(), sent_at: sent_at + 1s }, "", [])
}

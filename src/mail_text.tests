import extra/mbox
import extra/mime
import ./message { bob, busy_dev, dev, lunch, lunch_for, via_dev }
import ./post { MessageId }
import ./reply_headers { ReplyHeaders }

fn direct(number: Size) -> CopyId { CopyId { message: MessageId(number) } }

test "a received copy" {
  expect copy_text(lunch(), :direct, [], []) == """
    From: Ann Lee <ann@lee.example>
    To: Bob <bob@example.com>
    Subject: Lunch
    Date: Thu, 1 Jan 1970 01:00:00 +0100
    Message-ID: <1@lee.example>
    MIME-Version: 1.0
    Content-Type: text/plain; charset=UTF-8
    Content-Transfer-Encoding: 7bit

    Noon?

    """
}

test "the sender's copy of a message that has only blind copies" {
  expect copy_text(Message { ..lunch(), to: [] }, :direct, [bob], []).starts_with(
    "Bcc: Bob <bob@example.com>\nFrom: Ann Lee <ann@lee.example>\nTo: undisclosed-recipients:;\n"
  )
}

test "a mail library reads back text that isn't ASCII, or has long lines" {
  line = each("café = 1 ", "x", ".", "From ").repeat(each(1, 998, 999))
  written = copy_text(Message { ..lunch(), lines: [line, "", line] }, :direct, [], [])
  expect written.is_ascii() and written.lines().all(row => row.size <= 998)

  (part, errors) = mime.parse(written, mime.Limits {})
  expect errors.is_empty() and part.text_strict() == "{line}\n\n{line}\n"
}

test "an attached message is whole, with its own attachment and no blind copies" {
  inner = Message { ..lunch(), unique_id: "2@lee.example", lines: ["See."], attachment: direct(0) }
  outer = Message { ..lunch(), unique_id: "3@lee.example", lines: ["Look."], attachment: direct(1) }
  all = [lunch(), inner, outer]

  (part, errors) = mime.parse(copy_text(outer, :direct, [bob], all), mime.Limits {})
  expect errors.is_empty() and part.body_parts("text/plain")[0].text_strict() == "Look.\n"
  expect part.attachments()[0].decoded_body_strict() == copy_text(inner, :direct, [], all).bytes
}

test "reply headers name messages by their ids" {
  all = [lunch(), Message { ..lunch(), unique_id: "2@lee.example" }]
  reply_headers = ReplyHeaders { in_reply_to: direct(1), references: [direct(0), direct(1)] }

  expect copy_text(
    Message { ..lunch(), unique_id: "3@lee.example", reply_headers },
    :direct,
    [],
    all,
  ).contains("\nIn-Reply-To: <2@lee.example>\nReferences: <1@lee.example> <2@lee.example>\n")
}

test "a line that looks like a boundary doesn't end its part" {
  line = "--=_2" + each("", "--")
  inner = Message { ..lunch(), lines: ["Noon?", line] }
  outer = Message {
    ..lunch(),
    unique_id: "2@lee.example",
    lines: ["See.", line],
    attachment: direct(0),
  }

  (part, errors) = mime.parse(copy_text(outer, :direct, [], [inner]), mime.Limits {})
  expect errors.is_empty() and part.body_parts("text/plain")[0].text_strict() == "See.\n{line}\n"
  expect part.attachments().map(attached => attached.decoded_body_strict())
    == [copy_text(inner, :direct, [], []).into_bytes()]
}

test "a list with no settings adds only its two headers" {
  added = "List-Id: Developers <dev.lists.example>\nList-Post: <mailto:dev@lists.example>\n"
  expect copy_text(lunch_for(dev), via_dev, [], [])
    == copy_text(lunch_for(dev), :direct, [], []).replace("MIME-", "{added}MIME-")
}

test "a list's settings change its own copy, and not the direct one" {
  sent = lunch_for(busy_dev)
  expect copy_text(sent, via_dev, [], []) == """
    From: Ann Lee <ann@lee.example>
    To: Developers <dev@lists.example>
    Subject: [dev] Lunch
    Date: Thu, 1 Jan 1970 01:00:00 +0100
    Message-ID: <1@lists.example>
    Reply-To: Developers <dev@lists.example>
    List-Id: Developers <dev.lists.example>
    List-Post: <mailto:dev@lists.example>
    MIME-Version: 1.0
    Content-Type: text/plain; charset=UTF-8
    Content-Transfer-Encoding: 7bit

    Noon?

    Sent through dev

    """
  expect copy_text(sent, :direct, [], []) == copy_text(lunch_for(dev), :direct, [], [])
}

test "any footer ends the text, and leaves an attachment alone" {
  footer = each("Bye", "Tschüss", "--=_2", "x".repeat(999))
  outer = Message {
    ..lunch_for(MailingList { ..busy_dev, footer }),
    unique_id: "2@lee.example",
    attachment: direct(0),
  }

  written = copy_text(outer, via_dev, [], [lunch()])
  expect written.is_ascii() and written.lines().all(row => row.size <= 998)

  (part, errors) = mime.parse(written, mime.Limits {})
  expect errors.is_empty()
    and part.body_parts("text/plain")[0].text_strict() == "Noon?\n\n{footer}\n"
  expect part.attachments().map(attached => attached.decoded_body_strict())
    == [copy_text(lunch(), :direct, [], []).into_bytes()]
}

// Pieces of a line. Their runs put the others on each side of where a long line is wrapped.
type Piece = from | marks(RunSize) | letters(RunSize) | space | accent | equals
type RunSize = Int where 1 <= it <= 80

fn line_of(pieces: [Piece]) -> Text {
  pieces
    .map(piece => match piece {
      :from => "From "
      :marks(size) => ">".repeat(size)
      :letters(size) => "a".repeat(size)
      :space => " "
      :accent => "é"
      :equals => "="
    })
    .join("")
}

// Sends `lines` as a message's text, and as that of its attachment, with the first as a footer.
fn expect_any_mbox_reader_gets(lines: [Text]) {
  footer = lines.first() else return
  inner = Message { ..lunch(), lines }
  outer = Message {
    ..lunch_for(MailingList { ..dev, footer }),
    unique_id: "2@lee.example",
    lines,
    attachment: direct(0),
  }

  // An mbox stores the copy's own bytes, so no reader has anything to undo.
  written = copy_text(outer, via_dev, [], [inner])
  var file = List<u8>()
  mbox.write(mbox.Message { bytes: written.bytes }, edit file)
  expect file.utf8_lossy().cut('\n').1 == "{written}\n"

  text = lines.join("\n") + "\n"
  (part, errors) = mime.parse(written, mime.Limits {})
  (attached, _) = mime.parse(part.attachments()[0].decoded_body_strict(), mime.Limits {})
  expect errors.is_empty() and attached.text_strict() == text
  expect part.body_parts("text/plain")[0].text_strict()
    == if footer.is_empty() { text } else { "{text}\n{footer}\n" }

  // RFC 2045 limits the lines of quoted-printable.
  if copy_text(inner, :direct, [], []).cut_text("quoted-printable\n\n").1 is some(encoded) {
    expect encoded.lines().all(row => row.size <= 76)
  }
}

test "any text reads back from an mbox with no repair" (lines: List<List<Piece>>) {
  expect_any_mbox_reader_gets(lines.map(pieces => line_of(pieces)))
}

test "text reads back from an mbox wherever From falls in a wrapped line" {
  before = each("a", ">").repeat(each(0..=160))
  expect_any_mbox_reader_gets([
    before + each("From ", "From x", "From " + "x".repeat(80)),
    each("", "é"),
  ])
}

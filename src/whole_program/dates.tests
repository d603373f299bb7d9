// Checks that a message's Date header and truth.json give the same time.
import time
import zone
import extra/mime
import ../mailboxes { copies }
import ../story
import ../truth

fn expect_same_date_in_header_and_answers(start: Str, offset: Str) {
  played = story.play("start {start}\nperson ann zone {offset}\nann sends \"Lunch\" to ann")
  header = mime.Headers.parse(copies(played, "ann", :inbox)[0]).get_text("Date") else ""
  answer = truth.of(played).conversations[0].messages[0].date
  expect zone.parse_email_date(header)?.moment() == answer.moment()
}

test "a start between two seconds gives the header and the answers the same date" {
  expect_same_date_in_header_and_answers(
    each("2024-01-01T00:00:00.5Z", "1969-12-31T23:59:59.5Z", "9999-12-30T23:59:59.999999Z"),
    each("+00:00", "-23:59", "+23:59"),
  )
}

// From 1900-01-02 to 9999-12-30.
type StartInMs = Int where -2_208_902_400_000 <= it < 253_402_214_400_000

test "the header and the answers have the same date" (start: StartInMs, offset: time.Offset) {
  sign = if offset < 0 { "-" } else { "+" }
  expect_same_date_in_header_and_answers(
    time.format(Moment.from_ms(start)),
    "{sign}{(offset.abs() / 60).zero_pad(2)}:{(offset.abs() % 60).zero_pad(2)}",
  )
}

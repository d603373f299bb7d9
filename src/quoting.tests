import ./habits { Quoting }
import ./message { ListCopy }
import ./post { ListId }
import ./script { MailingList }

const ann = Person { handle: "ann", name: "Ann", address: "ann@example.com" }
const bob = Person { handle: "bob", name: "Bob", address: "bob@example.com" }

const original = Message {
  unique_id: "1@example.com",
  sent_at: Moment.epoch(),
  sender: ann,
  to: [bob],
  cc: [],
  subject: "Lunch",
  lines: ["Noon?", "", "> Hungry"],
}

const quoted = """
  On Thu, 1 Jan 1970 00:00:00 +0000, Ann <ann@example.com> wrote:
  > Noon?
  >
  >> Hungry
  """

const summarized = """
  From: Ann <ann@example.com>
  Date: Thu, 1 Jan 1970 00:00:00 +0000
  To: Bob <bob@example.com>
  Subject: Lunch

  Noon?

  > Hungry
  """

fn answer(quoting: Quoting) -> Text {
  reply(["Yes."], original, :direct, Habits { quoting }).join("\n")
}

expect answer(:below) == "Yes.\n\n{quoted}"
expect answer(:above) == "{quoted}\n\nYes."
expect answer(:block) == "Yes.\n\n-----Original Message-----\n{summarized}"
expect answer(:nothing) == "Yes."

expect inline_forward(["See."], original, :direct, Habits { quoting: :nothing }).join("\n")
  == "See.\n\n---------- Forwarded message ----------\n{summarized}"

expect signed(["Yes."], Habits { signature: "Sent by phone" }) == ["Yes.", "", "Sent by phone"]

test "a list's copy is quoted with its tag and its footer" {
  settings = MailingList { contact: bob, tag: "[dev]", footer: "Bye" }
  relayed = Message { ..original, list_copies: [ListCopy { list: ListId(0), settings }] }
  expect reply(["Yes."], relayed, :via(ListId(0)), Habits {}).join("\n")
    == "Yes.\n\n{quoted}\n>\n> Bye"
  expect inline_forward([], relayed, :via(ListId(0)), Habits {})
    .join("\n")
    .ends_with(summarized.replace("Lunch", "[dev] Lunch") + "\n\nBye")
}

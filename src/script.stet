// Reads one statement of a script. Looking up the names that it uses is left to the story.
import smtp
import time
import ./habits { Habits }
import ./post { Relation }
import ./words { Line, Mistake, Paragraph, Words }

pub type Statement =
  | start(Moment)
  | wait(Wait)
  | program(name: Text, Habits)
  | person(Person, program: Text)
  | mailing_list(MailingList, members: List<Member>)
  | membership(person: Text, list: Text, is_joining: Bool)
  | message(Draft)
  | delete(person: Text, labels: List<Text>)

pub type Wait = Duration where it >= 0s

pub data Person {
  handle: Text,  // What the script calls them, which also names their mailbox's folder.
  name: Text,
  address: Text,
  zone: time.Offset = 0,  // In minutes east of UTC.
}

pub fn Person.domain(self) -> Str {
  @address.cut_last('@').1 else panic("an address was checked when it was read")
}

// An address with a stray dot, such as a..b@example.com, is valid only with quotes around "a..b".
pub fn Person.header_address(self) -> Text {
  local = @address.cut_last('@').0
  has_stray_dot = local.starts_with(".") or local.ends_with(".") or local.contains("..")
  if has_stray_dot { "\"{local}\"@{@domain()}" } else { @address }
}

pub data MailingList {
  contact: Person,  // A header names a list just as it names a person.
  tag: Text = "",
  footer: Text = "",
  reply_to: ReplyTo = :sender,
  message_id: ListIdPolicy = :keep,
}

pub type ReplyTo = sender | list

// Whether a list's copy has the sender's Message-ID, or one of its own.
pub type ListIdPolicy = keep | replace

// A name on one of a list's `members` lines.
pub data Member { handle: Text, line: Int }

// The earlier message that a draft answers or forwards. `via` is the list whose copy it uses.
pub data Source { relation: Relation, label: Text, is_to_all: Bool = false, via: Text? = none }

pub data Draft {
  label: Text? = none,
  sender: Text,
  source: Source? = none,
  to: List<Text> = [],
  cc: List<Text> = [],
  bcc: List<Text> = [],
  subject: Text? = none,
  text: List<Text> = [],
}

pub const default_program = "standard"

// A person's handle names a folder, and no disk in common use takes a longer name.
const max_person_handle_size = 255

const keywords = ["mailing-list", "person", "program", "start", "wait"]
const name_letters = ascii_set_where(c => c is 'a'..='z' | '0'..='9' | '-' | '_')

// `starting_habits` takes a new program's name and that of the one that it's like, and gives the
// habits that its settings then change. It may refuse either name.
pub fn parse<E>(
  paragraph: Paragraph,
  starting_habits: fn(Str, Str) -> Habits fails E,
) -> Statement {
  var line = Words(paragraph.head)
  statement: Statement = if line.eat("start") {
    :start(line.word_as("a time such as 2024-03-04T09:00:00Z", time.parse_moment))
  } else if line.eat("wait") {
    :wait(line.word_as("a length of time such as 90s, 2h30m or 3d", parse_wait))
  } else if line.eat("person") {
    parse_person(edit line)
  } else if line.eat("mailing-list") {
    parse_mailing_list(edit line, paragraph.body)
  } else if line.eat("program") {
    parse_program(edit line, paragraph.body, starting_habits)
  } else {
    parse_action(edit line, paragraph.body.map(typed => typed.text))
  }

  line.expect_end()
  takes_lines = statement is :message(_) | :program(_, _) | :mailing_list(_, _)
  if not takes_lines
      and paragraph.body.first_where(one => not one.is_blank_or_comment()) is some(extra) {
    fail Mistake { line: extra.number, message: "the statement above takes no indented lines" }
  }

  statement
}

fn parse_wait(word: Str) -> Wait? {
  wait = try time.parse_duration(word)
  if wait == Duration.from_seconds(wait.seconds()) { Wait.of(wait) } else { none }
}

// Names are in lower case, so that two people can't share a folder on a disk that ignores case.
fn parse_name(word: Str) -> Text? {
  is_name = word.get(0) is some('a'..='z') and word.skip(0, name_letters) == word.size
  if is_name { word } else { none }
}

fn read_name(edit line: Words, wanted: Str) -> Text {
  line.word_as("{wanted} (a-z, then any of a-z, 0-9, - and _)", parse_name)
}

fn read_names(edit line: Words, wanted: Str) -> List<Text> {
  var names = List<Text>()
  loop {
    names.push(read_name(edit line, wanted))
    if not line.eat_comma() { return names }
  }
}

fn read_new_handle(edit line: Words, wanted: Str) -> Text {
  handle = read_name(edit line, wanted)
  if keywords.has(handle) {
    fail line.mistake("'{handle}' is a keyword, so it can't be {wanted}")
  }

  handle
}

// Reads the name and address that follow the handle in a person's or a list's declaration.
fn read_contact(edit line: Words, handle: Str) -> Person {
  name = line.eat_quoted() else handle[..1].upper_ascii() + handle[1..]
  address = line.eat_as(in_angle_brackets) else "{handle}@example.com"
  if smtp.Address.parse(address) is none {
    fail line.mistake("<{address}> isn't a plain ASCII mail address")
  }

  Person { handle, name, address }
}

fn parse_person(edit line: Words) -> Statement {
  handle = read_new_handle(edit line, "a person")
  if handle.size > max_person_handle_size {
    fail line.mistake(
      "a person's name in the script can have at most {max_person_handle_size} characters, but this has {handle.size}"
    )
  }

  contact = read_contact(edit line, handle)
  program = if line.eat("uses") { read_name(edit line, "a program") } else { default_program }
  zone = if line.eat("zone") { line.word_as("an offset such as +01:00", parse_zone) } else { 0 }
  :person(Person { ..contact, zone }, program)
}

fn parse_program<E>(
  edit head: Words,
  settings: [Line],
  starting_habits: fn(Str, Str) -> Habits fails E,
) -> Statement {
  name = read_name(edit head, "a program")
  like = if head.eat("like") { read_name(edit head, "a program") } else { default_program }
  head.expect_end()

  var program = starting_habits(name, like)
  words.each_setting(settings, (edit line) => program.set(edit line))
  :program(name, program)
}

fn parse_mailing_list(edit head: Words, settings: [Line]) -> Statement {
  handle = read_new_handle(edit head, "a mailing list")
  contact = read_contact(edit head, handle)
  head.expect_end()

  var list = MailingList { contact }, members = List<Member>()
  words.each_setting(settings, (edit line) => list.set(edit line, edit members))
  :mailing_list(list, members)
}

// Applies one of the indented lines below `mailing-list`. The members are kept apart from the list,
// since a message carries its lists and mustn't show who's on them.
fn MailingList.set(edit self, edit line: Words, edit members: List<Member>) {
  if line.eat("members") {
    for handle in read_names(edit line, "a person") {
      members.push(Member { handle, line: line.line })
    }
  } else if line.eat("tag") {
    @tag = line.quoted("a tag")
  } else if line.eat("footer") {
    @footer = line.quoted("a footer")
  } else if line.eat("reply-to") {
    @reply_to = line.word_as("'sender' or 'list'", ReplyTo.from_name)
  } else if line.eat("message-id") {
    @message_id = line.word_as("'keep' or 'replace'", ListIdPolicy.from_name)
  } else {
    fail line.expected("'members', 'tag', 'footer', 'reply-to' or 'message-id'")
  }
}

fn in_angle_brackets(word: Str) -> Text? { try (try word.strip_prefix("<")).strip_suffix(">") }

fn parse_zone(word: Str) -> time.Offset? {
  if word.size != 6 or word[0] is not '+' | '-' or word[3] != ':' { return none }
  hours = try word.bytes[1..3].parse_digits(10)
  minutes = try word.bytes[4..].parse_digits(10)
  if minutes > 59 { return none }
  time.Offset.of((hours * 60 + minutes) * if word[0] == '-' { -1 } else { 1 })
}

fn parse_action(edit line: Words, take text: List<Text>) -> Statement {
  label = line.eat_as(word => parse_name(try word.strip_suffix(":")))
  sender = line.word_as("a statement, such as 'person ann' or 'plan: ann sends …'", parse_name)
  if parse_housekeeping(edit line, sender) is some(statement) {
    if label is not none { fail line.mistake("only a message can have a label") }
    return statement
  }

  var draft = Draft { label, sender, text }
  if line.eat("sends") {
    draft.subject = line.quoted("a subject")
  } else {
    draft.source = parse_source(edit line)
  }

  while not line.is_at_end() { parse_clause(edit line, edit draft) }
  :message(draft)
}

// Reads an action that sends nothing, if that's what comes next.
fn parse_housekeeping(edit line: Words, person: Text) -> Statement? {
  if line.eat("deletes") {
    return :delete(person, read_names(edit line, "a message's label"))
  }

  is_joining = line.eat("joins")
  if not is_joining and not line.eat("leaves") { return none }
  :membership(person, read_name(edit line, "a mailing list"), is_joining)
}

fn parse_source(edit line: Words) -> Source {
  relation: Relation = if line.eat("replies") {
    :reply
  } else if line.eat("follows") {
    :follow_up
  } else if line.eat("forwards") {
    :forward
  } else {
    fail line.expected(
      "'sends', 'replies', 'follows up', 'forwards', 'deletes', 'joins' or 'leaves'"
    )
  }

  is_to_all = relation is :reply and line.eat("all")
  match relation {
    :reply => line.expect_word("to")
    :follow_up => line.expect_word("up")
    :forward => {}
  }

  Source { relation, label: read_name(edit line, "a message's label"), is_to_all }
}

fn parse_clause(edit line: Words, edit draft: Draft) {
  if line.eat("to") {
    draft.to += read_names(edit line, "a person")
  } else if line.eat("cc") {
    draft.cc += read_names(edit line, "a person")
  } else if line.eat("bcc") {
    draft.bcc += read_names(edit line, "a person")
  } else if line.eat("subject") {
    if draft.subject is not none { fail line.mistake("this message already has a subject") }
    draft.subject = line.quoted("a subject")
  } else if line.eat("via") {
    draft.source = parse_via(edit line, draft.source)
  } else {
    fail line.expected("'to', 'cc', 'bcc', 'subject' or 'via'")
  }
}

fn parse_via(edit line: Words, source: Source?) -> Source {
  if source is some(known) and known.relation is :reply | :forward {
    if known.via is not none { fail line.mistake("this message already has a 'via'") }
    return Source { ..known, via: read_name(edit line, "a mailing list") }
  }

  fail line.mistake("only a reply or a forward can have 'via'")
}

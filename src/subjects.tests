import ./habits { Prefixing }

fn reply(subject: Str, prefixing: Prefixing, reply_prefix: Str = "Re:") -> Text {
  derived(subject, :reply, Habits { prefixing, reply_prefix })
}

test "every program marks the first reply and the first forward" {
  program = Habits { prefixing: each(Prefixing.all) }
  expect derived("Note: lunch", each(Relation.reply, Relation.follow_up), program)
    == "Re: Note: lunch"
  expect derived("Lunch", :forward, program) == "Fwd: Lunch"
  expect derived("", :reply, program) == "Re:"
}

expect reply("RE: Lunch", :once) == "RE: Lunch"
expect reply("AW: Re: Lunch", :once) == "Re: AW: Re: Lunch"
expect reply("Re: Lunch", :stack) == "Re: Re: Lunch"
expect reply("Re[2]: Fwd: sv : Lunch: when?", :replace, "AW:") == "AW: Lunch: when?"
expect reply("Ответ: Re: Lunch", :replace, "Ответ:") == "Ответ: Lunch"
expect reply("Re: Lunch", :count) == "Re[2]: Lunch"
expect reply("AW: Re[2]: Fwd: Lunch", :count) == "Re[4]: Fwd: Lunch"
expect reply("Re[9223372036854775807]: x", :count) == "Re: Re[9223372036854775807]: x"
expect reply("Lunch", each(Prefixing.all), "") == "Lunch"

expect shortened("Re: Café at noon", Habits { subject_limit: 9 }) == "Re: Café"
expect shortened("Re: Café at noon", Habits {}) == "Re: Café at noon"

test "a program knows its own prefix, even with a bracket or without a colon" {
  prefix = each("[Support] Re:", "回复：", "Re>")
  expect reply("{prefix} Lunch", :replace, prefix) == "{prefix} Lunch"
}

expect reply("[Support] Re: Lunch", :count, "[Support] Re:") == "[Support] Re[2]: Lunch"
expect reply("Report", :once, "Re") == "Re Report"
expect reply("回复： Lunch", :count, "回复：") == "回复[2]: Lunch"
expect reply("Re: Ext: Lunch", :replace, "Re: Ext:") == "Re: Ext: Lunch"

expect derived("Fwd: Lunch", :reply, Habits { prefixing: :replace, forward_prefix: "" })
  == "Re: Lunch"

table Piece  | text: Str {
  known      | "Re"
  word       | "Ext"
  chinese    | "回复"
  digit      | "2"
  colon      | ":"
  wide_colon | "："
  open       | "["
  close      | "]"
  arrow      | ">"
  space      | " "
}

// The subjects of three answers in a row, the first of them to a message called "Report".
fn chain(relation: Relation, program: Habits) -> List<Text> {
  first = derived("Report", relation, program)
  second = derived(first, relation, program)
  [first, second, derived(second, relation, program)]
}

test "any prefix is added, and piles up only in a program that stacks" (pieces: List<Piece>) {
  prefix = copy pieces.map(piece => piece.text).join("").trim()
  if prefix.is_empty() { return }

  program = Habits { reply_prefix: prefix, forward_prefix: prefix }
  marked_once = "{prefix} Report"
  for prefixing in [Prefixing.once, Prefixing.replace] {
    for relation in Relation.all {
      expect chain(relation, Habits { ..program, prefixing }) == List.filled(3, marked_once)
    }
  }

  counts = chain(:reply, Habits { ..program, prefixing: :count })
  stem = counts[1].trim_suffix("[2]: Report")
  expect prefix.starts_with(stem)
  expect counts == [marked_once, "{stem}[2]: Report", "{stem}[3]: Report"]
}

test tagged {
  "Lunch", "[dev]"           => "[dev] Lunch"
  "Re: [dev] Lunch", "[dev]" => "Re: [dev] Lunch"
  "Re: [dev] Lunch", "[ops]" => "[ops] Re: [dev] Lunch"
  "[DEV] Lunch", "[dev]"     => "[dev] [DEV] Lunch"
  "", "[dev]"                => "[dev]"
  "Lunch", ""                => "Lunch"
  "", ""                     => ""
}

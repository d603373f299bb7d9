fn named(name: Str) -> Person { Person { handle: "ann", name, address: "ann@example.com" } }

test "the text greets its reader, and is signed" {
  lines = text(Moment.epoch(), named("Ann Lee"), [named("Ng, Zoë")], each(Relation.all))
  expect lines[0].ends_with(" Zoë,") and lines.last() == "Ann"

  to_nobody = text(Moment.epoch(), named(""), [], none)
  expect to_nobody[0].ends_with(" all,") and to_nobody.last() == "ann"
}

test "the text varies from one message to the next" {
  texts = List.filled_by(20, at => text(Moment.epoch() + 5m * at, named("Ann"), [], :reply))
  expect Set.of(texts).size >= 15
}

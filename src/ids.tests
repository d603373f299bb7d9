import ./message { busy_dev, dev, lunch, lunch_for, via_dev }

test "an id has the time, a hash of the contents and the sender's domain" {
  id = new_id(lunch(), "", [])
  expect id.starts_with("19700101000000.") and id.ends_with("@lee.example")
  expect id != new_id(Message { ..lunch(), subject: "Dinner" }, "", [])
  expect id != new_id(lunch(), "0@lee.example", [])
}

test "the same words sent a second later have another id" (seconds: i32) {
  sent_at = Moment.from_seconds(seconds)
  expect new_id(Message { ..lunch(), sent_at }, "", [])
    != new_id(Message { ..lunch(), sent_at: sent_at + 1s }, "", [])
}

test "a message has another id if its list would send another copy" {
  other = each(
    MailingList { ..dev, tag: "x" },
    MailingList { ..dev, footer: "x" },
    MailingList { ..dev, reply_to: :list },
    MailingList { ..dev, message_id: :replace },
  )

  expect new_id(lunch_for(other), "", []) != new_id(lunch_for(dev), "", [])
}

test "only a list that replaces ids gives its copy one, with the time and its own domain" {
  [kept, replaced] = [dev, busy_dev].map(list => {
    with_ids(Message { ..lunch_for(list), unique_id: not_made_yet }, false, "", [])
  }) else panic("there are two")

  expect kept.id_of(via_dev) == kept.unique_id and replaced.id_of(:direct) == replaced.unique_id

  id = replaced.id_of(via_dev)
  expect id.starts_with("19700101000000.") and id.ends_with("@lists.example")
}

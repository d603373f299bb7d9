// Helpers for the tests in whole_program/, which read mailboxes without writing them to a disk.
import extra/mime

// The text of each copy in one of a person's folders, as it would be written.
pub fn copies(played: Story, handle: Str, folder: Folder) -> List<Text> {
  at = played.people.find_where(person => person.handle == handle)
    else panic("everyone is declared")
  played.post.holdings(PersonId(at), folder)
    .flat_map(held => held.routes.map(route => copy_text(played, held, route)))
}

pub fn ids(head: mime.Headers, name: Str) -> List<Text> {
  mime.parse_message_ids(head.get(name) else [])
}

// Writes each person's mailbox.
import file_trees { TreeWriter }
import extra/mbox
import ./message
import ./post { Folder, Holding, PersonId }
import ./story { Story }

pub const folder_name = "mailboxes"

pub fn add_all(edit tree: TreeWriter, played: Story) {
  tree.add_folder(folder_name)
  for at, person in played.people {
    home = "{folder_name}/{person.handle}"
    tree.add_folder(home)
    for folder in Folder.all {
      add_mbox(
        edit tree,
        "{home}/{mbox_name(folder)}",
        played,
        played.post.holdings(PersonId(at), folder),
      )
    }
  }
}

table mbox_name(folder: Folder) -> Str {
  :inbox => "Inbox.mbox"
  :sent  => "Sent.mbox"
}

fn copy_text(played: Story, held: Holding) -> Text {
  message.copy_text(played.message(held.message), played.persons(held.bcc), played.messages)
}

fn add_mbox(edit tree: TreeWriter, path: Str, played: Story, holdings: [Holding]) {
  tree.add_file(
    path,
    fill: add => for held in holdings {
      sent = played.message(held.message)
      entry = mbox.Message {
        bytes: copy_text(played, held).into_bytes(),
        sender: sent.sender.address,
        received_at: sent.sent_at,
      }

      var written = List<u8>()
      mbox.write(entry, edit written)
      add(written)
    },
  )
}

// Writes each person's mailbox.
import file_trees { TreeWriter }
import extra/mbox
import ./mail_text
import ./post { Folder, Holding, PersonId, Route }
import ./story { Story }

pub const folder_name = "mailboxes"

pub type Format = mbox | maildir

pub fn add_all(edit tree: TreeWriter, played: Story, format: Format) {
  tree.add_folder(folder_name)
  for at, person in played.people {
    home = "{folder_name}/{person.handle}"
    tree.add_folder(home)
    for folder in Folder.all {
      path = home + path_suffix(format, folder)
      holdings = played.post.holdings(PersonId(at), folder)
      match format {
        :mbox => add_mbox(edit tree, path, played, holdings)
        :maildir => add_maildir(edit tree, path, played, holdings)
      }
    }
  }
}

// In Maildir++, the top folder is itself the inbox.
table path_suffix(format: Format, folder: Folder) -> Str {
  :mbox    | :inbox => "/Inbox.mbox"
  :mbox    | :sent  => "/Sent.mbox"
  :maildir | :inbox => ""
  :maildir | :sent  => "/.Sent"
}

fn copy_text(played: Story, held: Holding, route: Route) -> Text {
  sent = played.message(held.message)
  mail_text.copy_text(sent, route, played.persons(held.bcc), played.messages)
}

fn add_mbox(edit tree: TreeWriter, path: Str, played: Story, holdings: [Holding]) {
  tree.add_file(
    path,
    fill: add => for held in holdings {
      sent = played.message(held.message)
      for route in held.routes {
        entry = mbox.Message {
          bytes: copy_text(played, held, route).into_bytes(),
          sender: sent.sender.address,
          received_at: sent.sent_at,
        }

        var written = List<u8>()
        mbox.write(entry, edit written)
        add(written)
      }
    },
  )
}

fn add_maildir(edit tree: TreeWriter, path: Str, played: Story, holdings: [Holding]) {
  for name in ["cur", "new", "tmp"] { tree.add_folder("{path}/{name}") }
  for held in holdings {
    for route in held.routes {
      // ":2," begins the list of flags, which is empty.
      name = "{played.message(held.message).file_name(route)}:2,"
      tree.add_file("{path}/cur/{name}", fill: add => add(copy_text(played, held, route)))
    }
  }
}

# mailplay

mailplay makes realistic test mailboxes for people who build webmail, so that they needn't read anyone's real mail. You write a short script of who wrote to whom, and give each person a mail program with its own habits of quoting, changing subjects and dropping reply headers. mailplay writes each person's mailbox, the true conversation trees, and a note on which links can still be recovered from the headers. Your tests can then compare your own threading with those answers. The same script always gives the same bytes.

## A first run

This script is [examples/lunch.mail](examples/lunch.mail):

    person ann "Ann Lee" <ann@acme.example> uses thunderbird zone +01:00
    person bob uses outlook
    person cat uses old-phone

    plan: ann sends "Lunch on Friday" to bob bcc cat
      Shall we try the new place?
    yes: bob replies to plan
      Yes, at noon.
    wait 2h
    too: cat replies to plan
    booked: ann replies to yes cc cat

Build the program, and play the script into a new folder:

    stet build
    tmp/main examples/lunch.mail tmp/lunch

It prints nothing when it succeeds. Bob's reply is now in tmp/lunch/mailboxes/bob/Sent.mbox, in the style of Outlook:

    From bob@example.com Mon Jan  8 09:05:00 2024
    From: Bob <bob@example.com>
    To: Ann Lee <ann@acme.example>
    Subject: RE: Lunch on Friday
    Date: Mon, 8 Jan 2024 09:05:00 +0000
    Message-ID: <20240108090500.2f5c351d129270da@example.com>
    In-Reply-To: <20240108090000.96c833bfc72f20ab@acme.example>
    References: <20240108090000.96c833bfc72f20ab@acme.example>
    X-Mailer: Microsoft Outlook
    MIME-Version: 1.0
    Content-Type: text/plain; charset=UTF-8
    Content-Transfer-Encoding: 7bit

    Yes, at noon.

    -----Original Message-----
    From: Ann Lee <ann@acme.example>
    Date: Mon, 8 Jan 2024 10:00:00 +0100
    To: Bob <bob@example.com>
    Subject: Lunch on Friday

    Shall we try the new place?

The true conversation is in tmp/lunch/conversations.txt:

    plan: ann sends "Lunch on Friday"
      yes: bob replies to plan "RE: Lunch on Friday"
        booked: ann replies to yes "RE: Lunch on Friday"
      too: cat replies to plan "Re: Lunch on Friday"

No mail reader could rebuild all of that from Cat's mailbox, because her phone drops reply headers and she never got Bob's reply. Her part of tmp/lunch/links.txt says so:

    cat: 0 of 2 links recoverable
      too -> plan    lost: the headers don't name plan
      booked -> yes  lost: yes isn't in this mailbox, but the headers lead back to plan
      threads by headers: (plan booked) (too)

[examples/offsite.mail](examples/offsite.mail) is a longer script, with forwards and deletions.

## The command

The command is `tmp/main SCRIPT OUT`. SCRIPT is a file, or `-` for standard input. OUT is a folder that's new or empty, and it appears whole or not at all. An empty one is replaced, so it can't be `.` or a link. The mailboxes are mbox files, unless you add `--format maildir`.

The exit code is 1 for a mistake in the script, which is reported with its line, 2 for a wrong command line or a script that can't be read, and 3 if the folder can't be written.

## Scripts

A statement begins at the margin, and a `#` at the start of a word begins a comment, indented or not, except in a message's text. Indented lines below a message are its text, and a message with none gets a few made-up lines. A comment at the margin ends the statement above it, so an indented line between it and the next statement is a mistake, unless it's blank or a comment. Names and labels are in lower case, and are declared before they're used. A person's name in the script names their folder, so it can have at most 255 characters. With over 64, it's too long for the default address, so give them one.

| Statement | Meaning |
|-|-|
| `person ann ["Name"] [<address>] [uses PROGRAM] [zone +01:00]` | By default she's `Ann <ann@example.com>`, on `standard`, in UTC |
| `ann sends "Subject" to bob, cat` | Begins a conversation |
| `bob replies to LABEL` | Answers the sender, or the Reply-To, of a message that he received and still has |
| `bob replies all to LABEL` | The same, with the other visible recipients in Cc |
| `ann follows up LABEL` | Answers her own message, to the same To and Cc |
| `bob forwards LABEL to dan` | Passes on a message that he has |
| `bob deletes LABEL, LABEL` | Removes his own copies |
| `start 2024-03-04T09:00:00Z` | Sets the time of the first message |
| `wait 2h30m` | Adds to the five minutes between messages |
| `program NAME [like PROGRAM]` | Declares a mail program, with its habits indented below |
| `mailing-list dev ["Name"] [<address>]` | Declares a list, with a person's defaults and its settings indented below |
| `cat joins dev`, `cat leaves dev` | Changes who gets the list's later mail, and takes no time |

Any message can begin with `LABEL:`, and end with `to`, `cc` and `bcc` lists. An answer or a forward can also end with `subject "New subject"`. The output calls a message without a label by its number, as in `#3`.

## Mail programs

`standard`, `thunderbird`, `gmail`, `apple-mail`, `iphone`, `outlook`, `outlook-german`, `mutt`, `the-bat`, `eudora`, `old-phone` and `helpdesk` are built in. They're likenesses and not exact copies, and [src/programs.mail](src/programs.mail) lists their habits. To make your own:

    program kiosk like outlook
      subject-limit 20
      references nothing

| Habit | In `standard` | Other choices |
|-|-|-|
| `quote` | `below` the answer, with `>` | `above` it, an "Original Message" `block`, or `nothing` |
| `forward` | `inline` | `attached` as message/rfc822 |
| `reply-prefix`, `forward-prefix` | `"Re:"`, `"Fwd:"` | Any text, or `""` |
| `prefixes` | `once`: adds its prefix unless that's already first | `stack` always adds it, `replace` removes the others, and `count` writes `Re[3]:` |
| `subject-limit` | `no` | A number of characters |
| `in-reply-to` | `yes` | `no` |
| `references` | `full` | `ends` (the first and the parent), `parent` or `nothing` |
| `link-forwards` | `no` | `yes` gives forwards reply headers too |
| `mailer`, `signature` | `""` | Any text, for X-Mailer and for a line below the typed text |
| `message-id` | `new` for each message | `fixed` reuses one Message-ID, as some scanners and web forms do |

With `message-id fixed`, all that a person sends has the id `<NAME.fixed@DOMAIN>`, from their name in the script and their address's domain as it was typed. Answers name it as they would any other id. A list keeps it, or with `replace` gives each message a different one.

## Mailing lists

    mailing-list dev "Developers" <dev@lists.example>
      members ann, bob
      tag "[dev]"
      reply-to list

    plan: ann sends "Lunch" to dev cc bob
    bob replies to plan via dev

| Setting | By default | Other choices |
|-|-|-|
| `members` | Nobody | People, as in `ann, bob` |
| `tag` | `""` | Text that goes before the subject, unless the subject contains it |
| `footer` | `""` | Text that ends the message, after a blank line |
| `reply-to` | `sender` | `list` adds a Reply-To that names the list |
| `message-id` | `keep` | `replace` gives the list's copy its own Message-ID |

Anyone may name a list in `to` or `cc`, but not in `bcc`. Each member, the sender too, gets the list's copy, which also has List-Id and List-Post headers. Someone who's reached in several ways gets a copy for each: the direct one first, and then the lists' in the order of To and Cc. Deleting a message removes them all. A list has no mailbox, can't act and can't be a member.

A reply or a forward is made from the person's first copy in their Inbox, or else from the one in Sent. Ending it with `via dev` picks their copy from that list. A follow-up always uses the copy in Sent.

## Output

- **mailboxes/NAME/** has Inbox.mbox and Sent.mbox, in the mboxrd form, or is a Maildir with a .Sent folder. Only the copy in Sent has a Bcc header. Text with a line that begins with `From `, after any number of `>`, is quoted-printable, with that `F` as `=46`. So no line needs mboxrd's `>`, and the text reads back the same whether or not your reader removes one.
- **conversations.txt** is an outline of the true trees.
- **links.txt** judges the link from each message in each mailbox to its true parent. It also groups the mailbox into the threads that its In-Reply-To and References headers can rebuild. Those go by Message-ID, so messages that share an id are in one thread, and a message is listed in each thread that has a copy of it.
- **truth.json** has all of that for your tests. Each of its `conversations` has `messages`, with `label`, `message_id`, `sender`, `date`, `subject`, `parent` and `relation`. Each of its `mailboxes` has `person`, `address`, `inbox`, `inbox_copies`, `sent`, `links` and `header_threads`. A tree has a message's id and subject as they were sent, and `inbox` has each label once. `inbox_copies` has each stored copy, in order, with `label`, `list` (null for a direct copy), `message_id` and `subject`.

| A link's `verdict` | Meaning |
|-|-|
| `recoverable` | The message's headers name its parent, and it's the only message in this mailbox with that id |
| `ambiguous` | They name the parent, and it's here with that id, but so is another message |
| `id_changed` | They name the parent, but it's here only under other ids, since a list replaced one |
| `parent_missing` | They name the parent, but it isn't here |
| `headers_dropped` | They don't name the parent |

Any other message with the parent's id makes a link `ambiguous`, earlier or later, even the answer itself. More copies of the parent don't. For `ambiguous`, `id_changed` and `parent_missing`, `nearest_ancestor` is the newest message that the headers name and that is the only one here with that id, if any.

Full quoting makes a long thread large: one that's 300 replies deep takes 100 MB of disk, and 1,000 deep takes 3 GB, and 2 GB of memory. With `quote nothing` and `references ends`, it grows only in step with its length. A list multiplies its mail: 1,000 messages to 2,000 members take 2 GB of disk, and 2 GB of memory.

## What's proved, and what's tested

`stet prove` checks the proofs, which hold for every script. `stet test --scripts` runs the tests, which try only some.

The proofs begin with a statement that has been parsed. They end just before anything is written, with the composed messages, the list of what each folder holds, and the data for truth.json. They don't rule out a panic or an endless loop.

In the proofs, a reply header points to one message. In the files it has only that message's id, which others share if it's fixed.

These rules are proved:
- **Statements.** A statement that's accepted changes who holds what as it says, and leaves earlier messages as they were. A message goes to exactly the people and lists that its line names or implies, as a child of the message that it names. A deletion takes only that person's copies. A label stands for one message, and a name in the script for one person or one list.
- **Lists.** A person gets a list's copy exactly when the message is sent to that list while they're a member. Only declaring, joining and leaving change who's a member, and they leave earlier mail alone. A list is never a sender, a member or in Bcc.
- **Folders.** A folder lists exactly the messages that its owner sent or received and didn't delete, once each, with every copy that came there and no other.
- **Blind copies.** The sender's own copy has exactly the Bcc list that was sent. A received copy has none, and nobody who gets a blind copy is in that message's To or Cc. Apart from those that its line names, a reply or a follow-up goes only to people and lists that the original showed, or to the list whose copy it answers.
- **Replies.** A reply is accepted only from someone who received the parent and still has it. A reply, follow-up or forward is linked to a copy that its sender holds. For a follow-up, that's the one in Sent. Otherwise it's the one that `via` names, or else the direct one if they got it, or else a list's if they got any. A reply to a copy from a `reply-to list` list goes to that list in place of the sender.
- **Composed messages.** A message's From, To and Cc say who really sent it and who it openly went to. Its time is in whole seconds, and later than the one before. Its reply headers may be dropped, but they never point to a wrong parent or to anything that isn't an ancestor.
- **Fixed ids.** If a person's program has `message-id fixed`, each message in their Sent has their `NAME.fixed@DOMAIN`. No copy of anyone else's message has that id as its own.
- **Links.** Each link in a mailbox is judged once, with the verdict in the table above. So a link is `recoverable` only if the id that its headers name fits its parent, and no other message, in that mailbox. `nearest_ancestor` is the newest message that the headers name and that the mailbox holds under an id that no other message there has, and it's a true ancestor.
- **Trees.** Each message is in one tree, once, directly under its true parent.
- **The data for truth.json.** It has those trees, folders and verdicts, under the right labels, with each message's sender, date and subject. `inbox_copies` has the label and the list of each copy in the inbox, and of no other.

These are only tested:
- A script is parsed rightly, its statements are passed on one by one, and a valid script is accepted.
- The messages, the folders and that data are turned into the right mail text and files. That includes writing Message-IDs, and putting each copy in the right person's file.
- `start` and `wait` set the right time, and a person gets the program that the script describes. A message follows that program's other habits, including which reply headers it keeps.
- Two messages share no id but a fixed one.
- Nobody is listed twice in To, Cc or Bcc, and no copy is stored or listed twice.
- A person's copies from several lists are in the right order, which decides the one that's answered without `via`.
- A list changes its copy as its settings say, and no copy's text shows who's a member.
- Typed text, subjects, quotations and attachments are right, and come from the right copy. No blind copy shows in a quoted or forwarded message.
- Text reads back as it was written, with no `>` added in an mbox.
- The threads by headers are right, and so is the order of a message's children. In truth.json, so are the addresses, the Message-IDs, the copies' subjects, and the order of the folders' labels and copies.

The tests in [src/whole_program](src/whole_program) compare generated scripts with a plain model. They also play them with a spy who gets a blind copy of everything, and who forwards, replies and deletes. Nobody else's inbox may differ by a byte, apart from the messages that the spy sends them, which name the spy only as their sender. Nor may anyone else's mailbox differ when a spy joins every list. In [test/read_back.py](test/read_back.py), Python's mail library reads back the built program's output in both formats, attachments included.

The program checks as it runs that a wait isn't negative, that a link or a deletion names a message that exists, and that a list's copy is of a message that went to that list.

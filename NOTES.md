# Notes

## Rules that must always hold
1. I hold exactly the messages that I sent or received and didn't delete.
2. Nobody else's copy shows that I'm a member of a list, and nobody else's received copy shows that I got a blind copy, unless I answer or forward it. That holds even when someone else quotes or forwards the message.
3. Nobody replies to a message that they haven't received.
4. A link is called recoverable only if the id that its headers name fits its parent, and no other message, in my mailbox.
5. The conversation trees are what the script said, whatever the mail programs and the lists did to the headers.
6. An ordinary mail library reads every message back as it was written, with no repair by me, whether or not it removes mboxrd's `>`. The exceptions are the display names under "Mail and files" below.
7. I get a list's copy of a message exactly when it was sent to that list while I was a member.
8. All that I send from a program with `message-id fixed` has my one id in Sent, and nobody else's message has that id as its own.

## Other rules

### Scripts
- A script is UTF-8 without control characters, apart from tabs.
- In quotes, `\\` stands for one backslash and `\"` for a quote. Any other backslash stands for itself.
- A message's text loses the indentation that all its lines have, where a tab counts as one space. Each line also loses the spaces at its end, so a script can't type the `-- ` line that comes before a signature.
- No two people or lists can share a name in the script, or an address in any mix of upper and lower case. The name in quotes may repeat.
- A script can't redefine a built-in program, and no person or list can be called `mailing-list`, `person`, `program`, `start` or `wait`.
- Addresses are ASCII, and one with `%` or `!` is refused.
- Without `start`, the first message is sent at 2024-01-08T09:00:00Z. A fraction of a second in `start` is dropped, and dates run from 1900-01-02 to 9999-12-30, as a Date header allows in any zone.

### Sending and deleting
- Mail to oneself is in both Inbox and Sent, and deleting it removes both copies. One can reply to one's own message only if one received it too, directly or from a list.
- Answering, forwarding or deleting a message that one has deleted is a mistake in the script.
- Naming a person or a list that's already filled in on an answer moves them to that field. Naming someone twice on one line is a mistake.
- A follow-up doesn't repeat the original's blind copies.
- A blind-copy recipient's name may show for another reason: as the sender of an answer, or in a quotation of an earlier message that they wrote or openly received. Quotations are never edited, so someone who's moved from Cc to Bcc is still in the `Cc:` line that `outlook` quotes, just as if they'd been dropped.
- An inline forward passes on the original's attachment, and a reply doesn't.
- `replace` and `count` know the program's own prefixes and the common English, German, Nordic and French ones. `count` counts only replies, and stacks its forward prefix. A prefix of `""` leaves the subject as it was, even with `replace`.
- A program's subject limit applies to typed subjects too.

### Mailing lists
- A list's `members` lines add up, and naming a member twice is a mistake. For its other settings, the last line counts.
- A list with no members still counts as a recipient.
- A tag is used as it's typed, and is looked for anywhere in the subject, in the same case.
- A list never changes In-Reply-To, References or an attached message. An id that it gives has the list's domain.
- `List-Id` is the list's address with a dot for the @. So `<dev.eu@acme.example>` and `<dev@eu.acme.example>` share one, and an odd address such as `<a..b@[1.2.3.4]>` gives an invalid one.
- `List-Post` is a URL, so a character of the address that a URL can't hold, such as `?`, is percent-encoded there.

### Message-IDs and links
- Apart from a fixed id, two scripts give a message the same Message-ID only if its direct copy and each list's copy are the same in both. Their Bcc lists and their lists' members may differ, since an id mustn't reveal those.
- References lists a fixed id once for each message that it stands for, and a message may name its own id there and in In-Reply-To.
- A reply, a follow-up and a forward are each a child of the message that they name, with the `relation` `reply`, `follow_up` or `forward`.
- The evidence for a link is the Message-ID, In-Reply-To and References of the copies in Inbox and Sent, which together are one mailbox. Subjects and quotations don't count. A message that's deleted, that's only attached, or that's here only under a list's id makes no link `ambiguous`.
- Another message with the same fixed id can't stand in for a parent or an ancestor, since it would lead a reader to the wrong message. The verdict is `parent_missing` or `id_changed`, as if that message weren't there.

### Mail and files
- A message with only blind copies is addressed to `undisclosed-recipients:;`.
- An address with a leading, trailing or doubled dot before the @ has that part in quotes in a header.
- A long display name follows RFC 2047. Only the words that need it are encoded, but a run of them with over 39 bytes, such as "Александр Сергеевич Пушкин", is split, and so is a long name with a space at either end. Python 3.11's `email.policy.default` adds a space at each split, and collapses a tab or a repeated space beside such a word. Its `email.header.decode_header` reads them rightly.
- In any mail library, a display name can lose a space beside over 900 bytes of ASCII that can't be folded, as `é` and a space do before 901 letters.
- No message is marked as read or answered. A Maildir's files have the time of the run, so take dates from the headers.
- A Maildir's file names and a message's MIME boundary never come from a fixed id, so each message has its own. A list's copy has the direct copy's file name and a number, so the names sort in the order of the copies.
- An empty output folder is replaced even if it's the current one under another name, such as `"$PWD"`, and it doesn't keep its mode.

# Notes

## Open questions about the spec
- **May someone answer their own message?** The spec says that nobody replies to a message they haven't received, so `replies` refuses it. People do chase their own mail, so that has its own verb, `follows up`, and its own kind of link.
- **May a blind-copy recipient's name show for another reason?** It may. If they reply to all, they're the sender of that reply, and if they wrote or openly received an earlier message, a quotation of it names them. So someone who's moved from Cc to Bcc is still in the `Cc:` line that `outlook` quotes, just as if they'd been dropped. The alternative is to edit them out of quotations, which no real program does. Nothing shows that they got the blind copy, unless they answer or forward it themselves.
- **Is a link recoverable if the headers name a parent that the mailbox doesn't hold?** It isn't called so. It has its own verdict, `parent_missing`.
- **Should a long name follow RFC 2047, or suit Python?** It follows the RFC. Only the words of a name that need it are encoded, but a run of them with over 39 bytes, such as "Александр Сергеевич Пушкин", has to be split. So does a long name with a space at either end. Python 3.11's `email.policy.default` adds a space at each split, and collapses a tab or a repeated space beside such a word, so rule 6 doesn't cover those. Its `email.header.decode_header` reads them rightly. One overlong encoded word would avoid the split, but isn't valid mail.
- **Should a typed line keep the spaces at its end?** They're dropped, since a script's author can't see them. So a script can't type the `-- ` line that comes before a signature.

## Rules that must always hold
1. I hold exactly the messages that I sent or received and didn't delete.
2. If I got a blind copy, nobody else's received copy shows it, even when someone else quotes or forwards the message.
3. Nobody replies to a message that they haven't received.
4. A link is called recoverable only when that mailbox contains the evidence.
5. The conversation trees are what the script said, whatever the mail programs did to the headers.
6. An ordinary mail library reads every message back as it was written.

## Other rules
- Inbox and Sent together are one mailbox, so a parent in either is evidence.
- Only a message's own In-Reply-To and References are evidence. Subjects, quotations and the headers of an attached message aren't.
- A forward is a child of the message that it forwards.
- Mail to oneself is in both Inbox and Sent, and deleting it removes both copies.
- Replying to, forwarding or deleting a message that one has deleted is a mistake in the script.
- Naming someone who's already filled in on an answer moves them to that list. Naming someone twice on one line is a mistake.
- A follow-up doesn't repeat the original's blind copies.
- A message with only blind copies is addressed to `undisclosed-recipients:;`.
- An inline forward passes on the original's attachment, and a reply doesn't.
- `replace` and `count` know the program's own prefixes and the common English, German, Nordic and French ones. `count` counts only replies, and stacks its forward prefix. A prefix of `""` leaves the subject as it was, even with `replace`.
- A program's subject limit applies to typed subjects too.
- Two people can't share an address, whatever its case. Addresses are ASCII, and other text may be any UTF-8 without control characters, apart from tabs.
- An address with a leading, trailing or doubled dot before the @ has that part in quotes in a header.
- A message's text loses the indentation that all its lines have, and there a tab counts as one space.
- A script can't redefine a built-in program, and nobody can be called `person`, `program`, `start` or `wait`.
- Without `start`, the first message is sent at 2024-01-08T09:00:00Z. Dates run from 1900-01-02 to 9999-12-30, as a Date header allows in any zone.
- A fraction of a second in `start` is dropped, since a Date header has none.
- Two scripts give a message the same Message-ID only if its received copies are the same. Their Bcc lists may differ, since an id mustn't reveal one.
- No message is marked as read or answered. A Maildir's files have the time of the run, so take dates from the headers.

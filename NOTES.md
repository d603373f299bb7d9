# Notes

## Open questions about the spec
None.

## Rules that must always hold
1. I hold exactly the messages that I sent or received and didn't delete.
2. Nobody else's copy shows that I'm a member of a list, and nobody else's received copy shows that I got a blind copy, unless I answer or forward it. That holds even when someone else quotes or forwards the message.
3. Nobody replies to a message that they haven't received.
4. A link is called recoverable only if the id that its headers name fits its parent, and no other message, in my mailbox.
5. The conversation trees are what the script said, whatever the mail programs and the lists did to the headers.
6. An ordinary mail library reads every message back as it was written, with no repair by me, whether or not it removes mboxrd's `>`.
7. I get a list's copy of a message exactly when it was sent to that list while I was a member.
8. All that I send from a program with `message-id fixed` has my one id in Sent, and nobody else's message has that id as its own.

## Other rules
- `replies` refuses one's own message, unless one also received it, as from a list. Chasing one's own mail has its own verb, `follows up`, and its own kind of link.
- The sender's copy in Sent keeps its Bcc header. No copy lists a list's members.
- A blind-copy recipient's name may show for another reason: as the sender of an answer, or in a quotation of an earlier message that they wrote or openly received. Quotations are never edited, so someone who's moved from Cc to Bcc is still in the `Cc:` line that `outlook` quotes, just as if they'd been dropped.
- A link isn't recoverable if the headers name a parent that the mailbox doesn't hold. Its verdict is `parent_missing`.
- Another message with the parent's fixed id can't stand in for the parent, since it would lead a reader to the wrong message. The verdict is `parent_missing` or `id_changed`, as if that message weren't there, and it can't stand in for an ancestor either. The threads by headers do join them.
- A message shares an id only through a copy that's in the mailbox and shows that id. So one that's deleted, that's only attached, or that's here only under a list's id makes no link `ambiguous`.
- A long name follows RFC 2047. Only the words that need it are encoded, but a run of them with over 39 bytes, such as "Александр Сергеевич Пушкин", is split, and so is a long name with a space at either end. Python 3.11's `email.policy.default` adds a space at each split, and collapses a tab or a repeated space beside such a word, so rule 6 doesn't cover those. Its `email.header.decode_header` reads them rightly.
- A typed line loses the spaces at its end, so a script can't type the `-- ` line that comes before a signature.
- Inbox and Sent together are one mailbox, so a parent in either is evidence.
- Only a message's own In-Reply-To and References are evidence. Subjects, quotations and the headers of an attached message aren't.
- A forward is a child of the message that it forwards.
- Mail to oneself is in both Inbox and Sent, and deleting it removes both copies.
- Replying to, forwarding or deleting a message that one has deleted is a mistake in the script.
- Naming a person or a list that's already filled in on an answer moves them to that field. Naming someone twice on one line is a mistake.
- A follow-up doesn't repeat the original's blind copies.
- A message with only blind copies is addressed to `undisclosed-recipients:;`.
- An inline forward passes on the original's attachment, and a reply doesn't.
- `replace` and `count` know the program's own prefixes and the common English, German, Nordic and French ones. `count` counts only replies, and stacks its forward prefix. A prefix of `""` leaves the subject as it was, even with `replace`.
- A program's subject limit applies to typed subjects too.
- No two people or lists can share a name in the script. The name in quotes may repeat.
- No two people or lists can share an address, whatever its case. Addresses are ASCII, and other text may be any UTF-8 without control characters, apart from tabs.
- An address with a leading, trailing or doubled dot before the @ has that part in quotes in a header.
- A message's text loses the indentation that all its lines have, and there a tab counts as one space.
- A script can't redefine a built-in program, and no person or list can be called `mailing-list`, `person`, `program`, `start` or `wait`.
- Without `start`, the first message is sent at 2024-01-08T09:00:00Z. Dates run from 1900-01-02 to 9999-12-30, as a Date header allows in any zone.
- A fraction of a second in `start` is dropped, since a Date header has none.
- Apart from a fixed id, two scripts give a message the same Message-ID only if its direct copy and each list's copy are the same in both. Their Bcc lists and their lists' members may differ, since an id mustn't reveal those.
- No message is marked as read or answered. A Maildir's files have the time of the run, so take dates from the headers.
- A list's `members` lines add up, and naming a member twice is a mistake. For its other settings, the last line counts.
- A list with no members still counts as a recipient.
- A tag is used as it's typed, and is looked for anywhere in the subject, in the same case.
- A list never changes In-Reply-To, References or an attached message. An id that it gives has the list's domain.
- `List-Post` is a URL, so a character of the address that a URL can't hold, such as `?`, is percent-encoded there.
- In a Maildir, a list's copy has the direct copy's file name and a number, so the names sort in the order of the copies.
- A Maildir's file names and a message's MIME boundary never come from a fixed id, so each message has its own.
- References lists a fixed id once for each message that it stands for, and a message may name its own id there and in In-Reply-To.

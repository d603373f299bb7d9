# Notes

## Open questions about the spec
- **May someone answer their own message?** The spec says that nobody replies to a message they haven't received, so `replies` refuses it. People do chase their own mail, so that has its own verb, `follows up`, and its own kind of link.
- **May a blind-copy recipient's name show for another reason?** It may. If they reply to all, they're the sender of that reply, and if they wrote or openly received an earlier message, a quotation of it names them. Nothing shows that they got the blind copy.
- **Is a link recoverable if the headers name a parent that the mailbox doesn't hold?** It isn't called so. It has its own verdict, `parent_missing`.

## Rules that must always hold
1. I hold exactly the messages that I sent or received and didn't delete.
2. If I got a blind copy, nobody else's received copy shows it, even when the message is quoted or forwarded.
3. Nobody replies to a message that they haven't received.
4. A link is called recoverable only when that mailbox contains the evidence.
5. The conversation trees are what the script said, whatever the mail programs did to the headers.
6. An ordinary mail library reads every message back as it was written.

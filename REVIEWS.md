# Reviews

## 2027-01-09, after fixed Message-IDs (f559e96)

One small bug. I found no lost mail, leaked blind copy, wrong verdict or panic.

### What I tried
- 2,100 generated scripts against a model of my own, in both formats, read back with Python. They mixed habits, lists, `via`, fixed ids, deletions and odd names, subjects and text. Copies, headers, attachments, verdicts and threads all agreed.
- The edges of dates, waits, zones, addresses and subject prefixes, CR LF, an empty script, and the program's own output as a script.
- An output folder that exists, is a link or gains a file during the run, two runs at once, Ctrl-C, and a write that fails. Nothing was overwritten or left half made under its name. After Ctrl-C, a hidden `.partial-tree-of-NAME` stays until the next run.
- Size: 200,000 replies to one message, 5,000 blind copies, 1,000 lists, 500 nested forwards and a text of 500,000 lines each took under 3 s. Time grows with people times messages: 2,000 people and 20,000 messages take 1 s, and 10,000 and 100,000 take 35 s.

### Bug: an indented comment is refused (minor)

    person ann
      # the boss
    person bob
    ann sends "Lunch" to bob

- **Right answer:** the mailboxes, with exit code 0. README.md says that a `#` at the start of a word begins a comment, except in a message's text, and line 2 is in no message. Below `program` or `mailing-list`, the same line is accepted.
- **What it did:** it wrote nothing, and exited with 1 and "2: the statement above takes no indented lines". It does that below `deletes` too. Above the first statement, it says "this line is indented, but there's nothing above it".

### For the owner to decide
I saw each of these. They look deliberate, but could hurt a user.

1. **`recoverable` doesn't mean that the headers can pick out the parent.** With a fixed id, `scan` sends `one` and `two` to bob, and `bob replies to one`. The link is `recoverable`, but its headers name `two` just as much. So is the link of `scan follows up one`, whose In-Reply-To is its own Message-ID. A test that expects a mail reader to rebuild every `recoverable` link can fail a correct reader, and SPEC.md allows the word only when the mailbox has the evidence. This is the first open question in NOTES.md.
2. **A thread can join a reply to the wrong message.** `scan` sends `one` to cat and `two` to bob, and `cat replies to one cc bob`. For bob the link is `parent_missing`, and his thread is `(two ok)`, where `ok` is the reply. Both are true, but no verdict says that the headers lead to a wrong parent. This is the second open question.
3. **Python reads "From " back as ">From " in an mbox.** The text `From Monday on, I am away.` comes back from `mailbox.mbox` as `>From Monday on, I am away.` The `>` can also land inside a long line that isn't ASCII, if it's wrapped just before "From ". That's right for mboxrd, and Maildir is unaffected. But rule 6 in NOTES.md makes no exception for it, and test/read_back.py removes the `>` itself.
4. **Someone who's moved to Bcc still shows in a quotation.** After `m: ann sends "x" to bob cc cat`, bob on `outlook` does `replies all to m bcc cat`. Ann's copy quotes `Cc: Cat <cat@example.com>`. It doesn't show that cat got the reply, and NOTES.md allows it, but SPEC.md says that blind-copy recipients "never show".
5. **Python adds a space to a long name that isn't ASCII.** With `email.policy.default`, "Александр Сергеевич Пушкин" comes back with two spaces before the last word, as NOTES.md says.
6. **Two lists can have one List-Id.** `<dev.eu@acme.example>` and `<dev@eu.acme.example>` both get `<dev.eu.acme.example>`, with no warning, so webmail that files by List-Id would merge them.

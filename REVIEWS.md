# Reviews

## 2027-01-09, after fixed Message-IDs (f559e96)

One small bug. I found no lost mail, leaked blind copy, wrong verdict or panic.

### What I tried
- 2,100 generated scripts against a model of my own, in both formats, read back with Python. They mixed habits, lists, `via`, fixed ids, deletions and odd names, subjects and text. Copies, headers, attachments, verdicts and threads all agreed.
- The edges of dates, waits, zones, addresses and subject prefixes, CR LF, an empty script, and the program's own output as a script.
- An output folder that exists, is a link or gains a file during the run, two runs at once, Ctrl-C, and a write that fails. Nothing was overwritten or left half made under its name. After Ctrl-C, a hidden `.partial-tree-of-NAME` stays until the next run.
- Size: 200,000 replies to one message, 5,000 blind copies, 1,000 lists, 500 nested forwards and a text of 500,000 lines each took under 3 s. Time grows with people times messages: 2,000 people and 20,000 messages take 1 s, and 10,000 and 100,000 take 35 s.

### Bug: an indented comment is refused (minor)

    person ann
      # the boss
    person bob
    ann sends "Lunch" to bob

- **Right answer:** the mailboxes, with exit code 0. README.md says that a `#` at the start of a word begins a comment, except in a message's text, and line 2 is in no message. Below `program` or `mailing-list`, the same line is accepted.
- **What it did:** it wrote nothing, and exited with 1 and "2: the statement above takes no indented lines". It does that below `deletes` too. Above the first statement, it says "this line is indented, but there's nothing above it".

### For the owner to decide
I saw each of these. They look deliberate, but could hurt a user.

1. **`recoverable` doesn't mean that the headers can pick out the parent.** With a fixed id, `scan` sends `one` and `two` to bob, and `bob replies to one`. The link is `recoverable`, but its headers name `two` just as much. So is the link of `scan follows up one`, whose In-Reply-To is its own Message-ID. A test that expects a mail reader to rebuild every `recoverable` link can fail a correct reader, and SPEC.md allows the word only when the mailbox has the evidence. This is the first open question in NOTES.md.
2. **A thread can join a reply to the wrong message.** `scan` sends `one` to cat and `two` to bob, and `cat replies to one cc bob`. For bob the link is `parent_missing`, and his thread is `(two ok)`, where `ok` is the reply. Both are true, but no verdict says that the headers lead to a wrong parent. This is the second open question.
3. **Python reads "From " back as ">From " in an mbox.** The text `From Monday on, I am away.` comes back from `mailbox.mbox` as `>From Monday on, I am away.` The `>` can also land inside a long line that isn't ASCII, if it's wrapped just before "From ". That's right for mboxrd, and Maildir is unaffected. But rule 6 in NOTES.md makes no exception for it, and test/read_back.py removes the `>` itself.
4. **Someone who's moved to Bcc still shows in a quotation.** After `m: ann sends "x" to bob cc cat`, bob on `outlook` does `replies all to m bcc cat`. Ann's copy quotes `Cc: Cat <cat@example.com>`. It doesn't show that cat got the reply, and NOTES.md allows it, but SPEC.md says that blind-copy recipients "never show".
5. **Python adds a space to a long name that isn't ASCII.** With `email.policy.default`, "Александр Сергеевич Пушкин" comes back with two spaces before the last word, as NOTES.md says.
6. **Two lists can have one List-Id.** `<dev.eu@acme.example>` and `<dev@eu.acme.example>` both get `<dev.eu.acme.example>`, with no warning, so webmail that files by List-Id would merge them.

## 2027-01-09, a second look at the same code (d67b17a)

One new bug, which needs a name far longer than a real one. The indented comment above is still refused. I found no lost mail, leaked blind copy, wrong verdict or panic.

### What I tried
- A second mail library. Go's read back 6,000 messages with odd names, subjects, mailers, signatures, text and zones, both directly and as attachments, and Python's read the direct copies. Subjects and text all agreed, and so did Go's dates. Names differed in the bug below, and where Python tidies white space.
- 12,000 scripts with words swapped, lines moved or the end cut off, through this build and the one from before fixed ids (573482b). The 1,064 valid ones gave the same bytes. The others gave exit code 1 and a line number, and wrote nothing.
- People called `con`, `cur`, `to`, `all` or `via`, every punctuation mark in an address, waits that add up past 9999, a leap second, and custom prefixes with `count`, `replace` and a subject limit.
- Options before the operands, a script from a pipe or a link, paths with `..` through a link, and a run after `kill -9`. Someone else's folder or link named `.partial-tree-of-NAME` was left unharmed.
- Size: 10 messages with 20,000 blind copies each, 600,000 deletions, 100,000 joins and leaves, a Maildir of 100,000 files, 200,000 stacked prefixes, and 300 people who all reply to all. Each took under 5 s.

### Bug: a name of over 900 bytes can lose a space (very minor)

    python3 -c 'print("person ann \"é " + "y" * 901 + "\"\nperson bob\nann sends \"x\" to bob")' | tmp/main - out

- **Right answer:** From reads back as `é yyy…`, by rule 6 in NOTES.md. Its exception for long names covers only Python's `email.policy.default`, and says that `decode_header` reads them rightly.
- **What it did:** it exited with 0, and both `decode_header` and Go's `net/mail` read `éyyy…`, with no space. With 900 `y`s the space is there. `Jörg`, followed by `Sales,` 130 times and `End`, loses the space after `Jörg` too.

### For the owner to decide
I saw each of these. They look deliberate, but could hurt a user.

1. **Commenting out a statement gives its indented lines to the one above, with no warning.** Here bob's message gets both lines of text. Likewise, `message-id fixed` below `# program scanner` becomes a habit of the program above it.

       ann sends "Lunch" to bob
         Friday?
       # ann sends "Pay" to cat
         Your raise is approved.

2. **Two backslashes in quotes become one.** `sends "\\server\share"` has the subject `\server\share`. Neither README.md nor NOTES.md says that `\\` and `\"` are escapes.
3. **The current folder is refused as `.`, but replaced as `"$PWD"`.** In an empty folder, `mailplay SCRIPT "$PWD"` exits with 0, and `ls` there shows nothing, since the shell is still in the old folder. The files are at that path. Replacing also changed a shared folder's mode from 2775 to 755.
4. **An address with `%` or `!` is refused,** as "isn't a plain ASCII mail address". RFC 5322 allows both, and NOTES.md says only that addresses are ASCII.
5. **An odd list address gives an invalid List-Id.** `<a..b@[1.2.3.4]>` is accepted, and gets `<a..b.[1.2.3.4]>`, though RFC 2919 allows neither the doubled dot nor the brackets.

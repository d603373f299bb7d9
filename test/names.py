#!/usr/bin/env python3
# Draws names of many shapes, and checks that Python's mail library reads each back as it was written.
import email
import email.policy
import mailbox
import os
import random
import subprocess

# Each of these fits in one encoded word. Python adds a space to a longer one, as NOTES.md says.
ENCODED = ["María José Fernández", "Müller,", "山田 太郎", "Лев Толстой", "=?UTF-8?B?eA==?=", "é" * 19]
PLAIN = ["de la Cruz", "y", "Dr.", "(Sales)", '"D"', "O'Neil", "a\\b", "Ann  Lee", "Ann\tLee"]


def draw_name(rng):
    kinds = rng.choice([[PLAIN], [PLAIN, ENCODED], [ENCODED, PLAIN], [ENCODED, PLAIN, PLAIN]])
    return " ".join(rng.choice(kinds[at % len(kinds)]) for at in range(rng.randint(1, 8)))


rng = random.Random(1)
names = [draw_name(rng) for _ in range(300)]
script = "person reader\n"
for n, name in enumerate(names):
    escaped = name.replace("\\", "\\\\").replace('"', '\\"')
    script += f'person p{n} "{escaped}"\np{n} sends "Hi" to reader\n'
subprocess.run([os.environ["PROGRAM"], "-", "out"], input=script.encode(), check=True)

inbox = mailbox.mbox("out/mailboxes/reader/Inbox.mbox", create=False)
for key, name in zip(inbox.keys(), names, strict=True):
    sender = email.message_from_bytes(inbox.get_bytes(key), policy=email.policy.default)["From"]
    assert [one.display_name for one in sender.addresses] == [name], (name, sender)
    assert not sender.defects, (name, sender.defects)

#!/usr/bin/env python3
# Plays a long random script, and reads the output with Python's mail library, which shares no code
# with $PROGRAM. Checks every copy and every answer, in both formats.
import email
import email.policy
import json
import mailbox
import os
import random
import re
import subprocess
from dataclasses import dataclass, field
from datetime import datetime

PROGRAMS = """standard thunderbird gmail apple-mail iphone outlook outlook-german mutt the-bat
    eudora old-phone helpdesk""".split()
NAMES = ["Ann Lee", "Okafor, Bob", "Jörg Müller", "山田 太郎", 'Dee "D" O\'Neil', "Dr. Eve"]
NAMES += ["María José Fernández de la Cruz y Rodríguez", "Ann  Lee", "Ann\tLee"]
SUBJECTS = ["Lunch", "Café 🥪 " * 12 + "?", "=?UTF-8?B?eA==?=", "a  b", "long " * 40 + "one", ""]
TEXTS = ["Yes.", "From me\n>From you\n\n.\n--", "Schön = gut", "x" * 1500]
PEOPLE = {f"p{n}": NAMES[n % len(NAMES)] for n in range(len(PROGRAMS))}


@dataclass
class Mail:
    label: str
    sender: str
    shown: set
    bcc: set
    parent: str | None
    subject: str | None
    text: str
    deleted_by: set = field(default_factory=set)

    def holders(self, folder):
        return ({self.sender} if folder == "sent" else self.shown | self.bcc) - self.deleted_by


def program_of(mail):
    return PROGRAMS[int(mail.sender[1:])]


def quoted(text):
    return '"' + text.replace('"', '\\"') + '"'


def make_script(rng, steps):
    lines = ["start 2024-01-01T00:00:00.5Z"] + [
        f"person {who} {quoted(name)} uses {PROGRAMS[n]} zone {'+-'[n % 2]}{n:02}:30"
        for n, (who, name) in enumerate(PEOPLE.items())
    ]
    mails = []
    for step in range(steps):
        verb = rng.choice(["sends", "replies to", "replies all to", "forwards", "deletes"])
        parent = rng.choice(mails[-8:]) if mails and verb != "sends" else None
        holders = sorted(parent.holders("inbox") if parent else PEOPLE)
        if not holders:
            continue
        who = rng.choice(holders)
        if parent and verb == "deletes":
            parent.deleted_by.add(who)
            lines.append(f"{who} deletes {parent.label}")
            continue

        to, blind = rng.sample(sorted(PEOPLE), 2)
        shown = {to}
        if parent and verb != "forwards":
            shown |= {parent.sender} | (parent.shown - {who} if "all" in verb else set())
        subject = None if parent else rng.choice(SUBJECTS)
        text = rng.choice(TEXTS)
        action = f"{verb} {parent.label}" if parent else f"sends {quoted(subject)}"
        lines.append(f"m{step}: {who} {action} to {to} bcc {blind}")
        lines += ["  " + line for line in text.split("\n")]
        mails.append(
            Mail(f"m{step}", who, shown - {blind}, {blind}, parent and parent.label, subject, text)
        )
    return "\n".join(lines), mails


def read_folder(out, form, who, folder):
    home = f"{out}/mailboxes/{who}"
    if form == "mbox":
        box = mailbox.mbox(f"{home}/{folder.title()}.mbox", create=False)
        # Python leaves mboxrd's quoting in place.
        copies = [re.sub(rb"(?m)^>(>*From )", rb"\1", box.get_bytes(key)) for key in box.keys()]
    else:
        box = mailbox.Maildir(home, create=False)
        box = box.get_folder("Sent") if folder == "sent" else box
        copies = [box.get_bytes(key) for key in sorted(box.keys())]
    assert all(len(line) <= 998 and line.isascii() for raw in copies for line in raw.split(b"\n"))
    return [email.message_from_bytes(raw, policy=email.policy.default) for raw in copies]


def people_in(message, *names):
    found = [one for name in names if message[name] for one in message[name].addresses]
    assert all(one.display_name == PEOPLE[one.username] for one in found), found
    return {one.username for one in found}


def check_copy(message, mail, entry, folder):
    assert message["Message-ID"] == entry["message_id"]
    assert message["Date"].datetime == datetime.fromisoformat(entry["date"])
    assert (message["Subject"] or "") == entry["subject"]
    assert people_in(message, "From") == {mail.sender}
    assert people_in(message, "To", "Cc") == mail.shown
    assert people_in(message, "Bcc") == (mail.bcc if folder == "sent" else set())
    assert mail.text + "\n" in message.get_body().get_content()
    parts = list(message.walk())
    assert not any(part.defects for part in parts)
    assert not any(header.defects for part in parts for header in part.values())
    assert not any(part["Bcc"] for part in parts[1:])


def check_attachment(message, mail, by_label, entries):
    # Only mutt attaches. Any other program's forward passes on what the original had attached.
    while entries[mail.label]["relation"] == "forward" and program_of(mail) != "mutt":
        mail = by_label[mail.parent]
    is_forward = entries[mail.label]["relation"] == "forward"
    attached = [part.get_content() for part in message.iter_attachments()]
    assert len(attached) == is_forward
    for inner in attached:
        check_copy(inner, by_label[mail.parent], entries[mail.parent], "inbox")
        check_attachment(inner, by_label[mail.parent], by_label, entries)


def rows_from(top, mails, depth=0):
    yield depth, top.label
    for child in (mail for mail in mails if mail.parent == top.label):
        yield from rows_from(child, mails, depth + 1)


def check_trees(out, truth, mails):
    expected = [list(rows_from(root, mails)) for root in mails if root.parent is None]
    assert [[one["label"] for one in tree["messages"]] for tree in truth["conversations"]] == [
        [label for _, label in rows] for rows in expected
    ]
    with open(f"{out}/conversations.txt", encoding="utf-8") as file:
        outlines = file.read().split("\n\n")
    assert [[row.split(":")[0] for row in tree.splitlines()] for tree in outlines] == [
        ["  " * depth + label for depth, label in rows] for rows in expected
    ]


def named_ids(message):
    return f"{message['References'] or ''} {message['In-Reply-To'] or ''}".split()


def check_links(answers, held, mails, entries):
    label_of = {entry["message_id"]: label for label, entry in entries.items()}
    links, groups = [], []
    for mail in (mail for mail in mails if mail.label in held):
        named = [label_of[one] for one in named_ids(held[mail.label])]
        group = {mail.label, *named}
        touching = [other for other in groups if other & group]
        groups = [other for other in groups if not other & group] + [group.union(*touching)]
        if mail.parent is None:
            assert not named
            continue
        verdict, nearest = "recoverable", None
        if mail.parent not in named:
            verdict = "headers_dropped"
        elif mail.parent not in held:
            verdict = "parent_missing"
            nearest = next((label for label in reversed(named) if label in held), None)
        links.append(
            dict(message=mail.label, parent=mail.parent, verdict=verdict, nearest_ancestor=nearest)
        )
    assert answers["links"] == links
    assert sorted(map(sorted, answers["header_threads"])) == sorted(
        sorted(group & held.keys()) for group in groups
    )


def check(script, mails, form):
    subprocess.run(
        [os.environ["PROGRAM"], "-", form, "--format", form], input=script.encode(), check=True
    )
    with open(f"{form}/truth.json", encoding="utf-8") as file:
        truth = json.load(file)
    entries = {one["label"]: one for tree in truth["conversations"] for one in tree["messages"]}
    assert {label: one["parent"] for label, one in entries.items()} == {
        mail.label: mail.parent for mail in mails
    }
    assert len({one["message_id"] for one in entries.values()}) == len(mails)
    check_trees(form, truth, mails)
    for mail in (mail for mail in mails if mail.subject is not None):
        is_cut = program_of(mail) == "old-phone"
        expected = mail.subject[:30].rstrip() if is_cut else mail.subject
        assert entries[mail.label]["subject"] == expected
    assert [answers["person"] for answers in truth["mailboxes"]] == list(PEOPLE)

    by_label, attachments = {mail.label: mail for mail in mails}, 0
    for answers in truth["mailboxes"]:
        held = {}
        for folder in ["inbox", "sent"]:
            expected = [mail for mail in mails if answers["person"] in mail.holders(folder)]
            assert answers[folder] == [mail.label for mail in expected]
            copies = read_folder(form, form, answers["person"], folder)
            for message, mail in zip(copies, expected, strict=True):
                check_copy(message, mail, entries[mail.label], folder)
                check_attachment(message, mail, by_label, entries)
                attachments += message.is_multipart()
                held[mail.label] = message
        check_links(answers, held, mails, entries)

    verdicts = {link["verdict"] for answers in truth["mailboxes"] for link in answers["links"]}
    assert verdicts == {"recoverable", "parent_missing", "headers_dropped"}
    assert attachments > 0


script, mails = make_script(random.Random(1), 400)
for form in ["mbox", "maildir"]:
    check(script, mails, form)

#!/usr/bin/env python3
# Plays long random scripts, with and without mailing lists and fixed ids, and reads the output with
# Python's mail library, which shares no code with $PROGRAM.
# Checks every copy and every answer, in both formats.
import email
import email.policy
import json
import mailbox
import os
import random
import re
import subprocess
from dataclasses import dataclass, field
from datetime import datetime

PROGRAMS = """standard thunderbird gmail apple-mail iphone outlook outlook-german mutt the-bat
    eudora old-phone helpdesk""".split()
LINK_FORWARDS = "thunderbird gmail apple-mail iphone outlook outlook-german".split()
NAMES = ["Ann Lee", "Okafor, Bob", "Jörg Müller", "山田 太郎", 'Dee "D" O\'Neil', "Dr. Eve"]
NAMES += ["María José Fernández de la Cruz y Rodríguez", "Ann  Lee", "Ann\tLee"]
SUBJECTS = ["Lunch", "Café 🥪 " * 12 + "?", "=?UTF-8?B?eA==?=", "a  b", "long " * 40 + "one", ""]
TEXTS = ["Yes.", "From me\n>From you\n\n.\n--", "Schön = gut", "x" * 1500]
PEOPLE = {f"p{n}": NAMES[n % len(NAMES)] for n in range(len(PROGRAMS))}


@dataclass
class MailingList:
    name: str
    tag: str = ""
    footer: str = ""
    reply_to: str = "sender"
    message_id: str = "keep"


LISTS = {
    "dev": MailingList("Developers", "[dev]", "Sent through dev", reply_to="list"),
    "ops": MailingList("Betrieb Köln", "[öps]", "From Köln = Grüße", message_id="replace"),
    "all": MailingList("Everyone", "[all]", reply_to="list", message_id="replace"),
    "bare": MailingList("Bare"),
}


# A copy is known by the list that it came from, which is None for a direct one.
@dataclass
class Mail:
    label: str
    sender: str
    shown: set
    bcc: set
    parent: str | None
    subject: str | None
    text: str
    members: dict  # The members of each list that it went to, in the order of To and Cc.
    source: str | None  # The copy of the parent that it was made from.
    deleted_by: set = field(default_factory=set)

    def copies(self, who, folder):
        if who in self.deleted_by:
            return []
        if folder == "sent":
            return [None] * (who == self.sender)
        direct = [None] * (who in self.shown | self.bcc)
        return direct + [via for via, members in self.members.items() if who in members]

    def holders(self, folder):
        return {who for who in PEOPLE if self.copies(who, folder)}


def program_of(mail):
    return PROGRAMS[int(mail.sender[1:])]


def quoted(text):
    return '"' + text.replace('"', '\\"') + '"'


def declare_people(fixed):
    for n, (who, name) in enumerate(PEOPLE.items()):
        program = PROGRAMS[n]
        if who in fixed:
            yield f"program fixed-{program} like {program}\n  message-id fixed"
            program = f"fixed-{program}"
        yield f"person {who} {quoted(name)} uses {program} zone {'+-'[n % 2]}{n:02}:30"


def declare_lists(lists, members):
    for via, settings in lists.items():
        yield f"mailing-list {via} {quoted(settings.name)}"
        yield f"  members {', '.join(sorted(members[via]))}"
        yield f"  tag {quoted(settings.tag)}\n  footer {quoted(settings.footer)}"
        yield f"  reply-to {settings.reply_to}\n  message-id {settings.message_id}"


# The people that a program fills in for a message, and the lists, in the order of To and Cc.
def filled_in(who, verb, parent, source):
    people, to_lists, cc_lists = set(), [], []
    if parent and verb != "forwards":
        if source and LISTS[source].reply_to == "list":
            to_lists = [source]
        else:
            people.add(parent.sender)
        if "all" in verb:
            people |= parent.shown - {who}
            cc_lists = [via for via in parent.members if via not in to_lists]
    return people, to_lists + cc_lists


# Draws a script's lines, and keeps in `mails` what each of its messages should come out as.
class ScriptWriter:
    def __init__(self, rng, lists, fixed):
        self.rng, self.lists, self.mails = rng, sorted(lists), []
        self.members = {via: set(rng.sample(sorted(PEOPLE), 5)) for via in lists}
        self.lines = ["start 2024-01-01T00:00:00.5Z"]
        self.lines += [*declare_people(fixed), *declare_lists(lists, self.members)]

    def join_or_leave(self):
        who, via = self.rng.choice(sorted(PEOPLE)), self.rng.choice(self.lists)
        self.lines.append(f"{who} {'leaves' if who in self.members[via] else 'joins'} {via}")
        self.members[via] ^= {who}

    def send_or_delete(self, label):
        verb = self.rng.choice(["sends", "replies to", "replies all to", "forwards", "deletes"])
        parent = self.rng.choice(self.mails[-8:]) if self.mails and verb != "sends" else None
        holders = sorted(parent.holders("inbox") if parent else PEOPLE)
        if not holders:
            return
        who = self.rng.choice(holders)
        if parent and verb == "deletes":
            parent.deleted_by.add(who)
            self.lines.append(f"{who} deletes {parent.label}")
        else:
            self.send(label, who, verb, parent)

    # One of a person's copies of the parent, and the clause that picks it if it isn't the first.
    def draw_source(self, who, parent):
        if not parent:
            return None, ""
        copies = parent.copies(who, "inbox")
        source = self.rng.choice(copies) if self.lists else copies[0]
        return source, "" if source == copies[0] else f" via {source}"

    def send(self, label, who, verb, parent):
        to, blind = self.rng.sample(sorted(PEOPLE), 2)
        source, via_clause = self.draw_source(who, parent)
        named_lists = self.rng.sample(self.lists, self.rng.randint(0, 2)) if self.lists else []
        subject = None if parent else self.rng.choice(SUBJECTS)
        text = self.rng.choice(TEXTS)

        action = f"{verb} {parent.label}" if parent else f"sends {quoted(subject)}"
        cc_clauses = "".join(f" cc {via}" for via in named_lists)
        self.lines.append(f"{label}: {who} {action} to {to} bcc {blind}{via_clause}{cc_clauses}")
        self.lines += ["  " + line for line in text.split("\n")]

        # Whoever the line names moves to where it puts them.
        people, filled_lists = filled_in(who, verb, parent, source)
        shown = (people | {to}) - {blind}
        lists = [via for via in filled_lists if via not in named_lists] + named_lists
        members = {via: set(self.members[via]) for via in lists}
        heading = (label, who, shown, {blind})
        self.mails.append(Mail(*heading, parent and parent.label, subject, text, members, source))


def make_script(rng, steps, lists, fixed):
    writer = ScriptWriter(rng, lists, fixed)
    for step in range(steps):
        if lists and rng.random() < 0.3:
            writer.join_or_leave()
        writer.send_or_delete(f"m{step}")
    return "\n".join(writer.lines), writer.mails


def read_folder(out, form, who, folder):
    home = f"{out}/mailboxes/{who}"
    if form == "mbox":
        box = mailbox.mbox(f"{home}/{folder.title()}.mbox", create=False)
        copies = [box.get_bytes(key) for key in box.keys()]
        # Python removes no ">", and a reader that does must find none to remove.
        assert not any(re.search(rb"(?m)^>+From ", raw) for raw in copies)
    else:
        box = mailbox.Maildir(home, create=False)
        box = box.get_folder("Sent") if folder == "sent" else box
        copies = [box.get_bytes(key) for key in sorted(box.keys())]
    assert all(len(line) <= 998 and line.isascii() for raw in copies for line in raw.split(b"\n"))
    return [email.message_from_bytes(raw, policy=email.policy.default) for raw in copies]


def people_in(message, *names):
    found = [one for name in names if message[name] for one in message[name].addresses]
    known = PEOPLE | {via: settings.name for via, settings in LISTS.items()}
    assert all(one.display_name == known[one.username] for one in found), found
    return {one.username for one in found}


def check_copy(message, mail, entry, folder, via):
    settings = LISTS[via] if via else MailingList("")
    assert (message["Message-ID"] == entry["message_id"]) == (settings.message_id == "keep")
    assert message["List-Id"] == (via and f"{settings.name} <{via}.example.com>")
    assert message["List-Post"] == (via and f"<mailto:{via}@example.com>")
    assert people_in(message, "Reply-To") == ({via} if settings.reply_to == "list" else set())
    assert message["Date"].datetime == datetime.fromisoformat(entry["date"])
    subject = entry["subject"]
    if settings.tag not in subject:
        subject = f"{settings.tag} {subject}" if subject else settings.tag
    assert (message["Subject"] or "") == subject
    assert people_in(message, "From") == {mail.sender}
    assert people_in(message, "To", "Cc") == mail.shown | mail.members.keys()
    assert people_in(message, "Bcc") == (mail.bcc if folder == "sent" else set())
    assert mail.text + "\n" in message.get_body().get_content()
    assert not settings.footer or message.get_body().get_content().endswith(
        f"\n\n{settings.footer}\n"
    )
    parts = list(message.walk())
    assert not any(part.defects for part in parts)
    assert not any(header.defects for part in parts for header in part.values())
    assert not any(part["Bcc"] for part in parts[1:])


def check_attachment(message, mail, by_label, entries):
    # Only mutt attaches. Any other program's forward passes on what the original had attached.
    while entries[mail.label]["relation"] == "forward" and program_of(mail) != "mutt":
        mail = by_label[mail.parent]
    is_forward = entries[mail.label]["relation"] == "forward"
    attached = [part.get_content() for part in message.iter_attachments()]
    assert len(attached) == is_forward
    for inner in attached:
        check_copy(inner, by_label[mail.parent], entries[mail.parent], "inbox", mail.source)
        check_attachment(inner, by_label[mail.parent], by_label, entries)


def rows_from(top, mails, depth=0):
    yield depth, top.label
    for child in (mail for mail in mails if mail.parent == top.label):
        yield from rows_from(child, mails, depth + 1)


def check_trees(out, truth, mails):
    expected = [list(rows_from(root, mails)) for root in mails if root.parent is None]
    assert [[one["label"] for one in tree["messages"]] for tree in truth["conversations"]] == [
        [label for _, label in rows] for rows in expected
    ]
    with open(f"{out}/conversations.txt", encoding="utf-8") as file:
        outlines = file.read().split("\n\n")
    assert [[row.split(":")[0] for row in tree.splitlines()] for tree in outlines] == [
        ["  " * depth + label for depth, label in rows] for rows in expected
    ]


def named_ids(message):
    return f"{message['References'] or ''} {message['In-Reply-To'] or ''}".split()


# The copies that each message's headers were written to name, oldest first. The ids alone can't say
# which they are, since several messages may have a fixed one.
def named_copies(mails, entries):
    named = {}
    for mail in mails:
        program, relation = program_of(mail), entries[mail.label]["relation"]
        is_linked = relation == "reply" or (relation == "forward" and program in LINK_FORWARDS)
        if not is_linked or program == "old-phone":
            named[mail.label] = []
            continue
        kept = {"eudora": 0, "helpdesk": 1}.get(program)
        named[mail.label] = named[mail.parent][:kept] + [(mail.parent, mail.source)]
    return named


# `ids` has the Message-ID of every copy that anyone holds, by its label and its list.
def check_links(answers, held, mails, ids, ancestors):
    stored = [(mail.label, one["Message-ID"]) for mail in mails for one in held.get(mail.label, [])]
    links, groups = [], []
    for mail in (mail for mail in mails if mail.label in held):
        named = named_ids(held[mail.label][0])
        for message in held[mail.label]:
            assert named_ids(message) == named
            group = {message["Message-ID"], *named}
            touching = [other for other in groups if other & group]
            groups = [other for other in groups if not other & group] + [group.union(*touching)]
        if mail.parent is None:
            assert not named
            continue
        chain = (held[mail.label][0]["References"] or "").split() or named
        assert named[-1:] == chain[-1:]
        found, picked_out = [], []
        for copy, message_id in zip(ancestors[mail.label], chain, strict=True):
            assert ids.get(copy, message_id) == message_id
            if (copy[0], message_id) in stored:
                found.append(copy[0])
            if {label for label, other in stored if other == message_id} == {copy[0]}:
                picked_out.append(copy[0])
        verdict, nearest = "recoverable", None
        if not named:
            verdict = "headers_dropped"
        elif mail.parent not in picked_out:
            if mail.parent in found:
                verdict = "ambiguous"
            else:
                verdict = "id_changed" if mail.parent in held else "parent_missing"
            nearest = picked_out[-1] if picked_out else None
        links.append(
            dict(message=mail.label, parent=mail.parent, verdict=verdict, nearest_ancestor=nearest)
        )
    assert answers["links"] == links
    threads = [[one for one in stored if one[1] in group] for group in groups]
    threads.sort(key=lambda thread: stored.index(thread[0]))
    assert answers["header_threads"] == [
        list(dict.fromkeys(label for label, _ in thread)) for thread in threads
    ]


def check_entries(entries, mails):
    assert {label: one["parent"] for label, one in entries.items()} == {
        mail.label: mail.parent for mail in mails
    }
    for mail in (mail for mail in mails if mail.subject is not None):
        is_cut = program_of(mail) == "old-phone"
        expected = mail.subject[:30].rstrip() if is_cut else mail.subject
        assert entries[mail.label]["subject"] == expected


def check_sent_ids(entries, mails, fixed):
    sent_ids = [entries[mail.label]["message_id"] for mail in mails]
    for mail, message_id in zip(mails, sent_ids):
        if mail.sender in fixed:
            assert message_id == f"<{mail.sender}.fixed@example.com>"
        else:
            assert sent_ids.count(message_id) == 1


# The Message-ID of every copy that anyone holds, by its label and its list. All its holders must
# have the same one, and an id that a list gave must be on no other copy.
def checked_copy_ids(truth, entries):
    ids = {(label, None): entry["message_id"] for label, entry in entries.items()}
    for answers in truth["mailboxes"]:
        for one in answers["inbox_copies"]:
            first_seen = ids.setdefault((one["label"], one["list"]), one["message_id"])
            assert first_seen == one["message_id"]
    for (_, via), message_id in ids.items():
        if via and LISTS[via].message_id == "replace":
            assert list(ids.values()).count(message_id) == 1
    return ids


# Checks a folder's copies against the script and the answers. Returns each as (label, message).
def checked_folder(out, form, answers, folder, mails, entries):
    who, by_label = answers["person"], {mail.label: mail for mail in mails}
    assert answers[folder] == [mail.label for mail in mails if mail.copies(who, folder)]
    expected = [(mail, via) for mail in mails for via in mail.copies(who, folder)]
    found, stored = [], []
    for message, (mail, via) in zip(read_folder(out, form, who, folder), expected, strict=True):
        check_copy(message, mail, entries[mail.label], folder, via)
        check_attachment(message, mail, by_label, entries)
        found.append((mail.label, message))
        shown = dict(message_id=message["Message-ID"], subject=message["Subject"] or "")
        stored.append(dict(label=mail.label, list=via, **shown))
    if folder == "inbox":
        assert answers["inbox_copies"] == stored
    return found


# Checks every folder, link and thread. Returns every copy that it read.
def checked_mailboxes(out, form, truth, mails, entries):
    assert [answers["person"] for answers in truth["mailboxes"]] == list(PEOPLE)
    ids, ancestors = checked_copy_ids(truth, entries), named_copies(mails, entries)
    copies = []
    for answers in truth["mailboxes"]:
        held = {}
        for folder in ["sent", "inbox"]:
            for label, message in checked_folder(out, form, answers, folder, mails, entries):
                held.setdefault(label, []).append(message)
                copies.append(message)
        check_links(answers, held, mails, ids, ancestors)
    return copies


# A script that led to no attachment, or missed a verdict that it allows, would check too little.
def check_variety(truth, copies, mails, fixed):
    verdicts = {link["verdict"] for answers in truth["mailboxes"] for link in answers["links"]}
    usual = {"recoverable", "parent_missing", "headers_dropped"}
    assert verdicts - {"id_changed", "ambiguous"} == usual
    assert ("ambiguous" in verdicts) == bool(fixed)
    assert ("id_changed" in verdicts) == any(mail.members for mail in mails)
    assert any(message.is_multipart() for message in copies)


def play(script, form, out):
    subprocess.run(
        [os.environ["PROGRAM"], "-", out, "--format", form], input=script.encode(), check=True
    )
    with open(f"{out}/truth.json", encoding="utf-8") as file:
        return json.load(file)


def check(script, mails, fixed, form, out):
    truth = play(script, form, out)
    entries = {one["label"]: one for tree in truth["conversations"] for one in tree["messages"]}
    check_entries(entries, mails)
    check_sent_ids(entries, mails, fixed)
    check_trees(out, truth, mails)
    copies = checked_mailboxes(out, form, truth, mails, entries)
    check_variety(truth, copies, mails, fixed)


# p7's program attaches what it forwards.
FIXED = {"p0", "p2", "p5", "p7", "p9", "p10", "p11"}

for run, (steps, lists, fixed) in enumerate([(400, {}, ()), (150, LISTS, ()), (120, LISTS, FIXED)]):
    script, mails = make_script(random.Random(1), steps, lists, fixed)
    for form in ["mbox", "maildir"]:
        check(script, mails, fixed, form, f"{form}-{run}")

#!/usr/bin/env python3
"""Runs the built program on the ways that mail can be laid out on a disk."""
import itertools
import os
import random

from letters import HELP, MONA, letter, maildir, mbox, owed, reply, request, run, write

MARK = b"\xef\xbb\xbf"  # a byte-order mark
INBOX = write("inbox.mbox", mbox([request(MONA)]))


def asks(name, time, order):
    rest = f"Message-ID: <{order}>\n\nHello.\n".encode()
    return letter(f"{name}@mail.example", HELP, time, f"Order {order}", rest)


def replies(name, time, order, mark=""):
    rest = f"In-Reply-To: <{order}>\n{mark}\nNoted.\n".encode()
    return letter(HELP, f"{name}@mail.example", time, f"Re: Order {order}", rest)


def drafts_answer_nobody():
    for export in [
        maildir("All Mail", {"cur/1:2,DS": reply(MONA)}),
        maildir("Drafts", {"cur/1:2,S": reply(MONA)}) + "/",
        write("Drafts.mbox", mbox([reply(MONA)])),
    ]:
        assert owed(INBOX, export) == {MONA: "48211"}, export


def stored(top, name, mail):
    """Returns each way to export a mailbox of that name, which holds the one mail."""
    maildir(f"{top}/nested/.{name}", {"new/1": mail})
    os.symlink(f".{name}", f"{top}/nested/.Alias")
    return [
        maildir(f"{top}/nested", {}),
        *[maildir(f"{top}/{name}", {"cur/1:2,S": mail}) + end for end in ["", "/", "/."]],
        *[write(f"{top}/files/{name}{end}", mbox([mail])) for end in ["", ".mbox", ".MBOX"]],
        write(f"{top}/apple/{name}.mbox/mbox", mbox([mail])),
        write(f"{top}/saved/{name}/1.eml", mail),
    ]


def a_reply_counts_exactly_if_it_was_sent():
    drafts = ["Drafts", "drafts", "INBOX.Drafts", "[Gmail].Drafts", "Old Drafts", "المسودات"]
    drafts += ["المسودّات", "المُسـودات"]
    for number, name in enumerate(drafts + ["Sent", "Overdrafts", "Drafts done", "المرسلة"]):
        # What the export as a whole is kept in says nothing about its mail.
        for export in stored(f"kept/Drafts/{number}", name, reply(MONA)):
            assert (MONA in owed(INBOX, export)) == (name in drafts), export

    flag_sets = ["", "S", "RS", "Sd", "D", "DS", "DFSa"]
    for number, (mark, flags) in enumerate(itertools.product(":;!", flag_sets)):
        export = maildir(f"flags/{number}", {f"cur/1.D2.host,S=90{mark}2,{flags}": reply(MONA)})
        assert (MONA in owed(INBOX, export)) == ("D" in flags), (mark, flags)

    drafts = ["X-Status: T", "X-Status: FT", "X-Gmail-Labels: تم فتحها,المسودات"]
    for header in drafts + ["X-Status: AF", "X-Status: D", "X-Gmail-Labels: Sent,Overdrafts"]:
        export = write("marked.mbox", mbox([reply(MONA, f"{header}\n\nHello\n".encode())]))
        assert (MONA in owed(INBOX, export)) == (header in drafts), header


def a_linked_folder_is_read_or_refused():
    maildir("linked", {})
    os.symlink(os.path.abspath(maildir("elsewhere", {"cur/1": request(MONA)})), "linked/.Support")
    done = run("linked")  # The program may only read what its command line names.
    assert done.returncode == 2 and ".Support" in done.stderr, done
    assert owed("linked", "elsewhere") == {MONA: "48211"}


def mail_beside_a_maildir_is_read():
    maildir("beside/Sent", {})
    write("beside/inbox.mbox", mbox([request(MONA)]))
    assert owed("beside") == {MONA: "48211"}


def an_mbox_may_begin_with_a_blank_line_or_a_mark():
    automatic = "Auto-Submitted: auto-replied\n"
    maildir("export", {
        "cur/1": replies("mona", "09:00:02", 1111, automatic),
        "new/2": replies("ali", "10:00:02", 2222, automatic),
        "inbox.mbox": b"\n" + mbox([asks("mona", "09:00", 1111), asks("ali", "10:00", 2222)]),
        "more.mbox": MARK + mbox([asks("salma", "11:00", 3333)])
        + MARK + mbox([asks("hany", "12:00", 4444)]),
        "notes.txt": b"\nExported on Monday.\n",
    })
    sent = mbox([replies("ali", "10:45", 2222), replies("salma", "11:20", 3333)])
    done = run("--as-of", "2026-01-05T17:00:00+02:00", "export", write("sent", MARK + b"\n" + sent))
    assert done.returncode == 0 and done.stdout == """\
Waits in open hours, as of Mon 2026-01-05 17:00 +0200
Read 4 requests, 2 human answers, 2 automatic notices, 0 internal forwards.

                              Typical  Average  Longest  Answered  Unanswered
Wait for a human answer           32m      32m      45m         2           2
If automatic notices counted       0m       6m      20m         3           1

Longest waits
Waited  Asked                 Answered              Order  Customer
8h 00m  Mon 2026-01-05 09:00  not yet               1111   mona@mail.example
5h 00m  Mon 2026-01-05 12:00  not yet               4444   hany@mail.example
   45m  Mon 2026-01-05 10:00  Mon 2026-01-05 10:45  2222   ali@mail.example
   20m  Mon 2026-01-05 11:00  Mon 2026-01-05 11:20  3333   salma@mail.example

Still owed an answer: 2
So far  Asked                 Follow-ups  Order  Customer           Subject
8h 00m  Mon 2026-01-05 09:00           0  1111   mona@mail.example  Order 1111
5h 00m  Mon 2026-01-05 12:00           0  4444   hany@mail.example  Order 4444
""", done


def one_export_may_mix_every_layout():
    undated = f"From: hany@mail.example\nTo: {HELP}\nSubject: Order 4444\n\nHello.\n".encode()
    maildir("mixed", {
        "cur/1": asks("mona", "09:00", 1111),
        "new/2": replies("salma", "11:45", 3333),
        "cur/3:2,DS": replies("mona", "09:30", 1111),
        "inbox.mbox": b"\n" + mbox([asks("mona", "09:00", 1111)])
        + MARK + mbox([undated, asks("ali", "10:00", 2222)]),
        "saved/late.eml": MARK + asks("salma", "11:00", 3333),
        "Drafts.mbox": mbox([replies("ali", "10:30", 2222)]),
    })
    sent = write("sent.mbox", mbox([replies("salma", "11:10", 3333, "X-Unsent: 1\n")]))
    done = run("--as-of", "2026-01-05T17:00:00+02:00", "mixed", sent)
    assert done.returncode == 1 and done.stdout == """\
Waits in open hours, as of Mon 2026-01-05 17:00 +0200
Read 3 requests, 1 human answer, 0 automatic notices, 0 internal forwards.
Left out 1 duplicate, 3 drafts.

                              Typical  Average  Longest  Answered  Unanswered
Wait for a human answer           45m      45m      45m         1           2
If automatic notices counted      45m      45m      45m         1           2

Longest waits
Waited  Asked                 Answered              Order  Customer
8h 00m  Mon 2026-01-05 09:00  not yet               1111   mona@mail.example
7h 00m  Mon 2026-01-05 10:00  not yet               2222   ali@mail.example
   45m  Mon 2026-01-05 11:00  Mon 2026-01-05 11:45  3333   salma@mail.example

Still owed an answer: 2
So far  Asked                 Follow-ups  Order  Customer           Subject
8h 00m  Mon 2026-01-05 09:00           0  1111   mona@mail.example  Order 1111
7h 00m  Mon 2026-01-05 10:00           0  2222   ali@mail.example   Order 2222

Couldn't be counted, so check by hand: 1
Where                         Why                                From               Subject
mixed, inbox.mbox, message 2  no readable date with a time zone  hany@mail.example  Order 4444
""", done


def files_named_for_their_times_are_all_read():
    files = {f"cur/2026-01-05T10:0{n}": request(f"{n}{MONA}") for n in range(2)}
    assert len(owed(maildir("timed", files))) == 2


def every_mail_in_a_tree_is_read_once(top):
    """These mails have no id, so one that's read twice isn't dropped as a copy."""
    folders, customers = [maildir(top, {})], []
    for number in range(30):
        folder, customer = random.choice(folders), f"c{number}@mail.example"
        mail = request(customer)
        match random.choice(["folder", "link", "clutter", "mbox", "eml", "maildir"]):
            case "folder":
                folders.append(maildir(f"{folder}/{random.choice(['', '.', 'a/'])}{number}", {}))
            case "link":
                os.symlink(os.path.abspath(random.choice(folders)), f"{folder}/.Alias{number}")
            case "clutter":
                write(f"{folder}/dovecot.index", b"\0\1")
                write(f"{folder}/tmp/{number}.eml", mail)  # It hasn't been delivered yet.
            case "mbox":
                name = random.choice(["{}", "{}.mbox", "{}.mbox/mbox"]).format(number)
                write(f"{folder}/{name}", mbox([mail]))
                customers.append(customer)
            case "eml":
                write(f"{folder}/{random.choice(['', 'saved/'])}{number}.EML", mail)
                customers.append(customer)
            case "maildir":
                name = random.choice(["new/{}", "new/{}.eml", "cur/{}:2,S", "cur/10:{}:2,"])
                write(f"{folder}/{name.format(number)}", mail)
                customers.append(customer)

    assert set(owed(top)) == set(customers), top
    assert f"Read {len(customers)} requests," in run(top).stdout, top


def every_mail_in_joined_exports_is_counted_or_reported(top):
    def padding():
        return b"".join(random.choices([MARK, b"\n", b" \t\n"], k=random.randrange(4)))

    joined, customers, damaged = b"", [], 0
    for _ in range(random.randint(1, 4)):
        mails = []
        for _ in range(random.randint(1, 3)):
            if random.random() < 0.1:
                mails.append(b"No headers\n")
                damaged += 1
                continue
            # A body may begin with a mark too, and an mbox then leaves its "From " as it is.
            body = b"\n" + random.choice([b"", MARK, MARK + b"From "]) + b"order 48211\n"
            customers.append(f"c{len(customers)}@mail.example")
            mails.append(letter(customers[-1], HELP, "10:00", "Cold food", body))
        start = padding()
        if start.startswith(MARK) and random.random() < 0.5:
            joined = joined.rstrip()  # The last export didn't end its last line.
        joined += start + mbox(mails)

    joined = joined.replace(b"\n", random.choice([b"\n", b"\r\n"]))
    wide = random.choice([None, None, "utf-16-le", "utf-16-be"])
    if wide:
        joined = ("\ufeff" + joined.decode()).encode(wide)

    for export in [maildir(top, {"inbox.mbox": joined}), f"{top}/inbox.mbox"]:
        done = run(export)
        assert done.returncode == min(damaged, 1), (done, joined)
        assert f"Read {len(customers)} request" in done.stdout, (done, joined)
        assert all(f"48211  {each}" in done.stdout for each in customers), (done, joined)
        assert done.stdout.count("no readable sender") == damaged, (done, joined)


def other_files_are_passed_over_or_refused():
    texts = [b"", b"Exported on Monday.\n", b"From Monday on, we open at nine.\n", b"\0\1"]
    for number, (start, text) in enumerate(itertools.product([b"\n", MARK, b"\xff\xfe"], texts)):
        export = maildir(f"other/{number}", {"cur/1": request(MONA), "notes": start + text})
        assert owed(export) == {MONA: "48211"}, export
        done = run(f"{export}/notes")
        assert done.returncode == 2 and "isn't an mbox" in done.stderr, done


drafts_answer_nobody()
a_reply_counts_exactly_if_it_was_sent()
a_linked_folder_is_read_or_refused()
mail_beside_a_maildir_is_read()
an_mbox_may_begin_with_a_blank_line_or_a_mark()
one_export_may_mix_every_layout()
files_named_for_their_times_are_all_read()
other_files_are_passed_over_or_refused()
random.seed(1)
for tree in range(20):
    every_mail_in_a_tree_is_read_once(f"tree{tree}")
for tree in range(60):
    every_mail_in_joined_exports_is_counted_or_reported(f"joined{tree}")

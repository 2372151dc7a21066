#!/usr/bin/env python3
"""Runs the built program on the ways that mail can be laid out on a disk."""
from letters import maildir, mbox, owed, reply, request, write

MONA = "mona@mail.example"
INBOX = write("inbox.mbox", mbox([request(MONA)]))


def drafts_answer_nobody():
    for export in [
        maildir("All Mail", {"cur/1:2,DS": reply(MONA)}),
        maildir("Drafts", {"cur/1:2,S": reply(MONA)}) + "/",
        write("Drafts.mbox", mbox([reply(MONA)])),
    ]:
        assert owed(INBOX, export) == {MONA: "48211"}, export


drafts_answer_nobody()

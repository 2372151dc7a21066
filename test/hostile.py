#!/usr/bin/env python3
"""Runs the built program on mail that's made to stall it. Each case takes about a second, and would
take many minutes if the work grew with the square of its size."""
import os
import subprocess
import sys

from letters import HELP, MONA, letter, mbox, owed_rows, run, write

SIZE = 2_000_000
LIMIT_SECONDS = 30

# The program and its Python take turns at each mail, which on some machines is far quicker if they
# share a core.
if hasattr(os, "sched_setaffinity"):
    os.sched_setaffinity(0, {max(os.sched_getaffinity(0))})


def html_request(subject="Cold", html="<p>Order 48211</p>", extra="", time="10:00:00"):
    rest = f"Content-Type: text/html\n{extra}\n{html}\n"
    return letter(MONA, HELP, time, subject, rest.encode())


def many(piece):
    return piece * (SIZE // len(piece))


def run_in_time(name, *arguments):
    try:
        return run(*arguments, seconds=LIMIT_SECONDS)
    except subprocess.TimeoutExpired:
        sys.exit(f"{name} took over {LIMIT_SECONDS} seconds")


def check(name, *mails, padding="", follow_ups=0):
    """The mail has to be read too, since skipping it would be just as quick."""
    done = run_in_time(name, write("hostile.mbox", padding.encode() + mbox(mails)))
    assert done.returncode == 0, (name, done.stderr)
    [owed] = owed_rows(done.stdout)
    assert owed[4:7] == [str(follow_ups), "48211", MONA], (name, owed[:7])


for piece in ["<a ", "<a", "</", "<?", "<!", "<!--", "<![", "<a b='", '<a b="', "&#", "<blockquote>"]:
    check(f"HTML full of {piece!r}", html_request(html="Order 48211 " + many(piece)))

check("a script that never ends", html_request(html="Order 48211<script>" + many("</script ")))
check("a body full of order words", html_request(html=many("order no. ") + "48211"))
check("a body full of mobile numbers", html_request(html="order " + many("01001234567 ") + "48211"))
check("a subject full of prefixes", html_request(subject=many("Re: ") + "Cold"))
check("a subject full of tags", html_request(subject=many("[a]") + "Cold"))

for piece in ['"', '"\\', "<a", "(a)", "a@b.example, "]:
    check(f"a list of addresses full of {piece!r}", html_request(extra=f"Cc: {many(piece)}\n"))

for piece in ["thanks ", "🙏", "On 5 Jan wrote:<blockquote></blockquote>", "<br>", "Sent from my "]:
    html = f"Thanks<br>{many(piece)} order 48211"
    check(f"thanks and a body full of {piece!r}", html_request(html=html))

for piece in ["\ufeff", "\ufeffFrom ", "\ufeff\n"]:
    check(f"a body full of {piece!r}", html_request(html=f"Order 48211 {many(piece)}"))
check("an mbox that starts with much padding", html_request(), padding=many("\ufeff \n"))

ids = " ".join(f"<{number}>" for number in range(200_000))
check("a long list of references", html_request(extra=f"References: {ids}\n"))

tickets = "".join(f"order {number} " for number in range(100_000, 200_000))
first = html_request(extra="Message-ID: <a>\n")
links = b"Message-ID: <b>\nIn-Reply-To: <a>\n"
notice = letter("noreply@wassalni.example", MONA, "10:00:00", tickets, links)
chase = html_request(f"Re: {tickets}", extra="In-Reply-To: <b>\n", time="10:00:30")
check("a subject full of ticket numbers", first, notice, chase, follow_ups=1)

chases = [html_request(f"Hello {number}", "Anyone?") for number in range(20_000)]
check("one customer's fresh chases", html_request(), *chases, follow_ups=len(chases))

crowd = write("crowd.mbox", mbox([html_request(), *chases]))
rows = f"{MONA},2026-01-05 10:00,dismissed,,Spam\n" * 200_000
fixes = write("fixes.csv", f"customer,time,correction,answered,note\n{rows}".encode())
done = run_in_time("rows that each name every mail", "--corrections", fixes, crowd)
assert done.returncode == 1 and done.stdout.count("\nseveral mails  ") == 200_000

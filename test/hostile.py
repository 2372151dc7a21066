#!/usr/bin/env python3
"""Runs the built program on mail that's made to stall it. Each case takes about a second, and would
take many minutes if the work grew with the square of its size."""
import os
import subprocess
import sys

DESK = os.path.join(os.path.dirname(os.path.abspath(__file__)), "..", "demo", "desk.json")
SIZE = 2_000_000
LIMIT_SECONDS = 30

# The program and its Python take turns at each mail, which on some machines is far quicker if they
# share a core.
if hasattr(os, "sched_setaffinity"):
    os.sched_setaffinity(0, {max(os.sched_getaffinity(0))})


def request(subject="Cold", html="<p>Order 48211</p>", extra=""):
    return (
        "From mona@mail.example Thu Jan  1 00:00:00 2026\nFrom: mona@mail.example\n"
        "To: help@wassalni.example\nDate: Mon, 05 Jan 2026 10:00:00 +0200\n"
        f"Subject: {subject}\nContent-Type: text/html\n{extra}\n{html}\n\n"
    )


def many(piece):
    return piece * (SIZE // len(piece))


def check(name, mbox, follow_ups=0):
    """The mail has to be read too, since skipping it would be just as quick."""
    with open("hostile.mbox", "w", encoding="utf-8") as file:
        file.write(mbox)
    command = [os.environ["PROGRAM"], "--desk", DESK, "hostile.mbox"]
    try:
        report = subprocess.check_output(command, encoding="utf-8", timeout=LIMIT_SECONDS)
    except subprocess.TimeoutExpired:
        sys.exit(f"{name} took over {LIMIT_SECONDS} seconds")
    [owed] = report.split("Still owed an answer")[1].splitlines()[2:]
    assert owed.split()[4:7] == [str(follow_ups), "48211", "mona@mail.example"], (name, owed[:200])


for piece in ["<a ", "<a", "</", "<?", "<!", "<!--", "<![", "<a b='", '<a b="', "&#", "<blockquote>"]:
    check(f"HTML full of {piece!r}", request(html="Order 48211 " + many(piece)))

check("a script that never ends", request(html="Order 48211<script>" + many("</script ")))
check("a body full of order words", request(html=many("order no. ") + "48211"))
check("a body full of mobile numbers", request(html="order " + many("01001234567 ") + "48211"))
check("a subject full of prefixes", request(subject=many("Re: ") + "Cold"))
check("a subject full of tags", request(subject=many("[a]") + "Cold"))

for piece in ['"', '"\\', "<a", "(a)", "a@b.example, "]:
    check(f"a list of addresses full of {piece!r}", request(extra=f"Cc: {many(piece)}\n"))

for piece in ["thanks ", "🙏", "On 5 Jan wrote:<blockquote></blockquote>", "<br>", "Sent from my "]:
    html = f"Thanks<br>{many(piece)} order 48211"
    check(f"thanks and a body full of {piece!r}", request(html=html))

for piece in ["\ufeff", "\ufeffFrom ", "\ufeff\n"]:
    check(f"a body full of {piece!r}", request(html=f"Order 48211 {many(piece)}"))
check("an mbox that starts with much padding", many("\ufeff \n") + request())

ids = " ".join(f"<{number}>" for number in range(200_000))
check("a long list of references", request(extra=f"References: {ids}\n"))

tickets = "".join(f"order {number} " for number in range(100_000, 200_000))
notice = (
    "From - Thu Jan  1 00:00:00 2026\nFrom: noreply@wassalni.example\nTo: mona@mail.example\n"
    f"Date: Mon, 05 Jan 2026 10:00:00 +0200\nSubject: {tickets}\n"
    "Message-ID: <b>\nIn-Reply-To: <a>\n\n"
)
chase = request(f"Re: {tickets}", extra="In-Reply-To: <b>\n").replace("10:00:00", "10:00:30")
check("a subject full of ticket numbers", request(extra="Message-ID: <a>\n") + notice + chase, 1)

chases = [request(f"Hello {number}", "Anyone?") for number in range(20_000)]
check("one customer's fresh chases", request() + "".join(chases), follow_ups=len(chases))

# Every row here names every mail.
with open("fixes.csv", "w", encoding="utf-8") as file:
    file.write("customer,time,correction,answered,note\n")
    file.write("mona@mail.example,2026-01-05 10:00,dismissed,,Spam\n" * 200_000)
command = [os.environ["PROGRAM"], "--desk", DESK, "--corrections", "fixes.csv", "hostile.mbox"]
done = subprocess.run(command, capture_output=True, encoding="utf-8", timeout=LIMIT_SECONDS)
assert done.returncode == 1 and done.stdout.count("\nseveral mails  ") == 200_000

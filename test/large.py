#!/usr/bin/env python3
"""Runs the built program on a large year of mail, and compares its report with waits that are
worked out here minute by minute. An argument sets the number of orders."""
import bisect
import os
import random
import statistics
import subprocess
import sys
from datetime import date, datetime, timedelta, timezone
from email.utils import format_datetime

ORDERS = int(sys.argv[1]) if len(sys.argv) > 1 else 10_000
DESK = os.path.join(os.path.dirname(os.path.abspath(__file__)), "..", "demo", "desk.json")
START = datetime(2026, 1, 1, tzinfo=timezone.utc)
YEAR = 365 * 24 * 60
SUMMER = [datetime.fromisoformat(t) for t in ["2026-04-23T22:00Z", "2026-10-29T21:00Z"]]


def is_open(minute):
    utc = START + timedelta(minutes=minute)
    local = utc + timedelta(hours=3 if SUMMER[0] <= utc < SUMMER[1] else 2)
    day = (local - timedelta(hours=2)).date()  # A working day ends at 02:00.
    if day.weekday() == 4 or day in [date(2026, 3, 21), date(2026, 3, 22)]:
        return False
    if date(2026, 2, 19) <= day <= date(2026, 3, 19):
        return 10 <= local.hour < 15 or local.hour >= 21 or local.hour < 2
    return 9 <= local.hour < 17


def mail(name, sender, to, minute, subject, extra=""):
    zone = timezone(timedelta(hours=random.randint(-8, 9)))
    sent = format_datetime((START + timedelta(minutes=minute)).astimezone(zone))
    return (
        f"From {sender} Thu Jan  1 00:00:00 2026\nMessage-ID: <{name}>\nFrom: {sender}\nTo: {to}\n"
        f"Date: {sent}\nSubject: {subject}\n{extra}\n" + "The food was cold. الأكل وصل بارد.\n" * 10
    )


def duration(minutes):
    return f"{minutes // 60}h {minutes % 60:02}m" if minutes >= 60 else f"{minutes}m"


random.seed(1)
open_minutes = [minute for minute in range(YEAR) if is_open(minute)]
desk, mails, waits, owed = "help@wassalni.example", [], [], set()
for order in range(100_000, 100_000 + ORDERS):
    customer = f"c{random.randrange(ORDERS // 3)}@mail.example"
    asked = random.randrange(YEAR - 6000)
    answered = asked + random.randrange(3, 6000)
    chased = random.randrange(asked + 1, answered)
    reply = f"In-Reply-To: <ask{order}>\n"
    mails += [
        mail(f"ask{order}", customer, desk, asked, f"Order {order}"),
        mail(f"ack{order}", desk, customer, asked, "Thanks", reply + "Auto-Submitted: auto-replied\n"),
        mail(f"chase{order}", customer, desk, chased, "Hello?", reply),
        mail(f"fwd{order}", desk, "ops@wassalni.example", chased, f"Fwd: Order {order}", reply),
    ]
    if random.random() < 0.1:
        owed.add((str(order), customer))
    else:
        mails.append(mail(f"answer{order}", desk, customer, answered, "Sorry", reply))
        waits.append(bisect.bisect_left(open_minutes, answered) - bisect.bisect_left(open_minutes, asked))

random.shuffle(mails)
with open("year.mbox", "w", encoding="utf-8") as file:
    file.write("\n".join(mails))

command = [os.environ["PROGRAM"], "--desk", DESK, "--as-of", "2027-01-01T00:00:00Z", "year.mbox"]
report = subprocess.run(command, check=True, capture_output=True, encoding="utf-8").stdout

lengths = [int(statistics.median(waits)), sum(waits) // len(waits), max(waits)]
expected = f"Wait for a human answer {' '.join(map(duration, lengths))} {len(waits)} {len(owed)}"
expected += f" If automatic notices counted 0m 0m 0m {ORDERS} 0"
assert expected in " ".join(report.split()), (expected, report[:600])
rows = report.split("Still owed an answer")[1].splitlines()[2:]
assert sorted(tuple(row.split()[-4:-2]) for row in rows) == sorted(owed)

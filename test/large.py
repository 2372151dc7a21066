#!/usr/bin/env python3
"""Runs the built program on a large year of mail at each of two desks. The mail is written from
stories whose waits are known, and those are measured here minute by minute. A third year has
many corrections. An argument sets the number of stories, as in slow/large.sh."""
import bisect
import collections
import csv
import dataclasses
import itertools
import os
import random
import statistics
import subprocess
import sys
from datetime import date, datetime, timedelta, timezone
from email.utils import format_datetime

STORIES = int(sys.argv[1]) if len(sys.argv) > 1 else 3_000
TOP = os.path.join(os.path.dirname(os.path.abspath(__file__)), "..")
START = datetime(2026, 1, 1, tzinfo=timezone.utc)
YEAR = 365 * 24 * 60
HOUR = timedelta(hours=1)
THANKS = ["Thanks!", "شكراً جزيلاً 🙏", "Many thanks\n\nSent from my iPhone\nOn 5 Jan, Omar wrote:"]


class Cairo:
    file = "demo/desk.json"
    staff, colleague = "help@wassalni.example", "ops@wassalni.example"
    robot, phrase, instant_seconds = "noreply@wassalni.example", "تم استلام رسالتك", 15
    wordings = ["Order {}", "My order number is {}", "الطلب رقم {}", "طَلبـى رقم {}"]
    summer = [datetime.fromisoformat(t) for t in ["2026-04-23T22:00Z", "2026-10-29T21:00Z"]]
    winter_hours = 2

    def is_open(self, local):
        day = (local - timedelta(hours=2)).date()  # A working day ends at 02:00.
        if day.weekday() == 4 or day in [date(2026, 3, 21), date(2026, 3, 22)]:
            return False
        if date(2026, 2, 19) <= day <= date(2026, 3, 19):
            return 10 <= local.hour < 15 or local.hour >= 21 or local.hour < 2
        return 9 <= local.hour < 17


class NightDesk:
    file = "testdata/night-desk.json"
    staff, colleague = "care@nights.example", "lead@nights.example"
    robot, phrase, instant_seconds = "tickets@helpdesk.example", "Your ticket is open", 45
    wordings = ["ORD-{}", "Booking #{}"]
    summer = [datetime.fromisoformat(t) for t in ["2026-03-08T05:30Z", "2026-11-01T04:30Z"]]
    winter_hours = -3.5

    def is_open(self, local):
        day = (local - timedelta(hours=12)).date()  # A working day ends at noon.
        if day.weekday() in [0, 1] or day == date(2026, 7, 1):
            return False
        return (local.hour, local.minute) >= (22, 30) or local.hour < 6


def local_time(desk, minute):
    utc = START + timedelta(minutes=minute)
    return utc + timedelta(hours=desk.winter_hours + (desk.summer[0] <= utc < desk.summer[1]))


@dataclasses.dataclass
class Sent:
    id: str
    minute: int
    subject: str
    noticed: int | None = None  # when it was acknowledged


Wait = collections.namedtuple("Wait", "customer order request follow_ups answered")


class Mailbox:
    def __init__(self, desk):
        self.desk, self.mails, self.waits, self.rows = desk, [], [], []
        self.counts, self.numbers = collections.Counter(), itertools.count(100_000)

    def add(self, kind, sender, to, minute, subject, parent=None, body="", extra="", seconds=0):
        zone = timezone(timedelta(hours=random.randint(-8, 9)))
        sent = (START + timedelta(minutes=minute, seconds=seconds)).astimezone(zone)
        name = f"m{len(self.mails)}"
        if parent:
            extra += f"In-Reply-To: <{parent}>\n"
        self.mails.append(
            f"From {sender} Thu Jan  1 00:00:00 2026\nMessage-ID: <{name}>\nFrom: {sender}\n"
            f"To: {to}\nDate: {format_datetime(sent)}\nSubject: {subject}\n{extra}\n{body}\n"
            + f"{'> ' * (kind == 'thank-you')}The food was cold. الأكل وصل بارد.\n" * 10
        )
        self.counts[kind] += 1
        if kind != "draft" and random.random() < 0.02:
            self.mails.append(self.mails[-1])
            self.counts["duplicate"] += 1
        return Sent(name, minute, subject)


class Story:
    """Writes one customer's mail, each some time after the last."""

    def __init__(self, box, customer):
        self.box, self.desk, self.customer = box, box.desk, customer
        self.now = random.randrange(YEAR - 20_000)

    def later(self):
        self.now += random.randrange(10, 2000)
        return self.now

    def new_order(self):
        """Returns its number, and some words that name it."""
        number = str(next(self.box.numbers))
        return number, random.choice(self.desk.wordings).format(number)

    def ask(self, subject, parent=None, body=""):
        return self.box.add(
            "request", self.customer, self.desk.staff, self.later(), subject, parent, body
        )

    def acknowledge(self, request):
        """Only one of these is marked as automatic by a header."""
        desk, soon = self.desk, request.minute + random.randrange(10)
        instant = {"minute": request.minute, "seconds": random.randint(0, desk.instant_seconds)}
        style = random.choice([
            {"minute": soon, "extra": "Auto-Submitted: auto-replied\n"},
            {"minute": soon, "body": desk.phrase},
            {"minute": soon, "sender": desk.robot},
            instant,
            instant | {"parent": None},
            instant | {"parent": f"ticket-{request.id}"},
        ])
        usual = {"sender": desk.staff, "parent": request.id, "subject": f"Thanks, {request.id}"}
        request.noticed = self.box.add("notice", to=self.customer, **usual | style).minute
        return request

    def distract(self, request):
        """Writes mail in the request's thread that looks like an answer, and isn't one."""
        kind, to, extra = random.choice([
            ("forward", self.desk.colleague, ""),
            ("forward", self.desk.colleague, f"Cc: {self.customer}\n"),
            ("answer", "someone.else@mail.example", ""),
            ("draft", self.customer, "X-Unsent: 1\n"),
        ])
        subject = f"Fwd: {request.subject}"
        self.box.add(kind, self.desk.staff, to, self.later(), subject, request.id, extra=extra)

    def answer(self, parent=None, body=""):
        """One in five is thanked, and the desk acknowledges that too."""
        desk, customer = self.desk, self.customer
        sent = self.box.add("answer", desk.staff, customer, self.later(), "Sorry", parent, body)
        if random.random() < 0.2:
            words, minute = random.choice(THANKS), sent.minute + random.randrange(1, 9)
            thanks = self.box.add(
                "thank-you", customer, desk.staff, minute, "Re: Sorry", sent.id, words
            )
            self.box.add("notice", desk.staff, customer, minute, "Updated", thanks.id, seconds=3)
        return sent.minute

    def expect(self, order, requests, answered):
        self.box.waits.append(Wait(self.customer, order, requests[0], len(requests) - 1, answered))

    def end(self, order, *requests):
        """Expects these requests to be one wait, and usually answers one of them."""
        is_answered = random.random() < 0.9
        self.expect(order, requests, self.answer(random.choice(requests).id) if is_answered else None)


class CorrectedStory(Story):
    """One whose mail gives the wrong waits until a lead corrects it."""

    def __init__(self, box, customer):
        super().__init__(box, customer)
        stray = box.add("dismissed", customer, self.desk.staff, self.now, "Cold food")
        self.correct(stray, "dismissed")

    def correct(self, mail, correction, answered=""):
        time = f"{local_time(self.desk, mail.minute):%Y-%m-%d %H:%M}" + random.choice(["", ":00"])
        self.box.rows.append([self.customer.title(), time, correction, answered, mail.id])

    def acknowledge(self, request):
        request.noticed = request.minute + random.randrange(1, 10)
        staff, customer = self.desk.staff, self.customer
        slow = self.box.add("notice", staff, customer, request.noticed, "Queued", request.id)
        self.correct(slow, "automatic")
        return request

    def later(self):
        """Keeps out of the hour that the clock repeats, where a row could mean another time."""
        while abs(START + timedelta(minutes=super().later()) - self.desk.summer[1]) <= HOUR:
            pass
        return self.now

    def end(self, order, *requests):
        if random.random() < 0.5:
            return super().end(order, *requests)
        phoned = f"{local_time(self.desk, self.later()):%Y-%m-%d %H:%M}"
        self.correct(random.choice(requests), "answered", phoned)
        self.expect(order, requests, self.now)


def clean_thread(story):
    order, words = story.new_order()
    first = story.acknowledge(story.ask(words))
    story.distract(first)
    story.end(order, first, story.ask("Hello?", first.id))


def fresh_chases(story):
    order, words = story.new_order()
    first = story.acknowledge(story.ask(words))
    story.end(order, first, story.acknowledge(story.ask("Hello?")), story.ask("Anyone there?"))


def late_number(story):
    """The number comes in the first thread, in a chase's, or in a fresh mail. The first mail only
    has a mobile number."""
    order, words = story.new_order()
    mobile = f"01{random.choice('0125')}{random.randrange(10**8):08}"
    call_me = random.choice(story.desk.wordings).format(mobile)
    first = story.acknowledge(story.ask("Cold food", body=call_me))
    chase = story.ask("Hello?")
    numbered = story.ask("I forgot", random.choice([first.id, chase.id, None]), words)
    story.distract(numbered)
    story.end(order, first, chase, numbered)


def asked_for_the_number(story):
    order, words = story.new_order()
    first = story.acknowledge(story.ask("Cold food"))
    story.expect("-", [first], story.answer(first.id))
    story.end(order, story.ask("Re: Cold food", first.id, words))


def chase_about_another_order(story):
    (order, words), (other, other_words) = story.new_order(), story.new_order()
    first, chase = story.ask(words), story.acknowledge(story.ask("Hello?"))
    numbered = story.ask("Re: Hello?", chase.id, other_words)
    story.end(order, first)
    story.end(other, chase, numbered)


def overlapping_waits(story):
    """A wait takes its number from a chase, after another wait under that number was answered."""
    (order, words), (other, other_words) = story.new_order(), story.new_order()
    first, second = story.ask(words), story.ask(other_words)
    unnumbered = story.acknowledge(story.ask("Cold food"))
    answered = story.answer(body=f"{words} and {other_words}")
    story.expect(order, [first], answered)
    story.expect(other, [second], answered)
    story.end(order, unnumbered, story.ask("Still cold", body=words))


def reply_to_a_notice(story):
    """The first notice adds a ticket number, and the others have no links. The customer writes about
    another order before the last, which repeats the first subject, and then chases through any."""
    (order, words), (other, other_words) = story.new_order(), story.new_order()
    first = story.ask("Cold food", body=words)

    def notify(subject, parent=None):
        return story.box.add(
            "notice", story.desk.robot, story.customer, story.later(), subject, parent
        )

    notices = [notify(story.new_order()[1], first.id), notify("Received"), notify("Assigned")]
    first.noticed = notices[0].minute
    second = story.ask("Missing drink", body=other_words)
    notice = random.choice([*notices, notify("Re: Cold food")])
    story.end(order, first, story.ask(f"Re: {notice.subject}", notice.id))
    story.end(other, second)


TANGLES = [
    fresh_chases, late_number, asked_for_the_number, chase_about_another_order, overlapping_waits,
    reply_to_a_notice,
]


def duration(minutes):
    return f"{minutes // 60}h {minutes % 60:02}m" if minutes >= 60 else f"{minutes}m"


def figures(label, lengths):
    ended = [length for length in lengths if length is not None]
    summary = [int(statistics.median(ended)), sum(ended) // len(ended), max(ended)]
    return f"{label} {' '.join(map(duration, summary))} {len(ended)} {len(lengths) - len(ended)}"


def compare(report, box, since=date.min):
    desk, counts = box.desk, box.counts
    waits = [w for w in box.waits if local_time(desk, w.request.minute).date() >= since]
    owed_earlier = [
        w for w in box.waits
        if w.answered is None and local_time(desk, w.request.minute).date() < since
    ]
    left_out = len(box.waits) - len(waits) - len(owed_earlier)
    open_minutes = [minute for minute in range(YEAR) if desk.is_open(local_time(desk, minute))]

    def length(wait, *ends):
        """The open minutes until the first of these ends, or None if there was none."""
        end = min((end for end in ends if end is not None), default=None)
        if end is None:
            return None
        start = bisect.bisect_left(open_minutes, wait.request.minute)
        return bisect.bisect_left(open_minutes, end) - start

    def shown(minute):
        return "not yet" if minute is None else f"{local_time(desk, minute):%a %Y-%m-%d %H:%M}"

    def row(wait, *cells):
        start = [duration(length(wait, wait.answered, YEAR)), shown(wait.request.minute)]
        return " ".join(map(str, [*start, *cells]))

    heading, averages, longest, owed = report
    dismissed = f", {counts['dismissed']:,} dismissed requests" if box.rows else ""
    earlier = f", {left_out:,} earlier waits" if left_out else ""
    check(heading[1:], [
        f"Read {counts['request']:,} requests, {counts['answer']:,} human answers, "
        f"{counts['notice']:,} automatic notices, {counts['forward']:,} internal forwards, "
        f"{counts['thank-you']:,} thank-yous{dismissed}.",
        f"Left out {counts['duplicate']:,} duplicates, {counts['draft']:,} drafts{earlier}.",
    ])
    check(averages[1:], [
        figures("Wait for a human answer", [length(w, w.answered) for w in waits + owed_earlier]),
        figures(
            "If automatic notices counted",
            [length(w, w.answered, w.request.noticed) for w in waits]
            + [None for w in owed_earlier if w.request.noticed is None],
        ),
    ])
    ranked = sorted(waits, key=lambda w: (-length(w, w.answered, YEAR), w.request.minute))
    check(longest[2:], [row(w, shown(w.answered), w.order, w.customer) for w in ranked[:5]])
    unanswered = [w for w in box.waits if w.answered is None]
    check(owed[:1], [f"Still owed an answer: {len(unanswered)}"])
    check(
        sorted(owed[2:]),
        sorted(row(w, w.follow_ups, w.order, w.customer, w.request.subject) for w in unanswered),
    )


def check(lines, expected):
    for line, wanted in itertools.zip_longest(lines, expected):
        assert line == wanted, (line, wanted)


def write_year(desk, stories, tangled=Story):
    box = Mailbox(desk)
    for number in range(stories // 2):
        # A regular's orders may overlap. A guess depends on the other waits, so a tangle has none.
        clean_thread(Story(box, f"regular{random.randrange(stories // 6)}@mail.example"))
        random.choice(TANGLES)(tangled(box, f"c{number}@mail.example"))

    random.shuffle(box.mails)
    with open("year.mbox", "w", encoding="utf-8") as file:
        file.write("\n".join(box.mails))
    return box


def run(desk, *extra):
    """Returns the lines of each section, with single spaces."""
    options = ["--desk", os.path.join(TOP, desk.file), "--as-of", "2027-01-01T00:00:00Z", *extra]
    text = subprocess.check_output([os.environ["PROGRAM"], *options, "year.mbox"], encoding="utf-8")
    return [[" ".join(line.split()) for line in part.splitlines()] for part in text.split("\n\n")]


def compare_corrected(box):
    random.shuffle(box.rows)
    with open("fixes.csv", "w", encoding="utf-8-sig", newline="") as file:
        header = ["customer", "time", "correction", "answered", "note"]
        csv.writer(file).writerows([header, *box.rows])

    heading, [*averages, before], longest, owed, listed = run(box.desk, "--corrections", "fixes.csv")
    compare([heading, averages, longest, owed], box)
    uncorrected = run(box.desk)[1][1]
    check([before], [uncorrected.replace("Wait for a human answer", "Before corrections")])
    check(listed[:1], [f"Corrections: {len(box.rows)} of {len(box.rows)} applied"])
    check(listed[2:], [" ".join(["applied", *filter(None, row)]) for row in box.rows])


random.seed(1)
for desk, stories in [(Cairo(), STORIES), (NightDesk(), STORIES // 5)]:
    box = write_year(desk, stories)
    compare(run(desk), box)

# The night desk's shift is under way as this day starts.
compare(run(desk, "--since", "2026-09-04"), box, date(2026, 9, 4))

compare_corrected(write_year(Cairo(), STORIES // 4, CorrectedStory))

#!/usr/bin/env python3
"""Runs the built program on the ways that a mail's words can be written down."""
import base64
import json
import random

from letters import HELP, MONA, letter, mbox, owed, reply, request, run, write

PHOTO = b"Content-Type: image/jpeg\nContent-Disposition: inline; filename=a.jpg\n\nJFIF"


def text(words, kind="plain"):
    return f"Content-Type: text/{kind}; charset=utf-8\n\n{words}".encode()


def multipart(kind, parts):
    boundary = b"b%d." % sum(map(len, parts))  # It's longer than any part in it, so they differ.
    inner = b"".join(b"--%s\n%s\n" % (boundary, part) for part in parts)
    header = b'Content-Type: multipart/%s; boundary="%s"' % (kind.encode(), boundary)
    return b"%s\n\n%s--%s--\n" % (header, inner, boundary)


def check_orders(bodies):
    """Each of these has to be taken for a request about order 48211."""
    mails = [letter(f"{n}{MONA}", HELP, "10:00", "Cold food", b) for n, b in enumerate(bodies)]
    orders = owed(write("bodies.mbox", mbox(mails)))
    for number, body in enumerate(bodies):
        assert orders[f"{number}{MONA}"] == "48211", (orders[f"{number}{MONA}"], body)


def text_after_a_photo_is_read():
    check_orders([multipart("mixed", [text("Look at this"), PHOTO, text("Order 48211")])])


def a_file_after_the_text_names_no_order():
    receipt = b"Content-Disposition: inline; filename=receipt.txt\n" + text("Order 9999")
    check_orders([multipart("mixed", [text("Look at this"), receipt, text("Order 48211")])])


def headings_stay_apart():
    check_orders([text("<h2>Order 48211</h2><h3>2 items missing</h3>", "html")])


BLOCKS = """address article aside caption center dd div dl dt fieldset figcaption figure footer form
    h1 h2 h3 h4 h5 h6 header legend li main nav ol p pre section table td th tr ul""".split()

# What a reader doesn't see as the sender's words.
EXTRAS = [
    PHOTO,
    b"Content-Disposition: attachment\n" + text("Order 9999"),
    b"Content-Type: message/rfc822\n\nSubject: Receipt\n\nOrder 9999",
    text(" "),
]


def showing(lines, depth=3):
    """Returns a random part that a reader would see as these lines."""
    match random.choice(["plain", "html"] + ["split", "extra", "alternative"] * (depth > 0)):
        case "plain":
            return text("\n".join(lines))
        case "html":
            tag, inline = random.choice(BLOCKS), random.choice(["b", "span", "a", "o:p"])
            marked = [line.replace("82", f"<{inline}>82</{inline}>") for line in lines]
            return text("".join(f"<{tag}>{line}</{tag}>" for line in marked), "html")
        case "split":
            cut = random.randint(0, len(lines))
            first, second = showing(lines[:cut], depth - 1), showing(lines[cut:], depth - 1)
            return multipart("mixed", [first, PHOTO, second])
        case "extra":
            parts = random.sample([showing(lines, depth - 1), random.choice(EXTRAS)], 2)
            return multipart(random.choice(["mixed", "related"]), parts)
        case "alternative":
            return multipart("alternative", [showing(lines, depth - 1) for _ in range(2)])


def any_layout_of_the_same_words_names_the_same_order():
    check_orders([showing(["Look at this", "Order 48211", "2 are missing"]) for _ in range(2000)])


PHRASE = "تم استلام رسالتك"  # The demo's desk file lists it.


def check_notices(bodies):
    """Each of these has to be taken for an acknowledgment, and so end no wait."""
    mails = []
    for number, body in enumerate(bodies):
        mails += [request(f"{number}{MONA}"), reply(f"{number}{MONA}", body)]
    waiting = owed(write("notices.mbox", mbox(mails)))
    for number, body in enumerate(bodies):
        assert f"{number}{MONA}" in waiting, body


def an_excerpt_may_end_inside_a_letter():
    check_notices([text(f"{PHRASE}: الأكل")[:-1] + b"..."])


def damage_outside_the_words_changes_nothing():
    def damaged(words):
        excerpt = "الأكل وصل بارد، فين المندوب؟"
        for label in ["; charset=utf-8", "; charset=us-ascii", "; charset=unknown", ""]:
            start = f"Content-Type: text/plain{label}\n\n".encode()
            for charset in ["utf-8", "cp1256"]:
                line, tail = f"{words}\n".encode(charset), excerpt.encode(charset)
                yield from (start + line + tail[:cut] + b"..." for cut in range(len(tail)))
                yield from (start + bytes([stray, 32]) + line + tail for stray in range(128, 256))

    check_notices(list(damaged(PHRASE)))
    check_orders(list(damaged("الطلب رقم 48211")))


def the_desks_own_words_are_found_in_any_encoding():
    def encoded(kind, charset, words):
        header = f"Content-Type: text/{kind}; charset={charset}\nContent-Transfer-Encoding: base64"
        return f"{header}\n\n".encode() + base64.encodebytes(words.encode(charset))

    desk = write("desk.json", json.dumps({
        "staff": ["@wassalni.example"], "offset": "+02:00", "hours": {"mon": ["09:00-17:00"]},
        "order_words": ["ORD-", "شحنة"], "automatic_phrases": [PHRASE], "instant_seconds": 60,
    }).encode())
    ali = "ali@mail.example"
    form = f"Message-ID: <a>\nReply-To: {MONA}\n\nORD-1111 was cold.\n".encode()
    late = b"Message-ID: <c>\nReceived: by wassalni.example; Mon, 05 Jan 2026 10:00:00 +0200\n"
    late += encoded("html", "windows-1256", "<p>الشحنة رقم <b>2222</b></p>")
    quoting = f"<p>Refunded.</p><blockquote>{PHRASE}</blockquote>"
    quoting = b"Content-Type: text/html\n\n" + quoting.encode("ascii", "xmlcharrefreplace")
    to_ali = b"In-Reply-To: <c>\n"
    export = write("encodings.mbox", mbox([
        letter("form@wassalni.example", HELP, "09:00", "Contact form", form),
        letter(HELP, MONA, "09:01", "Re: Contact form", b"In-Reply-To: <a>\n\nNoted.\n"),
        letter(ali, HELP, "08:00", "Late", late),
        letter(HELP, ali, "10:05", "Re: Late", to_ali + encoded("plain", "utf-8", PHRASE)),
        letter(HELP, ali, "10:50", "Re: Late", to_ali + quoting),
        letter("salma@mail.example", HELP, "12:00", "Order 3333"),
    ]))
    done = run("--as-of", "2026-01-05T17:00:00+02:00", export, desk=desk)
    assert done.returncode == 0 and done.stdout == """\
Waits in open hours, as of Mon 2026-01-05 17:00 +0200
Read 3 requests, 1 human answer, 2 automatic notices, 0 internal forwards.

                              Typical  Average  Longest  Answered  Unanswered
Wait for a human answer           50m      50m      50m         1           2
If automatic notices counted       3m       3m       5m         2           1

Longest waits
Waited  Asked                 Answered              Order  Customer
8h 00m  Mon 2026-01-05 09:00  not yet               1111   mona@mail.example
5h 00m  Mon 2026-01-05 12:00  not yet               -      salma@mail.example
   50m  Mon 2026-01-05 10:00  Mon 2026-01-05 10:50  2222   ali@mail.example

Still owed an answer: 2
So far  Asked                 Follow-ups  Order  Customer            Subject
8h 00m  Mon 2026-01-05 09:00           0  1111   mona@mail.example   Contact form
5h 00m  Mon 2026-01-05 12:00           0  -      salma@mail.example  Order 3333
""", done


def check_thanks(bodies, is_thank_you):
    """Each of these is a reply to an answer. Any but a thank-you leaves its sender owed."""
    mails = []
    for number, body in enumerate(bodies):
        customer, name = f"{number}{MONA}", b"<%d>\n" % number
        mails += [request(customer), reply(customer, b"Message-ID: " + name + b"\nRefunded.")]
        mails.append(letter(customer, HELP, "11:00", "Order 48211", b"In-Reply-To: " + name + body))
    waiting = owed(write("thanks.mbox", mbox(mails)))
    for number, body in enumerate(bodies):
        assert (f"{number}{MONA}" not in waiting) == is_thank_you, body


def any_layout_of_thanks_is_a_thank_you_unless_it_holds_more():
    quotation = "<div>On 5 Jan, Omar wrote:<br></div><blockquote>Anything else?</blockquote>"
    quoting = text(f"<div>Thanks&nbsp;&#128591;</div>{quotation}", "html")
    check_thanks([quoting, multipart("alternative", [text("Thanks"), quoting])], True)
    check_thanks([quoting + b"No refund yet", quoting + b"<img src=bag.jpg>"], False)

    layouts = [showing(["Thanks!", "شكرا"]) for _ in range(1000)]
    attached = [body for body in layouts if any(extra in body for extra in EXTRAS[:3])]
    check_thanks(attached, False)
    check_thanks([body for body in layouts if body not in attached], True)
    more = ["Thanks!", "شكرا", "No refund yet"]
    check_thanks([showing(random.sample(more, 3)) for _ in range(1000)], False)


def a_name_with_an_at_sign_is_no_address():
    answer = letter(f"Omar @ Wassalni <{HELP}>", MONA, "10:30", "Order 48211")
    assert owed(write("names.mbox", mbox([request(MONA), answer]))) == {}


def names_change_nobodys_address():
    names = [
        "", "Mona", "منى", "Mona @ Home", "mona@old.example", HELP, "Hassan, Mona", "Mona :(",
        "Mona <3", "Mona [Home]", f'"Hassan, Mona <{HELP}>"', r'"Mona \"M, m@x\" H"',
        f"Mona (for {HELP}, <{HELP}>)", "=?utf-8?q?Mona_=40_Home?=",
    ]

    def named(address):
        bare = [address, f"{address} (Mona)"]
        return random.choice(bare + [f"{name} <{address}>" for name in names])

    mails, unanswered = [], {}
    for number in range(2000):
        customer, other = f"{number}{MONA}", f"other{number}@mail.example"
        form = letter(named(HELP), HELP, "10:00", "Order 48211", b"Reply-To: ")
        form += named(customer).encode() + b"\n"
        mails.append(random.choice([request(named(customer)), form]))

        to = random.sample([named(customer), named(other), named(HELP)], 2)
        pattern = random.choice(["{}, {}", "{}; {}", "{},\n {},", "Customers: {}, {};"])
        mails.append(letter(named(HELP), pattern.format(*to), "10:30", "Order 48211"))
        if not any(customer in each for each in to):
            unanswered[customer] = "48211"

    assert owed(write("names.mbox", mbox(mails))) == unanswered


random.seed(1)
text_after_a_photo_is_read()
a_file_after_the_text_names_no_order()
headings_stay_apart()
any_layout_of_the_same_words_names_the_same_order()
an_excerpt_may_end_inside_a_letter()
damage_outside_the_words_changes_nothing()
the_desks_own_words_are_found_in_any_encoding()
a_name_with_an_at_sign_is_no_address()
names_change_nobodys_address()
any_layout_of_thanks_is_a_thank_you_unless_it_holds_more()

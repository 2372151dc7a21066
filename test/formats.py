#!/usr/bin/env python3
"""Runs the built program on the ways that a mail's words can be written down."""
from letters import HELP, letter, mbox, owed, write

MONA = "mona@mail.example"
PHOTO = b"Content-Type: image/jpeg\nContent-Disposition: inline; filename=a.jpg\n\nJFIF"


def text(words, kind="plain"):
    return f"Content-Type: text/{kind}; charset=utf-8\n\n{words}".encode()


def multipart(kind, parts):
    boundary = b"b%d." % sum(map(len, parts))  # It's longer than any part in it, so they differ.
    inner = b"".join(b"--%s\n%s\n" % (boundary, part) for part in parts)
    header = b'Content-Type: multipart/%s; boundary="%s"' % (kind.encode(), boundary)
    return b"%s\n\n%s--%s--\n" % (header, inner, boundary)


def check_orders(bodies):
    """Each of these has to be taken for a request about order 48211."""
    mails = [letter(f"{n}{MONA}", HELP, "10:00", "Cold food", b) for n, b in enumerate(bodies)]
    orders = owed(write("bodies.mbox", mbox(mails)))
    for number, body in enumerate(bodies):
        assert orders[f"{number}{MONA}"] == "48211", (orders[f"{number}{MONA}"], body)


def text_after_a_photo_is_read():
    check_orders([multipart("mixed", [text("Look at this"), PHOTO, text("Order 48211")])])


def headings_stay_apart():
    check_orders([text("<h2>Order 48211</h2><h3>2 items missing</h3>", "html")])


text_after_a_photo_is_read()
headings_stay_apart()

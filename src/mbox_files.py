"""Splits an mbox file into mails.

Python's mailbox module starts a mail at each line that begins with the bytes "From ". An export
can hide such a line from it: behind padding at the top of the file, behind the byte-order mark
that's left where two exports were joined, or by being in UTF-16. So the module cuts the file into
stretches, and any stretch that hides more mails is then cut again.
"""
import codecs
import contextlib
import io
import itertools
import mailbox
import re

MARK = codecs.BOM_UTF8
UTF16_MARKS = (codecs.BOM_UTF16_LE, codecs.BOM_UTF16_BE)
PADDING = "\ufeff \t\r\n"  # What may stand before the first mail
BLOCK_SIZE = 4096

# A note or a mail's body may have "From " after padding or a mark too. So there, it only starts a
# mail if its line has a time, or a header comes next.
TIME = rb"\d:\d\d:\d\d"
NEXT_LINE_IS_HEADER = rb"\n[\w-]+:"
SAME_LINE = rb"(?:(?!%s).)*?" % MARK  # Stopping at the next mark keeps a search linear.
SURE_FROM = rb"From (?=%s(?:%s|%s))" % (SAME_LINE, TIME, NEXT_LINE_IS_HEADER)

FROM_LINE = re.compile(rb"(?:^From |%s%s).*\n?" % (MARK, SURE_FROM), re.MULTILINE)
LEADING_MARKS = re.compile(rb"^(?:%s)+" % MARK, re.MULTILINE)


def is_mbox(path):
    with open(path, "rb") as file:
        start = file.read(5)
        if start in [b"From ", b""]:
            return True

        # It may be any large file, so this only reads a little way past the padding.
        file.seek(0)
        encoding = "utf-16" if start.startswith(UTF16_MARKS) else "utf-8"
        text = io.TextIOWrapper(file, encoding, "replace")
        while block := text.read(BLOCK_SIZE):
            if opening := block.lstrip(PADDING):
                return re.match(SURE_FROM, (opening + text.read(BLOCK_SIZE)).encode()) is not None
        return False


def skipped_top(path):
    """Returns all that comes before the first mail that the mailbox module sees."""
    with open(path, "rb") as file:
        top = b"".join(itertools.takewhile(lambda line: not line.startswith(b"From "), file))
    return top.decode("utf-16", "replace").encode() if top.startswith(UTF16_MARKS) else top


def stretches(path):
    """Each stretch begins with a mail, and comes without that mail's "From " line."""
    # is_mbox has seen that only padding stands before the first "From ".
    _, has_mail, rest = skipped_top(path).partition(b"From ")
    if has_mail:
        yield rest.partition(b"\n")[2]

    with contextlib.closing(mailbox.mbox(path, create=False)) as box:
        yield from map(box.get_bytes, box.iterkeys())


def split_at_hidden_starts(stretch):
    # Nearly every stretch is one mail as it stands, which this tells far sooner than a pattern.
    if not (MARK in stretch or b"\nFrom " in stretch or stretch.startswith(b"From ")):
        return [stretch]
    return [LEADING_MARKS.sub(b"", mail) for mail in FROM_LINE.split(stretch)]


def mails_in(path):
    """The file has to have passed is_mbox. The mailbox module takes any other for an empty mbox."""
    for stretch in stretches(path):
        yield from split_at_hidden_starts(stretch)

"""The Python side of exports.stet."""
import codecs
import email
import email.errors
import email.header
import email.utils
import io
import itertools
import mailbox
import os
import re
import stat
from html.parser import HTMLParser

from stet import Header, Mail, Unreadable

MARK = codecs.BOM_UTF8
WIDE_MARKS = (codecs.BOM_UTF16_LE, codecs.BOM_UTF16_BE)
PADDING = "\ufeff \t\r\n"  # What may stand before an mbox's first mail

# A note or a mail's body may have "From " after padding too. So there, that line only starts a mail
# if it has a time, or a header comes next. Stopping at the next mark keeps the search linear.
SURE_START = rb"From (?=(?:(?!%s).)*?(?:\d:\d\d:\d\d|\n[\w-]+:))" % MARK


def decode(data, charset=None):
    """Mail often misstates its charset. Text that isn't mostly UTF-8 is taken for Arabic Windows."""
    for candidate in [charset or "utf-8", "utf-8"]:
        try:
            text = data.decode(candidate)
            text.encode()  # UTF-7 can produce half a surrogate pair.
            return text
        except (LookupError, ValueError):
            continue

    # An excerpt may be cut inside a letter, which mustn't garble the rest.
    text = data.decode("utf-8", "replace")
    damaged = text.count("\ufffd")
    intact = sum(not c.isascii() for c in text) - damaged
    return text if intact > damaged else data.decode("cp1256")


def unfold(value):
    """The parser escapes a header's 8-bit bytes as surrogates, which this undoes too."""
    return " ".join(decode(value.encode("ascii", "surrogateescape")).split())


def decode_words(value):
    """Decodes each run of RFC 2047 words, and leaves a damaged one as it is."""

    def decode_run(match):
        try:
            parts = email.header.decode_header(match[0])
        except (email.errors.MessageError, ValueError):
            return match[0]
        return "".join(decode(data, charset) for data, charset in parts)

    word = r"=\?[!->@-~]+\?[BbQq]\?[ ->@-~]*\?="
    return re.sub(rf"{word}(?: ?{word})*", decode_run, value)


class PlainText(HTMLParser):
    """Renders HTML as lines of text, with "> " before the quoted ones."""

    BREAKS = set(
        """address article aside blockquote br caption center dd div dl dt fieldset figcaption
        figure footer form h1 h2 h3 h4 h5 h6 header hr legend li main nav ol p pre section table tr
        ul""".split()
    )
    HIDDEN = {"script", "style", "title"}

    def __init__(self):
        super().__init__()
        self.pieces = []
        self.quote_depth = 0
        self.is_hidden = False

    def handle_starttag(self, tag, _attributes):
        self.cross(tag, is_start=True)

    def handle_endtag(self, tag):
        self.cross(tag, is_start=False)

    def cross(self, tag, is_start):
        if tag in self.HIDDEN:
            self.is_hidden = is_start
        if tag == "blockquote":
            self.quote_depth = max(self.quote_depth + (1 if is_start else -1), 0)
        if tag in self.BREAKS:
            self.pieces.append("\n> " if self.quote_depth else "\n")
        if tag in {"td", "th"}:
            self.pieces.append(" ")

    def handle_data(self, data):
        if not self.is_hidden:
            self.pieces.append(re.sub(r"\s+", " ", data))


def plain_text(html):
    parser = PlainText()
    # HTMLParser raises on a "<![" that it doesn't know, and its close() takes quadratic time on
    # unfinished tags. So a last tag flushes the text instead.
    parser.feed(html.replace("<![", "<!") + "<end>")
    return "".join(parser.pieces)


def body_of(part):
    """Returns the text that a reader sees, apart from attachments and enclosed messages."""
    if part.get_content_disposition() == "attachment":
        return ""
    content_type = part.get_content_type()
    if content_type in {"text/plain", "text/html"}:
        text = decode(part.get_payload(decode=True), part.get_content_charset())
        return plain_text(text) if content_type == "text/html" else text
    if part.get_content_maintype() != "multipart" or not part.is_multipart():
        return ""

    parts = part.get_payload()
    if content_type == "multipart/alternative":
        plain_first = sorted(parts, key=lambda inner: inner.get_content_type() != "text/plain")
        return next((text for text in map(body_of, plain_first) if text.strip()), "")

    # A phone splits the text at each photo. But a named file after the text isn't part of it.
    texts = []
    for inner in parts:
        text = body_of(inner)
        if text.strip() and not (texts and inner.get_filename()):
            texts.append(text)
    return "\n".join(texts)


def is_attachment_or_picture(part):
    if part.get_content_maintype() == "multipart":
        # One that can't be split into its parts may hold anything.
        return part.get_content_disposition() == "attachment" or not part.is_multipart()
    if part.get_content_disposition() == "attachment" or part.get_filename():
        return True
    if part.get_content_type() == "text/html":
        html = decode(part.get_payload(decode=True), part.get_content_charset())
        return re.search(r"<(img|svg|video|object|embed)\b", html, re.IGNORECASE) is not None
    return part.get_content_type() != "text/plain"


def has_attachment(message):
    """Looks in every part, since a picture may only be in the HTML that body_of passes over."""
    try:
        return any(map(is_attachment_or_picture, message.walk()))
    except Exception:
        return True  # A part with a damaged name or charset mustn't cost us the rest of the mail.


def addresses_in(value):
    """Where an entry has an address in angle brackets, the rest is a name, even if it has an @."""
    entries = [[]]
    for token in re.findall(r'"(?:[^"\\]|\\.)*"?|\([^()]*\)|<[^<>]*>|[^"(<,;]+|.', value):
        if token in {",", ";"}:
            entries.append([])
        else:
            entries[-1].append(token)

    found = []
    for tokens in entries:
        bracketed = [token for token in tokens if token[0] == "<" and "@" in token]
        found += email.utils.getaddresses(bracketed or ["".join(tokens)])
    return [address for _, address in found if "@" in address]


def parse(data, place, is_marked_draft):
    message = email.message_from_bytes(data)
    headers = [(name.lower(), unfold(value)) for name, value in message.raw_items()]

    # Addresses are split before they're decoded, so that a display name can't pass for one.
    def addresses(wanted):
        values = [value for name, value in headers if name == wanted]
        return [address for value in values for address in addresses_in(value)]

    return Mail(
        place=place,
        headers=[Header(name, decode_words(value)) for name, value in headers],
        from_=addresses("from"),
        reply_to=addresses("reply-to"),
        to=addresses("to"),
        cc=addresses("cc"),
        body=body_of(message),
        has_attachment=has_attachment(message),
        is_marked_draft=is_marked_draft,
    )


def holds_drafts(box_path):
    """Goes by the last word of the mailbox's name, as in ".INBOX.Drafts" or "Drafts.mbox"."""
    for path in [os.path.abspath(box_path), os.path.realpath(box_path)]:
        name = os.path.basename(path).lower().removesuffix(".mbox")
        name = re.sub("[\u0640\u064b-\u065f\u0670]", "", name)  # Stretching and vowel marks
        if re.split(r"[\W_]", name)[-1] in {"drafts", "المسودات"}:
            return True
    return False


def flagged_drafts(folder, box):
    """Returns their keys. Where a file's name can't have a colon, another mark stands in."""
    names = os.listdir(os.path.join(folder, "cur"))
    return {name.split(box.colon)[0] for name in names if re.search(r"[:;!]2,[A-Z]*D", name)}


def raise_error(error):
    raise error


def walk_once(top):
    """Follows links, and visits a folder just once, however many of them lead to it."""
    seen = set()
    for folder, inside, files in os.walk(top, onerror=raise_error, followlinks=True):
        real = os.path.realpath(folder)
        if real in seen:
            inside.clear()
            continue
        seen.add(real)
        inside.sort()
        yield folder, inside, sorted(files)


def maildir_messages(folder):
    box = mailbox.Maildir(folder, create=False)
    box.colon = ":2,"  # Otherwise, names that only differ after a colon are taken for one mail's.
    is_drafts, flagged = holds_drafts(folder), flagged_drafts(folder, box)
    for key in sorted(box.keys()):
        with box.get_file(key) as file:
            yield file.read(), key, is_drafts or key in flagged


def is_eml(path):
    return path.lower().endswith(".eml")


def is_mbox(path):
    with open(path, "rb") as file:
        start = file.read(5)
        if start in [b"From ", b""]:
            return True

        file.seek(0)
        text = io.TextIOWrapper(file, "utf-16" if start[:2] in WIDE_MARKS else "utf-8", "replace")
        blocks = (block.lstrip(PADDING) for block in iter(lambda: text.read(4096), ""))
        opening = next(filter(None, blocks), "") + text.read(4096)
        return re.match(SURE_START, opening.encode()) is not None


def folder_messages(top):
    """Yields the mail of each Maildir in the folder, and of any mbox and .eml files beside them."""

    def below(folder, name):
        return decode(os.fsencode(os.path.relpath(os.path.join(folder, name), top)))

    maildir_parts = set()
    for folder, inside, files in walk_once(top):
        if "cur" in inside or "new" in inside:
            maildir_parts.update(os.path.join(folder, part) for part in ["cur", "new", "tmp"])
            for data, key, is_draft in maildir_messages(folder):
                yield data, below(folder, key), is_draft
        if folder in maildir_parts:
            continue
        for name in files:
            path = os.path.join(folder, name)
            # A link that leads nowhere may be a missing folder, so stat is left to fail.
            if stat.S_ISREG(os.stat(path).st_mode) and (is_eml(path) or is_mbox(path)):
                for data, place, is_draft in file_messages(path):
                    yield data, f"{below(folder, name)}, {place}", is_draft

    if not maildir_parts:
        raise Unreadable("this folder holds no Maildir")


def split_mails(data):
    """Splits at each line that starts a mail, and drops the marks that joining exports left."""
    pieces = re.split(rb"(?m)(?:^From |%s%s).*\n?" % (MARK, SURE_START), data)
    return [re.sub(rb"(?m)^(?:%s)+" % MARK, b"", piece) for piece in pieces]


def mbox_mails(path):
    """The mailbox module misses a "From " after a mark, and skips all before the first it sees."""
    with open(path, "rb") as file:
        skipped = b"".join(itertools.takewhile(lambda line: not line.startswith(b"From "), file))
    if skipped[:2] in WIDE_MARKS:
        skipped = skipped.decode("utf-16", "replace").encode()
    yield from split_mails(skipped.lstrip(PADDING.encode()))[1:]

    box = mailbox.mbox(path, create=False)
    try:
        for key in box.iterkeys():
            data = box.get_bytes(key)
            yield from split_mails(data) if MARK in data else [data]
    finally:
        box.close()


def mbox_messages(path):
    # The mailbox module would take any other file for an empty mbox.
    if not is_mbox(path):
        raise Unreadable("this isn't an mbox file, an .eml file or a Maildir")

    # Apple Mail exports a mailbox as NAME.mbox/mbox.
    is_drafts = holds_drafts(os.path.dirname(path) if os.path.basename(path) == "mbox" else path)
    for number, data in enumerate(mbox_mails(path), 1):
        yield data, f"message {number}", is_drafts


def file_messages(path):
    if is_eml(path):
        with open(path, "rb") as file:
            data = file.read().removeprefix(MARK)
        return [(data, "message 1", holds_drafts(os.path.dirname(path)))]
    return mbox_messages(path)


def each_mail(export, visit):
    messages = folder_messages if os.path.isdir(export) else file_messages
    try:
        for data, place, is_marked_draft in messages(export):
            try:
                mail = parse(data, place, is_marked_draft)
            except Exception:
                # The email module raises errors of many types on damaged mail. One message mustn't
                # stop the rest, and with no sender it gets reported.
                mail = Mail(place)
            visit(mail)
    except OSError as error:
        raise Unreadable(str(error)) from error

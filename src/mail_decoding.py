"""Turns the bytes of one mail into a Mail, with Python's email module."""
import email
import email.errors
import email.header
import email.utils
import re
from html.parser import HTMLParser

from stet import Header, Mail

ENCODED_WORD = r"=\?[!->@-~]+\?[BbQq]\?[ ->@-~]*\?="
ENCODED_RUN = re.compile(rf"{ENCODED_WORD}(?: ?{ENCODED_WORD})*")


def decode(data, charset=None):
    """Mail often misstates its charset. Text that isn't mostly UTF-8 is taken for Arabic Windows."""
    for candidate in [charset or "utf-8", "utf-8"]:
        try:
            text = data.decode(candidate)
            text.encode()  # UTF-7 can produce half a surrogate pair.
            return text
        except (LookupError, ValueError):
            continue

    # An excerpt may be cut inside a letter, which mustn't garble the rest.
    text = data.decode("utf-8", "replace")
    damaged = text.count("\ufffd")
    intact = sum(not c.isascii() for c in text) - damaged
    return text if intact > damaged else data.decode("cp1256")


def unfold(value):
    """The parser escapes a header's 8-bit bytes as surrogates, which this undoes too."""
    return " ".join(decode(value.encode("ascii", "surrogateescape")).split())


def decode_words(value):
    """Decodes each run of RFC 2047 words, and leaves a damaged one as it is."""

    def decode_run(match):
        try:
            parts = email.header.decode_header(match[0])
        except (email.errors.MessageError, ValueError):
            return match[0]
        return "".join(decode(data, charset) for data, charset in parts)

    return ENCODED_RUN.sub(decode_run, value)


class PlainText(HTMLParser):
    """Renders HTML as lines of text, with "> " before the quoted ones."""

    BREAKS = set(
        """address article aside blockquote br caption center dd div dl dt fieldset figcaption
        figure footer form h1 h2 h3 h4 h5 h6 header hr legend li main nav ol p pre section table tr
        ul""".split()
    )
    HIDDEN = {"script", "style", "title"}

    def __init__(self):
        super().__init__()
        self.pieces = []
        self.quote_depth = 0
        self.is_hidden = False

    def handle_starttag(self, tag, _attributes):
        self.cross(tag, is_start=True)

    def handle_endtag(self, tag):
        self.cross(tag, is_start=False)

    def cross(self, tag, is_start):
        if tag in self.HIDDEN:
            self.is_hidden = is_start
        if tag == "blockquote":
            self.quote_depth = max(self.quote_depth + (1 if is_start else -1), 0)
        if tag in self.BREAKS:
            self.pieces.append("\n> " if self.quote_depth else "\n")
        if tag in {"td", "th"}:
            self.pieces.append(" ")

    def handle_data(self, data):
        if not self.is_hidden:
            self.pieces.append(re.sub(r"\s+", " ", data))


def plain_text(html):
    parser = PlainText()
    # HTMLParser raises on a "<![" that it doesn't know, and its close() takes quadratic time on
    # unfinished tags. So a last tag flushes the text instead.
    parser.feed(html.replace("<![", "<!") + "<end>")
    return "".join(parser.pieces)


def body_of(part):
    """Returns the text that a reader sees, apart from attachments and enclosed messages."""
    if part.get_content_disposition() == "attachment":
        return ""
    content_type = part.get_content_type()
    if content_type in {"text/plain", "text/html"}:
        text = decode(part.get_payload(decode=True), part.get_content_charset())
        return plain_text(text) if content_type == "text/html" else text
    if part.get_content_maintype() != "multipart" or not part.is_multipart():
        return ""

    parts = part.get_payload()
    if content_type == "multipart/alternative":
        plain_first = sorted(parts, key=lambda inner: inner.get_content_type() != "text/plain")
        return next((text for text in map(body_of, plain_first) if text.strip()), "")

    # A phone splits the text at each photo. But a named file after the text isn't part of it.
    texts = []
    for inner in parts:
        text = body_of(inner)
        if text.strip() and not (texts and inner.get_filename()):
            texts.append(text)
    return "\n".join(texts)


def is_attachment_or_picture(part):
    if part.get_content_maintype() == "multipart":
        # One that can't be split into its parts may hold anything.
        return part.get_content_disposition() == "attachment" or not part.is_multipart()
    if part.get_content_disposition() == "attachment" or part.get_filename():
        return True
    if part.get_content_type() == "text/html":
        html = decode(part.get_payload(decode=True), part.get_content_charset())
        return re.search(r"<(img|svg|video|object|embed)\b", html, re.IGNORECASE) is not None
    return part.get_content_type() != "text/plain"


def has_attachment(message):
    """Looks in every part, since a picture may only be in the HTML that body_of passes over."""
    try:
        return any(map(is_attachment_or_picture, message.walk()))
    except Exception:
        return True  # A part with a damaged name or charset mustn't cost us the rest of the mail.


def addresses_in(value):
    """Where an entry has an address in angle brackets, the rest is a name, even if it has an @."""
    entries = [[]]
    for token in re.findall(r'"(?:[^"\\]|\\.)*"?|\([^()]*\)|<[^<>]*>|[^"(<,;]+|.', value):
        if token in {",", ";"}:
            entries.append([])
        else:
            entries[-1].append(token)

    found = []
    for tokens in entries:
        bracketed = [token for token in tokens if token[0] == "<" and "@" in token]
        found += email.utils.getaddresses(bracketed or ["".join(tokens)])
    return [address for _, address in found if "@" in address]


def parse(found):
    message = email.message_from_bytes(found.data)
    headers = [(name.lower(), unfold(value)) for name, value in message.raw_items()]

    # Addresses are split before they're decoded, so that a display name can't pass for one.
    def addresses(wanted):
        values = [value for name, value in headers if name == wanted]
        return [address for value in values for address in addresses_in(value)]

    return Mail(
        place=found.place,
        headers=[Header(name, decode_words(value)) for name, value in headers],
        from_=addresses("from"),
        reply_to=addresses("reply-to"),
        to=addresses("to"),
        cc=addresses("cc"),
        body=body_of(message),
        has_attachment=has_attachment(message),
        mailbox_names=found.mailbox_names,
        has_draft_flag=found.has_draft_flag,
    )

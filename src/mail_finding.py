"""Finds each mail in an export, with Python's mailbox module, and leaves it as bytes."""
import codecs
import collections
import mailbox
import os
import re
import stat

from mail_decoding import decode
from mbox_files import is_mbox, mails_in
from stet import Unreadable

# `data` is a mail's bytes. The other fields go into its Mail, and exports.stet describes them.
Found = collections.namedtuple("Found", "data place mailbox_names has_draft_flag", defaults=[False])


def names_of(box_path):
    paths = [os.path.abspath(box_path), os.path.realpath(box_path)]
    names = dict.fromkeys(map(os.path.basename, paths))
    return [name.encode(errors="replace").decode() for name in names]  # Stet only takes UTF-8.


def flagged_drafts(folder, box):
    """Returns their keys. Where a file's name can't have a colon, another mark stands in."""
    names = os.listdir(os.path.join(folder, "cur"))
    return {name.split(box.colon)[0] for name in names if re.search(r"[:;!]2,[A-Z]*D", name)}


def raise_error(error):
    raise error


def walk_once(top):
    """Follows links, and visits a folder just once, however many of them lead to it."""
    seen = set()
    for folder, inside, files in os.walk(top, onerror=raise_error, followlinks=True):
        real = os.path.realpath(folder)
        if real in seen:
            inside.clear()
            continue
        seen.add(real)
        inside.sort()
        yield folder, inside, sorted(files)


def maildir_messages(folder):
    box = mailbox.Maildir(folder, create=False)
    box.colon = ":2,"  # Otherwise, names that only differ after a colon are taken for one mail's.
    names, flagged = names_of(folder), flagged_drafts(folder, box)
    for key in sorted(box.keys()):
        with box.get_file(key) as file:
            yield Found(file.read(), key, names, has_draft_flag=key in flagged)


def is_eml(path):
    return path.lower().endswith(".eml")


def folder_messages(top):
    """Yields the mail of each Maildir in the folder, and of any mbox and .eml files beside them."""

    def below(folder, name):
        return decode(os.fsencode(os.path.relpath(os.path.join(folder, name), top)))

    maildir_parts = set()
    for folder, inside, files in walk_once(top):
        if "cur" in inside or "new" in inside:
            maildir_parts.update(os.path.join(folder, part) for part in ["cur", "new", "tmp"])
            for found in maildir_messages(folder):
                yield found._replace(place=below(folder, found.place))
        if folder in maildir_parts:
            continue
        for name in files:
            path = os.path.join(folder, name)
            # A link that leads nowhere may be a missing folder, so stat is left to fail.
            if stat.S_ISREG(os.stat(path).st_mode) and (is_eml(path) or is_mbox(path)):
                file_place = below(folder, name)
                for found in file_messages(path):
                    yield found._replace(place=f"{file_place}, {found.place}")

    if not maildir_parts:
        raise Unreadable("this folder holds no Maildir")


def mbox_messages(path):
    if not is_mbox(path):
        raise Unreadable("this isn't an mbox file, an .eml file or a Maildir")

    # Apple Mail exports a mailbox as NAME.mbox/mbox.
    names = names_of(os.path.dirname(path) if os.path.basename(path) == "mbox" else path)
    for number, data in enumerate(mails_in(path), 1):
        yield Found(data, f"message {number}", names)


def file_messages(path):
    if is_eml(path):
        with open(path, "rb") as file:
            data = file.read().removeprefix(codecs.BOM_UTF8)
        return [Found(data, "message 1", names_of(os.path.dirname(path)))]
    return mbox_messages(path)


def export_messages(export):
    return folder_messages(export) if os.path.isdir(export) else file_messages(export)

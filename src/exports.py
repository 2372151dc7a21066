"""The Python side of exports.stet. requirements.txt lists the files that it imports."""
from mail_decoding import parse
from mail_finding import export_messages
from stet import Mail, Unreadable


def each_mail(export, visit):
    try:
        for found in export_messages(export):
            try:
                mail = parse(found)
            except Exception:
                # The email module raises errors of many types on damaged mail. One message mustn't
                # stop the rest, and with no sender it gets reported.
                mail = Mail(found.place)
            visit(mail)
    except OSError as error:
        raise Unreadable(str(error)) from error

"""Writes mail for the scripts, and runs the built program on it."""
import os
import subprocess

DESK = os.path.join(os.path.dirname(os.path.abspath(__file__)), "..", "demo", "desk.json")
HELP = "help@wassalni.example"
MONA = "mona@mail.example"


def letter(sender, to, time, subject, rest=b"\nHello\n"):
    """`rest` is any other headers, a blank line and the body."""
    date = f"Mon, 05 Jan 2026 {time} +0200"
    return f"From: {sender}\nTo: {to}\nDate: {date}\nSubject: {subject}\n".encode() + rest


def request(customer, rest=b"\nHello\n"):
    return letter(customer, HELP, "10:00", "Order 48211", rest)


def reply(customer, rest=b"\nHello\n"):
    return letter(HELP, customer, "10:30", "Re: Order 48211", rest)


def mbox(mails):
    return b"".join(b"From - Mon Jan  5 00:00:00 2026\n" + mail + b"\n" for mail in mails)


def write(path, data):
    os.makedirs(os.path.dirname(path) or ".", exist_ok=True)
    with open(path, "wb") as file:
        file.write(data)
    return path


def maildir(path, files):
    """`files` has each mail by a name such as "cur/1"."""
    for part in ["cur", "new", "tmp"]:
        os.makedirs(f"{path}/{part}", exist_ok=True)
    for name, mail in files.items():
        write(f"{path}/{name}", mail)
    return path


def run(*arguments, desk=DESK, seconds=60):
    command = [os.environ["PROGRAM"], "--desk", desk, *arguments]
    return subprocess.run(command, capture_output=True, encoding="utf-8", timeout=seconds)


def owed_rows(report):
    """Returns the words of each row of "Still owed an answer"."""
    return [line.split() for line in report.split("Still owed an answer")[1].splitlines()[2:]]


def owed(*exports):
    """Returns the order for which each customer is still owed an answer."""
    done = run(*exports)
    assert done.returncode == 0, done
    rows = owed_rows(done.stdout)
    orders = {row[-3]: row[-4] for row in rows}  # Every request's subject here is two words.
    assert len(orders) == len(rows), done.stdout
    return orders

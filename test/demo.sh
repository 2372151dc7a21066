#!/bin/sh
# Runs the built program, $PROGRAM, on the demo, whose waits were also worked out by hand.
set -eu
cp "$(dirname "$0")"/../demo/* .

"$PROGRAM" --desk desk.json inbox.mbox sent.mbox > report
diff report.txt report

# The same mail gives the same report from a Maildir, from .eml files and with CR LF line endings.
python3 - <<'PYTHON'
import mailbox

maildir = mailbox.Maildir("Maildir")
for name, folder in [("inbox", maildir), ("sent", maildir.add_folder("Sent"))]:
    for number, message in enumerate(mailbox.mbox(f"{name}.mbox")):
        folder.add(message)
        with open(f"{name}{number}.eml", "wb") as file:
            file.write(message.as_bytes())
    with open(f"{name}.mbox", "rb") as old, open(f"{name}.crlf", "wb") as new:
        new.write(old.read().replace(b"\n", b"\r\n"))
PYTHON
for exports in Maildir '*.eml' '*.crlf'; do
  "$PROGRAM" --desk desk.json $exports > report
  diff report.txt report
done

"$PROGRAM" --desk desk.json --as-of 2026-02-19T11:00:00+02:00 inbox.mbox sent.mbox > report
grep -q '^2h 00m  Wed 2026-02-18 16:00  *1  48211  mona@mail.example' report

"$PROGRAM" --desk desk.json --messages inbox.mbox sent.mbox > report
grep -q '^2026-02-21 14:00:04  automatic notice  help@wassalni.example  salma@mail.example' report
grep -q '^2026-02-22 11:00:00  internal forward  chef@koshary.example' report

# Takes the exit code, some text that has to be printed, and the arguments.
fails() {
  expected=$1 text=$2 code=0
  shift 2
  "$PROGRAM" "$@" > output 2>&1 || code=$?
  test "$code" = "$expected"
  grep -q "$text" output
}

printf 'From: nour@mail.example\nSubject: Undated\n\nHello\n' > undated.eml
fails 1 'nour@mail.example  Undated' --desk desk.json inbox.mbox undated.eml
fails 2 'No such file' --desk desk.json inbox.mbox missing.mbox
fails 2 "isn't an mbox file" --desk desk.json desk.json
fails 2 'holds no Maildir' --desk desk.json Maildir/tmp
fails 2 'no such file' --desk missing.json inbox.mbox
sed 's/21:00-02:00/late/' desk.json > wrong.json
fails 2 'seasons.*09:00-17:00' --desk wrong.json inbox.mbox
sed 's/"staff"/"thanks_phrases": [" "], &/' desk.json > wrong.json
fails 2 'thanks_phrases.*blank' --desk wrong.json inbox.mbox

"$PROGRAM" --desk desk.json --corrections corrections.csv inbox.mbox sent.mbox > report
diff corrected.txt report

# A later row is no fault, but one that names no mail is.
"$PROGRAM" --desk desk.json --corrections corrections.csv --as-of 2026-02-19T11:00:00+02:00 \
  inbox.mbox sent.mbox > report
grep -q '^Corrections: 0 of 3 applied' report
fails 1 '^no such mail  ali@' --desk desk.json --corrections corrections.csv inbox.mbox

fails 2 'missing.csv.*no such file' --desk desk.json --corrections missing.csv inbox.mbox
for note in ' ' '"Our own test'; do
  sed "s/Our own test/$note/" corrections.csv > wrong.csv
  fails 2 'wrong.csv: line 4' --desk desk.json --corrections wrong.csv inbox.mbox
  test "$(wc -l < output)" -eq 1
done

# The clock goes from 00:00 to 01:00 on that night.
sed 's/2026-02-22 13:20/2026-04-24 00:30/' corrections.csv > wrong.csv
fails 2 'wrong.csv: line 2.*skips' --desk desk.json --corrections wrong.csv inbox.mbox

"$PROGRAM" --desk desk.json --since 2026-02-19 inbox.mbox sent.mbox > report
diff since.txt report

# The exit code is still of all the mail, and of all the rows.
fails 1 'nour@mail.example  Undated' --desk desk.json --since 2026-03-01 inbox.mbox undated.eml
fails 1 '^no such mail' --desk desk.json --since 2026-03-01 --corrections corrections.csv inbox.mbox

for day in 2026-02-30 2026-02-29 2026-2-18 20260218 18/02/2026 +026-02-18 '2026-02-18 ' '' \
  2026-02-18T00:00:00+02:00 ٢٠٢٦-٠٢-١٨; do
  code=0
  "$PROGRAM" --desk desk.json --since "$day" inbox.mbox > report 2> output || code=$?
  test "$code" = 2
  test ! -s report
  head -n 1 output | grep -q -e --since
done

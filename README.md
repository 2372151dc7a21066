# waitledger

waitledger tells a support lead how long customers really waited for an answer. A helpdesk that acknowledges every mail at once seems to answer in seconds. This command reads the desk's exported mail, and measures each wait until a person answered, counting only the hours when the desk was open. It also lists everyone who is still owed an answer.

## Running it
You need Stet, and Python 3.11 or later. From the top of the project, build the program and run it on the demo's mail:

    stet build
    tmp/main --desk demo/desk.json demo/inbox.mbox demo/sent.mbox

It prints this report:

```
Waits in open hours, as of Sun 2026-02-22 21:35 +0200
Read 6 requests, 3 human answers, 4 automatic notices, 2 internal forwards.

                              Typical  Average  Longest  Answered  Unanswered
Wait for a human answer        1h 45m   1h 33m   2h 30m         3           1
If automatic notices counted       0m       0m       1m         4           0

Longest waits
 Waited  Asked                 Answered              Order  Customer
11h 35m  Sat 2026-02-21 14:00  not yet               48502  salma@mail.example
 2h 30m  Wed 2026-02-18 16:00  Thu 2026-02-19 11:30  48211  mona@mail.example
 1h 45m  Fri 2026-02-20 00:30  Sat 2026-02-21 10:15  48390  ali@mail.example
    25m  Sun 2026-02-22 21:10  Sun 2026-02-22 21:35  -      youssef@mail.example

Still owed an answer: 1
 So far  Asked                 Follow-ups  Order  Customer            Subject
11h 35m  Sat 2026-02-21 14:00           1  48502  salma@mail.example  Charged twice
```

The first row has the real waits, and the second shows how they would look if automatic notices passed for answers. Here a typical customer waited 1h 45m for a person, though a notice came within a minute. "Typical" is the median. The averages cover the waits that were answered, and the unanswered ones are counted beside them.

To run it on your own mail:
1. Export the desk's mail, both received and sent, as mbox files, .eml files or Maildirs.
2. Copy [demo/desk.json](demo/desk.json), and put in your [addresses, opening hours and clock offsets](#the-desk-file).
3. Run the same command with your desk file and your exports.
4. Run it once with `--messages`, which lists what each message was taken for. If an acknowledgment passed for a person's answer, add its wording to the desk file.

## What's proved
The program first reads each mail, decides what kind it is, and finds its thread and its order. That goes by [rules of thumb](#rules-of-thumb-and-their-limits), and is mostly just tested. A mail that's misread or put in the wrong thread can still end the wrong wait, or restart the clock. From there on, these things are proved for any mail, in every run that finishes:

- **Only a person's answer ends a wait.** It has to be from staff, be addressed to that customer, and not have been found to be automatic or too quick, or else be given by an applied correction. No wait runs on past a later answer in its thread, or one about the order that it was already under.
- **A follow-up never restarts the clock,** if it's in the thread of a request that's waiting. A customer is never owed two answers about one order.
- **Nobody goes missing.** Putting the mail in order drops only later copies of a message. Every request is part of exactly one wait, unless an applied correction dismisses it or it's a thank-you. A request only becomes a thank-you if it was found to be bare thanks for a person's answer.
- **Waits about two orders are never merged.** A request, even a dismissed one, is filed under an order in its subject, if it has any there. A number there is only passed over in a reply, and only if some notice added it as a ticket number. A second order in the same mail, or in a reply's body, gets no wait of its own.
- **Only open hours count.** A wait's length is exactly the time in it when the desk was open, rounded down to minutes. It's never longer if notices count.
- **The figures are those of the waits.** Each row gives the median, average and longest of the waits that ended, less any that `--since` leaves out, beside the number that didn't. Every report lists each wait that's still owed, with its customer, order, length and follow-ups.
- **`--since` changes no wait, and hides nobody who is owed.** Every wait is either in the figures or counted as left out.
- **No correction is hidden.** Each row gets the first result that fits, and is listed with it, beside the figures with no corrections. Each applied row does what it says to the mail that it names, and no other row does anything.

The exact terms are the `claim` lines in src/, chiefly those of `entries` in ledger.stet, `Findings.of` in findings.stet and `Report.of` in report.stet.

## What's only tested
- Finding and reading the mail, the options, the desk file and the corrections file are only tested. So are matching addresses, choosing the time of each mail and of the report, and which mail `--as-of` leaves out.
- So are the rules of thumb: recognizing automatic mail, drafts, replies, attachments, tags and order numbers, folding Arabic spelling, finding a mail's thread, tying an acknowledgment to its request, and taking a fresh mail for a chase. Which order a thread is filed under while it has named none is only tested, and so is which wait an answer in it ends.
- Recognizing bare thanks is only tested, apart from one step: the matcher is proved to accept nothing but thanks phrases and what it takes for punctuation or emoji.
- It's only tested that every ticket number is found, that it came from an earlier notice in the same thread, and that the thread hadn't named it.
- It's only tested that the order of the corrections changes nothing in a whole run, and that a dismissed request with no new order affects threads as a thank-you does.
- Choosing a day's shifts from the week, the seasons and the holidays is only tested.
- The proofs stop at the cells of the averages, of those still owed and of the corrections. The rest of the report is only tested: its layout and wording, its first lines, the longest waits, the times and subjects that it shows, and its other lists.
- The exit codes are only tested, and so is that a run never stops on an internal error.

# Reference

## The command line
Name any number of mbox files, .eml files and Maildirs. An mbox may begin with blank lines or a byte-order mark, and so may each of several exports that were joined.

- `--desk FILE` names [the desk file](#the-desk-file), and is required.
- `--since 2026-02-19` [starts the report at that day](#starting-at-a-chosen-day).
- `--as-of 2026-02-19T11:00:00+02:00` reports as of that time. The default is the time of the last message.
- `--messages` also lists what each message was taken for.
- `--corrections FILE` applies a lead's [corrections](#corrections), such as answers that were given by phone.

It exits with 1 if some mail couldn't be counted or a correction is at fault, which the report then lists, and with 2 if an option or a file is wrong. If you move the program, keep the folder tmp/main.foreign beside it.

## The desk file
[demo/desk.json](demo/desk.json) is one to copy. Only `staff`, `offset` and `hours` are required.

| Field | What it holds |
|-|-|
| `staff` | The desk's addresses, or whole domains such as `@wassalni.example`. List each subdomain too. |
| `partners` | Restaurants, couriers and contact-form services, which aren't customers. |
| `automatic_senders` | Addresses whose mail is automatic. But if one writes to no customer, with a customer in Reply-To, that's the customer's request, as from a contact form. |
| `automatic_phrases` | Wording that marks the desk's own mail as automatic. |
| `instant_seconds` | A reply this soon after a request or a thank-you is automatic. The default is 15. |
| `thanks_phrases` | What a thank-you may say, in place of the phrases listed below. An empty list turns thank-yous off, and a blank phrase is refused. |
| `order_words`, `order_min_digits` | An order number is at least 4 digits after "order", "طلب", "طلبي" or "اوردر". Your own `order_words` replace those four, so to add a prefix such as "ORD-", list them beside it. |
| `offset`, `clock_changes` | The desk's offset from UTC, and each time that it changes. |
| `hours` | The shifts of each day, `sat` to `fri`. A day that's left out is closed, and `21:00-02:00` runs past midnight. |
| `seasons` | Dates with hours of their own, such as Ramadan. They can't overlap. |
| `closed_days` | Holidays, on which no shift starts. |

## Starting at a chosen day
Good months can hide a bad one. `--since` makes [the report](demo/since.txt) about the waits that began on a day or later:

    tmp/main --desk demo/desk.json --since 2026-02-19 demo/inbox.mbox demo/sent.mbox

```
Waits in open hours since Thu 2026-02-19, as of Sun 2026-02-22 21:35 +0200
Read 6 requests, 3 human answers, 4 automatic notices, 2 internal forwards.
Left out 1 earlier wait.

                              Typical  Average  Longest  Answered  Unanswered
Wait for a human answer        1h 05m   1h 05m   1h 45m         2           1
If automatic notices counted       0m       0m       1m         3           0
…
```

A wait is earlier if the desk's clock showed an earlier date as it began, whenever it was answered or chased. So 00:30 belongs to its own date, even in a shift that started the evening before. Earlier waits are left out of every row of the averages, and of "Longest waits". With corrections, "Left out …" counts the corrected waits.

**Nobody who is owed an answer is left out.** An earlier wait that's still running is counted under "Unanswered" and listed in "Still owed an answer", just as it is without the option, and isn't counted as left out. It weighs on no typical, average or longest wait.

"Read …", `--messages`, the list of corrections, the mail that couldn't be counted and the exit code are still of all the mail. The day has to be a real date, written that way, and may be after the report's time.

## Corrections
The mailbox can't show that a request was settled by phone, or needed no answer. Such a request stays owed, and the customer's next order can inherit its start. To correct that, keep a sheet like [demo/corrections.csv](demo/corrections.csv), and save it as UTF-8 CSV:

```
customer,time,correction,answered,note
salma@mail.example,2026-02-21 14:00,answered,2026-02-22 13:20,Omar phoned
ali@mail.example,2026-02-21 10:15,automatic,,"The courier app, not a person"
youssef@mail.example,2026-02-22 21:10,dismissed,,Our own test
```

    tmp/main --desk demo/desk.json --corrections demo/corrections.csv demo/inbox.mbox demo/sent.mbox

[The report](demo/corrected.txt) is then of the corrected mail. It gains a row for what "Wait for a human answer" would be without the option, and a list of all the corrections:

```
                              Typical  Average  Longest  Answered  Unanswered
Wait for a human answer        5h 55m   5h 55m   9h 20m         2           1
If automatic notices counted       0m       0m       1m         3           0
Before corrections             1h 45m   1h 33m   2h 30m         3           1
…
Corrections: 3 of 3 applied
Result   Customer              Time              Correction  Answered          Note
applied  salma@mail.example    2026-02-21 14:00  answered    2026-02-22 13:20  Omar phoned
applied  ali@mail.example      2026-02-21 10:15  automatic                     The courier app, not a person
applied  youssef@mail.example  2026-02-22 21:10  dismissed                     Our own test
```

Times are on the desk's clock, and are written as `--messages` writes them, with or without the seconds. A row names one counted mail, by its customer (case is ignored) and the minute or second that `--messages` shows. Every row needs a note.

| Correction | It takes | What it does |
|-|-|-|
| `answered` | a request | Counts as a human answer to that request at the `answered` time, naming no order. If the clock shows that time twice, the later counts. It's never a quick reply. It isn't mail, so "Read …" and `--messages` leave it out. |
| `dismissed` | a request | Treats that mail alone as a thank-you is treated, but counts it apart. Its follow-ups stay requests. If it's a reply with orders in its subject, it only stays in its thread if that thread has itself named one of them. Otherwise it starts its own, under the first. |
| `automatic` | a human answer | Makes it an automatic notice, for all its customers. Bare thanks for it is then a request, which another row may name. |

Each row gets the first result that fits. Results 2 to 5 are faults, which give exit code 1.
1. "later": either of its times is after the report's time, which corrections never move, so use `--as-of` for a call after the last mail. Here a `time` that the clock shows twice means the earlier.
2. "no such mail".
3. "several mails". Adding the seconds usually mends that.
4. "named twice": another row that got this far names the same mail. Neither is applied.
5. "too early": the answer isn't at least a second after its request.
6. "applied".

It exits with 2 and no report, naming the line, for broken CSV, another header, an unknown correction, a blank customer or note, a time that's unreadable or that the clock skips, or an `answered` time that's missing or is given for another correction.

Corrections have these limits:
- A second `--corrections` replaces the first, with no warning.
- A correction is taken on trust. Nothing checks that a call was made, or that a dismissed request needed no answer.
- One customer's mails of the same kind and second can't be told apart, so no row can name one of them.
- A dismissed mail is no chase, so an answer to a dismissed fresh mail no longer ends a numbered wait that it chased. If neither has a number, it still does.

## Rules of thumb, and their limits
**Arabic spelling.** Wherever wording is matched or subjects are compared, ى counts as ي and ة as ه, and vowel marks and stretching (ـ) are ignored. That includes the desk file's words. Subjects are still shown as they were written.

**A chase in a fresh mail.** A request that's tied to no earlier thread, by its headers or its subject, is a follow-up if that customer has exactly one wait running, unless the two are about different order numbers. If only one has a number, the wait is under that number. It keeps its first request's time and subject, and a human answer in either thread ends it.
- There's no time limit, so a request that was never answered gives its start to the customer's next order, even days later.
- An unrelated question can be taken for a chase, and its answer then ends the older wait. If it named no order, and the customer gives a different number in its thread before it's answered, it moves to that number, and the older numbered wait stays where it was.
- With several waits running, no guess is made.

**A thank-you.** It starts no wait, ends none, and is neither a follow-up nor a chase. The report's second line counts them, if there are any. A mail that would be a request is a thank-you if all of these hold:
- By its headers, it replies to a human answer to that customer. It keeps that answer's subject, apart from prefixes such as "Re:" and tags such as "[Ticket 77]".
- It has no attachment or picture, not even the desk's own logo in the quotation.
- The customer's own words are one or more thanks phrases, and nothing else but spaces, punctuation and emoji, with no "?" or "؟". Case, Arabic vowel marks and forms of alef are ignored. Own words leave out quoted text, the "On … wrote:" or "في … كتب …:" before it, and a line such as "Sent from my iPhone".

The usual phrases are "thanks", "thank you", "thanks a lot", "thank you very much", "many thanks", "شكرا", "شكرا جزيلا", "متشكر", "متشكرة" and "تسلم". The rule has these limits:
- Anything else stays a request, such as "Thanks. But the drink is missing", thanks with a signature, or thanks for an automatic notice. It's shown as owed until someone answers it, and the customer's next order can take over its start.
- A bare thanks for "We're looking into it" leaves nobody owed, since that answer ended the wait.
- Words that look just like a quotation aren't seen. That's so of any that a customer types below an "Original Message" with no ">" marks, or of "On Monday it was cold, and you wrote:" just above a quotation.

**A quick reply.** One that comes within `instant_seconds` of a request or a thank-you is automatic if it replies to that mail or to nothing. Since clocks differ, it may be dated that much before the mail too. Ids that belong to no counted message, such as a helpdesk's ticket id, are passed over, and it replies to the nearest that's left.
- A quick reply to some other counted message stays human, even if a machine sent it, since a person's answer may cross a request by chance. So an unmarked acknowledgment of a follow-up ends the wait, if it replies to the thread's first mail.

**An acknowledgment with no links.** A notice that has no links and names no order joins the request before it, even with other notices between them. But if it lacks that request's subject, and repeats one with which the customer began another thread, it joins the latest such thread.
- It doesn't join a request that's dated just after it. A customer's reply to it then goes to an earlier request or starts a second wait, and the answer to that leaves the right one owed.

**An order number.** Only these may stand between the order word and the number, in any mix, so "My order cost 1250 pounds" names no order:
- spaces, and the marks `#`, `:`, `-`, `.` and `(`
- "number", "no", "id" and "is"
- "رقم", "هو" and "بتاعي"
- a mobile number, which is never an order number. That's exactly eleven digits, Western or Arabic, that begin 010, 011, 012 or 015. A phone number written in another way, such as "0100 123 4567" or a landline's, can still be misread as an order.

The number ends at its first mark, so "Order 2026-0111" is order 2026.

**A ticket number.** When a notice replies to a request, a number in its subject that neither that request nor its thread had named is a ticket number, as in "تم فتح الطلب رقم 7788". In the subjects of later replies in that thread, dismissed or not, it names no order.
- A true order number that's added this way is missed.
- The ticket number of a notice with no links still passes for an order, so a reply that keeps that subject starts a second wait.
- It still names an order in a body, in a fresh mail and in another thread.

**Other mail that can give a wrong figure,** with no warning:
- A request waits on just one order, and a reply's body can't add another. So "order 48390 never came either" gets no row, and is ended by the first order's answer.
- A fresh mail from the desk that names no order ends the customer's unnumbered wait, even if it's an unmarked promotion. It ends a numbered one too if it has that thread's subject, even a blank one or one as common as "Help".
- A customer's fresh mail with a blank subject, or one that they've used before, joins that older thread in the same way, and so isn't taken for a chase.
- An answer that's dated before the request that it replies to doesn't end the wait, so an agent's slow clock leaves the customer owed.
- In a folder, a file that's compressed, or has other text before its first "From " line, isn't taken for an mbox, and is passed over. An mbox in cur/ or new/ is read as one mail, and exports in UTF-8 and UTF-16 can't be joined.
- A contact form that writes from a noreply address needs an entry in `partners`. Without one, its requests are counted as automatic notices.
- Text after "On Monday, … wrote:" with no ">" marks is the sender's own, so a person who quotes an acknowledgment that way is taken for automatic.
- Text after a line such as "From: mona@…" is a quotation, so a contact form that starts that way loses its order number.
- A subject of just "Out of office" isn't automatic. For the desk's own mail, add it to `automatic_phrases`.
- Mail from no_reply@, or with the subject "[Auto-Reply]", passes for a person's until the desk file covers it, in `automatic_senders` or `automatic_phrases`.
- A request that's marked as bulk mail, as a mailing list may do, is taken for an automatic notice.
- An answer that bounced, or is still in an Outbox, ends the wait.
- The lines in an HTML `<pre>` aren't told apart, so a quotation there can pass for the sender's own words, or hide them.
- In an mbox, a body's line that begins "From " is taken for a quotation, so an order number on it is missed.
- A space after the value of Content-Transfer-Encoding, or a fold or a comment in it, hides the body.

[NOTES.md](NOTES.md) has the other rules for classifying and grouping messages.

## Tests and speed
The tests of a module are beside it, and src/reports/ has the tests of whole reports, by subject. `stet test --scripts` runs them all, along with the scripts in test/, and `stet prove` checks the proofs.

test/large.py compares the report on a year of mail, at each of two desks, with a separate minute-by-minute model. That mail has fresh chases, late numbers, mobile numbers, thank-yous, unmarked acknowledgments, ticket numbers, late notices, Egyptian spelling, copies and drafts, and a third year has many corrections. slow/large.sh runs it on nearly seven times as much mail. test/hostile.py checks that megabytes of broken HTML, and other mail that's made to stall a run, are read in time. test/layouts.py tries drafts, joined exports and random trees of folders, and test/formats.py tries many ways to write the same words, thanks and addresses.

Measured by hand, 490,000 messages in 335 MB take 40 to 75 seconds, depending on the machine, and 600 MB. On one core of a slower machine, 374,000 took 103 seconds and 445 MB. With 106,000 corrections, a run on 464,000 messages took 60 seconds in place of 53, and 70 MB more.

## Finding your way in the code
Mail goes through these steps, all in src/. main.stet reads the options and starts them.

| Step | Where it is |
|-|-|
| Find and decode the mail, in Python | exports.stet, mail_finding.py, mbox_files.py and mail_decoding.py |
| Classify each mail by itself, and collect it | intake.stet and messages.stet, with kinds.stet, drafts.stet, wording.stet and thanks.stet |
| Drop copies, spot quick replies and thank-yous, and apply corrections | findings.stet, which runs history.stet and corrections.stet, and then the ledger |
| Put each customer's mail in threads, and file it by order | links.stet, and then clerk.stet |
| Find the waits, and measure them | ledger.stet, with waits.stet and timetable.stet |
| Write the report | report.stet |

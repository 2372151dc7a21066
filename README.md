# waitledger

Works out from a support mailbox how long customers really waited: until a human answered them, and counting only the desk's open hours.

Build it with `stet build`, which needs Python 3.11 or later. Keep tmp/main.foreign beside the program. Then:

    tmp/main --desk demo/desk.json demo/inbox.mbox demo/sent.mbox

```
Waits in open hours, as of Sun 2026-02-22 21:35 +0200
Read 6 requests, 3 human answers, 4 automatic notices, 2 internal forwards.

                              Typical  Average  Longest  Answered  Unanswered
Wait for a human answer        1h 45m   1h 33m   2h 30m         3           1
If automatic notices counted       0m       0m       1m         4           0

Longest waits
 Waited  Asked                 Answered              Order  Customer
11h 35m  Sat 2026-02-21 14:00  not yet               48502  salma@mail.example
 2h 30m  Wed 2026-02-18 16:00  Thu 2026-02-19 11:30  48211  mona@mail.example
 1h 45m  Fri 2026-02-20 00:30  Sat 2026-02-21 10:15  48390  ali@mail.example
    25m  Sun 2026-02-22 21:10  Sun 2026-02-22 21:35  -      youssef@mail.example

Still owed an answer: 1
 So far  Asked                 Follow-ups  Order  Customer            Subject
11h 35m  Sat 2026-02-21 14:00           1  48502  salma@mail.example  Charged twice
```

Name any number of mbox files, .eml files and Maildirs, and include the sent mail. An mbox may begin with blank lines or a byte-order mark, and so may each of several exports that were joined. "Typical" is the median. The averages cover the answered waits, and the unanswered are counted beside them.

- `--since 2026-02-19` [starts the report at that day](#starting-at-a-chosen-day).
- `--as-of 2026-02-19T11:00:00+02:00` reports as of that time. The default is the time of the last message.
- `--messages` also lists what each message was taken for. Use it to spot an acknowledgment that passes as human, and add its wording to the desk file.
- `--corrections FILE` applies a lead's [corrections](#corrections), such as answers that were given by phone.

It exits with 1 if some mail couldn't be counted or a correction is at fault, which the report then lists, and with 2 if an option or a file is wrong.

## Starting at a chosen day
Good months can hide a bad one. `--since` makes [the report](demo/since.txt) about the waits that began on a day or later:

    tmp/main --desk demo/desk.json --since 2026-02-19 demo/inbox.mbox demo/sent.mbox

```
Waits in open hours since Thu 2026-02-19, as of Sun 2026-02-22 21:35 +0200
Read 6 requests, 3 human answers, 4 automatic notices, 2 internal forwards.
Left out 1 earlier wait.

                              Typical  Average  Longest  Answered  Unanswered
Wait for a human answer        1h 05m   1h 05m   1h 45m         2           1
If automatic notices counted       0m       0m       1m         3           0
…
```

A wait is earlier if it began on an earlier date by the desk's clock, whenever it was answered or chased. So 00:30 belongs to its own date, even in a shift that started the evening before. Earlier waits are left out of every row of the averages, and of "Longest waits". With corrections, "Left out …" counts the corrected waits.

**Nobody who is owed an answer is left out.** An earlier wait that's still running is counted under "Unanswered" and listed in "Still owed an answer", just as it is without the option, and isn't counted as left out. It weighs on no typical, average or longest wait.

"Read …", `--messages`, the list of corrections, the mail that couldn't be counted and the exit code are still of all the mail. The day has to be a real date, written that way, and may be after the report's time.

## The desk file
[demo/desk.json](demo/desk.json) is one to copy. Only `staff`, `offset` and `hours` are required.

| Field | What it holds |
|-|-|
| `staff` | The desk's addresses, or whole domains such as `@wassalni.example`. List each subdomain too. |
| `partners` | Restaurants, couriers and contact-form services, which aren't customers. |
| `automatic_senders` | Addresses whose mail is automatic. But if one writes to no customer, with a customer in Reply-To, that's the customer's request, as from a contact form. |
| `automatic_phrases` | Wording that marks the desk's own mail as automatic. |
| `instant_seconds` | A reply this soon after a request or a thank-you is automatic. The default is 15. |
| `thanks_phrases` | What a thank-you may say, in place of the phrases listed below. An empty list turns thank-yous off, and a blank phrase is refused. |
| `order_words`, `order_min_digits` | An order number is at least 4 digits after "order", "طلب", "طلبي" or "اوردر". Your own `order_words` replace those four, so to add a prefix such as "ORD-", list them beside it. |
| `offset`, `clock_changes` | The desk's offset from UTC, and each time that it changes. |
| `hours` | The shifts of each day, `sat` to `fri`. A day that's left out is closed, and `21:00-02:00` runs past midnight. |
| `seasons` | Dates with hours of their own, such as Ramadan. They can't overlap. |
| `closed_days` | Holidays, on which no shift starts. |

## Corrections
The mailbox can't show that a request was settled by phone, or needed no answer. Such a request stays owed, and the customer's next order can inherit its start. To correct that, keep a sheet like [demo/corrections.csv](demo/corrections.csv), and save it as UTF-8 CSV:

```
customer,time,correction,answered,note
salma@mail.example,2026-02-21 14:00,answered,2026-02-22 13:20,Omar phoned
ali@mail.example,2026-02-21 10:15,automatic,,"The courier app, not a person"
youssef@mail.example,2026-02-22 21:10,dismissed,,Our own test
```

    tmp/main --desk demo/desk.json --corrections demo/corrections.csv demo/inbox.mbox demo/sent.mbox

[The report](demo/corrected.txt) is then of the corrected mail. It gains a row for what "Wait for a human answer" would be without the option, and a list of all the corrections:

```
                              Typical  Average  Longest  Answered  Unanswered
Wait for a human answer        5h 55m   5h 55m   9h 20m         2           1
If automatic notices counted       0m       0m       1m         3           0
Before corrections             1h 45m   1h 33m   2h 30m         3           1
…
Corrections: 3 of 3 applied
Result   Customer              Time              Correction  Answered          Note
applied  salma@mail.example    2026-02-21 14:00  answered    2026-02-22 13:20  Omar phoned
applied  ali@mail.example      2026-02-21 10:15  automatic                     The courier app, not a person
applied  youssef@mail.example  2026-02-22 21:10  dismissed                     Our own test
```

Times are on the desk's clock, and may have seconds. A row names one counted mail, by its customer (case is ignored) and the minute or second that `--messages` shows. Every row needs a note.

| Correction | It takes | What it does |
|-|-|-|
| `answered` | a request | Counts as a human answer to that request at the `answered` time, naming no order. If the clock shows that time twice, the later counts. It's never a quick reply. It isn't mail, so "Read …" and `--messages` leave it out. |
| `dismissed` | a request | Treats that mail alone as a thank-you is treated, but counts it apart. Its follow-ups stay requests. If it's a reply with orders in its subject, it only stays in its thread if that thread has itself named one of them. Otherwise it starts its own, under the first. |
| `automatic` | a human answer | Makes it an automatic notice, for all its customers. Bare thanks for it is then a request, which another row may name. |

Each row gets the first result that fits. Results 2 to 5 are faults, which give exit code 1.
1. "later": either of its times is after the report's time, which corrections never move, so use `--as-of` for a call after the last mail. Here a `time` that the clock shows twice means the earlier.
2. "no such mail".
3. "several mails". Adding the seconds usually mends that.
4. "named twice": another row that got this far names the same mail. Neither is applied.
5. "too early": the answer isn't at least a second after its request.
6. "applied".

It exits with 2 and no report, naming the line, for broken CSV, another header, an unknown correction, a blank customer or note, a time that's unreadable or that the clock skips, or an `answered` time that's missing or is given for another correction.

Corrections have these limits:
- A second `--corrections` replaces the first, with no warning.
- A correction is taken on trust. Nothing checks that a call was made, or that a dismissed request needed no answer.
- One customer's mails of the same kind and second can't be told apart, so no row can name one of them.
- A dismissed mail is no chase, so an answer to a dismissed fresh mail no longer ends a numbered wait that it chased. If neither has a number, it still does.

## Rules of thumb, and their limits
**Arabic spelling.** Wherever wording is matched or subjects are compared, ى counts as ي and ة as ه, and vowel marks and stretching (ـ) are ignored. That includes the desk file's words. Subjects are still shown as they were written.

**A chase in a fresh mail.** A request that's tied to no earlier thread, by its headers or its subject, is a follow-up if that customer has exactly one wait running, unless the two are about different order numbers. If only one has a number, the wait is under that number. It keeps its first request's time and subject, and a human answer in either thread ends it.
- There's no time limit, so a request that was never answered gives its start to the customer's next order, even days later.
- An unrelated question can be taken for a chase, and its answer then ends the older wait. If it named no order, and the customer gives a different number in its thread before it's answered, it moves to that number, and the older numbered wait stays where it was.
- With several waits running, no guess is made.

**A thank-you.** It starts no wait, ends none, and is neither a follow-up nor a chase. The report's second line counts them, if there are any. A mail that would be a request is a thank-you if all of these hold:
- By its headers, it replies to a human answer to that customer. It keeps that answer's subject, apart from prefixes such as "Re:" and tags such as "[Ticket 77]".
- It has no attachment or picture, not even the desk's own logo in the quotation.
- The customer's own words are one or more thanks phrases, and nothing else but spaces, punctuation and emoji, with no "?" or "؟". Case, Arabic vowel marks and forms of alef are ignored. Own words leave out quoted text, the "On … wrote:" or "في … كتب …:" before it, and a line such as "Sent from my iPhone".

The usual phrases are "thanks", "thank you", "thanks a lot", "thank you very much", "many thanks", "شكرا", "شكرا جزيلا", "متشكر", "متشكرة" and "تسلم". The rule has these limits:
- Anything else stays a request, such as "Thanks. But the drink is missing", thanks with a signature, or thanks for an automatic notice. It's shown as owed until someone answers it, and the customer's next order can take over its start.
- A bare thanks for "We're looking into it" leaves nobody owed, since that answer ended the wait.
- Words that look just like a quotation aren't seen. That's so of any that a customer types below an "Original Message" with no ">" marks, or of "On Monday it was cold, and you wrote:" just above a quotation.

**A quick reply.** One that comes within `instant_seconds` of a request or a thank-you is automatic if it replies to that mail or to nothing. Ids that belong to no counted message, such as a helpdesk's ticket id, are passed over, and it replies to the nearest that's left.
- A quick reply to some other counted message stays human, even if a machine sent it, since a person's answer may cross a request by chance. So an unmarked acknowledgment of a follow-up ends the wait, if it replies to the thread's first mail.

**An acknowledgment with no links.** A notice that has no links and names no order joins the request before it, even with other notices between them. But if it lacks that request's subject, and repeats one with which the customer began another thread, it joins the latest such thread.
- It doesn't join a request that's dated just after it. A customer's reply to it then goes to an earlier request or starts a second wait, and the answer to that leaves the right one owed.

**An order number.** Only these may stand between the order word and the number, in any mix, so "My order cost 1250 pounds" names no order:
- spaces, and the marks `#`, `:`, `-`, `.` and `(`
- "number", "no", "id" and "is"
- "رقم", "هو" and "بتاعي"
- a mobile number, which is never an order number. That's exactly eleven digits, Western or Arabic, that begin 010, 011, 012 or 015. A phone number written in another way, such as "0100 123 4567" or a landline's, can still be misread as an order.

The number ends at its first mark, so "Order 2026-0111" is order 2026.

**A ticket number.** When a notice replies to a request, a number in its subject that neither that request nor its thread had named is a ticket number, as in "تم فتح الطلب رقم 7788". In the subjects of later replies in that thread, dismissed or not, it names no order.
- A true order number that's added this way is missed.
- The ticket number of a notice with no links still passes for an order, so a reply that keeps that subject starts a second wait.
- It still names an order in a body, in a fresh mail and in another thread.

**Other mail that can give a wrong figure,** with no warning:
- A request waits on just one order, and a reply's body can't add another. So "order 48390 never came either" gets no row, and is ended by the first order's answer.
- A fresh mail from the desk that names no order ends the customer's unnumbered wait, even if it's an unmarked promotion. It ends a numbered one too if it has that thread's subject, even a blank one or one as common as "Help".
- A customer's fresh mail with a blank subject, or one that they've used before, joins that older thread in the same way, and so isn't taken for a chase.
- An answer that's dated before the request that it replies to doesn't end the wait, so an agent's slow clock leaves the customer owed.
- In a folder, a file that's compressed, or has other text before its first "From " line, isn't taken for an mbox, and is passed over. An mbox in cur/ or new/ is read as one mail, and exports in UTF-8 and UTF-16 can't be joined.
- A contact form that writes from a noreply address needs an entry in `partners`. Without one, its requests are counted as automatic notices.
- Text after "On Monday, … wrote:" with no ">" marks is the sender's own, so a person who quotes an acknowledgment that way is taken for automatic.
- Text after a line such as "From: mona@…" is a quotation, so a contact form that starts that way loses its order number.
- A subject of just "Out of office" isn't automatic. For the desk's own mail, add it to `automatic_phrases`.
- Mail from no_reply@, or with the subject "[Auto-Reply]", passes for a person's until the desk file covers it, in `automatic_senders` or `automatic_phrases`.
- A request that's marked as bulk mail, as a mailing list may do, is taken for an automatic notice.
- An answer that bounced, or is still in an Outbox, ends the wait.
- The lines in an HTML `<pre>` aren't told apart, so a quotation there can pass for the sender's own words, or hide them.
- In an mbox, a body's line that begins "From " is taken for a quotation, so an order number on it is missed.
- A space after the value of Content-Transfer-Encoding, or a fold or a comment in it, hides the body.

[NOTES.md](NOTES.md) has the other rules for classifying and grouping messages.

## What's proved
These hold for any messages, once they've been read, classified and put in threads. Those steps are [mostly just tested](#whats-only-tested), and a mail that's misread or put in the wrong thread can still end the wrong wait, or restart the clock. The proofs are about runs that finish: that a run never stops on an internal error is only tested.

**Which mail counts** (src/kinds.stet and src/history.stet)
- A mail is classified as a human answer only if it's from staff, wasn't found to be automatic, and has the customer in To.
- Putting mail in order drops only later copies of a message that's kept.
- Exactly the quick replies described above become notices. Since clocks differ, that includes one that's dated up to `instant_seconds` before the customer's mail.
- A request becomes a thank-you only if it was found to be bare thanks, and replies to a human answer to that customer under the same subject. It always does then, unless the answer's id was reused. Without corrections, nothing else about any message changes.
- Bare thanks must say nothing more. One step of that is proved: the phrase matcher accepts only thanks phrases, spaces, punctuation and emoji (`is_made_of` in src/thanks.stet). Finding the customer's own words, telling punctuation and emoji from the rest, and acting on the matcher's answer are only tested.

**Corrections** (src/results.stet, src/corrections.stet and src/findings.stet), once their file has been read
- Each row gets the first result that fits, by a rule that doesn't depend on the order of the rows.
- A request is dismissed, or an answer made automatic, exactly when an applied row says so of that very mail. The only other request that's left out of the waits is a thank-you.
- Each applied `answered` row adds an answer to its request's customer at its time, and no other row adds any.
- A dismissed request with orders in its subject, apart from ticket numbers, is in a thread that has itself named one of them, and is filed under that order.

**The waits** (`entries` in src/ledger.stet, and src/clerk.stet)
- A wait starts with a customer's request, and only a human answer to that customer ends it. Only requests are part of it, so a thank-you or a dismissed request never starts, joins or ends one.
- A wait never runs on past an answer to one of its requests. That means a human answer that's dated after the request, and is in its thread, is about the order that it was already under, or is given to it by an applied row.
- Every request is part of exactly one wait, and a wait's follow-ups are all its requests but the first.
- A follow-up in the thread of a waiting request joins that wait, so it never restarts the clock.
- A customer's waits for one order never overlap, and at most one of them is still owed. One overlap is allowed: a wait that began with no number can take that order's, through a chase, after the other wait has ended.
- Waits about two orders are never merged. A request stays under the number that its thread had named by then. One with numbers in its subject is under one of those, and otherwise one that replies to nothing is under a number in its body, if it has any. That doesn't cover a second order in the same mail, or in a reply's body, which gets no wait of its own.
- A number in a subject is only passed over as a ticket's in a reply, and only if some notice had it in its subject, in reply to a customer's mail that didn't name it. The other lines here mean a subject's numbers without those. Telling a reply from a fresh mail, that the notice was an earlier one in the same thread, that the thread hadn't named the number, and that every ticket number is found are only tested.
- A wait's length is exactly the seconds in it when the desk was open, rounded down to minutes. If notices counted, it would end at the first notice or answer that's grouped with it, and never be longer.

**Starting at a day** (src/periods.stet, and `no_wait_is_hidden` in src/report.stet)
- `--since` changes no wait, and a wait is earlier exactly if the desk's clock showed an earlier date as it began.
- The answered and unanswered waits in "Wait for a human answer", and those counted as left out, add up to all the waits.
- Whatever the day, "Unanswered" and "Still owed an answer" are of all the waits. No other figure in the averages has an earlier wait in it, and "Longest waits" is given none to choose from.

**The report** (src/figures.stet, src/findings.stet and src/report.stet)
- Each row of averages gives the median, average and longest of the waits that ended, beside the number that ended and the number that didn't. Earlier waits are only in that last number.
- "Still owed an answer" has one row for each unanswered wait and no other, with its customer, order, length and follow-ups.
- Every printed report has both of those tables, made from all the waits but those that `--since` leaves out.
- With corrections, it lists every row in the file's order, with its result and cells, and "Before corrections" is of the waits with no row applied.

These proofs stop at a table's cells. Lining them up, the columns' headings, and writing a length as "1h 45m" or a result as "too early" are only tested.

## What's only tested
- Finding and reading mail in Python, reading the options, the desk file and the corrections file, matching addresses, choosing the time of each mail and of the report, and which mail `--as-of` leaves out.
- Recognizing automatic mail, drafts, bare thanks, attachments, a subject's tags, and order and mobile numbers, folding Arabic spelling, finding a message's thread and the number that a thread names, tying an acknowledgment to its request, and taking a fresh mail for a chase. These go by rules of thumb, which real mail can defeat.
- Which order a thread is filed under while it has named none, and so which wait an answer in that thread ends.
- That the order of the corrections changes nothing else in a whole run, that a dismissed request with no new order in its subject affects threads just as a thank-you does, and the exit codes.
- Choosing a day's shifts from the week, the seasons and the holidays.
- The rest of the report: its first lines (which count the thank-yous and dismissed requests, and show the day and the number of earlier waits), the longest waits, the times and subjects that it shows, and the lists of messages and of mail that couldn't be counted.

test/large.py compares the report on a year of mail, at each of two desks, with a separate minute-by-minute model. That mail has fresh chases, late numbers, mobile numbers, thank-yous, unmarked acknowledgments, ticket numbers, late notices, Egyptian spelling, copies and drafts, and a third year has many corrections. slow/large.sh runs it on nearly seven times as much mail. test/hostile.py checks that megabytes of broken HTML, and other mail that's made to stall a run, are read in time. test/layouts.py tries drafts, joined exports and random trees of folders, and test/formats.py tries many ways to write the same words, thanks and addresses.

Measured by hand, 490,000 messages in 335 MB take 40 to 75 seconds, depending on the machine, and 600 MB. On one core of a slower machine, 374,000 took 103 seconds and 445 MB. With 106,000 corrections, a run on 464,000 messages took 60 seconds in place of 53, and 70 MB more.

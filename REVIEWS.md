# Reviews

## 2027-01-08, at 5bb684f
Five bugs, each seen in the built program. None is in `--since`.

I tried `--since` with bad dates, at midnight and at a clock change; odd dates, addresses, HTML and Arabic; and exports that were piped, linked, cut short, given twice or inside a folder. Those gave no fault but the ones below. On 3,000 random customers' mail with corrections, nothing panicked, the order of the rows and a second copy of the mail changed no figure, and with `--since` the waits added up and the same people were owed.

### Bugs, worst first
Each uses demo/desk.json, and exits with 0 and no warning. Requests go from mona@mail.example to help@wassalni.example, and answers go the other way. Times are Date headers at +0200, on 2026-01-05 unless another day is given. A reply has In-Reply-To and the whole chain in References.

**1. An acknowledgment that's a second early lets an answer about one order end another's wait.**
- 09:00:00, a request "Order 1111", which nobody answers.
- 10:00:00, a request that replies to it, with the subject "Order 2222".
- 09:59:59, the acknowledgment of that second request: a reply to it, "Re: Order 2222", with `Auto-Submitted: auto-replied`.
- 11:00:00, a human answer "Re: Order 2222", which replies to the acknowledgment.

Right: 1111 is still owed, as it is if the acknowledgment is dated 10:00:00. By NOTES.md, the second request starts a new thread, and an answer ends only its thread's order and those that it names. Got: both are answered at 11:00, and "Still owed an answer: nobody".

It can also restart the clock, against rule 2. Answer 1111 at 09:30, let "Order 2222" reply to that answer, and give the early acknowledgment the subject "Ticket received". Mona replies to it at 12:00 with "any news?", and is answered at 12:10. Right: 2222 waited 2h 10m. Got: a new 10m wait under 1111, and 2222 still owed.

**2. An answer to a dismissed reply about another order can still end the older order's wait.**
- 09:00, a request "Order 1111".
- 09:30, a fresh chase "Any news", with no number.
- 10:00, a request that replies to the chase, with the subject "Order 2222".
- 11:00, a human answer to that, "Re: Order 2222".
- The correction `mona@mail.example,2026-01-05 10:00,dismissed,,x`.

Right: 1111 is still owed, as it is without the row. TICKET.md says "An answer to it then doesn't end the older order's wait", with no exception for this. Got: 1111 is answered at 11:00, and "Still owed an answer: nobody". It's the same if only the chase names 1111, and the dismissed mail replies to the first request. README.md lists this as a limit, and a test in src/threads.tests expects it, but the ticket rules it out.

**3. In an HTML-only mail, the lines of a `<pre>` aren't told apart, so a complaint can pass for thanks.**
A request "Order 1111" at 09:00 is answered at 09:30. At 10:00 Mona replies, under the same subject, in text/html:

    <p>Thanks</p><pre>&gt; We sent it again.

    But the drink is missing
    </pre>

Right: a request that's owed, by rule 9, as it is for the same lines in plain text. Got: "1 thank-you", and nobody owed.

A quotation that comes later in a `<pre>` is taken for the sender's own words. A person's answer `<pre>Refunded. Omar⏎⏎&gt; We have received your message⏎</pre>` was counted as an automatic notice. An answer about 2222 that quoted `&gt; Late, just like order 1111` that way ended 1111's wait too.

**4. A mail with no subject joins any older mail that had none, so a chase restarts the clock.**
- 09:00, a request with no Subject and the body "order 1111 cold", answered at 09:30.
- 2026-02-02 09:00, a request "Order 2222".
- 2026-02-02 15:00, a fresh mail with no Subject and the body "any news?", answered by a reply at 15:10.

Right: 2222 waited 6h 10m, and nobody is owed. The chase has no headers or subject to tie it to a thread, and one wait is running, so it's a follow-up (README.md, and rule 2). Got: a 10m wait under January's order 1111, and 2222 still owed.

Likewise, if the first request goes unanswered, a desk mail a week later with no subject, no links and the body "Try our new menu" ends 1111's wait. README.md says that such a mail "never ends a numbered one".

**5. In a folder, an mbox that starts with a blank line or a byte-order mark is dropped in silence.**
Name a folder that has empty cur/, new/ and tmp/, a copy of demo/sent.mbox, and demo/inbox.mbox with one blank line put before it.

Right: read it, as Python's mailbox does, or refuse it with exit code 2, as happens when that file is named directly (rule 6). Got: "Read 0 requests" and "Still owed an answer: nobody", with no word of the file.

### For the owner to decide
I ran each of these. They follow README.md or NOTES.md, but could hurt a user.

`--since` departs from its ticket: an earlier wait that's unanswered stays under "Unanswered" and "Still owed an answer". So a request from January 5 is counted and listed in a report since February 1. Is that wanted?

Someone who is owed isn't shown:
- Egyptian spelling such as "طلبى رقم 1111", with ى, names no order. Two such orders made one wait, which the answer to the second ended.
- "Order 2026-0111" and "Order 2026-0222" are both order 2026, with the same result.
- A request that a list or a form passes on, with the customer in Reply-To, is an internal forward if another outsider is on Cc. One from a noreply form that isn't in `partners` is a notice.
- An answer that quotes "just like order 1111" below "On Monday, Mona wrote:", with no ">" marks, ends that order's wait too.
- "order 2222 never came either" in a reply's body gets no wait.
- A complaint typed below "Thanks" and an "Original Message" line is a thank-you. After bare thanks for "We're looking into it", nobody is owed either.
- Each of these ended a wait: an unmarked promotion, a reply with the subject "Out of office", the answer to an unrelated fresh question, and an unmarked acknowledgment two seconds after a follow-up that replied to the thread's first mail.

Someone who was answered stays owed, or a wait is wrong:
- A chase with a subject that the customer has used before, such as "Help", goes as in bug 4, however old that thread is.
- A person's fresh answer about one order becomes a notice if the customer writes about another ten seconds *after* it.
- Thanks is a new request if it's signed, or if its quotation is introduced by "في … تمت كتابة ما يلي بواسطة …:".
- An answer doesn't end the wait if the agent's clock puts it before the request, if it quotes the stock phrase with no ">" marks, or if it answers a dismissed chase.
- A reply to an acknowledgment that has no links, and is dated a second before its request, starts a second wait.
- An order that was answered in 10 minutes showed 49h 10m, since it took the start of an unanswered "Hello" from the week before.
- A form that begins "From: mona@…" loses its order number, and no correction can name one of two requests of the same second.

Speed: 40,000 short messages took 15 to 16 seconds here, from one customer or from many. That's under half the slowest rate that README.md gives.

## 2027-01-08, a second review, at b3ea480
Seven more bugs, each seen in the built program. The code hasn't changed since the review above.

I tried several and late acknowledgments, ticket numbers, the desk's lists of senders, transfer encodings, the same mail as an mbox and as a Maildir, odd Maildirs and mailbox names, broken desk and corrections files, and `--as-of` in the year 9999. Those gave no fault but the ones below. On 300 random desks, with seasons, holidays, night shifts and clock changes, all 1,500 waits matched a separate minute-by-minute count. 20,000 named .eml files took 4 seconds, and so did one mail of 30 MB.

### Bugs, worst first
The desk, addresses, times and replies are as in the review above, and each run exits with 0 and no warning. A notice goes from the desk to Mona, with `Auto-Submitted: auto-replied`. Mail that isn't called a reply has no In-Reply-To or References.

**1. In an mbox, a line that begins "From " is taken for a quotation, so two orders are merged.**
- 09:00, a request "Order 1111".
- 10:00, a request "Missing drink", with the body "From order 2222 the drink is missing".
- 11:00, a human answer that replies to the first.

Write them with Python's `mailbox.mbox`, which stores that line as ">From order …".

Right: 2222 is still owed, by rule 7, as it is when the same mails are in a Maildir. Got: one wait under 1111, and "Still owed an answer: nobody".

**2. A space after "base64" hides a mail's words, so an acknowledgment passes for a person.**
- 09:00, a request "Order 1111".
- 09:01, the desk's reply, with no automatic header. Its body is the stock phrase "تم استلام رسالتك" in UTF-8 and base64, and the line `Content-Transfer-Encoding: base64` ends in a space.

Right: a notice, and 1111 still owed (rule 1), as without the space, which mail allows. Got: a human answer after 1m, and nobody owed. It's the same if the value is folded onto the next line, or has a comment after it. A request with that space lost the "order 2222" in its body, and was merged as in bug 1.

**3. A late acknowledgment sends an answer to the wrong order.**
- 09:00, a request "Cold food", with the body "order 1111".
- 09:01, a request "Missing drink", with the body "order 2222".
- 09:02, a notice "Re: Cold food".
- 10:00, a human answer "Re: Cold food", with the body "Refunded".

Right: 1111 waited 1h 00m and 2222 is owed, as without the notice. Got: 2222 is answered, and 1111 is owed. If the answer replies to the notice and says "We refunded order 1111", both end, and nobody is owed. NOTES.md gives such a notice both to the thread with its subject and to the request just before it, but nothing that the desk wrote was about 2222.

**4. A reply to a second notice restarts the clock.**
- 09:00, a request "Order 1111".
- 09:00:02, a notice "Ticket received".
- 09:05, a notice "Ticket assigned".
- 15:00, Mona replies to that with "any news?", and is answered by a reply at 15:10.

Right: one wait of 6h 10m and nobody owed (rule 2), as without the first notice. Got: a 10m wait with no order, and 1111 still owed.

**5. A ticket number in an Arabic acknowledgment restarts the clock.**
- 09:00, a request "Order 1111".
- 09:00:02, a notice that replies to it, with the subject "تم فتح الطلب رقم 7788" ("Request no. 7788 was opened").
- 15:00, Mona replies with "any news?", keeping that subject, and is answered by a reply at 15:10.

Right: one wait of 6h 10m and nobody owed (rule 2), as with the subject "Ticket 7788 opened". By NOTES.md, a reply leaves its thread only if the customer puts another order in the subject, and here the desk did. Got: a 10m wait under 7788, and 1111 still owed.

**6. Listing an address in `automatic_senders` can turn its mail into a request.**
Add `"automatic_senders": ["news@vendor.example"]` to the desk. That address writes "Offers" to the desk, with `Precedence: bulk` and `Reply-To: sales@vendor.example`.

Right: an automatic notice. README.md says that its mail is "always automatic", and NOTES.md keeps the Reply-To rule for the desk and partners. Got: a request, with sales@vendor.example owed an answer. Without the entry, it's a notice.

**7. An answer to a dismissed fresh mail still ends a wait that has no number.**
- 09:00, a request "Cold food".
- 10:00, a request "Do you deliver to Maadi", answered by a reply at 10:10.
- The correction `mona@mail.example,2026-01-05 10:00,dismissed,,x`.

Right: "Cold food" is still owed, as it is if its subject is "Order 1111". README.md says that "an answer to a dismissed fresh mail no longer ends the wait that it chased". Got: the row is "applied", the wait ends at 10:10, and nobody is owed.

### For the owner to decide
I ran each of these. They follow README.md or NOTES.md, or those don't settle them.

Each of these ended a wait, or was listed as a human answer:
- Unmarked mail from no_reply@, do_not_reply@, noreply+77@ or noreply-orders@ at the desk's domain, though NOTES.md says "noreply, postmaster and the like". Likewise a subject that begins "[Auto-Reply]", "Automated reply:" or "رد تلقائى:", and the stock phrase with a vowel mark.
- An acknowledgment whose Auto-Submitted comes after a header with a space before its colon.
- An unmarked acknowledgment of the customer's own out-of-office reply, all within six seconds of the request.
- Mail from an address in `partners` that's in the staff's domain.
- An answer that bounced, one in a mailbox named "Outbox", "Drafts (1).mbox" or "مسودات.mbox", and a known draft's unmarked copy in another export.
- An answer "Re: Order 2222" ended 1111's wait too, since its In-Reply-To was the ticket id of the thread that 2222 had left.

A request or an order isn't shown:
- Two replies to one promotion, with "order 1111" and "order 2222" in their bodies, make one wait. The answer to the second ends it.
- An order number below a customer's own line "Sent: pizza" is lost. "Thanks" above her own line ">2 hours late and no drink" is a thank-you, and so are "Thanks 👎😡" and "Thanks ⸮".
- `"order_words": ["ORD-"]` replaces the usual words, though README.md says "Add a prefix". "Order 1111" and "Order 2222" then made one wait.
- A request is a notice if a list stamps it `Precedence: bulk`.
- In a folder, these go unread with no warning: an inbox.mbox.gz, mail in a subfolder of cur/, all but the first mail of an mbox in cur/, and one of two different mails named cur/1 and new/1. In mboxes joined by `cat`, so does the mail just after a byte-order mark.

A wait is wrong, or the run stops:
- If `--corrections` is given twice, the first file is ignored with no warning. That hid a row, and the customer whom it would have shown as owed.
- An export tool that adds its own Received header moves a request to the time of the export. One that was answered in 30m was shown as owed since the next day.
- A chase restarts the clock if it replies to an older receipt, or to an unlinked acknowledgment that's signed with a hotline, "للطلب: 19019".
- A helpdesk's automatic "Ticket closed" to an agent, with the customer in Reply-To, is a new request. So is her out-of-office reply, if a list passes it on that way.
- An answer whose only link is to an internal forward went to the later of two orders with the same subject, though the earlier was forwarded.
- A Maildir with no new/, and a named mbox whose file name isn't UTF-8, are refused with "No such file or directory".

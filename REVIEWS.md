# Reviews

## 2027-01-08, at 5bb684f
Five bugs, each seen in the built program. None is in `--since`.

I tried `--since` with bad dates, at midnight and at a clock change; odd dates, addresses, HTML and Arabic; and exports that were piped, linked, cut short, given twice or inside a folder. Those gave no fault but the ones below. On 3,000 random customers' mail with corrections, nothing panicked, the order of the rows and a second copy of the mail changed no figure, and with `--since` the waits added up and the same people were owed.

### Bugs, worst first
Each uses demo/desk.json, and exits with 0 and no warning. Requests go from mona@mail.example to help@wassalni.example, and answers go the other way. Times are Date headers at +0200, on 2026-01-05 unless another day is given. A reply has In-Reply-To and the whole chain in References.

**1. An acknowledgment that's a second early lets an answer about one order end another's wait.**
- 09:00:00, a request "Order 1111", which nobody answers.
- 10:00:00, a request that replies to it, with the subject "Order 2222".
- 09:59:59, the acknowledgment of that second request: a reply to it, "Re: Order 2222", with `Auto-Submitted: auto-replied`.
- 11:00:00, a human answer "Re: Order 2222", which replies to the acknowledgment.

Right: 1111 is still owed, as it is if the acknowledgment is dated 10:00:00. By NOTES.md, the second request starts a new thread, and an answer ends only its thread's order and those that it names. Got: both are answered at 11:00, and "Still owed an answer: nobody".

It can also restart the clock, against rule 2. Answer 1111 at 09:30, let "Order 2222" reply to that answer, and give the early acknowledgment the subject "Ticket received". Mona replies to it at 12:00 with "any news?", and is answered at 12:10. Right: 2222 waited 2h 10m. Got: a new 10m wait under 1111, and 2222 still owed.

**2. An answer to a dismissed reply about another order can still end the older order's wait.**
- 09:00, a request "Order 1111".
- 09:30, a fresh chase "Any news", with no number.
- 10:00, a request that replies to the chase, with the subject "Order 2222".
- 11:00, a human answer to that, "Re: Order 2222".
- The correction `mona@mail.example,2026-01-05 10:00,dismissed,,x`.

Right: 1111 is still owed, as it is without the row. TICKET.md says "An answer to it then doesn't end the older order's wait", with no exception for this. Got: 1111 is answered at 11:00, and "Still owed an answer: nobody". It's the same if only the chase names 1111, and the dismissed mail replies to the first request. README.md lists this as a limit, and a test in src/threads.tests expects it, but the ticket rules it out.

**3. In an HTML-only mail, the lines of a `<pre>` aren't told apart, so a complaint can pass for thanks.**
A request "Order 1111" at 09:00 is answered at 09:30. At 10:00 Mona replies, under the same subject, in text/html:

    <p>Thanks</p><pre>&gt; We sent it again.

    But the drink is missing
    </pre>

Right: a request that's owed, by rule 9, as it is for the same lines in plain text. Got: "1 thank-you", and nobody owed.

A quotation that comes later in a `<pre>` is taken for the sender's own words. A person's answer `<pre>Refunded. Omar⏎⏎&gt; We have received your message⏎</pre>` was counted as an automatic notice. An answer about 2222 that quoted `&gt; Late, just like order 1111` that way ended 1111's wait too.

**4. A mail with no subject joins any older mail that had none, so a chase restarts the clock.**
- 09:00, a request with no Subject and the body "order 1111 cold", answered at 09:30.
- 2026-02-02 09:00, a request "Order 2222".
- 2026-02-02 15:00, a fresh mail with no Subject and the body "any news?", answered by a reply at 15:10.

Right: 2222 waited 6h 10m, and nobody is owed. The chase has no headers or subject to tie it to a thread, and one wait is running, so it's a follow-up (README.md, and rule 2). Got: a 10m wait under January's order 1111, and 2222 still owed.

Likewise, if the first request goes unanswered, a desk mail a week later with no subject, no links and the body "Try our new menu" ends 1111's wait. README.md says that such a mail "never ends a numbered one".

**5. In a folder, an mbox that starts with a blank line or a byte-order mark is dropped in silence.**
Name a folder that has empty cur/, new/ and tmp/, a copy of demo/sent.mbox, and demo/inbox.mbox with one blank line put before it.

Right: read it, as Python's mailbox does, or refuse it with exit code 2, as happens when that file is named directly (rule 6). Got: "Read 0 requests" and "Still owed an answer: nobody", with no word of the file.

### For the owner to decide
I ran each of these. They follow README.md or NOTES.md, but could hurt a user.

`--since` departs from its ticket: an earlier wait that's unanswered stays under "Unanswered" and "Still owed an answer". So a request from January 5 is counted and listed in a report since February 1. Is that wanted?

Someone who is owed isn't shown:
- Egyptian spelling such as "طلبى رقم 1111", with ى, names no order. Two such orders made one wait, which the answer to the second ended.
- "Order 2026-0111" and "Order 2026-0222" are both order 2026, with the same result.
- A request that a list or a form passes on, with the customer in Reply-To, is an internal forward if another outsider is on Cc. One from a noreply form that isn't in `partners` is a notice.
- An answer that quotes "just like order 1111" below "On Monday, Mona wrote:", with no ">" marks, ends that order's wait too.
- "order 2222 never came either" in a reply's body gets no wait.
- A complaint typed below "Thanks" and an "Original Message" line is a thank-you. After bare thanks for "We're looking into it", nobody is owed either.
- Each of these ended a wait: an unmarked promotion, a reply with the subject "Out of office", the answer to an unrelated fresh question, and an unmarked acknowledgment two seconds after a follow-up that replied to the thread's first mail.

Someone who was answered stays owed, or a wait is wrong:
- A chase with a subject that the customer has used before, such as "Help", goes as in bug 4, however old that thread is.
- A person's fresh answer about one order becomes a notice if the customer writes about another ten seconds *after* it.
- Thanks is a new request if it's signed, or if its quotation is introduced by "في … تمت كتابة ما يلي بواسطة …:".
- An answer doesn't end the wait if the agent's clock puts it before the request, if it quotes the stock phrase with no ">" marks, or if it answers a dismissed chase.
- A reply to an acknowledgment that has no links, and is dated a second before its request, starts a second wait.
- An order that was answered in 10 minutes showed 49h 10m, since it took the start of an unanswered "Hello" from the week before.
- A form that begins "From: mona@…" loses its order number, and no correction can name one of two requests of the same second.

Speed: 40,000 short messages took 15 to 16 seconds here, from one customer or from many. That's under half the slowest rate that README.md gives.

# Notes

## Rules that must always hold
1. Only a human answer addressed to the customer ends a wait, and an applied "answered" row counts as one. An automatic notice, an internal forward or an answer to someone else never does.
2. A customer's follow-up never restarts the clock. That includes a fresh mail that's taken for a chase, and a reply to the request's acknowledgment, as README.md ties them.
3. Counted minutes all fall within open hours, and no open time is left out.
4. Nobody who is owed an answer goes missing. Every request is part of exactly one wait, unless an applied row dismisses that very mail, which then never counts as answered. Unanswered requests are always shown beside the averages, even those from before `--since`.
5. Mail that can't be counted is reported, and never dropped in silence. So every mail in an mbox is counted or reported.
6. Waits about two different order numbers are never merged, however their Arabic is spelled. A ticket number is no order.
7. A mail whose own words say anything more than thanks is never taken for a thank-you. A thank-you never starts, joins or ends a wait, and every one is counted in the report.
8. No correction is hidden: every row is listed with its true result, and the uncorrected figures stand beside the corrected ones. The order of the rows changes no result and no wait.
9. `--since` never changes a wait's start, length or follow-ups. Every wait is either in the report's figures or counted as left out, and never both.

## Other rules
These are the ones that neither SPEC.md nor README.md gives.

### Reading
- A named folder has to hold a Maildir. Any mbox and .eml files in it are read too, and other files are passed over. Links are followed, and one that leads nowhere, or outside what the command line names, stops the run.
- After a byte-order mark, or the blank lines that begin a file, a "From " line only starts a mail if it has a time such as 09:00:00, or a header comes next. A file with nothing but those marks and lines is no mbox. One that begins with UTF-16's mark is read as UTF-16.
- A mail's body is all of its text parts, apart from attachments. Where it offers both plain text and HTML, the plain text is read.
- Text that doesn't fit its charset is read as UTF-8 if most of it is, and otherwise as Arabic Windows.
- A word or phrase in the desk file that's nothing but vowel marks or stretching is blank, and is refused.

### Which mail counts
- Drafts are left out. They're known by a flag, a label or a header, or by a mailbox whose name ends in the word "Drafts" or "المسودات", whatever its vowel marks and stretching. An .eml file's mailbox is its folder.
- A second copy of a message is left out: one with the same Message-ID, Date, subject and kind.
- Mail with no sender or no time zone isn't counted, nor is mail from the future unless `--as-of` is given.

### Classifying
- A customer is any address that isn't listed as staff, a partner or an automatic sender. Case is ignored.
- A request belongs to its Reply-To address, if that's a customer's, since answers go there. Mail from a listed address to no customer is a request too if it has such a Reply-To, as from a contact form, unless it's a "Fwd:".
- Mail is automatic if it has Auto-Submitted, X-Autoreply or X-Autorespond (other than "no"), a Precedence of bulk, junk or auto_reply, or an empty Return-Path. So is a bounce, a subject with a prefix such as "Automatic reply:" or "Out of office:", and mail from noreply, no-reply, donotreply, do-not-reply, postmaster or mailer-daemon. A customer's automatic mail isn't a request.
- A stock phrase counts in the desk's own unquoted words, or in its subject before any "Re:" or "Fwd:".
- Any other mail from a partner, or from staff with no customer in To, is an internal forward. So a customer who is only on Cc isn't answered.
- A tag such as "[Ticket 77]" only counts as one at the start of a subject, or among its prefixes.

### Thank-yous
- Bare thanks replies to the nearest id in its headers that a counted message has. If that id was reused, it means the customer's last mail that had it by then. The answer may be dated after the thanks.
- A picture in the mail's HTML counts even if the plain text is what's read.
- Other question marks, such as "❓", count as "?". Symbols that are neither punctuation nor emoji, such as "$", count as words.
- "On … wrote:" has to have a digit or a day's name on its first line. "Sent from …" may only name a known device or mail program.
- For this rule, a quotation with no ">" marks only begins at "Original Message", "Forwarded message" or a "From:" line that ends in a staff address. A line that begins ">From " is the customer's own, since an mbox writes "From " that way.
- A reply to a thank-you is in its thread, but a thank-you doesn't make its thread the latest with that subject.

### Threads
- A new thread is about the first order in its subject, or else in its unquoted body. A reply is about its thread's order, unless the customer puts another order in the subject. That starts a new thread, which can be a fresh chase unless the reply is dismissed.
- A thread has "itself named" just the order that it's about, and not one that it only mentions or that was guessed.
- Two mails aren't in one thread just because they have the same Message-ID. A reply to that id goes with the later one.
- Mail with no thread headers joins that customer's latest thread with the same subject, unless both name an order.
- Within one second, answers come first, then requests, then notices, and a notice comes after one that it replies to, whichever was exported first.
- An acknowledgment doesn't number the request that it replies to, and a reply to it is in that request's thread, however the two are dated. If it seems to come first, the request can still be a fresh chase, unless the acknowledgment is from an earlier second and shares only its subject.
- For a notice with no links, a thank-you or a dismissed request counts as the request before it, and a dismissed one may have begun a thread. Subjects are compared with their tags, and a blank one repeats none. If the latest thread that began with the notice's subject is that request's own, it stays there. After a human answer, mailed or not, it goes by its subject alone.

### Ticket numbers
- A notice adds a ticket number only if its own headers have the id of a request, a dismissed request or a thank-you, and only notices stand between the two. It may be dated before that mail. So a number that a second notice adds passes for an order if that notice only links to the first, and lacks the request in its References.
- A number is no ticket number if it's the thread's order, or a person had named it anywhere in the thread's mail. In "If automatic notices counted", the notice that adds one counts for an order of that number.
- A person's mail that has lost its headers is a reply in a ticket's thread if it has "Re:" and that thread's subject.

### Orders and chases
- An answer counts for its thread's order, and for each order that it names. It ends no other wait of that customer. "No order" is shown as "-".
- When a customer's follow-up supplies a missing order number, the waiting request moves to that order, with any chases of it that named none. One that was already answered doesn't move.
- A thread keeps a guessed number, even after its wait ends, until the customer names one in that thread. If a wait took its number from a chase, and the customer then gives the first request another, that request moves to the customer's number, and the numbered chase starts a wait of its own.
- A human mail about an order answers an earlier request that only gets that number later, if the number comes in the request's own thread and no chase moves with it. That follow-up then starts a new wait. Otherwise it doesn't, and two waits under one number can overlap. Once a chase has set such a mail aside, it answers no request that gets the number afterward either.

### Timing
- An answer or a notice to a customer is timed by its Date, and other mail by its topmost Received header. Each falls back on the other.
- An answer has to be at least a second later than a request to end its wait. A request after an answer, or in the same second, starts a new wait.
- In the row "If automatic notices counted", a notice counts from its request's own second on. One that's dated earlier doesn't.
- A shift belongs to the day on which it starts, so it runs on into a closed day or past a season's end.
- Hours follow the desk's clock, so an hour that the clock repeats can count twice, and one that it skips never counts.

### Corrections
- Cells aren't trimmed, and the header and the correction are in lower case. A row that hasn't five cells is broken CSV, unless they're all empty. A file with no header is refused.
- A time with no seconds stands for the start of its minute, except in naming a mail.
- A `time` that the clock shows twice names the mail of both showings, so two mails an hour apart can be "several mails".
- An "answered" row ends whatever a reply to its request would have ended, even if that request had been answered already. Its answer has no subject, so it draws no mail into its thread.

### Reporting
- The five longest waits are listed, including any that are still running. Figures are rounded down to whole minutes.
- In every table, a line break or other control character in a cell is shown as "�".
- `--messages` shows the first two customers of a mail, and counts the rest.
- With `--since`, each row of the averages leaves out the earlier waits that have ended by that row's own reckoning. So an earlier wait that only got a notice isn't in "If automatic notices counted", and one that only a correction settles is unanswered in "Before corrections".

# Notes

## Open questions
- **Is a customer on Cc "addressed"?** Taken as no. Only To counts, since a handover to a colleague that copies the customer isn't an answer.
- **Is "thanks!" a request?** Taken as yes. The spec has no fifth kind of message, and guessing could hide "thanks, but it's still missing". So it's shown as owed.
- **Is a fresh mail with a new subject and no order number a follow-up?** Nothing ties it to an order, so it's filed under that customer's "no order". The earlier wait keeps running beside it.

## Rules that must always hold
1. Only a human answer addressed to the customer ends a wait. An automatic notice, an internal forward or an answer to someone else never does.
2. A customer's follow-up never restarts the clock.
3. Counted minutes all fall within open hours, and no open time is left out.
4. Nobody who is owed an answer goes missing: every request is part of exactly one wait.
5. Unanswered requests are always shown beside the averages.
6. Mail that can't be counted is reported, and never dropped in silence.

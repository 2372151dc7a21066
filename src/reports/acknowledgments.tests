// Whole reports on mail that's tied together by its acknowledgments.
import ./mailbox { from_customer, notice_to, report_of, to_customer }

test "a late notice with no links goes by its subject, unless that's the last request's" {
  mails = [
    from_customer("mona", "<a>", "09:00:00", "Cold food", body: "order 1111"),
    from_customer("mona", "<b>", "09:01:00", "Missing drink", body: "order 2222"),
    notice_to("mona", "<c>", "09:02:00", "Re: Cold food"),
    notice_to("mona", "<d>", "09:03:00", "Re: Missing drink"),
    to_customer("mona", "<e>", "10:00:00", "Re: Cold food", "<c>", "Refunded."),
    from_customer("ali", "<f>", "11:00:00", "Help", body: "order 3333"),
    from_customer("ali", "<g>", "11:30:00", "Help", body: "order 4444"),
    from_customer("ali", "<h>", "12:00:00", "Re: Help", "<f>", "Any news?"),
    notice_to("ali", "<i>", "12:01:00", "Re: Help"),
    to_customer("ali", "<j>", "13:00:00", "Re: Help", "<i>", "Refunded."),
  ]

  expect report_of(mails) == """
    Waits in open hours, as of Mon 2026-01-05 17:00 +0200
    Read 5 requests, 2 human answers, 3 automatic notices, 0 internal forwards.

                                  Typical  Average  Longest  Answered  Unanswered
    Wait for a human answer        1h 30m   1h 30m   2h 00m         2           2
    If automatic notices counted       2m      21m   1h 01m         3           1

    Longest waits
    Waited  Asked                 Answered              Order  Customer
    7h 59m  Mon 2026-01-05 09:01  not yet               2222   mona@mail.example
    5h 30m  Mon 2026-01-05 11:30  not yet               4444   ali@mail.example
    2h 00m  Mon 2026-01-05 11:00  Mon 2026-01-05 13:00  3333   ali@mail.example
    1h 00m  Mon 2026-01-05 09:00  Mon 2026-01-05 10:00  1111   mona@mail.example

    Still owed an answer: 2
    So far  Asked                 Follow-ups  Order  Customer           Subject
    7h 59m  Mon 2026-01-05 09:01           0  2222   mona@mail.example  Missing drink
    5h 30m  Mon 2026-01-05 11:30           0  4444   ali@mail.example   Help

    """
}

test "a reply to a second notice is a follow-up, even if that was exported before the first" {
  mails = [
    from_customer("mona", "<a>", "09:00:00", "Order 1111"),
    notice_to("mona", "<b>", "09:00:02", "Ticket received"),
    notice_to("mona", "<c>", "09:05:00", "Ticket assigned"),
    from_customer("mona", "<d>", "15:00:00", "Re: Ticket assigned", "<c>", "Any news?"),
    to_customer("mona", "<e>", "15:10:00", "Re: Ticket assigned", "<d>", "Refunded."),
    from_customer("mona", "<f>", "15:30:00", "Order 2222"),
    notice_to("mona", "<g>", "15:30:02", "Ticket received"),
    notice_to("mona", "<h>", "15:35:00", "Ticket assigned"),
    from_customer("mona", "<i>", "16:00:00", "Re: Ticket assigned", "<h>", "Any news?"),
    from_customer("ali", "<j>", "10:00:00", "Order 3333"),
    notice_to("ali", "<l>", "10:00:01", "Re: Ticket opened", "<k>"),
    notice_to("ali", "<k>", "10:00:01", "Ticket opened", "<j>"),
    from_customer("ali", "<n>", "14:00:00", "Re: Ticket opened", "<l>", "Any news?"),
  ]

  expect report_of(mails) == """
    Waits in open hours, as of Mon 2026-01-05 17:00 +0200
    Read 6 requests, 1 human answer, 6 automatic notices, 0 internal forwards.

                                  Typical  Average  Longest  Answered  Unanswered
    Wait for a human answer        6h 10m   6h 10m   6h 10m         1           2
    If automatic notices counted       0m       0m       0m         3           0

    Longest waits
    Waited  Asked                 Answered              Order  Customer
    7h 00m  Mon 2026-01-05 10:00  not yet               3333   ali@mail.example
    6h 10m  Mon 2026-01-05 09:00  Mon 2026-01-05 15:10  1111   mona@mail.example
    1h 30m  Mon 2026-01-05 15:30  not yet               2222   mona@mail.example

    Still owed an answer: 2
    So far  Asked                 Follow-ups  Order  Customer           Subject
    7h 00m  Mon 2026-01-05 10:00           1  3333   ali@mail.example   Order 3333
    1h 30m  Mon 2026-01-05 15:30           1  2222   mona@mail.example  Order 2222

    """
}

// Whole reports on mail that's tied together by its acknowledgments.
import ./exports { Header, Mail }
import ./mailboxes { from_customer, report_of, to_customer }

fn notice_to(name: Str, id: Str, time: Str, subject: Str, parent: Str? = none) -> Mail {
  var mail = to_customer(name, id, time, subject, parent)
  mail.headers.push(Header { name: "auto-submitted", value: "auto-replied" })
  mail
}

test "a late notice with no links goes by its subject, unless that's the last request's" {
  mails = [
    from_customer("mona", "<a>", "09:00:00", "Cold food", body: "order 1111"),
    from_customer("mona", "<b>", "09:01:00", "Missing drink", body: "order 2222"),
    notice_to("mona", "<c>", "09:02:00", "Re: Cold food"),
    notice_to("mona", "<d>", "09:03:00", "Re: Missing drink"),
    to_customer("mona", "<e>", "10:00:00", "Re: Cold food", "<c>", "Refunded."),
    from_customer("ali", "<f>", "11:00:00", "Help", body: "order 3333"),
    from_customer("ali", "<g>", "11:30:00", "Help", body: "order 4444"),
    from_customer("ali", "<h>", "12:00:00", "Re: Help", "<f>", "Any news?"),
    notice_to("ali", "<i>", "12:01:00", "Re: Help"),
    to_customer("ali", "<j>", "13:00:00", "Re: Help", "<i>", "Refunded."),
  ]

  expect report_of(mails) == """
    Waits in open hours, as of Mon 2026-01-05 17:00 +0200
    Read 5 requests, 2 human answers, 3 automatic notices, 0 internal forwards.

                                  Typical  Average  Longest  Answered  Unanswered
    Wait for a human answer        1h 30m   1h 30m   2h 00m         2           2
    If automatic notices counted       2m      21m   1h 01m         3           1

    Longest waits
    Waited  Asked                 Answered              Order  Customer
    7h 59m  Mon 2026-01-05 09:01  not yet               2222   mona@mail.example
    5h 30m  Mon 2026-01-05 11:30  not yet               4444   ali@mail.example
    2h 00m  Mon 2026-01-05 11:00  Mon 2026-01-05 13:00  3333   ali@mail.example
    1h 00m  Mon 2026-01-05 09:00  Mon 2026-01-05 10:00  1111   mona@mail.example

    Still owed an answer: 2
    So far  Asked                 Follow-ups  Order  Customer           Subject
    7h 59m  Mon 2026-01-05 09:01           0  2222   mona@mail.example  Missing drink
    5h 30m  Mon 2026-01-05 11:30           0  4444   ali@mail.example   Help

    """
}

// Whole reports on mail in which Arabic is spelled as Egyptians type it.
import ./mailboxes { from_customer, report_of, to_customer }

test "Egyptian spelling names an order, and a subject is shown as it was written" {
  mails = [
    from_customer("mona", "<a>", "09:00:00", "طلبى رقم 1111"),
    from_customer("mona", "<b>", "10:00:00", "طلبى رقم 2222"),
    to_customer("mona", "<c>", "11:00:00", "Re: طلبى رقم 2222", "<b>", "Refunded."),
    from_customer("ali", "<d>", "12:00:00", "Cold food", body: "الاوردر بتاعى 3333"),
    to_customer("ali", "<e>", "12:40:00", "Your order 3333", body: "Refunded."),
    from_customer("salma", "<f>", "13:00:00", "Late", body: "طَلَبـــي 4444"),
  ]

  expect report_of(mails) == """
    Waits in open hours, as of Mon 2026-01-05 17:00 +0200
    Read 4 requests, 2 human answers, 0 automatic notices, 0 internal forwards.

                                  Typical  Average  Longest  Answered  Unanswered
    Wait for a human answer           50m      50m   1h 00m         2           2
    If automatic notices counted      50m      50m   1h 00m         2           2

    Longest waits
    Waited  Asked                 Answered              Order  Customer
    8h 00m  Mon 2026-01-05 09:00  not yet               1111   mona@mail.example
    4h 00m  Mon 2026-01-05 13:00  not yet               4444   salma@mail.example
    1h 00m  Mon 2026-01-05 10:00  Mon 2026-01-05 11:00  2222   mona@mail.example
       40m  Mon 2026-01-05 12:00  Mon 2026-01-05 12:40  3333   ali@mail.example

    Still owed an answer: 2
    So far  Asked                 Follow-ups  Order  Customer            Subject
    8h 00m  Mon 2026-01-05 09:00           0  1111   mona@mail.example   طلبى رقم 1111
    4h 00m  Mon 2026-01-05 13:00           0  4444   salma@mail.example  Late

    """
}

test "Egyptian spelling marks a notice or a thank-you, in the desk file too" {
  mails = [
    from_customer("mona", "<a>", "09:00:00", "Order 1111"),
    to_customer("mona", "<b>", "09:05:00", "رد تلقائى: Order 1111", "<a>", "Noted."),
    from_customer("ali", "<c>", "10:00:00", "Order 2222"),
    to_customer("ali", "<d>", "10:06:00", "Re: Order 2222", "<c>", "تمّ استلام رسالتك"),
    from_customer("salma", "<e>", "11:00:00", "Order 3333"),
    to_customer("salma", "<f>", "11:07:00", "Re: Order 3333", "<e>", "سنرد في أقرب فرصة"),
    from_customer("hany", "<g>", "12:00:00", "Order 4444"),
    to_customer("hany", "<h>", "12:30:00", "Re: Order 4444", "<g>", "Refunded."),
    from_customer("hany", "<i>", "12:35:00", "Re: Order 4444", "<h>", "متشكره"),
  ]

  phrases = `"automatic_phrases": ["تم استلام رسالتك", "سنرد فى اقرب فرصه"],`
  expect report_of(mails, phrases) == """
    Waits in open hours, as of Mon 2026-01-05 17:00 +0200
    Read 4 requests, 1 human answer, 3 automatic notices, 0 internal forwards, 1 thank-you.

                                  Typical  Average  Longest  Answered  Unanswered
    Wait for a human answer           30m      30m      30m         1           3
    If automatic notices counted       6m      12m      30m         4           0

    Longest waits
    Waited  Asked                 Answered              Order  Customer
    8h 00m  Mon 2026-01-05 09:00  not yet               1111   mona@mail.example
    7h 00m  Mon 2026-01-05 10:00  not yet               2222   ali@mail.example
    6h 00m  Mon 2026-01-05 11:00  not yet               3333   salma@mail.example
       30m  Mon 2026-01-05 12:00  Mon 2026-01-05 12:30  4444   hany@mail.example

    Still owed an answer: 3
    So far  Asked                 Follow-ups  Order  Customer            Subject
    8h 00m  Mon 2026-01-05 09:00           0  1111   mona@mail.example   Order 1111
    7h 00m  Mon 2026-01-05 10:00           0  2222   ali@mail.example    Order 2222
    6h 00m  Mon 2026-01-05 11:00           0  3333   salma@mail.example  Order 3333

    """
}

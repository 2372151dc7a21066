// Whole reports on notices that add a ticket number to the subject.
import ./mailbox { from_customer, notice_to, report_of, to_customer, with_header }

test "a ticket number in a reply's subject names no order" {
  mails = [
    from_customer("mona", "<a>", "09:00:00", "Order 1111"),
    notice_to("mona", "<b>", "09:00:02", "تم فتح الطلب رقم 7788", "<a>"),
    from_customer("mona", "<c>", "15:00:00", "Re: تم فتح الطلب رقم 7788", "<b>", "Any news?"),
    to_customer("mona", "<d>", "15:10:00", "Re: تم فتح الطلب رقم 7788", "<c>", "Refunded."),
    from_customer(
      "mona",
      "<e>",
      "16:00:00",
      "Re: تم فتح الطلب رقم 7788",
      "<d>",
      "The refund is short.",
    ),
    from_customer("ali", "<f>", "10:00:00", "Cold food"),
    notice_to("ali", "<g>", "10:00:02", "تم فتح الطلب رقم 7789", "<f>"),
    from_customer(
      "ali",
      "<h>",
      "11:00:00",
      "Re: تم فتح الطلب رقم 7789",
      "<g>",
      "It was order 3333.",
    ),
    to_customer("ali", "<i>", "12:00:00", "Your order 3333", body: "Refunded."),
  ]

  expect report_of(mails) == """
    Waits in open hours, as of Mon 2026-01-05 17:00 +0200
    Read 5 requests, 2 human answers, 2 automatic notices, 0 internal forwards.

                                  Typical  Average  Longest  Answered  Unanswered
    Wait for a human answer        4h 05m   4h 05m   6h 10m         2           1
    If automatic notices counted       0m       0m       0m         2           1

    Longest waits
    Waited  Asked                 Answered              Order  Customer
    6h 10m  Mon 2026-01-05 09:00  Mon 2026-01-05 15:10  1111   mona@mail.example
    2h 00m  Mon 2026-01-05 10:00  Mon 2026-01-05 12:00  3333   ali@mail.example
    1h 00m  Mon 2026-01-05 16:00  not yet               1111   mona@mail.example

    Still owed an answer: 1
    So far  Asked                 Follow-ups  Order  Customer           Subject
    1h 00m  Mon 2026-01-05 16:00           0  1111   mona@mail.example  Re: تم فتح الطلب رقم 7788

    """
}

test "a number is still an order if its request named it, or the notice has no links" {
  mails = [
    from_customer("mona", "<a>", "09:00:00", "Order 1111"),
    notice_to("mona", "<b>", "09:00:02", "تم فتح الطلب رقم 7788", "<a>"),
    from_customer("mona", "<c>", "10:00:00", "Order 2222", "<b>"),
    notice_to("mona", "<d>", "09:59:59", "Re: Order 2222", "<c>"),
    from_customer("mona", "<e>", "12:00:00", "Re: Order 2222", "<d>", "Any news?"),
    to_customer("mona", "<f>", "12:10:00", "Re: Order 2222", "<e>", "Refunded."),
    from_customer("ali", "<g>", "13:00:00", "Order 3333"),
    notice_to("ali", "<h>", "13:30:00", "Your order 4444"),
    from_customer("ali", "<i>", "14:00:00", "Re: Your order 4444", "<h>", "It was cold."),
    to_customer("ali", "<j>", "14:20:00", "Re: Your order 4444", "<i>", "Refunded."),
  ]

  expect report_of(mails) == """
    Waits in open hours, as of Mon 2026-01-05 17:00 +0200
    Read 5 requests, 2 human answers, 3 automatic notices, 0 internal forwards.

                                  Typical  Average  Longest  Answered  Unanswered
    Wait for a human answer        1h 15m   1h 15m   2h 10m         2           2
    If automatic notices counted      20m      50m   2h 10m         3           1

    Longest waits
    Waited  Asked                 Answered              Order  Customer
    8h 00m  Mon 2026-01-05 09:00  not yet               1111   mona@mail.example
    4h 00m  Mon 2026-01-05 13:00  not yet               3333   ali@mail.example
    2h 10m  Mon 2026-01-05 10:00  Mon 2026-01-05 12:10  2222   mona@mail.example
       20m  Mon 2026-01-05 14:00  Mon 2026-01-05 14:20  4444   ali@mail.example

    Still owed an answer: 2
    So far  Asked                 Follow-ups  Order  Customer           Subject
    8h 00m  Mon 2026-01-05 09:00           0  1111   mona@mail.example  Order 1111
    4h 00m  Mon 2026-01-05 13:00           0  3333   ali@mail.example   Order 3333

    """
}

test "a second notice only adds a ticket number if the request is in its own headers" {
  (first, second) = ("تم فتح الطلب رقم 7788", "تم فتح الطلب رقم 7789")
  mails = [
    from_customer("mona", "<a>", "09:00:00", "Order 1111"),
    notice_to("mona", "<a2>", "09:00:02", "Ticket received", "<a>"),
    from_customer("mona", "<b>", "10:00:00", "Order 2222", "<a>"),
    with_header(
      "references",
      "<a> <b>",
      notice_to("mona", "<c>", "09:59:59", "Ticket received", "<b>"),
    ),
    to_customer("mona", "<d>", "11:00:00", "Re: Ticket received", "<c>", "Refunded."),
    from_customer("ali", "<e>", "12:00:00", "Order 3333"),
    notice_to("ali", "<f>", "12:00:02", "Ticket received", "<e>"),
    with_header("references", "<e> <f>", notice_to("ali", "<g>", "12:05:00", first, "<f>")),
    from_customer("ali", "<h>", "14:00:00", "Re: {first}", body: "Any news?"),
    from_customer("salma", "<i>", "13:00:00", "Order 4444"),
    notice_to("salma", "<j>", "13:00:02", "Ticket received", "<i>"),
    notice_to("salma", "<k>", "13:05:00", second, "<j>"),
    from_customer("salma", "<l>", "15:00:00", "Re: {second}", "<k>", "Any news?"),
  ]

  expect report_of(mails) == """
    Waits in open hours, as of Mon 2026-01-05 17:00 +0200
    Read 6 requests, 1 human answer, 6 automatic notices, 0 internal forwards.

                                  Typical  Average  Longest  Answered  Unanswered
    Wait for a human answer        1h 00m   1h 00m   1h 00m         1           4
    If automatic notices counted       0m      15m   1h 00m         4           1

    Longest waits
    Waited  Asked                 Answered              Order  Customer
    8h 00m  Mon 2026-01-05 09:00  not yet               1111   mona@mail.example
    5h 00m  Mon 2026-01-05 12:00  not yet               3333   ali@mail.example
    4h 00m  Mon 2026-01-05 13:00  not yet               4444   salma@mail.example
    2h 00m  Mon 2026-01-05 15:00  not yet               7789   salma@mail.example
    1h 00m  Mon 2026-01-05 10:00  Mon 2026-01-05 11:00  2222   mona@mail.example

    Still owed an answer: 4
    So far  Asked                 Follow-ups  Order  Customer            Subject
    8h 00m  Mon 2026-01-05 09:00           0  1111   mona@mail.example   Order 1111
    5h 00m  Mon 2026-01-05 12:00           1  3333   ali@mail.example    Order 3333
    4h 00m  Mon 2026-01-05 13:00           0  4444   salma@mail.example  Order 4444
    2h 00m  Mon 2026-01-05 15:00           0  7789   salma@mail.example  Re: تم فتح الطلب رقم 7789

    """
}

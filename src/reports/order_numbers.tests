// Whole reports on the wording that names an order.
import ./mailbox { from_customer, report_of, to_customer }

test "everyday wording names an order" {
  mails = [
    from_customer("mona", "<a>", "10:00:00", "Cold food", body: "My order number is 48211."),
    from_customer("ali", "<b>", "11:00:00", "Late", body: "رقم الطلب هو ٤٨٣٩٠"),
    from_customer("salma", "<c>", "12:00:00", "Missing drink", body: "الأوردر بتاعي رقم 48502"),
    from_customer("hany", "<d>", "13:00:00", "My order (48600)"),
    from_customer("nour", "<e>", "14:00:00", "Charged twice", body: "My order cost 1250 pounds."),
  ]

  expect report_of(mails) == """
    Waits in open hours, as of Mon 2026-01-05 17:00 +0200
    Read 5 requests, 0 human answers, 0 automatic notices, 0 internal forwards.

                                  Typical  Average  Longest  Answered  Unanswered
    Wait for a human answer             -        -        -         0           5
    If automatic notices counted        -        -        -         0           5

    Longest waits
    Waited  Asked                 Answered  Order  Customer
    7h 00m  Mon 2026-01-05 10:00  not yet   48211  mona@mail.example
    6h 00m  Mon 2026-01-05 11:00  not yet   48390  ali@mail.example
    5h 00m  Mon 2026-01-05 12:00  not yet   48502  salma@mail.example
    4h 00m  Mon 2026-01-05 13:00  not yet   48600  hany@mail.example
    3h 00m  Mon 2026-01-05 14:00  not yet   -      nour@mail.example

    Still owed an answer: 5
    So far  Asked                 Follow-ups  Order  Customer            Subject
    7h 00m  Mon 2026-01-05 10:00           0  48211  mona@mail.example   Cold food
    6h 00m  Mon 2026-01-05 11:00           0  48390  ali@mail.example    Late
    5h 00m  Mon 2026-01-05 12:00           0  48502  salma@mail.example  Missing drink
    4h 00m  Mon 2026-01-05 13:00           0  48600  hany@mail.example   My order (48600)
    3h 00m  Mon 2026-01-05 14:00           0  -      nour@mail.example   Charged twice

    """
}

test "a mobile number isn't an order" {
  mails = [
    from_customer("mona", "<a>", "10:00:00", "Cold food", body: "Refund my order.\n01001234567"),
    from_customer("mona", "<b>", "14:50:00", "Order 48211"),
    to_customer("mona", "<c>", "15:00:00", "Re: Order 48211", parent: "<b>"),
    from_customer(
      "ali",
      "<d>",
      "11:00:00",
      "Late",
      body: "فين الاوردر ٠١٢٢١٢٣٤٥٦٧\nرقم الطلب 48390",
    ),
    from_customer("salma", "<e>", "12:30:00", "Order 01301234567"),
    from_customer("hany", "<f>", "13:00:00", "Order 0100123456"),
  ]

  expect report_of(mails) == """
    Waits in open hours, as of Mon 2026-01-05 17:00 +0200
    Read 5 requests, 1 human answer, 0 automatic notices, 0 internal forwards.

                                  Typical  Average  Longest  Answered  Unanswered
    Wait for a human answer        5h 00m   5h 00m   5h 00m         1           3
    If automatic notices counted   5h 00m   5h 00m   5h 00m         1           3

    Longest waits
    Waited  Asked                 Answered              Order        Customer
    6h 00m  Mon 2026-01-05 11:00  not yet               48390        ali@mail.example
    5h 00m  Mon 2026-01-05 10:00  Mon 2026-01-05 15:00  48211        mona@mail.example
    4h 30m  Mon 2026-01-05 12:30  not yet               01301234567  salma@mail.example
    4h 00m  Mon 2026-01-05 13:00  not yet               0100123456   hany@mail.example

    Still owed an answer: 3
    So far  Asked                 Follow-ups  Order        Customer            Subject
    6h 00m  Mon 2026-01-05 11:00           0  48390        ali@mail.example    Late
    4h 30m  Mon 2026-01-05 12:30           0  01301234567  salma@mail.example  Order 01301234567
    4h 00m  Mon 2026-01-05 13:00           0  0100123456   hany@mail.example   Order 0100123456

    """
}

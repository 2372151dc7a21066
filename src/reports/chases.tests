// Whole reports on a customer who chases in a fresh mail.
import ./mailbox { from_customer, report_of, to_customer }

test "a fresh chase continues the wait, and its answer ends it" {
  mails = [
    from_customer("mona", "<a>", "10:00:00", "Order 48211"),
    from_customer("mona", "<b>", "14:50:00", "Anyone there??"),
    to_customer("mona", "<c>", "15:00:00", "Re: Anyone there??", parent: "<b>"),
  ]

  expect report_of(mails) == """
    Waits in open hours, as of Mon 2026-01-05 17:00 +0200
    Read 2 requests, 1 human answer, 0 automatic notices, 0 internal forwards.

                                  Typical  Average  Longest  Answered  Unanswered
    Wait for a human answer        5h 00m   5h 00m   5h 00m         1           0
    If automatic notices counted   5h 00m   5h 00m   5h 00m         1           0

    Longest waits
    Waited  Asked                 Answered              Order  Customer
    5h 00m  Mon 2026-01-05 10:00  Mon 2026-01-05 15:00  48211  mona@mail.example

    Still owed an answer: nobody

    """
}

test "a fresh chase gives the wait its number, and an answer in either thread ends it" {
  mails = [
    from_customer("mona", "<a>", "10:00:00", "Cold food"),
    from_customer("mona", "<b>", "14:50:00", "Order 48211"),
    to_customer("mona", "<c>", "15:00:00", "Re: Order 48211", parent: "<b>"),
    from_customer("ali", "<d>", "11:00:00", "Missing drink"),
    from_customer("ali", "<e>", "12:00:00", "Order 48390"),
    to_customer("ali", "<f>", "13:00:00", "Re: Missing drink", parent: "<d>"),
  ]

  expect report_of(mails) == """
    Waits in open hours, as of Mon 2026-01-05 17:00 +0200
    Read 4 requests, 2 human answers, 0 automatic notices, 0 internal forwards.

                                  Typical  Average  Longest  Answered  Unanswered
    Wait for a human answer        3h 30m   3h 30m   5h 00m         2           0
    If automatic notices counted   3h 30m   3h 30m   5h 00m         2           0

    Longest waits
    Waited  Asked                 Answered              Order  Customer
    5h 00m  Mon 2026-01-05 10:00  Mon 2026-01-05 15:00  48211  mona@mail.example
    2h 00m  Mon 2026-01-05 11:00  Mon 2026-01-05 13:00  48390  ali@mail.example

    Still owed an answer: nobody

    """
}

test "with several waits running, no guess is made" {
  mails = [
    from_customer("mona", "<a>", "10:00:00", "Order 48211"),
    from_customer("mona", "<b>", "11:00:00", "Order 48390"),
    from_customer("mona", "<c>", "14:50:00", "Anyone there??"),
    to_customer("mona", "<d>", "15:00:00", "Re: Anyone there??", parent: "<c>"),
  ]

  expect report_of(mails) == """
    Waits in open hours, as of Mon 2026-01-05 17:00 +0200
    Read 3 requests, 1 human answer, 0 automatic notices, 0 internal forwards.

                                  Typical  Average  Longest  Answered  Unanswered
    Wait for a human answer           10m      10m      10m         1           2
    If automatic notices counted      10m      10m      10m         1           2

    Longest waits
    Waited  Asked                 Answered              Order  Customer
    7h 00m  Mon 2026-01-05 10:00  not yet               48211  mona@mail.example
    6h 00m  Mon 2026-01-05 11:00  not yet               48390  mona@mail.example
       10m  Mon 2026-01-05 14:50  Mon 2026-01-05 15:00  -      mona@mail.example

    Still owed an answer: 2
    So far  Asked                 Follow-ups  Order  Customer           Subject
    7h 00m  Mon 2026-01-05 10:00           0  48211  mona@mail.example  Order 48211
    6h 00m  Mon 2026-01-05 11:00           0  48390  mona@mail.example  Order 48390

    """
}

test "a chase that turns out to be about another order moves to it" {
  mails = [
    from_customer("mona", "<a>", "10:00:00", "Order 48211"),
    from_customer("mona", "<b>", "11:00:00", "Rude driver"),
    from_customer(
      "mona",
      "<c>",
      "12:00:00",
      "Re: Rude driver",
      parent: "<b>",
      body: "That was order 48390.",
    ),
    to_customer("mona", "<d>", "13:00:00", "Re: Rude driver", parent: "<c>"),
  ]

  expect report_of(mails) == """
    Waits in open hours, as of Mon 2026-01-05 17:00 +0200
    Read 3 requests, 1 human answer, 0 automatic notices, 0 internal forwards.

                                  Typical  Average  Longest  Answered  Unanswered
    Wait for a human answer        2h 00m   2h 00m   2h 00m         1           1
    If automatic notices counted   2h 00m   2h 00m   2h 00m         1           1

    Longest waits
    Waited  Asked                 Answered              Order  Customer
    7h 00m  Mon 2026-01-05 10:00  not yet               48211  mona@mail.example
    2h 00m  Mon 2026-01-05 11:00  Mon 2026-01-05 13:00  48390  mona@mail.example

    Still owed an answer: 1
    So far  Asked                 Follow-ups  Order  Customer           Subject
    7h 00m  Mon 2026-01-05 10:00           0  48211  mona@mail.example  Order 48211

    """
}

test "only a customer's own running wait is chased" {
  mails = [
    from_customer("ali", "<a>", "09:30:00", "Order 48390"),
    from_customer("mona", "<b>", "10:00:00", "Order 48211"),
    to_customer("mona", "<c>", "11:00:00", "Re: Order 48211", parent: "<b>"),
    from_customer("mona", "<d>", "12:00:00", "Coupon refused"),
    from_customer("ali", "<e>", "13:00:00", "Hello?"),
    from_customer("ali", "<f>", "14:00:00", "Still waiting"),
  ]

  expect report_of(mails) == """
    Waits in open hours, as of Mon 2026-01-05 17:00 +0200
    Read 5 requests, 1 human answer, 0 automatic notices, 0 internal forwards.

                                  Typical  Average  Longest  Answered  Unanswered
    Wait for a human answer        1h 00m   1h 00m   1h 00m         1           2
    If automatic notices counted   1h 00m   1h 00m   1h 00m         1           2

    Longest waits
    Waited  Asked                 Answered              Order  Customer
    7h 30m  Mon 2026-01-05 09:30  not yet               48390  ali@mail.example
    5h 00m  Mon 2026-01-05 12:00  not yet               -      mona@mail.example
    1h 00m  Mon 2026-01-05 10:00  Mon 2026-01-05 11:00  48211  mona@mail.example

    Still owed an answer: 2
    So far  Asked                 Follow-ups  Order  Customer           Subject
    7h 30m  Mon 2026-01-05 09:30           2  48390  ali@mail.example   Order 48390
    5h 00m  Mon 2026-01-05 12:00           0  -      mona@mail.example  Coupon refused

    """
}

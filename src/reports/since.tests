// Whole reports that start at a chosen day.
import ./mailbox { from_customer, next_year, notice_to, report_of, sunday, to_customer }

test "earlier waits are in no row of the averages, nor among the longest" {
  mails = [
    from_customer("mona", "<a>", sunday("09:00:00"), "Order 48211"),
    to_customer("mona", "<a2>", sunday("15:00:00"), "Re: Order 48211", "<a>", "Refunded."),
    from_customer("hany", "<b>", sunday("11:00:00"), "Order 48300"),
    to_customer("hany", "<b2>", sunday("11:05:00"), "Re: Order 48300", "<b>", "Refunded."),
    from_customer("ali", "<c>", "10:00:00", "Order 48390"),
    to_customer("ali", "<c2>", "10:20:00", "Re: Order 48390", "<c>", "Refunded."),
    from_customer("mona", "<d>", "11:00:00", "Order 48400"),
    to_customer("mona", "<d2>", "12:00:00", "Re: Order 48400", "<d>", "Refunded."),
    from_customer("salma", "<e>", "14:00:00", "Order 48502"),
    to_customer("salma", "<f>", "14:00:02", "Re: Order 48502", "<e>", "Ticket opened."),
  ]

  expect report_of(mails, since: "2026-01-05") == """
    Waits in open hours since Mon 2026-01-05, as of Mon 2026-01-05 17:00 +0200
    Read 5 requests, 4 human answers, 1 automatic notice, 0 internal forwards.
    Left out 2 earlier waits.

                                  Typical  Average  Longest  Answered  Unanswered
    Wait for a human answer           40m      40m   1h 00m         2           1
    If automatic notices counted      20m      26m   1h 00m         3           0

    Longest waits
    Waited  Asked                 Answered              Order  Customer
    3h 00m  Mon 2026-01-05 14:00  not yet               48502  salma@mail.example
    1h 00m  Mon 2026-01-05 11:00  Mon 2026-01-05 12:00  48400  mona@mail.example
       20m  Mon 2026-01-05 10:00  Mon 2026-01-05 10:20  48390  ali@mail.example

    Still owed an answer: 1
    So far  Asked                 Follow-ups  Order  Customer            Subject
    3h 00m  Mon 2026-01-05 14:00           0  48502  salma@mail.example  Order 48502

    """
}

test "a wait's date is by the desk's calendar, and not by its shift or its sender's clock" {
  mails = [
    from_customer("mona", "<a>", "05 Jan 2026 00:59:59 +0300", "Order 48211"),
    to_customer(
      "mona",
      "<a2>",
      "05 Jan 2026 02:30:00 +0300",
      "Re: Order 48211",
      "<a>",
      "Refunded.",
    ),
    from_customer("ali", "<b>", "04 Jan 2026 22:00:00 +0000", "Order 48390"),
    to_customer("ali", "<b2>", "04 Jan 2026 22:45:00 +0000", "Re: Order 48390", "<b>", "Refunded."),
  ]

  hours = `"offset": "+02:00", "hours": {"sun": ["21:00-02:00"]}`
  expect report_of(mails, hours: hours, since: "2026-01-05", cutoff: next_year()) == """
    Waits in open hours since Mon 2026-01-05, as of Mon 2026-01-05 01:30 +0200
    Read 2 requests, 2 human answers, 0 automatic notices, 0 internal forwards.
    Left out 1 earlier wait.

                                  Typical  Average  Longest  Answered  Unanswered
    Wait for a human answer           45m      45m      45m         1           0
    If automatic notices counted      45m      45m      45m         1           0

    Longest waits
    Waited  Asked                 Answered              Order  Customer
       45m  Mon 2026-01-05 00:00  Mon 2026-01-05 00:45  48390  ali@mail.example

    Still owed an answer: nobody

    """
}

test "a follow-up on the first day doesn't bring its wait in, but a request after the answer counts" {
  mails = [
    from_customer("mona", "<a>", sunday("16:00:00"), "Order 48211"),
    from_customer("mona", "<b>", "09:30:00", "Re: Order 48211", "<a>", "Any news?"),
    to_customer("mona", "<c>", "10:00:00", "Re: Order 48211", "<b>", "Refunded."),
    from_customer("mona", "<d>", "13:00:00", "Re: Order 48211", "<c>", "The refund is short."),
    to_customer("mona", "<e>", "13:25:00", "Re: Order 48211", "<d>", "Mended."),
    from_customer("ali", "<f>", sunday("10:00:00"), "Order 48390"),
    to_customer("ali", "<f2>", sunday("12:00:00"), "Re: Order 48390", "<f>", "Refunded."),
    from_customer("ali", "<g>", "09:10:00", "Re: Order 48390", "<f2>", "Thanks!"),
    from_customer("salma", "<h>", "17:30:00", "Order 48502"),
  ]

  expect report_of(mails, since: "2026-01-05") == """
    Waits in open hours since Mon 2026-01-05, as of Mon 2026-01-05 17:00 +0200
    Read 4 requests, 3 human answers, 0 automatic notices, 0 internal forwards, 1 thank-you.
    Left out 1 later message, 2 earlier waits.

                                  Typical  Average  Longest  Answered  Unanswered
    Wait for a human answer           25m      25m      25m         1           0
    If automatic notices counted      25m      25m      25m         1           0

    Longest waits
    Waited  Asked                 Answered              Order  Customer
       25m  Mon 2026-01-05 13:00  Mon 2026-01-05 13:25  48211  mona@mail.example

    Still owed an answer: nobody

    """
}

test "the uncorrected figures start on that day too, while the lists are of all the mail" {
  mails = [
    from_customer("mona", "<a>", sunday("09:00:00"), "Order 48211"),
    to_customer("mona", "<a2>", sunday("14:00:00"), "Re: Order 48211", "<a>", "Refunded."),
    from_customer("ali", "<b>", "10:00:00", "Order 48390"),
    to_customer("ali", "<b2>", "12:00:00", "Re: Order 48390", "<b>", "Refunded."),
    from_customer("salma", "<c>", "13:00:00", "Order 48502"),
  ]

  fixes = """
    customer,time,correction,answered,note
    mona@mail.example,2026-01-04 09:00,answered,2026-01-04 09:40,Omar phoned
    salma@mail.example,2026-01-05 13:00,answered,2026-01-05 13:30,Omar phoned
    """

  expect report_of(mails, fixes, since: "2026-01-05", lists_messages: true) == """
    Waits in open hours since Mon 2026-01-05, as of Mon 2026-01-05 17:00 +0200
    Read 3 requests, 2 human answers, 0 automatic notices, 0 internal forwards.
    Left out 1 earlier wait.

                                  Typical  Average  Longest  Answered  Unanswered
    Wait for a human answer        1h 15m   1h 15m   2h 00m         2           0
    If automatic notices counted   1h 15m   1h 15m   2h 00m         2           0
    Before corrections             2h 00m   2h 00m   2h 00m         1           1

    Longest waits
    Waited  Asked                 Answered              Order  Customer
    2h 00m  Mon 2026-01-05 10:00  Mon 2026-01-05 12:00  48390  ali@mail.example
       30m  Mon 2026-01-05 13:00  Mon 2026-01-05 13:30  48502  salma@mail.example

    Still owed an answer: nobody

    Corrections: 2 of 2 applied
    Result   Customer            Time              Correction  Answered          Note
    applied  mona@mail.example   2026-01-04 09:00  answered    2026-01-04 09:40  Omar phoned
    applied  salma@mail.example  2026-01-05 13:00  answered    2026-01-05 13:30  Omar phoned

    Messages
    Time                 Kind          From                   Customer            Subject
    2026-01-04 09:00:00  request       mona@mail.example      mona@mail.example   Order 48211
    2026-01-04 14:00:00  human answer  help@wassalni.example  mona@mail.example   Re: Order 48211
    2026-01-05 10:00:00  request       ali@mail.example       ali@mail.example    Order 48390
    2026-01-05 12:00:00  human answer  help@wassalni.example  ali@mail.example    Re: Order 48390
    2026-01-05 13:00:00  request       salma@mail.example     salma@mail.example  Order 48502

    """
}

test "the first day may be one whose midnight the clock skips" {
  mails = [
    from_customer("mona", "<a>", "23 Apr 2026 23:30:00 +0200", "Order 48211"),
    to_customer(
      "mona",
      "<a2>",
      "24 Apr 2026 00:20:00 +0200",
      "Re: Order 48211",
      "<a>",
      "Refunded.",
    ),
    from_customer("ali", "<b>", "24 Apr 2026 00:00:00 +0200", "Order 48390"),
    to_customer("ali", "<b2>", "24 Apr 2026 00:35:00 +0200", "Re: Order 48390", "<b>", "Refunded."),
  ]

  hours = `"offset": "+02:00", "hours": {"thu": ["21:00-02:00"]},`
    + `"clock_changes": [{"at": "2026-04-24T00:00:00+02:00", "offset": "+03:00"}]`
  expect report_of(mails, hours: hours, since: "2026-04-24", cutoff: next_year()) == """
    Waits in open hours since Fri 2026-04-24, as of Fri 2026-04-24 01:35 +0300
    Read 2 requests, 2 human answers, 0 automatic notices, 0 internal forwards.
    Left out 1 earlier wait.

                                  Typical  Average  Longest  Answered  Unanswered
    Wait for a human answer           35m      35m      35m         1           0
    If automatic notices counted      35m      35m      35m         1           0

    Longest waits
    Waited  Asked                 Answered              Order  Customer
       35m  Fri 2026-04-24 01:00  Fri 2026-04-24 01:35  48390  ali@mail.example

    Still owed an answer: nobody

    """
}

test "the first day may be after the report's time" {
  mails = [
    from_customer("mona", "<a>", "10:00:00", "Order 48211"),
    to_customer("mona", "<a2>", "10:20:00", "Re: Order 48211", "<a>", "Refunded."),
  ]

  expect report_of(mails, since: "2026-02-01", cutoff: next_year()) == """
    Waits in open hours since Sun 2026-02-01, as of Mon 2026-01-05 10:20 +0200
    Read 1 request, 1 human answer, 0 automatic notices, 0 internal forwards.
    Left out 1 earlier wait.

                                  Typical  Average  Longest  Answered  Unanswered
    Wait for a human answer             -        -        -         0           0
    If automatic notices counted        -        -        -         0           0

    Longest waits: none

    Still owed an answer: nobody

    """
}

test "no line says that nothing was left out, and a dismissed reply still leaves its thread" {
  mails = [
    from_customer("mona", "<a>", "10:00:00", "Order 48211"),
    from_customer("mona", "<b>", "10:30:00", "Re: Order 48390", "<a>", "This one came on time."),
    to_customer("mona", "<c>", "11:00:00", "Re: Order 48390", "<b>", "Glad to hear it."),
  ]

  fixes = """
    customer,time,correction,answered,note
    mona@mail.example,2026-01-05 10:30,dismissed,,Only praise
    """

  expect report_of(mails, fixes, since: "2026-01-05") == """
    Waits in open hours since Mon 2026-01-05, as of Mon 2026-01-05 17:00 +0200
    Read 1 request, 1 human answer, 0 automatic notices, 0 internal forwards, 1 dismissed request.

                                  Typical  Average  Longest  Answered  Unanswered
    Wait for a human answer             -        -        -         0           1
    If automatic notices counted        -        -        -         0           1
    Before corrections                30m      30m      30m         1           1

    Longest waits
    Waited  Asked                 Answered  Order  Customer
    7h 00m  Mon 2026-01-05 10:00  not yet   48211  mona@mail.example

    Still owed an answer: 1
    So far  Asked                 Follow-ups  Order  Customer           Subject
    7h 00m  Mon 2026-01-05 10:00           0  48211  mona@mail.example  Order 48211

    Corrections: 1 of 1 applied
    Result   Customer           Time              Correction  Answered  Note
    applied  mona@mail.example  2026-01-05 10:30  dismissed             Only praise

    """
}

test "an earlier wait that's still owed is shown as owed, but in no other figure" {
  mails = [
    from_customer("mona", "<a>", sunday("16:00:00"), "Order 48211"),
    to_customer("mona", "<b>", sunday("16:00:02"), "Re: Order 48211", "<a>", "Ticket opened."),
    from_customer("mona", "<c>", "09:30:00", "Anyone there?"),
    from_customer("hany", "<d>", sunday("15:00:00"), "Order 48300"),
    from_customer("salma", "<e>", sunday("09:00:00"), "Order 48502"),
    to_customer("salma", "<f>", "16:00:00", "Re: Order 48502", "<e>", "Refunded."),
    from_customer("ali", "<g>", "10:00:00", "Order 48390"),
    to_customer("ali", "<h>", "10:20:00", "Re: Order 48390", "<g>", "Refunded."),
  ]

  expect report_of(mails, since: "2026-01-05") == """
    Waits in open hours since Mon 2026-01-05, as of Mon 2026-01-05 17:00 +0200
    Read 5 requests, 2 human answers, 1 automatic notice, 0 internal forwards.
    Left out 1 earlier wait.

                                  Typical  Average  Longest  Answered  Unanswered
    Wait for a human answer           20m      20m      20m         1           2
    If automatic notices counted      20m      20m      20m         1           1

    Longest waits
    Waited  Asked                 Answered              Order  Customer
       20m  Mon 2026-01-05 10:00  Mon 2026-01-05 10:20  48390  ali@mail.example

    Still owed an answer: 2
     So far  Asked                 Follow-ups  Order  Customer           Subject
    10h 00m  Sun 2026-01-04 15:00           0  48300  hany@mail.example  Order 48300
     9h 00m  Sun 2026-01-04 16:00           1  48211  mona@mail.example  Order 48211

    """
}

test "the waits that are counted as left out are the corrected ones" {
  mails = [
    from_customer("mona", "<a>", sunday("16:00:00"), "Order 48211"),
    from_customer("mona", "<b>", "09:30:00", "Re: Order 48211", "<a>", "Now it's late."),
    to_customer("mona", "<c>", "10:00:00", "Re: Order 48211", "<b>", "Refunded."),
    from_customer("hany", "<d>", sunday("15:00:00"), "Order 48300"),
    from_customer("ali", "<e>", sunday("15:00:00"), "Order 48390"),
  ]

  fixes = """
    customer,time,correction,answered,note
    mona@mail.example,2026-01-04 16:00,dismissed,,Sent by mistake
    hany@mail.example,2026-01-04 15:00,answered,2026-01-05 09:00,Omar phoned
    ali@mail.example,2026-01-04 15:00,answered,2026-01-04 15:30,Omar phoned
    """

  expect report_of(mails, fixes, since: "2026-01-05").lines()[2..8] == [
    "Left out 2 earlier waits.",
    "",
    "                              Typical  Average  Longest  Answered  Unanswered",
    "Wait for a human answer           30m      30m      30m         1           0",
    "If automatic notices counted      30m      30m      30m         1           0",
    "Before corrections                  -        -        -         0           2",
  ]
}

test "an earlier wait that only a correction settles is unanswered before corrections" {
  mails = [
    from_customer("mona", "<a>", sunday("16:00:00"), "Order 1111"),
    notice_to("mona", "<b>", sunday("16:00:02"), "Re: Order 1111", "<a>"),
    from_customer("mona", "<c>", "09:30:00", "Anyone there?"),
    from_customer("ali", "<d>", "10:00:00", "Order 2222"),
    to_customer("ali", "<e>", "10:20:00", "Re: Order 2222", "<d>", "Refunded."),
    from_customer("hany", "<f>", sunday("15:00:00"), "Order 3333"),
    from_customer("salma", "<g>", sunday("14:00:00"), "Order 4444"),
  ]

  fixes = """
    customer,time,correction,answered,note
    hany@mail.example,2026-01-04 15:00,answered,2026-01-04 15:30,Omar phoned
    """

  expect report_of(mails, fixes, since: "2026-01-05") == """
    Waits in open hours since Mon 2026-01-05, as of Mon 2026-01-05 17:00 +0200
    Read 5 requests, 1 human answer, 1 automatic notice, 0 internal forwards.
    Left out 1 earlier wait.

                                  Typical  Average  Longest  Answered  Unanswered
    Wait for a human answer           20m      20m      20m         1           2
    If automatic notices counted      20m      20m      20m         1           1
    Before corrections                20m      20m      20m         1           3

    Longest waits
    Waited  Asked                 Answered              Order  Customer
       20m  Mon 2026-01-05 10:00  Mon 2026-01-05 10:20  2222   ali@mail.example

    Still owed an answer: 2
     So far  Asked                 Follow-ups  Order  Customer            Subject
    11h 00m  Sun 2026-01-04 14:00           0  4444   salma@mail.example  Order 4444
     9h 00m  Sun 2026-01-04 16:00           1  1111   mona@mail.example   Order 1111

    Corrections: 1 of 1 applied
    Result   Customer           Time              Correction  Answered          Note
    applied  hany@mail.example  2026-01-04 15:00  answered    2026-01-04 15:30  Omar phoned

    """
}

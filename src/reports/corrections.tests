// Whole reports on mail that a lead has corrected.
import ../exports { Mail }
import ./mailbox { from_customer, report_of, to_customer }
import ../samples { at, monday }

test "a phone call ends the wait, so the next order doesn't inherit its start" {
  mails = [
    from_customer("mona", "<a>", "09:00:20", "Cold food"),
    from_customer("mona", "<b>", "09:20:00", "Re: Cold food", "<a>"),
    from_customer("mona", "<c>", "15:00:00", "Order 48390"),
    to_customer("mona", "<d>", "15:10:00", "Re: Order 48390", "<c>", "Refunded."),
  ]

  fixes = """
    customer,time,correction,answered,note
    mona@mail.example,2026-01-05 09:00,answered,2026-01-05 09:40,Omar phoned
    """

  expect report_of(mails, fixes) == """
    Waits in open hours, as of Mon 2026-01-05 17:00 +0200
    Read 3 requests, 1 human answer, 0 automatic notices, 0 internal forwards.

                                  Typical  Average  Longest  Answered  Unanswered
    Wait for a human answer           24m      24m      39m         2           0
    If automatic notices counted      24m      24m      39m         2           0
    Before corrections             6h 09m   6h 09m   6h 09m         1           0

    Longest waits
    Waited  Asked                 Answered              Order  Customer
       39m  Mon 2026-01-05 09:00  Mon 2026-01-05 09:40  -      mona@mail.example
       10m  Mon 2026-01-05 15:00  Mon 2026-01-05 15:10  48390  mona@mail.example

    Still owed an answer: nobody

    Corrections: 1 of 1 applied
    Result   Customer           Time              Correction  Answered          Note
    applied  mona@mail.example  2026-01-05 09:00  answered    2026-01-05 09:40  Omar phoned

    """
}

test "a phone call needs no id, is never a quick reply, and ends only its own wait" {
  mails = [
    from_customer("mona", "", "10:00:00", "Order 48211"),
    from_customer("mona", "", "10:30:00", "Order 48390"),
    from_customer("ali", "<c>", "11:00:00", "Order 48502"),
    from_customer("ali", "<d>", "13:00:00", "Re: Order 48502", "<c>", "No refund yet."),
    from_customer("salma", "<e>", "12:00:00", "Order 48600"),
    to_customer("salma", "<f>", "12:00:02", "Re: Order 48600", "<e>", "Ticket opened."),
    to_customer("salma", "<g>", "12:20:00", "Re: Order 48600", "<e>", "Refunded."),
  ]

  fixes = """
    customer,time,correction,answered,note
    Mona@mail.example,2026-01-05 10:00,answered,2026-01-05 11:00,Omar phoned
    ali@mail.example,2026-01-05 11:00,answered,2026-01-05 11:00:10,Already on the line
    salma@mail.example,2026-01-05 12:00,answered,2026-01-05 14:00,Phoned as well
    """

  expect report_of(mails, fixes) == """
    Waits in open hours, as of Mon 2026-01-05 17:00 +0200
    Read 5 requests, 1 human answer, 1 automatic notice, 0 internal forwards.

                                  Typical  Average  Longest  Answered  Unanswered
    Wait for a human answer           20m      26m   1h 00m         3           2
    If automatic notices counted       0m      20m   1h 00m         3           2
    Before corrections                20m      20m      20m         1           3

    Longest waits
    Waited  Asked                 Answered              Order  Customer
    6h 30m  Mon 2026-01-05 10:30  not yet               48390  mona@mail.example
    4h 00m  Mon 2026-01-05 13:00  not yet               48502  ali@mail.example
    1h 00m  Mon 2026-01-05 10:00  Mon 2026-01-05 11:00  48211  mona@mail.example
       20m  Mon 2026-01-05 12:00  Mon 2026-01-05 12:20  48600  salma@mail.example
        0m  Mon 2026-01-05 11:00  Mon 2026-01-05 11:00  48502  ali@mail.example

    Still owed an answer: 2
    So far  Asked                 Follow-ups  Order  Customer           Subject
    6h 30m  Mon 2026-01-05 10:30           0  48390  mona@mail.example  Order 48390
    4h 00m  Mon 2026-01-05 13:00           0  48502  ali@mail.example   Re: Order 48502

    Corrections: 3 of 3 applied
    Result   Customer            Time              Correction  Answered             Note
    applied  Mona@mail.example   2026-01-05 10:00  answered    2026-01-05 11:00     Omar phoned
    applied  ali@mail.example    2026-01-05 11:00  answered    2026-01-05 11:00:10  Already on the line
    applied  salma@mail.example  2026-01-05 12:00  answered    2026-01-05 14:00     Phoned as well

    """
}

test "a dismissed request is like a thank-you, but is counted and listed apart" {
  mails = [
    from_customer("mona", "<a>", "09:00:00", "Cold food"),
    to_customer("mona", "<b>", "09:20:00", "Re: Cold food", "<a>", "Refunded."),
    from_customer("mona", "<c>", "09:30:00", "Re: Cold food", "<b>", "Got it, thanks. Mona"),
    to_customer("mona", "<d>", "09:30:03", "Re: Cold food", "<c>", "Ticket updated."),
    from_customer("mona", "<e>", "15:00:00", "Order 48390"),
    to_customer("mona", "<f>", "15:10:00", "Re: Order 48390", "<e>", "Refunded."),
    from_customer("mona", "<g>", "15:15:00", "Re: Order 48390", "<f>", "Thanks!"),
    from_customer("sales", "<h>", "10:00:00", "Grow your app"),
    from_customer("ali", "<i>", "11:00:00", "Order 48502"),
    from_customer("ali", "<j>", "12:00:00", "Re: Order 48502", "<i>", "Sorry, sent twice."),
  ]

  fixes = """
    customer,time,correction,answered,note
    mona@mail.example,2026-01-05 09:30,dismissed,,Only thanks
    sales@mail.example,2026-01-05 10:00,dismissed,,Sales mail
    ali@mail.example,2026-01-05 12:00,dismissed,,Sent by mistake
    """

  expect report_of(mails, fixes, lists_messages: true) == """
    Waits in open hours, as of Mon 2026-01-05 17:00 +0200
    Read 3 requests, 2 human answers, 1 automatic notice, 0 internal forwards, 1 thank-you, 3 dismissed requests.

                                  Typical  Average  Longest  Answered  Unanswered
    Wait for a human answer           15m      15m      20m         2           1
    If automatic notices counted      15m      15m      20m         2           1
    Before corrections             3h 00m   3h 00m   5h 40m         2           2

    Longest waits
    Waited  Asked                 Answered              Order  Customer
    6h 00m  Mon 2026-01-05 11:00  not yet               48502  ali@mail.example
       20m  Mon 2026-01-05 09:00  Mon 2026-01-05 09:20  -      mona@mail.example
       10m  Mon 2026-01-05 15:00  Mon 2026-01-05 15:10  48390  mona@mail.example

    Still owed an answer: 1
    So far  Asked                 Follow-ups  Order  Customer          Subject
    6h 00m  Mon 2026-01-05 11:00           0  48502  ali@mail.example  Order 48502

    Corrections: 3 of 3 applied
    Result   Customer            Time              Correction  Answered  Note
    applied  mona@mail.example   2026-01-05 09:30  dismissed             Only thanks
    applied  sales@mail.example  2026-01-05 10:00  dismissed             Sales mail
    applied  ali@mail.example    2026-01-05 12:00  dismissed             Sent by mistake

    Messages
    Time                 Kind              From                   Customer            Subject
    2026-01-05 09:00:00  request           mona@mail.example      mona@mail.example   Cold food
    2026-01-05 09:20:00  human answer      help@wassalni.example  mona@mail.example   Re: Cold food
    2026-01-05 09:30:00  dismissed         mona@mail.example      mona@mail.example   Re: Cold food
    2026-01-05 09:30:03  automatic notice  help@wassalni.example  mona@mail.example   Re: Cold food
    2026-01-05 10:00:00  dismissed         sales@mail.example     sales@mail.example  Grow your app
    2026-01-05 11:00:00  request           ali@mail.example       ali@mail.example    Order 48502
    2026-01-05 12:00:00  dismissed         ali@mail.example       ali@mail.example    Re: Order 48502
    2026-01-05 15:00:00  request           mona@mail.example      mona@mail.example   Order 48390
    2026-01-05 15:10:00  human answer      help@wassalni.example  mona@mail.example   Re: Order 48390
    2026-01-05 15:15:00  thank-you         mona@mail.example      mona@mail.example   Re: Order 48390

    """
}

test "an answer to a dismissed reply about another order leaves the older order owed" {
  mails = [
    from_customer("mona", "<a>", "10:00:00", "Order 48211"),
    from_customer("mona", "<b>", "10:30:00", "Re: Order 48390", "<a>", "This one came on time."),
    to_customer("mona", "<c>", "11:00:00", "Re: Order 48390", "<b>", "Glad to hear it."),
  ]

  fixes = """
    customer,time,correction,answered,note
    mona@mail.example,2026-01-05 10:30,dismissed,,Only praise
    """

  expect report_of(mails, fixes).split_text("\n\n")[3].lines() == [
    "Still owed an answer: 1",
    "So far  Asked                 Follow-ups  Order  Customer           Subject",
    "7h 00m  Mon 2026-01-05 10:00           0  48211  mona@mail.example  Order 48211",
  ]
}

test "a dismissed reply with an order leaves a thread whose number is only a guess" {
  mails = [
    from_customer("mona", "<a>", "09:00:00", "Order 1111"),
    from_customer("mona", "<b>", "09:30:00", "Any news"),
    from_customer("mona", "<c>", "10:00:00", "Order 2222", "<b>"),
    to_customer("mona", "<d>", "11:00:00", "Re: Order 2222", "<c>", "Glad to hear it."),
    from_customer("ali", "<e>", "12:00:00", "Cold food"),
    from_customer("ali", "<f>", "12:10:00", "Order 3333"),
    from_customer("ali", "<g>", "12:30:00", "Order 4444", "<e>"),
    to_customer("ali", "<h>", "13:00:00", "Re: Order 4444", "<g>", "Glad to hear it."),
    from_customer("salma", "<i>", "14:00:00", "Order 5555"),
    from_customer("salma", "<j>", "14:10:00", "Any news"),
    from_customer("salma", "<k>", "14:20:00", "Order 5555", "<j>"),
    to_customer("salma", "<l>", "14:40:00", "Re: Order 5555", "<k>", "Refunded."),
  ]

  fixes = """
    customer,time,correction,answered,note
    mona@mail.example,2026-01-05 10:00,dismissed,,Only praise
    ali@mail.example,2026-01-05 12:30,dismissed,,Only praise
    salma@mail.example,2026-01-05 14:20,dismissed,,Sent twice
    """

  expect report_of(mails, fixes) == """
    Waits in open hours, as of Mon 2026-01-05 17:00 +0200
    Read 6 requests, 3 human answers, 0 automatic notices, 0 internal forwards, 3 dismissed requests.

                                  Typical  Average  Longest  Answered  Unanswered
    Wait for a human answer           40m      40m      40m         1           2
    If automatic notices counted      40m      40m      40m         1           2
    Before corrections             1h 00m   1h 03m   1h 30m         3           2

    Longest waits
    Waited  Asked                 Answered              Order  Customer
    8h 00m  Mon 2026-01-05 09:00  not yet               1111   mona@mail.example
    5h 00m  Mon 2026-01-05 12:00  not yet               3333   ali@mail.example
       40m  Mon 2026-01-05 14:00  Mon 2026-01-05 14:40  5555   salma@mail.example

    Still owed an answer: 2
    So far  Asked                 Follow-ups  Order  Customer           Subject
    8h 00m  Mon 2026-01-05 09:00           1  1111   mona@mail.example  Order 1111
    5h 00m  Mon 2026-01-05 12:00           1  3333   ali@mail.example   Cold food

    Corrections: 3 of 3 applied
    Result   Customer            Time              Correction  Answered  Note
    applied  mona@mail.example   2026-01-05 10:00  dismissed             Only praise
    applied  ali@mail.example    2026-01-05 12:30  dismissed             Only praise
    applied  salma@mail.example  2026-01-05 14:20  dismissed             Sent twice

    """
}

test "automatic rows come first, so that another row can name the thanks" {
  mails = [
    from_customer("mona", "<a>", "10:00:00", "Order 48211"),
    to_customer("mona", "<b>", "10:05:00", "Re: Order 48211", "<a>", "You are in the queue."),
    from_customer("mona", "<c>", "10:10:00", "Re: Order 48211", "<b>", "Thanks"),
    from_customer("ali", "<d>", "11:00:00", "Order 48390"),
    to_customer("ali", "<e>", "11:07:00", "Re: Order 48390", "<d>", "You are in the queue."),
    from_customer("ali", "<f>", "11:10:00", "Re: Order 48390", "<e>", "Thanks"),
  ]

  lines: List<Text> = [
    "\u{feff}customer,time,correction,answered,note",
    `ali@mail.example,2026-01-05 11:10,dismissed,,"He only says ""Thanks"""`,
    `mona@mail.example,2026-01-05 10:05,automatic,,"The queue, not a person"`,
    "ali@mail.example,2026-01-05 11:07,automatic,,رد آلي",
    ",,,,",
    "",
  ]

  fixes = lines.join("\r\n")
  expect report_of(mails, fixes) == """
    Waits in open hours, as of Mon 2026-01-05 17:00 +0200
    Read 3 requests, 0 human answers, 2 automatic notices, 0 internal forwards, 1 dismissed request.

                                  Typical  Average  Longest  Answered  Unanswered
    Wait for a human answer             -        -        -         0           2
    If automatic notices counted       6m       6m       7m         2           0
    Before corrections                 6m       6m       7m         2           0

    Longest waits
    Waited  Asked                 Answered  Order  Customer
    7h 00m  Mon 2026-01-05 10:00  not yet   48211  mona@mail.example
    6h 00m  Mon 2026-01-05 11:00  not yet   48390  ali@mail.example

    Still owed an answer: 2
    So far  Asked                 Follow-ups  Order  Customer           Subject
    7h 00m  Mon 2026-01-05 10:00           1  48211  mona@mail.example  Order 48211
    6h 00m  Mon 2026-01-05 11:00           0  48390  ali@mail.example   Order 48390

    Corrections: 3 of 3 applied
    Result   Customer           Time              Correction  Answered  Note
    applied  ali@mail.example   2026-01-05 11:10  dismissed             He only says "Thanks"
    applied  mona@mail.example  2026-01-05 10:05  automatic             The queue, not a person
    applied  ali@mail.example   2026-01-05 11:07  automatic             رد آلي

    """
}

test "a row corrects a mail for all its customers, and not another mail with the same id" {
  outage = to_customer("mona", "<c>", "10:30:00", "Outage", body: "We are on it.")
  mails = [
    from_customer("mona", "<a>", "09:00:00", "App is down"),
    from_customer("ali", "<b>", "10:00:00", "Cannot pay"),
    Mail { ..outage, to: ["mona@mail.example", "ali@mail.example"] },
    from_customer("mona", "<d>", "10:40:00", "Re: Outage", "<c>", "Thanks!"),
    from_customer("salma", "<e>", "12:00:00", "Order 3333"),
    from_customer("salma", "<e>", "13:00:00", "Order 4444"),
  ]

  fixes = """
    customer,time,correction,answered,note
    ali@mail.example,2026-01-05 10:30,automatic,,The outage robot
    salma@mail.example,2026-01-05 13:00,dismissed,,Our own test
    """

  expect report_of(mails, fixes) == """
    Waits in open hours, as of Mon 2026-01-05 17:00 +0200
    Read 4 requests, 0 human answers, 1 automatic notice, 0 internal forwards, 1 dismissed request.

                                  Typical  Average  Longest  Answered  Unanswered
    Wait for a human answer             -        -        -         0           3
    If automatic notices counted   1h 00m   1h 00m   1h 30m         2           1
    Before corrections             1h 00m   1h 00m   1h 30m         2           2

    Longest waits
    Waited  Asked                 Answered  Order  Customer
    8h 00m  Mon 2026-01-05 09:00  not yet   -      mona@mail.example
    7h 00m  Mon 2026-01-05 10:00  not yet   -      ali@mail.example
    5h 00m  Mon 2026-01-05 12:00  not yet   3333   salma@mail.example

    Still owed an answer: 3
    So far  Asked                 Follow-ups  Order  Customer            Subject
    8h 00m  Mon 2026-01-05 09:00           1  -      mona@mail.example   App is down
    7h 00m  Mon 2026-01-05 10:00           0  -      ali@mail.example    Cannot pay
    5h 00m  Mon 2026-01-05 12:00           0  3333   salma@mail.example  Order 3333

    Corrections: 2 of 2 applied
    Result   Customer            Time              Correction  Answered  Note
    applied  ali@mail.example    2026-01-05 10:30  automatic             The outage robot
    applied  salma@mail.example  2026-01-05 13:00  dismissed             Our own test

    """
}

test "each row at fault is listed with the first result that fits" {
  mails = [
    from_customer("mona", "<a>", "10:00:05", "Order 48211"),
    from_customer("mona", "<b>", "10:00:45", "Order 48390"),
    from_customer("ali", "<c>", "11:00:00", "Order 48502"),
    from_customer("salma", "<d>", "12:00:00", "Order 48600"),
  ]

  fixes = """
    customer,time,correction,answered,note
    mona@mail.example,2026-01-05 10:00,dismissed,,A test
    mona@mail.example,2026-01-05 10:00:45,answered,2026-01-05 10:31,Phoned
    ali@mail.example,2026-01-05 11:00,answered,2026-01-05 11:30,Phoned
    ali@mail.example,2026-01-05 11:00:00,dismissed,,A test
    salma@mail.example,2026-01-05 12:00,answered,2026-01-05 12:00,Phoned
    salma@mail.example,2026-01-05 12:00,automatic,,A robot
    hany@mail.example,2026-01-05 13:00,dismissed,,Sales mail
    """

  expect report_of(mails, fixes, has_faults: true) == """
    Waits in open hours, as of Mon 2026-01-05 17:00 +0200
    Read 4 requests, 0 human answers, 0 automatic notices, 0 internal forwards.

                                  Typical  Average  Longest  Answered  Unanswered
    Wait for a human answer           30m      30m      30m         1           3
    If automatic notices counted      30m      30m      30m         1           3
    Before corrections                  -        -        -         0           4

    Longest waits
    Waited  Asked                 Answered              Order  Customer
    6h 59m  Mon 2026-01-05 10:00  not yet               48211  mona@mail.example
    6h 00m  Mon 2026-01-05 11:00  not yet               48502  ali@mail.example
    5h 00m  Mon 2026-01-05 12:00  not yet               48600  salma@mail.example
       30m  Mon 2026-01-05 10:00  Mon 2026-01-05 10:31  48390  mona@mail.example

    Still owed an answer: 3
    So far  Asked                 Follow-ups  Order  Customer            Subject
    6h 59m  Mon 2026-01-05 10:00           0  48211  mona@mail.example   Order 48211
    6h 00m  Mon 2026-01-05 11:00           0  48502  ali@mail.example    Order 48502
    5h 00m  Mon 2026-01-05 12:00           0  48600  salma@mail.example  Order 48600

    Corrections: 1 of 7 applied
    Result         Customer            Time                 Correction  Answered          Note
    several mails  mona@mail.example   2026-01-05 10:00     dismissed                     A test
    applied        mona@mail.example   2026-01-05 10:00:45  answered    2026-01-05 10:31  Phoned
    named twice    ali@mail.example    2026-01-05 11:00     answered    2026-01-05 11:30  Phoned
    named twice    ali@mail.example    2026-01-05 11:00:00  dismissed                     A test
    too early      salma@mail.example  2026-01-05 12:00     answered    2026-01-05 12:00  Phoned
    no such mail   salma@mail.example  2026-01-05 12:00     automatic                     A robot
    no such mail   hany@mail.example   2026-01-05 13:00     dismissed                     Sales mail

    """
}

test "corrections never move the report's time, and a later one is no fault" {
  mails = [
    from_customer("mona", "<a>", "10:00:00", "Order 48211"),
    from_customer("ali", "<b>", "11:00:00", "Order 48390"),
    from_customer("salma", "<c>", "12:00:00", "Order 48502"),
  ]

  fixes = """
    customer,time,correction,answered,note
    mona@mail.example,2026-01-05 10:00,answered,2026-01-05 12:01,Phoned
    ali@mail.example,2026-01-05 11:00,answered,2026-01-05 12:00,Phoned
    hany@mail.example,2026-01-05 13:00,dismissed,,Sales mail
    """

  expect report_of(mails, fixes, cutoff: :now(monday("17:00"))) == """
    Waits in open hours, as of Mon 2026-01-05 12:00 +0200
    Read 3 requests, 0 human answers, 0 automatic notices, 0 internal forwards.

                                  Typical  Average  Longest  Answered  Unanswered
    Wait for a human answer        1h 00m   1h 00m   1h 00m         1           2
    If automatic notices counted   1h 00m   1h 00m   1h 00m         1           2
    Before corrections                  -        -        -         0           3

    Longest waits
    Waited  Asked                 Answered              Order  Customer
    2h 00m  Mon 2026-01-05 10:00  not yet               48211  mona@mail.example
    1h 00m  Mon 2026-01-05 11:00  Mon 2026-01-05 12:00  48390  ali@mail.example
        0m  Mon 2026-01-05 12:00  not yet               48502  salma@mail.example

    Still owed an answer: 2
    So far  Asked                 Follow-ups  Order  Customer            Subject
    2h 00m  Mon 2026-01-05 10:00           0  48211  mona@mail.example   Order 48211
        0m  Mon 2026-01-05 12:00           0  48502  salma@mail.example  Order 48502

    Corrections: 1 of 3 applied
    Result   Customer           Time              Correction  Answered          Note
    later    mona@mail.example  2026-01-05 10:00  answered    2026-01-05 12:01  Phoned
    applied  ali@mail.example   2026-01-05 11:00  answered    2026-01-05 12:00  Phoned
    later    hany@mail.example  2026-01-05 13:00  dismissed                     Sales mail

    """
}

test "an answer in an hour that the clock repeats is at the later time" {
  mails = [
    from_customer("mona", "<a>", "29 Oct 2026 21:30:00 +0200", "Order 48211"),
    from_customer("ali", "<b>", "30 Oct 2026 01:30:00 +0200", "Order 48390"),
  ]

  fixes = """
    customer,time,correction,answered,note
    mona@mail.example,2026-10-29 22:30,answered,2026-10-29 23:30,Phoned
    ali@mail.example,2026-10-30 01:30,answered,2026-10-30 02:45,Phoned after closing
    """

  hours = `"offset": "+03:00", "hours": {"thu": ["21:00-02:00"]},`
    + `"clock_changes": [{"at": "2026-10-30T00:00:00+03:00", "offset": "+02:00"}]`
  expect report_of(mails, fixes, hours: hours, cutoff: :chosen(at("2026-10-30T03:00+02:00"))) == """
    Waits in open hours, as of Fri 2026-10-30 03:00 +0200
    Read 2 requests, 0 human answers, 0 automatic notices, 0 internal forwards.

                                  Typical  Average  Longest  Answered  Unanswered
    Wait for a human answer        1h 15m   1h 15m   2h 00m         2           0
    If automatic notices counted   1h 15m   1h 15m   2h 00m         2           0
    Before corrections                  -        -        -         0           2

    Longest waits
    Waited  Asked                 Answered              Order  Customer
    2h 00m  Thu 2026-10-29 22:30  Thu 2026-10-29 23:30  48211  mona@mail.example
       30m  Fri 2026-10-30 01:30  Fri 2026-10-30 02:45  48390  ali@mail.example

    Still owed an answer: nobody

    Corrections: 2 of 2 applied
    Result   Customer           Time              Correction  Answered          Note
    applied  mona@mail.example  2026-10-29 22:30  answered    2026-10-29 23:30  Phoned
    applied  ali@mail.example   2026-10-30 01:30  answered    2026-10-30 02:45  Phoned after closing

    """
}

test "a file with no rows is shown too, before the mail that couldn't be counted" {
  mails = [from_customer("mona", "<a>", "25:00:00", "Cold food")]
  report = report_of(mails, "customer,time,correction,answered,note", has_faults: true)
  expect report.contains("\nBefore corrections  ")
  expect report.contains("nobody\n\nCorrections: none\n\nCouldn't be counted")
}

// Whole reports on mail that says thanks.
import ../exports { Mail }
import ./mailbox { from_customer, report_of, to_customer, with_header }

test "a thank-you doesn't start the customer's next wait" {
  mails = [
    from_customer("mona", "<a>", "09:00:00", "Cold food"),
    to_customer("mona", "<b>", "09:20:00", "Re: Cold food", "<a>"),
    from_customer("mona", "<c>", "09:30:00", "Re: Cold food", "<b>", "Thanks!"),
    from_customer("mona", "<d>", "15:00:00", "Order 48390"),
    to_customer("mona", "<e>", "15:10:00", "Re: Order 48390", "<d>"),
  ]

  expect report_of(mails) == """
    Waits in open hours, as of Mon 2026-01-05 17:00 +0200
    Read 2 requests, 2 human answers, 0 automatic notices, 0 internal forwards, 1 thank-you.

                                  Typical  Average  Longest  Answered  Unanswered
    Wait for a human answer           15m      15m      20m         2           0
    If automatic notices counted      15m      15m      20m         2           0

    Longest waits
    Waited  Asked                 Answered              Order  Customer
       20m  Mon 2026-01-05 09:00  Mon 2026-01-05 09:20  -      mona@mail.example
       10m  Mon 2026-01-05 15:00  Mon 2026-01-05 15:10  48390  mona@mail.example

    Still owed an answer: nobody

    """
}

test "a thank-you may quote the answer, and come from a phone" {
  mails = [
    from_customer("mona", "<mona1>", "10:00:00", "Order 48211"),
    to_customer("mona", "<mona2>", "10:10:00", "Re: Order 48211", "<mona1>"),
    from_customer(
      "mona",
      "<mona3>",
      "12:10:00",
      "Re: Order 48211",
      "<mona2>",
      "شكراً جزيلاً 🙏\n\nفي الاثنين، 5 يناير 2026 في 10:10 ص، كتب Wassalni <help@wassalni.example>:\n\n> Refunded.",
    ),
    from_customer("ali", "<ali1>", "10:00:00", "Order 48390"),
    to_customer("ali", "<ali2>", "10:20:00", "Re: Order 48390", "<ali1>"),
    from_customer(
      "ali",
      "<ali3>",
      "12:20:00",
      "Re: Order 48390",
      "<ali2>",
      "THANK YOU very much.\n\nOn Mon, Jan 5, 2026 at 10:20 AM Wassalni Support <help@wassalni.example>\nwrote:\n\n> Refunded. Anything else?",
    ),
    from_customer("salma", "<salma1>", "10:00:00", "Order 48502"),
    to_customer("salma", "<salma2>", "10:30:00", "Re: Order 48502", "<salma1>"),
    from_customer(
      "salma",
      "<salma3>",
      "12:30:00",
      "RE: Re: Order 48502",
      "<salma2>",
      "Thanks, متشكرة!\n\nSent from my iPhone",
    ),
  ]

  expect report_of(mails) == """
    Waits in open hours, as of Mon 2026-01-05 17:00 +0200
    Read 3 requests, 3 human answers, 0 automatic notices, 0 internal forwards, 3 thank-yous.

                                  Typical  Average  Longest  Answered  Unanswered
    Wait for a human answer           20m      20m      30m         3           0
    If automatic notices counted      20m      20m      30m         3           0

    Longest waits
    Waited  Asked                 Answered              Order  Customer
       30m  Mon 2026-01-05 10:00  Mon 2026-01-05 10:30  48502  salma@mail.example
       20m  Mon 2026-01-05 10:00  Mon 2026-01-05 10:20  48390  ali@mail.example
       10m  Mon 2026-01-05 10:00  Mon 2026-01-05 10:10  48211  mona@mail.example

    Still owed an answer: nobody

    """
}

test "thanks with more words, a question, another subject or a photo is a request" {
  mails = [
    from_customer("mona", "<mona1>", "10:00:00", "Order 48211"),
    to_customer("mona", "<mona2>", "10:10:00", "Re: Order 48211", "<mona1>"),
    from_customer(
      "mona",
      "<mona3>",
      "12:10:00",
      "Re: Order 48211",
      "<mona2>",
      "Thanks. But the drink is missing",
    ),
    from_customer("ali", "<ali1>", "10:00:00", "Order 48390"),
    to_customer("ali", "<ali2>", "10:20:00", "Re: Order 48390", "<ali1>"),
    from_customer("ali", "<ali3>", "12:20:00", "Re: Order 48390", "<ali2>", "Thanks?"),
    from_customer("salma", "<salma1>", "10:00:00", "Order 48502"),
    to_customer("salma", "<salma2>", "10:30:00", "Re: Order 48502", "<salma1>"),
    from_customer("salma", "<salma3>", "12:30:00", "Order 48777 never came", "<salma2>", "Thanks"),
    from_customer("hany", "<hany1>", "10:00:00", "Order 48600"),
    to_customer("hany", "<hany2>", "10:40:00", "Re: Order 48600", "<hany1>"),
    from_customer(
      "hany",
      "<hany3>",
      "12:40:00",
      "Re: Order 48600",
      "<hany2>",
      "Thanks\n\nOn Mon, Jan 5, 2026 at 10:40 AM <help@wassalni.example> wrote:\n> Refunded.\n\nThe money has not arrived.",
    ),
    from_customer("nour", "<nour1>", "10:00:00", "Order 48700"),
    to_customer("nour", "<nour2>", "10:50:00", "Re: Order 48700", "<nour1>"),
    Mail {
      ..from_customer("nour", "<nour3>", "12:50:00", "Re: Order 48700", "<nour2>", "Thanks"),
      has_attachment: true,
    },
  ]

  expect report_of(mails) == """
    Waits in open hours, as of Mon 2026-01-05 17:00 +0200
    Read 10 requests, 5 human answers, 0 automatic notices, 0 internal forwards.

                                  Typical  Average  Longest  Answered  Unanswered
    Wait for a human answer           30m      30m      50m         5           5
    If automatic notices counted      30m      30m      50m         5           5

    Longest waits
    Waited  Asked                 Answered  Order  Customer
    4h 50m  Mon 2026-01-05 12:10  not yet   48211  mona@mail.example
    4h 40m  Mon 2026-01-05 12:20  not yet   48390  ali@mail.example
    4h 30m  Mon 2026-01-05 12:30  not yet   48777  salma@mail.example
    4h 20m  Mon 2026-01-05 12:40  not yet   48600  hany@mail.example
    4h 10m  Mon 2026-01-05 12:50  not yet   48700  nour@mail.example

    Still owed an answer: 5
    So far  Asked                 Follow-ups  Order  Customer            Subject
    4h 50m  Mon 2026-01-05 12:10           0  48211  mona@mail.example   Re: Order 48211
    4h 40m  Mon 2026-01-05 12:20           0  48390  ali@mail.example    Re: Order 48390
    4h 30m  Mon 2026-01-05 12:30           0  48777  salma@mail.example  Order 48777 never came
    4h 20m  Mon 2026-01-05 12:40           0  48600  hany@mail.example   Re: Order 48600
    4h 10m  Mon 2026-01-05 12:50           0  48700  nour@mail.example   Re: Order 48700

    """
}

test "thanks for a notice, or in a fresh mail, is a request" {
  mails = [
    from_customer("mona", "<a>", "10:00:00", "Order 48211"),
    to_customer("mona", "<b>", "10:00:02", "Re: Order 48211", "<a>", "Ticket opened."),
    from_customer("mona", "<c>", "10:05:00", "Re: Order 48211", "<b>", "Thanks"),
    from_customer("ali", "<d>", "11:00:00", "Coupon refused", body: "Thanks"),
  ]

  expect report_of(mails) == """
    Waits in open hours, as of Mon 2026-01-05 17:00 +0200
    Read 3 requests, 0 human answers, 1 automatic notice, 0 internal forwards.

                                  Typical  Average  Longest  Answered  Unanswered
    Wait for a human answer             -        -        -         0           2
    If automatic notices counted       0m       0m       0m         1           1

    Longest waits
    Waited  Asked                 Answered  Order  Customer
    7h 00m  Mon 2026-01-05 10:00  not yet   48211  mona@mail.example
    6h 00m  Mon 2026-01-05 11:00  not yet   -      ali@mail.example

    Still owed an answer: 2
    So far  Asked                 Follow-ups  Order  Customer           Subject
    7h 00m  Mon 2026-01-05 10:00           1  48211  mona@mail.example  Order 48211
    6h 00m  Mon 2026-01-05 11:00           0  -      ali@mail.example   Coupon refused

    """
}

test "\"Sent:\" starts a quotation in an answer, but isn't sure enough to hide words after thanks" {
  answer = "Refunded.\n\nSent: Monday\nWe have received your message"
  quoting = "Thanks\n\nFrom: Omar <help@wassalni.example>\nSent: Monday\n\nRefunded."
  mails = [
    from_customer("mona", "<a>", "09:00:00", "Order 1111"),
    to_customer("mona", "<b>", "09:30:00", "Re: Order 1111", "<a>", answer),
    from_customer(
      "mona",
      "<c>",
      "10:00:00",
      "Re: Order 1111",
      "<b>",
      "Thanks\n\nSent: the wrong drink",
    ),
    from_customer("ali", "<d>", "11:00:00", "Order 2222"),
    to_customer("ali", "<e>", "11:20:00", "Re: Order 2222", "<d>", "Refunded."),
    from_customer("ali", "<f>", "11:25:00", "Re: Order 2222", "<e>", quoting),
    from_customer("salma", "<g>", "13:00:00", "Coupon refused", body: "Thanks"),
  ]

  phrases = `"automatic_phrases": ["We have received your message"],`
  expect report_of(mails, fields: phrases) == """
    Waits in open hours, as of Mon 2026-01-05 17:00 +0200
    Read 4 requests, 2 human answers, 0 automatic notices, 0 internal forwards, 1 thank-you.

                                  Typical  Average  Longest  Answered  Unanswered
    Wait for a human answer           25m      25m      30m         2           2
    If automatic notices counted      25m      25m      30m         2           2

    Longest waits
    Waited  Asked                 Answered              Order  Customer
    7h 00m  Mon 2026-01-05 10:00  not yet               1111   mona@mail.example
    4h 00m  Mon 2026-01-05 13:00  not yet               -      salma@mail.example
       30m  Mon 2026-01-05 09:00  Mon 2026-01-05 09:30  1111   mona@mail.example
       20m  Mon 2026-01-05 11:00  Mon 2026-01-05 11:20  2222   ali@mail.example

    Still owed an answer: 2
    So far  Asked                 Follow-ups  Order  Customer            Subject
    7h 00m  Mon 2026-01-05 10:00           0  1111   mona@mail.example   Re: Order 1111
    4h 00m  Mon 2026-01-05 13:00           0  -      salma@mail.example  Coupon refused

    """
}

test "a thank-you is no follow-up, and a quick reply to it is automatic" {
  mails = [
    from_customer("mona", "<a>", "10:00:00", "Order 48211"),
    to_customer("mona", "<b>", "11:00:00", "Re: Order 48211", "<a>"),
    from_customer("mona", "<c>", "12:00:00", "Re: Order 48211", "<b>", "The drink is missing too."),
    from_customer("mona", "<d>", "12:05:00", "Re: Order 48211", "<b>", "Thank you"),
    to_customer("mona", "<e>", "12:05:03", "Re: Order 48211", "<d>", "Ticket updated."),
  ]

  expect report_of(mails) == """
    Waits in open hours, as of Mon 2026-01-05 17:00 +0200
    Read 2 requests, 1 human answer, 1 automatic notice, 0 internal forwards, 1 thank-you.

                                  Typical  Average  Longest  Answered  Unanswered
    Wait for a human answer        1h 00m   1h 00m   1h 00m         1           1
    If automatic notices counted      32m      32m   1h 00m         2           0

    Longest waits
    Waited  Asked                 Answered              Order  Customer
    5h 00m  Mon 2026-01-05 12:00  not yet               48211  mona@mail.example
    1h 00m  Mon 2026-01-05 10:00  Mon 2026-01-05 11:00  48211  mona@mail.example

    Still owed an answer: 1
    So far  Asked                 Follow-ups  Order  Customer           Subject
    5h 00m  Mon 2026-01-05 12:00           0  48211  mona@mail.example  Re: Order 48211

    """
}

test "the desk's own thanks phrases replace the usual ones" {
  mails = [
    from_customer("mona", "<mona1>", "10:00:00", "Order 48211"),
    to_customer("mona", "<mona2>", "10:10:00", "Re: Order 48211", "<mona1>"),
    from_customer("mona", "<mona3>", "12:10:00", "Re: Order 48211", "<mona2>", "Merci! الف شكر"),
    from_customer("ali", "<ali1>", "10:00:00", "Order 48390"),
    to_customer("ali", "<ali2>", "10:20:00", "Re: Order 48390", "<ali1>"),
    from_customer("ali", "<ali3>", "12:20:00", "Re: Order 48390", "<ali2>", "Thanks!"),
  ]

  expect report_of(mails, fields: `"thanks_phrases": ["merci", "ألف شكر"],`) == """
    Waits in open hours, as of Mon 2026-01-05 17:00 +0200
    Read 3 requests, 2 human answers, 0 automatic notices, 0 internal forwards, 1 thank-you.

                                  Typical  Average  Longest  Answered  Unanswered
    Wait for a human answer           15m      15m      20m         2           1
    If automatic notices counted      15m      15m      20m         2           1

    Longest waits
    Waited  Asked                 Answered              Order  Customer
    4h 40m  Mon 2026-01-05 12:20  not yet               48390  ali@mail.example
       20m  Mon 2026-01-05 10:00  Mon 2026-01-05 10:20  48390  ali@mail.example
       10m  Mon 2026-01-05 10:00  Mon 2026-01-05 10:10  48211  mona@mail.example

    Still owed an answer: 1
    So far  Asked                 Follow-ups  Order  Customer          Subject
    4h 40m  Mon 2026-01-05 12:20           0  48390  ali@mail.example  Re: Order 48390

    """
}

test "with no thanks phrases, thanks is a request" {
  mails = [
    from_customer("mona", "<mona1>", "10:00:00", "Order 48211"),
    to_customer("mona", "<mona2>", "10:10:00", "Re: Order 48211", "<mona1>"),
    from_customer("mona", "<mona3>", "12:10:00", "Re: Order 48211", "<mona2>", "Thanks!"),
  ]

  expect report_of(mails, fields: `"thanks_phrases": [],`) == """
    Waits in open hours, as of Mon 2026-01-05 17:00 +0200
    Read 2 requests, 1 human answer, 0 automatic notices, 0 internal forwards.

                                  Typical  Average  Longest  Answered  Unanswered
    Wait for a human answer           10m      10m      10m         1           1
    If automatic notices counted      10m      10m      10m         1           1

    Longest waits
    Waited  Asked                 Answered              Order  Customer
    4h 50m  Mon 2026-01-05 12:10  not yet               48211  mona@mail.example
       10m  Mon 2026-01-05 10:00  Mon 2026-01-05 10:10  48211  mona@mail.example

    Still owed an answer: 1
    So far  Asked                 Follow-ups  Order  Customer           Subject
    4h 50m  Mon 2026-01-05 12:10           0  48211  mona@mail.example  Re: Order 48211

    """
}

type Act = asks | is_answered | is_notified
type Minute = Int where 0 <= it < 480

table Topic   | subject: Str  | body: Str {
  cold_food   | "Cold food"   | "Hello."
  help_first  | "Help"        | "Order 48211"
  help_second | "Help"        | "Order 48390"
  help        | "Help"        | "Hello."
  first       | "Order 48211" | "Hello."
}

// `thanked_at` has the times at which an answer is thanked, by a clock that may be far out.
data Step { act: Act, is_mona: Bool, topic: Topic, parent: u8?, thanked_at: List<Minute> }

fn clock(minute: Int, second: Int) -> Text {
  "{(9 + minute / 60).zero_pad(2)}:{(minute % 60).zero_pad(2)}:{second.zero_pad(2)}"
}

test "thanking any answers, at any time, changes nothing in the report but the count" (
  steps: List<Step>,
) {
  var mails = List<Mail>(), thank_yous = List<Mail>(), ids = Map<Text, List<Text>>()
  for i, step in steps.first_items(40) {
    name = if step.is_mona { "mona" } else { "ali" }
    edit theirs = ids.get_or_insert(name, [])
    parent = if step.parent is some(pick) { theirs.get(pick % (theirs.size + 1)) } else { none }

    // A notice with no links would be taken to acknowledge a thank-you just before it.
    if step.act == :is_notified and parent is none { continue }
    var mail =
      from_customer(name, "<{i}>", clock(10 * i, 0), step.topic.subject, parent, step.topic.body)
    if step.act != :asks { mail = Mail { ..mail, from: mail.to, to: mail.from } }
    if step.act == :is_notified { mail = with_header("auto-submitted", "auto-replied", mail) }
    mails.push(mail)
    theirs.push("<{i}>")
    if step.act != :is_answered { continue }
    for minute in step.thanked_at {
      id = "<thanks{thank_yous.size}>"
      subject = "[EXTERNAL] ".repeat(minute % 2) + "Re: {step.topic.subject}"
      thank_yous.push(from_customer(name, id, clock(minute, 30), subject, "<{i}>", "Thanks!"))
    }
  }

  count = thank_yous.size.with_noun("thank-you", "thank-yous")
  ending = if thank_yous.is_empty() { "forwards." } else { "forwards, {count}." }
  expect report_of(mails + thank_yous) == report_of(mails).replace("forwards.", ending)
}

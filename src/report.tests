import ./samples { ali, answer, at, cairo, hour, notice, request, row }

fn morning() -> List<Entry> {
  nine = at("2026-05-03T09:00+03:00")
  messages = [
    request(nine, "Order 1111"),
    notice(nine + 1, "Re: Order 1111", parent: nine),
    request(nine + 60, "Coupons\u{1b}[2J", from: ali),
    answer(nine + 2 * hour + 300, "Re: Order 1111", parent: nine),
  ]

  ledger.entries(messages, cairo(), nine + 3 * hour)
}

test "the unanswered are beside both rows of averages" {
  expect averages(Period { waits: morning() }).lines() == [
    "                              Typical  Average  Longest  Answered  Unanswered",
    "Wait for a human answer        2h 05m   2h 05m   2h 05m         1           1",
    "If automatic notices counted       0m       0m       0m         1           1",
  ]
}

test "the uncorrected figures are a third row, with their own unanswered" {
  expect averages(Period { waits: [] }, uncorrected: Period { waits: morning() }).lines()[1..] == [
    "Wait for a human answer             -        -        -         0           0",
    "If automatic notices counted        -        -        -         0           0",
    "Before corrections             2h 05m   2h 05m   2h 05m         1           1",
  ]
}

test "earlier waits are in no figure but the unanswered, in any row" {
  period = Period { waits: [], earlier: morning() }
  expect averages(period, uncorrected: period).lines()[1..] == [
    "Wait for a human answer             -        -        -         0           1",
    "If automatic notices counted        -        -        -         0           1",
    "Before corrections                  -        -        -         0           1",
  ]
}

expect correction_list([], []) == "Corrections: none\n"

test "a note can't forge a row of corrections, or erase one" {
  var sly = row("10:00", "dismissed")
  sly.cells[4] = "Spam\napplied\u{1b}[1A"
  expect correction_list([row("09:00:30", "automatic"), sly], [:applied(0), :named_twice]).lines()
    == [
      "Corrections: 1 of 2 applied",
      "Result       Customer           Time                 Correction  Answered  Note",
      "applied      mona@mail.example  2026-01-05 09:00:30  automatic             A note",
      "named twice  mona@mail.example  2026-01-05 10:00     dismissed             Spam\u{fffd}applied\u{fffd}[1A",
    ]
}

test "the longest waits include those that are still running" {
  expect longest_waits(morning(), cairo()).lines() == [
    "Longest waits",
    "Waited  Asked                 Answered              Order  Customer",
    "2h 59m  Sun 2026-05-03 09:01  not yet               -      ali@mail.example",
    "2h 05m  Sun 2026-05-03 09:00  Sun 2026-05-03 11:05  1111   mona@mail.example",
  ]
}

test "a subject can't control the terminal" {
  expect still_owed(morning(), cairo()).lines() == [
    "Still owed an answer: 1",
    "So far  Asked                 Follow-ups  Order  Customer          Subject",
    "2h 59m  Sun 2026-05-03 09:01           0  -      ali@mail.example  Coupons\u{fffd}[2J",
  ]
}

test "everyone who is owed is listed, even if nobody was answered or no open time has passed" {
  messages = List.filled_by(200, i => request(0, "Help", from: "{i}@mail.example"))
  entries = ledger.entries(messages, cairo(), 0)
  expect averages(Period { waits: entries }).lines()[1].words().list().last_items(5)
    == ["-", "-", "-", "0", "200"]
  expect still_owed(entries, cairo()).count("@mail.example") == 200
  expect longest_waits(entries, cairo()).count("@mail.example") == 5
}

test "the list of messages shows a thank-you" {
  thanks = Message { ..request(0, "Re: Cold", from: ali), kind: :thanks(ali) }
  expect message_list([thanks], cairo()).lines()[2]
    == "1970-01-01 02:00:00  thank-you  ali@mail.example  ali@mail.example  Re: Cold"
}

test "the list of messages shows a dismissed request" {
  spam = Message { ..request(0, "Offer", from: ali), kind: :dismissed(ali) }
  expect message_list([spam], cairo()).lines()[2]
    == "1970-01-01 02:00:00  dismissed  ali@mail.example  ali@mail.example  Offer"
}

fn apology(customers: Size) -> Message {
  to = List.filled_by(customers, i => "{i}@mail.example")
  Message { ..answer(0, "Outage"), kind: :answer(to) }
}

test "a mail to many customers doesn't widen every row of the list of messages" {
  expect message_list([request(0, "Cold"), apology(500)], cairo()).lines()[2..] == [
    "1970-01-01 02:00:00  request       mona@mail.example  mona@mail.example                         Cold",
    "1970-01-01 02:00:00  human answer  omar@desk.example  0@mail.example, 1@mail.example, 498 more  Outage",
  ]
}

type Crowd = Size where it <= 300

test "the list of messages stays narrow, however many customers a mail has" (count: Crowd) {
  to = List.filled_by(count, i => "{i}@mail.example")
  mail = Message { ..answer(0, "Outage"), kind: each(:answer(to), :notice(to)) }
  text = message_list([mail], cairo())
  expect text.lines().all(line => line.size <= 120)

  // Each customer is either shown or counted.
  hidden = count - text.count("@mail.example")
  expect if hidden == 0 { not text.contains("more") } else { text.contains(", {hidden} more") }
}

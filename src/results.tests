import ./samples { ali, answer, at, cairo, mona, monday, notice, request, row }

fn at_noon(rows: [Row], mails: [Message]) -> List<Result> {
  settle(rows, mails, cairo(), monday("12:00"))
}

test "a row names a mail by its customer, in any case, and its minute or second" {
  mails = [
    request(monday("10:00") - 1, "Cold"),
    request(monday("10:00") + 59, "Cold"),
    request(monday("10:00") + 59, "Cold", from: "Émile@mail.example"),
    request(monday("10:01"), "Cold"),
  ]

  time = each("10:00", "10:00:59")
  expect at_noon([row(time, "dismissed", customer: "MONA@Mail.example")], mails) == [:applied(1)]
  expect at_noon([row(time, "dismissed", customer: "émile@mail.example")], mails) == [:applied(2)]
  expect at_noon([row("10:00:00", "dismissed")], mails) == [:no_such_mail]
}

test "a row only names mail of the kind that its correction takes" {
  ten = monday("10:00")
  others = [notice(ten, "Hi"), Message { ..request(ten, "Re: Hi"), kind: :thanks(mona) }]
  rows = [row("10:00", "automatic"), row("10:00", "dismissed")]
  expect at_noon(rows, others) == [:no_such_mail, :no_such_mail]
  expect at_noon(rows, [request(ten, "Cold"), answer(ten, "Hi")] + others)
    == [:applied(1), :applied(0)]
}

test "a row is later if either time is after the report's, whatever else is wrong with it" {
  rows = [
    row("12:00:01", "dismissed"),
    row("09:00", "answered", "12:00:01"),
    row("12:01", "answered", "09:00"),
    row("11:00", "answered", "12:00"),
    row("12:00", "dismissed"),
  ]

  expect at_noon(rows, [request(monday("11:00"), "Cold"), request(monday("12:00"), "Cold")])
    == [:later, :later, :later, :applied(0), :applied(1)]
}

test "only rows that got that far can name a mail twice" {
  mails = [request(monday("10:00"), "Cold"), request(monday("10:00") + 30, "Late")]
  exact = row("10:00:00", "dismissed")
  expect at_noon([exact, row("10:00", "dismissed")], mails) == [:applied(0), :several_mails]
  expect at_noon([exact, row("10:00:00", "answered", "13:00")], mails) == [:applied(0), :later]
  expect at_noon([exact, each(exact, row("10:00:00", "answered", "09:00"))], mails)
    == [:named_twice, :named_twice]
}

test "an answer to two customers is one mail" {
  mails = [Message { ..answer(monday("10:00"), "Outage"), kind: :answer([mona, ali, mona]) }]
  rows = [row("10:00", "automatic"), row("10:00", "automatic", customer: ali)]
  expect at_noon([rows[each(0, 1)]], mails) == [:applied(0)]
  expect at_noon(rows, mails) == [:named_twice, :named_twice]
}

test "an answer has to be a second after the request itself, and not just its minute" {
  mails = [request(monday("10:00") + 20, "Cold")]
  expect at_noon([row("10:00", "answered", each("10:00", "10:00:20"))], mails) == [:too_early]
  expect at_noon([row("10:00", "answered", "10:00:21")], mails) == [:applied(0)]
}

test "a time that the clock repeats names the mail of either showing" {
  first = request(at("2026-10-29T23:30+03:00"), "Cold")
  second = request(at("2026-10-29T23:30+02:00"), "Late")
  rows = [row("2026-10-29 23:30", "dismissed")]
  expect settle(rows, [each(first, second)], cairo(), second.at) == [:applied(0)]
  expect settle(rows, [first, second], cairo(), second.at) == [:several_mails]
  expect settle(rows, [first], cairo(), first.at) == [:applied(0)]
  expect settle(rows, [], cairo(), first.at) == [:no_such_mail]
  expect settle(rows, [], cairo(), first.at - 1) == [:later]
}

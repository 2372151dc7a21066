import ./samples { ali, answer, at, cairo, hour, monday, request }
import ./schedule { ClockChange }

fn is_earlier(began: Str, first_day: Str, hours: Schedule = cairo()) -> Bool {
  entries = ledger.entries([request(at(began), "Cold")], hours, at(began))
  Period.since(time.Date.parse(first_day), entries, hours).earlier == entries
}

test "a day starts at the desk's midnight, even in a night shift or before 1970" {
  expect is_earlier("2026-02-21T23:59+02:00", "2026-02-22")
  expect not is_earlier(each("2026-02-22T00:00+02:00", "2026-02-22T00:30+02:00"), "2026-02-22")
  expect is_earlier("1969-12-31T23:59+02:00", "1970-01-01")
}

test "the day follows the desk's clock into summer time and back" {
  expect is_earlier("2026-04-23T23:59+02:00", "2026-04-24")
  expect not is_earlier("2026-04-24T01:00+03:00", "2026-04-24")
  expect not is_earlier("2026-07-01T00:00+03:00", "2026-07-01")
  expect is_earlier(each("2026-10-29T23:30+03:00", "2026-10-29T23:30+02:00"), "2026-10-30")
  expect not is_earlier("2026-10-30T00:00+02:00", "2026-10-30")
}

test "a clock that goes back over midnight returns to the earlier day" {
  change = ClockChange { at: at("2026-10-30T00:30+03:00"), offset: 2 * hour }
  hours = Schedule { ..cairo(), offset: 3 * hour, changes: [change] }
  expect not is_earlier("2026-10-30T00:15+03:00", "2026-10-30", hours)
  expect is_earlier("2026-10-29T23:45+02:00", "2026-10-30", hours)
}

test "any first day will do" {
  expect not is_earlier("2026-01-05T10:00+02:00", "0000-01-01")
  expect is_earlier("2026-01-05T10:00+02:00", "9999-12-31")
}

test "an earlier wait is left out once it's answered, however late" {
  sunday = at("2026-01-04T10:00+02:00")
  mails = [
    request(sunday, "Order 1111"),
    request(sunday + 1, "Order 2222", from: ali),
    answer(monday("10:00"), "Re: Order 1111", parent: sunday),
  ]

  entries = ledger.entries(mails, cairo(), monday("17:00"))
  period = Period.since(time.Date.parse("2026-01-05"), entries, cairo())
  expect period == Period { waits: [], earlier: entries } and period.left_out() == 1
  expect Period.since(none, entries, cairo()) == Period { waits: entries }
}

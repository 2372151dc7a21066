import ./samples { at, cairo, hour }
import ./schedule { Shift }

fn minutes(hours: Schedule, from: Str, to: Str) -> Int {
  year = Timetable.new(hours, at("2026-01-01T00:00Z"), at("2027-01-01T00:00Z"))
  year.open_minutes(at(from), at(to))
}

fn every_day(shifts: List<Shift>) -> Schedule {
  Schedule { ..cairo(), week: [shifts, shifts, shifts, shifts, shifts, shifts, shifts] }
}

test "nights and Fridays don't count" {
  expect minutes(cairo(), "2026-02-05T16:30+02:00", "2026-02-07T09:15+02:00") == 45
  expect minutes(cairo(), "2026-02-05T18:00+02:00", "2026-02-07T08:00+02:00") == 0
}

test "a wait that runs into Ramadan counts each day by its own hours" {
  expect minutes(cairo(), "2026-02-18T16:00+02:00", "2026-02-20T12:00+02:00") == (1 + 5 + 5) * 60
}

test "a desk that never closes has a short day in spring, and a long one in autumn" {
  always_open = every_day([Shift { opens: 0, closes: 24 * hour }])
  expect minutes(always_open, "2026-04-23T12:00+02:00", "2026-04-24T12:00+03:00") == 23 * 60
  expect minutes(always_open, "2026-10-29T12:00+03:00", "2026-10-30T12:00+02:00") == 25 * 60
}

test "shifts that overlap count once" {
  hours = every_day([
    Shift { opens: 12 * hour, closes: 20 * hour },
    Shift { opens: 9 * hour, closes: 17 * hour },
  ])

  expect minutes(hours, "2026-02-01T00:00+02:00", "2026-02-02T00:00+02:00") == 11 * 60
}

test "part of a minute is dropped once, from the total" {
  from = at("2026-02-01T16:59+02:00") + 30
  to = at("2026-02-02T09:00+02:00") + 45
  expect Timetable.new(cairo(), from, to).open_minutes(from, to) == 1
  expect Timetable.new(cairo(), from, from).open_minutes(from, from) == 0
}

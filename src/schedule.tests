import ./samples { at, cairo, hour }

fn is_open_at(text: Str) -> Bool { cairo().stretch_from(at(text)).is_open }

test "a shift includes its opening time, and not its closing time" {
  expect not is_open_at("2026-02-01T08:59+02:00") and is_open_at("2026-02-01T09:00+02:00")
  expect is_open_at("2026-02-01T16:59+02:00") and not is_open_at("2026-02-01T17:00+02:00")
  expect cairo().stretch_from(at("2026-02-01T15:00+02:00")).length == 2 * hour
}

test "Fridays and holidays are closed, before 1970 too" {
  expect not is_open_at("2026-02-06T12:00+02:00") and is_open_at("2026-02-07T12:00+02:00")
  expect not is_open_at("2026-03-21T12:00+02:00")
  expect not is_open_at("1969-12-26T12:00+02:00") and is_open_at("1969-12-27T12:00+02:00")
}

test "Ramadan's hours replace the usual ones from its first day to its last" {
  expect is_open_at("2026-02-18T16:00+02:00") and not is_open_at("2026-02-19T16:00+02:00")
  expect not is_open_at("2026-02-19T01:00+02:00") and is_open_at("2026-02-19T22:00+02:00")
  expect is_open_at("2026-03-19T22:00+02:00") and not is_open_at("2026-03-22T22:00+02:00")
}

test "a night shift runs on into a Friday, even once Ramadan has ended" {
  expect is_open_at("2026-03-20T01:59+02:00") and not is_open_at("2026-03-20T02:00+02:00")
}

test "the hours follow the desk's clock into summer time and back" {
  expect not is_open_at("2026-04-23T06:30Z") and is_open_at("2026-04-25T06:30Z")
  expect is_open_at("2026-10-29T06:30Z") and not is_open_at("2026-10-31T06:30Z")
}

fn showings(local: Str) -> List<Int> { cairo().times_showing(at("{local}Z")).sorted() }

test "the clock skips an hour in spring, and shows one twice in autumn" {
  expect showings("2026-04-23T23:59") == [at("2026-04-23T23:59+02:00")]
  expect showings(each("2026-04-24T00:00", "2026-04-24T00:59")).is_empty()
  expect showings("2026-04-24T01:00") == [at("2026-04-24T01:00+03:00")]
  expect showings("2026-10-29T22:59") == [at("2026-10-29T22:59+03:00")]
  expect showings("2026-10-29T23:00")
    == [at("2026-10-29T23:00+03:00"), at("2026-10-29T23:00+02:00")]
  expect showings("2026-10-30T00:00") == [at("2026-10-30T00:00+02:00")]
}

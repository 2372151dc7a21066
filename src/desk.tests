import ./samples

const usual = `["09:00-17:00"]`
const late = `["10:00-15:00", "21:00-02:00"]`

fn week(shifts: Str) -> Text {
  days = ["sat", "sun", "mon", "tue", "wed", "thu"].map(day => "\"{day}\": {shifts}")
  "\{{days.join(", ")}}"
}

const template = `
  {
    "staff": ["@Desk.example"],
    "automatic_phrases": ["We got  your message"],
    "offset": "+02:00",
    "clock_changes": [
      {"at": "2026-10-30T00:00:00+03:00", "offset": "+02:00"},
      {"at": "2026-04-24T00:00:00+02:00", "offset": "+03:00"}
    ],
    "hours": USUAL,
    "seasons": [
      {"name": "Ramadan", "first_day": "2026-02-19", "last_day": "2026-03-19", "hours": LATE}
    ],
    "closed_days": ["2026-03-21"]
  }
  `

fn cairo_file() -> Text {
  template.replace("USUAL", week(usual)).replace("LATE", week(late))
}

// Returns what's said of the file once one piece of it is replaced.
fn complaint(piece: Str, replacement: Str) -> Text {
  _ = parse(cairo_file().replace(piece, replacement)) catch e { return "{e}" }
  "nothing"
}

expect parse(cairo_file()).hours == samples.cairo()

test "addresses and phrases match whatever their case" {
  policy = parse(cairo_file()).policy
  expect policy.staff.has("omar@desk.example")
  expect policy.automatic_phrases == ["we got your message"]
}

test "a pattern that would match nothing, or a phrase that would match everything, is refused" {
  expect complaint("@Desk.example", each("desk.example", "*@desk.example", "Omar <o@desk.example>"))
    == `"staff[0]": must be an address, or a domain that begins with @`
  expect complaint(`"@Desk.example"`, "") == `"staff": must list the desk's addresses`
  expect complaint("We got  your message", each(" ", "ـ", "\u{64e}"))
    == `"automatic_phrases[0]": can't be blank`
}

test "the thanks phrases are README.md's unless the file has others, and none may be blank" {
  expect parse(cairo_file()).thanks_phrases.join(", ")
    == "thanks, thank you, thanks a lot, thank you very much, many thanks, "
      + "شكرا, شكرا جزيلا, متشكر, متشكره, تسلم"

  blank = each("", " ", "\u{200f}", " \u{64b} ")
  expect complaint(
    `"staff"`,
    `"thanks_phrases": ["merci", "BLANK"], "staff"`.replace("BLANK", blank),
  ) == `"thanks_phrases[1]": can't be blank`
}

expect parse_offset("-03:30") == -12_600
expect parse_offset(each("02:00", "+2", "+24:00", "+02:00:00", "")) is none
expect parse_shift("00:00-24:00") == Shift { opens: 0, closes: 86_400 }
expect parse_shift("18:00-00:00") == Shift { opens: 64_800, closes: 86_400 }
expect parse_shift(each("09:00-09:00", "24:00-02:00", "9-17", "09:00", "09:00-25:00")) is none

test "a mistake is refused, and its place is named" {
  expect complaint("21:00-02:00", "21:00")
    == `"seasons[0].hours.sat[1]": must be two times, such as 09:00-17:00`
  expect complaint("2026-03-19", "2026-02-18") == `"seasons[0]": ends before it begins`
  expect complaint("closed_days", "closed").contains("closed")
}

test "hours that contradict each other are refused" {
  eid = `{"name": "Eid", "first_day": "2026-03-19", "last_day": "2026-03-22", "hours": {}}, {"name"`
  expect complaint(`{"name"`, eid) == "the seasons Ramadan and Eid overlap"
  expect complaint("2026-10-30T00:00:00+03:00", "2026-04-23T22:00:00Z")
    == "the clock changes twice at 2026-04-23T22:00:00Z"
  expect parse(cairo_file().replace(usual, "[]").replace(late, "[]")) fails Conflict.never_open
}

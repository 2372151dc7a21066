// The desk file, in which a support lead describes the desk.
import json { Json }
import time
import ./kinds { Addresses, Policy }
import ./schedule { ClockChange, Schedule, Season, Shift, Week }
import ./thanks
import ./wording { OrderStyle }

type Pattern = Text where is_pattern(it), "must be an address, or a domain that begins with @"
type Staff = List<Pattern> where not it.is_empty(), "must list the desk's addresses"
type Phrase = Text where not wording.fold(it).is_empty(), "can't be blank"
type ThanksPhrase = Text where not thanks.fold_every_alef(it).is_empty(), "can't be blank"
type DigitCount = Int where it >= 1
type OffsetText = Text where parse_offset(it) is not none, "must be an offset such as +02:00"
type ShiftText = Text where parse_shift(it) is not none, "must be two times, such as 09:00-17:00"

// A day that's left out is closed.
data WeekEntry is Json {
  mon: List<ShiftText> = [],
  tue: List<ShiftText> = [],
  wed: List<ShiftText> = [],
  thu: List<ShiftText> = [],
  fri: List<ShiftText> = [],
  sat: List<ShiftText> = [],
  sun: List<ShiftText> = [],
}

data SeasonEntry is Json { name: Text, first_day: time.Date, last_day: time.Date, hours: WeekEntry }
  where first_day <= last_day, "ends before it begins"

data ChangeEntry is Json { at: time.Timestamp, offset: OffsetText }

data DeskFile is Json {
  staff: Staff,
  partners: List<Pattern> = [],
  automatic_senders: List<Pattern> = [],
  automatic_phrases: List<Phrase> = [],
  instant_seconds: Size = 15,
  thanks_phrases: List<ThanksPhrase> = [
    "thanks",
    "thank you",
    "thanks a lot",
    "thank you very much",
    "many thanks",
    "شكرا",
    "شكرا جزيلا",
    "متشكر",
    "متشكرة",
    "تسلم",
  ],
  order_words: List<Phrase> = ["order", "طلب", "طلبي", "اوردر"],
  order_min_digits: DigitCount = 4,
  offset: OffsetText,
  clock_changes: List<ChangeEntry> = [],
  hours: WeekEntry,
  seasons: List<SeasonEntry> = [],
  closed_days: List<time.Date> = [],
}

pub data Desk {
  hours: Schedule,
  policy: Policy,
  orders: OrderStyle,
  instant_seconds: Size,
  thanks_phrases: List<Text>,  // folded
}

pub type Conflict = seasons_overlap(Text, Text) | two_changes_at(time.Timestamp) | never_open

pub Conflict is Shown {
  fn text(self) -> LogLine {
    match self {
      :seasons_overlap(first, second) => "the seasons {first} and {second} overlap"
      :two_changes_at(at) => "the clock changes twice at {at}"
      :never_open => "the desk is never open"
    }
  }
}

fn is_pattern(text: Str) -> Bool {
  text.cut('@') is (_, some(domain))
    and not domain.is_empty()
    and not text.chars.any(c => c.is_space() or c is '<' | '>' | ',' | '*')
}

fn addresses(patterns: [Pattern]) -> Addresses {
  Addresses { patterns: patterns.map(pattern => pattern.lower_ascii()) }
}

// Returns the seconds in a time from 00:00 to 24:00.
fn parse_clock(text: Str) -> Int? {
  if text == "24:00" { return 86_400 }
  if text.size != 5 { return none }
  (try time.TimeOfDay.parse(text)).ms_since_midnight() / 1000
}

fn parse_offset(text: Str) -> schedule.Offset? {
  if text.strip_prefix("-") is some(behind) {
    return schedule.Offset.of(-(try parse_clock(behind)))
  }

  schedule.Offset.of(try parse_clock(try text.strip_prefix("+")))
}

// A shift whose closing time is the earlier of the two runs past midnight.
fn parse_shift(text: Str) -> Shift? {
  (from, to) = text.cut('-')
  opens = try parse_clock(from)
  closes = try parse_clock(try to)
  if opens == closes or opens == 86_400 { return none }
  Shift { opens, closes: if closes < opens { closes + 86_400 } else { closes } }
}

fn offset_of(text: OffsetText) -> schedule.Offset {
  parse_offset(text) else panic("an OffsetText parses")
}

fn shifts(day: [ShiftText]) -> List<Shift> {
  day.map(text => parse_shift(text) else panic("a ShiftText parses"))
}

fn WeekEntry.week(self) -> Week {
  [shifts(@mon), shifts(@tue), shifts(@wed), shifts(@thu), shifts(@fri), shifts(@sat), shifts(@sun)]
}

fn clock_changes(entries: [ChangeEntry]) -> List<ClockChange> {
  var changes = List<ClockChange>()
  for entry in entries.sorted_by(each => each.at) {
    at = schedule.instant(entry.at.moment()) else panic("a Timestamp is in the years 0 to 9999")
    if changes.last()?.at == at { fail Conflict.two_changes_at(entry.at) }
    changes.push(ClockChange { at, offset: offset_of(entry.offset) })
  }

  changes
}

fn seasons(entries: [SeasonEntry]) -> List<Season> {
  sorted = entries.sorted_by(entry => entry.first_day)
  for i in 1..sorted.size {
    if sorted[i].first_day <= sorted[i - 1].last_day {
      fail Conflict.seasons_overlap(sorted[i - 1].name, sorted[i].name)
    }
  }

  sorted.map(entry => Season {
    first_day: entry.first_day.day_number(),
    last_day: entry.last_day.day_number(),
    week: entry.hours.week(),
  })
}

fn DeskFile.schedule(self) -> Schedule {
  // With no open hours, every wait would be a perfect zero.
  if @hours == WeekEntry {} and @seasons.all(season => season.hours == WeekEntry {}) {
    fail Conflict.never_open
  }

  Schedule {
    offset: offset_of(@offset),
    changes: clock_changes(@clock_changes),
    week: @hours.week(),
    seasons: seasons(@seasons),
    closed_days: @closed_days.map(day => Int(day.day_number())),
  }
}

pub fn parse(source: [u8]) -> Desk {
  file = json.decode_strict<DeskFile>(source)
  policy = Policy {
    staff: addresses(file.staff),
    partners: addresses(file.partners),
    automatic_senders: addresses(file.automatic_senders),
    automatic_phrases: file.automatic_phrases.map(phrase => wording.fold(phrase)),
  }

  words = file.order_words.map(word => wording.fold(word))
  Desk {
    hours: file.schedule(),
    policy,
    orders: OrderStyle { words, min_digits: file.order_min_digits },
    instant_seconds: file.instant_seconds,
    thanks_phrases: file.thanks_phrases.map(phrase => thanks.fold_every_alef(phrase)),
  }
}

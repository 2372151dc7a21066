// When the desk is open: its clock, its usual week, seasons such as Ramadan, and its holidays.

const day_length = 86_400

// Seconds since 1970 in UTC, in the years 0 to 9999.
pub type Instant = Int where -62_167_219_200 <= it <= 253_402_300_799

// How many seconds the desk's clock is ahead of UTC.
pub type Offset = Int where -day_length < it < day_length

// Seconds after the midnight that starts a shift's day, so 02:00 on the next day is 26 hours.
pub type ShiftTime = Int where 0 <= it <= 2 * day_length

pub data Shift { opens: ShiftTime, closes: ShiftTime }

// The shifts that start on each day, from Monday to Sunday.
pub type Week = [List<Shift>; 7]

// Days are counted from January 1, 1970, on the desk's clock. Both ends are included.
pub data Season { first_day: Int, last_day: Int, week: Week }
pub data ClockChange { at: Instant, offset: Offset }

pub data Schedule {
  offset: Offset,                   // until the first change
  changes: List<ClockChange> = [],  // oldest first
  week: Week,
  seasons: List<Season> = [],
  closed_days: List<Int> = [],
}

pub fn instant(moment: Moment) -> Instant? { Instant.of(moment.seconds()) }

pub fn Schedule.offset_at(self, at: Int) -> Offset {
  claim if @changes.all(change => at < change.at) { result == @offset }
  claim every i, change in @changes {
    if change.at <= at and every j in i + 1..@changes.size { at < @changes[j].at } {
      result == change.offset
    }
  }

  @changes.last_where(change => change.at <= at)?.offset else @offset
}

// Returns the date that the desk's clock shows, in days since January 1, 1970.
pub fn Schedule.day_at(self, at: Instant) -> Int {
  claim result * 86_400 <= at + @offset_at(at) < (result + 1) * 86_400

  (at + @offset_at(at)).floor_div(day_length)
}

// Returns each time at which the desk's clock shows `local`, in seconds since it showed 1970. The
// clock may skip that time, or repeat it.
pub fn Schedule.times_showing(self, local: Int) -> List<Int> {
  claim every at: Int { result.has(at) == (at + @offset_at(at) == local) }

  offsets = Set.of([@offset] + @changes.map(change => change.offset)).keys()
  prove every at: Int { offsets.has(@offset_at(at)) }
  offsets.map(offset => local - offset).filter(at => at + @offset_at(at) == local)
}

// Returns the shifts that start on a day.
fn Schedule.shifts_on(self, day: Int) -> [Shift] {
  if @closed_days.has(day) { return [] }
  weekday = (day + 3).floor_mod(7)  // Day 0 was a Thursday.
  match @seasons.find_where(season => season.first_day <= day <= season.last_day) {
    some(index) => @seasons[index].week[weekday]
    none => @week[weekday]
  }
}

// The desk is open whenever its own clock shows a time within one of today's shifts, or one of
// yesterday's that runs past midnight. So an hour that the clock repeats can count twice, and one
// that it skips never counts.
pub spec fn Schedule.is_open(self, at: Instant) -> Bool {
  local = at + @offset_at(at)
  day = local.floor_div(day_length)
  second = local.floor_mod(day_length)
  @shifts_on(day).any(shift => shift.opens <= second < shift.closes)
    or @shifts_on(day - 1).any(shift => shift.opens <= second + day_length < shift.closes)
}

// A time for which the desk stays open, or stays closed.
pub data Stretch { is_open: Bool, length: Int }

// Returns the stretch from `second` to the next time that one of these shifts opens or closes.
fn shift_stretch(shifts: [Shift], second: ShiftTime) -> Stretch {
  claim result.length > 0
  claim every later in second..second + result.length {
    shifts.any(shift => shift.opens <= later < shift.closes) == result.is_open
  }

  var length = day_length
  for i, shift in shifts {
    invariant every seen in shifts[..i] {
      not (second < seen.opens < second + length) and not (second < seen.closes < second + length)
    }

    if second < shift.opens { length = min(length, shift.opens - second) }
    if second < shift.closes { length = min(length, shift.closes - second) }
  }

  Stretch { is_open: shifts.any(shift => shift.opens <= second < shift.closes), length }
}

// Returns a stretch that starts at `start`. It ends at midnight or a clock change at the latest.
pub fn Schedule.stretch_from(self, start: Instant) -> Stretch {
  claim 0 < result.length <= day_length
  claim every at: Instant {
    if start <= at < start + result.length { @is_open(at) == result.is_open }
  }

  local = start + @offset_at(start)
  day = local.floor_div(day_length)
  second = local.floor_mod(day_length)
  today = shift_stretch(@shifts_on(day), second)
  yesterday = shift_stretch(@shifts_on(day - 1), second + day_length)

  longest = min(day_length - second, min(today.length, yesterday.length))
  var length = longest
  for i, change in @changes {
    invariant 0 < length <= longest
    invariant every seen in @changes[..i] { not (start < seen.at < start + length) }

    if start < change.at { length = min(length, change.at - start) }
  }

  prove every at: Instant {
    if start <= at < start + length { @offset_at(at) == @offset_at(start) }
  }

  Stretch { is_open: today.is_open or yesterday.is_open, length }
}

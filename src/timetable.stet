// Counts open time. The schedule is laid out once with running totals, so that measuring a wait
// takes two searches however long the wait was.
import ./schedule { Instant, Schedule }

// What "open time" means: look at each second from `from` up to `to`, and count the open ones.
pub spec fn open_seconds(hours: Schedule, from: Instant, to: Instant) -> Int {
  claim 0 <= result <= max(to - from, 0)
  decreases max(to - from, 0)

  if to <= from { return 0 }
  open_seconds(hours, from, to - 1) + if hours.is_open(to - 1) { 1 } else { 0 }
}

pub proof fn adds_up(hours: Schedule, from: Instant, middle: Instant, to: Instant) {
  require from <= middle <= to
  claim open_seconds(hours, from, to)
    == open_seconds(hours, from, middle) + open_seconds(hours, middle, to)
}

proof fn all_or_nothing(hours: Schedule, from: Instant, to: Instant, is_open: Bool) {
  require from <= to
  require every at: Instant {
    if from <= at < to { hours.is_open(at) == is_open }
  }

  claim open_seconds(hours, from, to) == if is_open { to - from } else { 0 }
  decreases to - from

  if from < to { all_or_nothing(hours, from, to - 1, is_open) }
}

data Row { start: Instant, end: Instant, is_open: Bool, open_before: Int }

spec fn Row.is_right(self, hours: Schedule, first: Instant) -> Bool {
  first <= @start <= @end
    and @open_before == open_seconds(hours, first, @start)
    and every at: Instant {
      if @start <= at < @end { hours.is_open(at) == @is_open }
    }
}

pub type Timetable {
  pub readonly hours: Schedule,
  pub readonly first: Instant,
  pub readonly last: Instant,
  rows: List<Row>,
}
  claim @rows.size > 0 and @rows[0].start == @first and @rows[@rows.size - 1].end == @last
  claim every i in 1..@rows.size { @rows[i - 1].end == @rows[i].start }
  claim every row in @rows { row.is_right(@hours, @first) }

pub fn Timetable.new(hours: Schedule, first: Instant, last: Instant) -> Timetable {
  require first <= last
  claim result.hours == hours and result.first == first and result.last == last

  var rows = List<Row>(), start = first, open_before = 0
  loop {
    invariant first <= start <= last and open_before == open_seconds(hours, first, start)
    invariant if rows.is_empty() {
      start == first
    } else {
      rows[0].start == first and rows[rows.size - 1].end == start
    }

    invariant every i in 1..rows.size { rows[i - 1].end == rows[i].start }

    stretch = hours.stretch_from(start)
    end: Instant = min(start + stretch.length, last)
    rows.push(Row { start, end, is_open: stretch.is_open, open_before })
    if end == last { return Timetable { hours, first, last, rows } }

    // The running total grows by all of the row, or by none of it.
    proof adds_up(hours, first, start, end)
    proof all_or_nothing(hours, start, end, stretch.is_open)
    if stretch.is_open { open_before += end - start }
    start = end
  }
}

fn Timetable.open_before(self, at: Instant) -> Int {
  require @first <= at <= @last
  claim result == open_seconds(@hours, @first, at)

  row = @rows[@rows.partition_point(each => each.end < at)]
  proof all_or_nothing(@hours, row.start, at, row.is_open)
  row.open_before + if row.is_open { at - row.start } else { 0 }
}

// Returns the whole minutes for which the desk was open between two times.
pub fn Timetable.open_minutes(self, from: Instant, to: Instant) -> Size {
  require @first <= from <= to <= @last
  claim result == open_seconds(@hours, from, to) / 60

  // A wait never looks longer than it was, and one that the desk slept through counts for nothing.
  claim result * 60 <= to - from
  claim if every at: Instant {
    if from <= at < to { not @hours.is_open(at) }
  } {
    result == 0
  } by {
    all_or_nothing(@hours, from, to, false)
  }

  // Open time adds up, so a wait is the difference between two running totals.
  proof adds_up(@hours, @first, from, to)
  (@open_before(to) - @open_before(from)) / 60
}

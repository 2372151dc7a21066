// The corrections file, in which a support lead says what the mailbox can't show.
import csv
import time
import unicode
import ./schedule { Schedule }

const header: List<Text> = ["customer", "time", "correction", "answered", "note"]

// A minute or a second on the desk's clock, in seconds since that clock showed 1970.
pub data ClockTime { start: Int, has_seconds: Bool }

pub type Correction = answered(at: Int) | dismissed | automatic

pub data Row {
  cells: List<Text>,  // as they were written
  customer: Text,     // with its case folded
  time: ClockTime,
  earliest: Int,  // when the clock first showed that time
  correction: Correction,
}

pub table Flaw       | message: LogLine {
  not_utf8           | "this isn't UTF-8, so save the sheet as CSV UTF-8"
  wrong_header       | "the header must be customer,time,correction,answered,note"
  wrong_cell_count   | "a row must have five cells"
  blank_customer     | "the customer can't be blank"
  blank_note         | "the note can't be blank"
  unknown_correction | "the correction must be answered, dismissed or automatic"
  unreadable_time    | "a time must be like 2026-01-05 09:40 or 2026-01-05 09:40:30"
  skipped_time       | "the desk's clock skips that time"
  missing_answer     | "the answered time is missing"
  needless_answer    | "only the correction answered takes an answered time"
}

pub data Mistake { line: Size, flaw: Flaw }

fn ClockTime.parse(text: Str) -> ClockTime? {
  (date, some(clock)) = text.cut(' ') else return none
  if clock.has('.') { return none }
  moment = (try time.Date.parse(date)).at(try time.TimeOfDay.parse(clock))
  ClockTime { start: moment.seconds(), has_seconds: clock.count(":") == 2 }
}

// These two differ if the clock shows the time twice.
data Showings { time: ClockTime, first: Int, last: Int }

fn read_time(cell: Str, hours: Schedule) -> Showings {
  shown = ClockTime.parse(cell) else fail Flaw.unreadable_time
  times = hours.times_showing(shown.start).sorted()
  if times.is_empty() { fail Flaw.skipped_time }
  Showings { time: shown, first: times[0], last: times[times.size - 1] }
}

fn read_correction(name: Str, answered: Str, hours: Schedule) -> Correction {
  match name {
    "answered" if answered.is_empty() => fail Flaw.missing_answer
    "answered" => :answered(read_time(answered, hours).last)
    "dismissed" | "automatic" if not answered.is_empty() => fail Flaw.needless_answer
    "dismissed" => :dismissed
    "automatic" => :automatic
    else => fail Flaw.unknown_correction
  }
}

fn read_row(cells: [Text], hours: Schedule) -> Row {
  [customer, mail_time, name, answered, note] = cells else fail Flaw.wrong_cell_count
  if customer.is_blank() { fail Flaw.blank_customer }
  if note.is_blank() { fail Flaw.blank_note }
  showings = read_time(mail_time, hours)
  Row {
    cells,
    customer: unicode.fold_simple(customer),
    time: showings.time,
    earliest: showings.first,
    correction: read_correction(name, answered, hours),
  }
}

fn decode(source: [u8]) -> Str {
  if source.utf8() is some(text) { return text }
  at = source.find_invalid_utf8() else panic("it isn't UTF-8")
  fail Mistake { line: source[..at].count(byte => byte == '\n') + 1, flaw: :not_utf8 }
}

fn next_filled_row(edit reader: csv.Reader) -> Bool {
  while reader.next() {
    if reader.row.any(cell => not cell.is_empty()) { return true }
  }

  false
}

pub fn parse(source: [u8], hours: Schedule) -> List<Row> {
  var reader = csv.reader(decode(source), ',')
  if not next_filled_row(edit reader) { fail Mistake { line: 1, flaw: :wrong_header } }
  if reader.row != header { fail Mistake { line: reader.line, flaw: :wrong_header } }

  var rows = List<Row>()
  while next_filled_row(edit reader) {
    rows.push(read_row(reader.row, hours) catch flaw { fail Mistake { line: reader.line, flaw } })
  }

  rows
}

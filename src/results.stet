// Finds the mail that each correction names, and decides whether the correction is applied.
import unicode
import ./messages { Message }
import ./schedule { Instant, Schedule }
import ./sheet { ClockTime, Row }

pub type Result =
  | later
  | no_such_mail
  | several_mails
  | named_twice
  | too_early
  | applied(position: Size)

pub fn Result.is_fault(self) -> Bool { self is not (:later | :applied(_)) }

// All that a row says of its mail.
data Name { customer: Text, time: ClockTime, is_answer: Bool }

fn name_in(row: Row) -> Name {
  Name { customer: row.customer, time: row.time, is_answer: row.correction is :automatic }
}

fn names_of(mail: Message, hours: Schedule) -> List<Name> {
  if mail.kind is not (:request(_) | :answer(_)) { return [] }
  shown = mail.at + hours.offset_at(mail.at)
  second = ClockTime { start: shown, has_seconds: true }
  minute = ClockTime { start: shown - shown.floor_mod(60), has_seconds: false }
  is_answer = mail.kind is :answer(_)
  customers = mail.kind.customers().map(customer => unicode.fold_simple(customer))
  customers.map(customer => Name { customer, time: second, is_answer })
    + customers.map(customer => Name { customer, time: minute, is_answer })
}

type Found = nothing | one(position: Size) | several

fn Found.plus(self, position: Size) -> Found {
  if self == :nothing or self == :one(position) { :one(position) } else { :several }
}

// Returns what each row names, in one pass over the mail.
fn find(rows: [Row], mails: [Message], hours: Schedule) -> List<Found> {
  if rows.is_empty() { return [] }
  var index = Map<Name, Found>()
  for row in rows { index[name_in(row)] = :nothing }

  for position, mail in mails {
    for name in names_of(mail, hours) {
      if index.get(name) is some(found) { index[name] = found.plus(position) }
    }
  }

  rows.map(row => index.get(name_in(row)) else panic("every row's name is listed"))
}

// The row's result, if no other row names its mail and its answer isn't too early.
fn provisional(row: Row, found: Found, as_of: Instant) -> Result {
  if row.earliest > as_of or (row.correction is :answered(at) and at > as_of) { return :later }
  match found {
    :nothing => :no_such_mail
    :several => :several_mails
    :one(position) => :applied(position)
  }
}

pub fn settle(rows: [Row], mails: [Message], hours: Schedule, as_of: Instant) -> List<Result> {
  found = find(rows, mails, hours)
  so_far = List.filled_by(rows.size, i => provisional(rows[i], found[i], as_of))
  var row_counts = Map<Result, Int>()
  for each in so_far { row_counts.increment(each) }

  List.filled_by(rows.size, i => {
    :applied(position) = so_far[i] else return so_far[i]
    if row_counts.get(so_far[i]) != 1 { return :named_twice }
    if rows[i].correction is :answered(at) and at <= mails[position].at { return :too_early }
    :applied(position)
  })
}

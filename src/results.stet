// Finds the mail that each correction names, and decides whether the correction is applied.
import unicode
import ./messages { Message }
import ./schedule { Instant, Schedule }
import ./sheet { ClockTime, Row }

pub type Result =
  | later
  | no_such_mail
  | several_mails
  | named_twice
  | too_early
  | applied(position: Size)

pub fn Result.is_fault(self) -> Bool { self is not (:later | :applied(_)) }

// All that a row says of its mail.
data Name { customer: Text, time: ClockTime, is_answer: Bool }

spec fn Name.fits(self, mail: Message, hours: Schedule) -> Bool {
  shown = mail.at + hours.offset_at(mail.at)
  (if @is_answer { mail.kind is :answer(_) } else { mail.kind is :request(_) })
    and @time.start == (if @time.has_seconds { shown } else { shown.floor_div(60) * 60 })
    and any customer in mail.kind.customers() { unicode.fold_simple(customer) == @customer }
}

fn name_in(row: Row) -> Name {
  Name { customer: row.customer, time: row.time, is_answer: row.correction is :automatic }
}

fn names_of(mail: Message, hours: Schedule) -> List<Name> {
  claim every name: Name { result.has(name) == name.fits(mail, hours) }

  if mail.kind is not (:request(_) | :answer(_)) { return [] }
  shown = mail.at + hours.offset_at(mail.at)
  second = ClockTime { start: shown, has_seconds: true }
  minute = ClockTime { start: shown - shown.floor_mod(60), has_seconds: false }
  is_answer = mail.kind is :answer(_)
  customers = mail.kind.customers().map(customer => unicode.fold_simple(customer))
  customers.map(customer => Name { customer, time: second, is_answer })
    + customers.map(customer => Name { customer, time: minute, is_answer })
}

type Found = nothing | one(position: Size) | several

fn Found.plus(self, position: Size) -> Found {
  if self == :nothing or self == :one(position) { :one(position) } else { :several }
}

// This is what the name fits among the first `count` mails.
spec fn Found.is_true(self, name: Name, mails: [Message], count: Int, hours: Schedule) -> Bool {
  count <= mails.size and match self {
    :nothing => every position in 0..count { not name.fits(mails[position], hours) }
    :one(only) => only < count
      and name.fits(mails[only], hours)
      and every position in 0..count { position == only or not name.fits(mails[position], hours) }
    :several => any second in 0..count {
      name.fits(mails[second], hours) and any first in 0..second { name.fits(mails[first], hours) }
    }
  }
}

// Finds what each row names, in one pass over the mail.
fn index_of(rows: [Row], mails: [Message], hours: Schedule) -> Map<Name, Found> {
  claim every name, found in result { found.is_true(name, mails, mails.size, hours) }

  var index = Map<Name, Found>()
  for row in rows { index[name_in(row)] = :nothing }

  if index.is_empty() { return index }
  for position, mail in mails {
    invariant every name, found in index { found.is_true(name, mails, position, hours) }

    its_names = names_of(mail, hours)
    for i, name in its_names {
      invariant every each, found in index {
        if its_names[..i].has(each) {
          found.is_true(each, mails, position + 1, hours)
        } else {
          found.is_true(each, mails, position, hours)
        }
      }

      if index.get(name) is some(found) { index[name] = found.plus(position) }
    }
  }

  index
}

spec fn names(row: Row, mail: Message, hours: Schedule) -> Bool {
  is_answer = row.correction is not (:answered(_) | :dismissed)
  Name { customer: row.customer, time: row.time, is_answer }.fits(mail, hours)
}

spec fn is_later(row: Row, as_of: Instant) -> Bool {
  as_of < row.earliest or (row.correction is :answered(at) and as_of < at)
}

// The row isn't later, and this is the only mail that it names.
pub spec fn singles_out(
  row: Row,
  position: Int,
  mails: [Message],
  hours: Schedule,
  as_of: Instant,
) -> Bool {
  not is_later(row, as_of)
    and 0 <= position < mails.size
    and names(row, mails[position], hours)
    and every other, mail in mails { other == position or not names(row, mail, hours) }
}

// A row gets the first result that fits.
pub spec fn Result.is_true(
  self,
  row: Row,
  rows: [Row],
  mails: [Message],
  hours: Schedule,
  as_of: Instant,
) -> Bool {
  if is_later(row, as_of) { return self == :later }
  if every mail in mails { not names(row, mail, hours) } { return self == :no_such_mail }
  if every position in 0..mails.size { not singles_out(row, position, mails, hours, as_of) } {
    return self == :several_mails
  }

  any position, mail in mails {
    singles_out(row, position, mails, hours, as_of)
      and if rows.count(other => singles_out(other, position, mails, hours, as_of)) > 1 {
        self == :named_twice
      } else if row.correction is :answered(at) and at - mail.at < 1 {
        self == :too_early
      } else {
        self is :applied(chosen) and chosen == position
      }
  }
}

pub proof fn order_changes_no_result(
  outcome: Result,
  other: Result,
  row: Row,
  rows: [Row],
  shuffled: [Row],
  mails: [Message],
  hours: Schedule,
  as_of: Instant,
) {
  require is_permutation(rows, shuffled)
  require outcome.is_true(row, rows, mails, hours, as_of),
    other.is_true(row, shuffled, mails, hours, as_of)
  claim outcome == other
}

// Each applied row has a mail to itself, of the kind that it takes.
pub spec fn can_be_applied(settled: [Result], rows: [Row], mails: [Message]) -> Bool {
  settled.size == rows.size and every i, row in rows {
    if settled[i] is :applied(position) {
      position < mails.size
        and (if row.correction is :automatic {
          mails[position].kind is :answer(_)
        } else {
          mails[position].kind is :request(_)
        })
        and every j in 0..i { settled[j] != settled[i] }
    }
  }
}

// The row's result, if no other row names its mail and its answer isn't too early.
fn provisional(row: Row, index: Map<Name, Found>, as_of: Instant) -> Result {
  if row.earliest > as_of or (row.correction is :answered(at) and at > as_of) { return :later }
  match index.get(name_in(row)) else panic("every row's name is in the index") {
    :nothing => :no_such_mail
    :several => :several_mails
    :one(position) => :applied(position)
  }
}

pub fn settle(rows: [Row], mails: [Message], hours: Schedule, as_of: Instant) -> List<Result> {
  claim result.size == rows.size
  claim every i, row in rows { result[i].is_true(row, rows, mails, hours, as_of) }
  claim can_be_applied(result, rows, mails)

  index = index_of(rows, mails, hours)
  so_far = rows.map(row => provisional(row, index, as_of))
  prove every i, row in rows {
    every position: Size {
      (so_far[i] == :applied(position)) == singles_out(row, position, mails, hours, as_of)
    }
  }

  var row_counts = Map<Size, Int>()  // by the mail's position
  for i, each in so_far {
    invariant every position: Size {
      (row_counts.get(position) else 0)
        == rows[..i].count(other => singles_out(other, position, mails, hours, as_of))
    }

    if each is :applied(position) { row_counts.increment(position) }
  }

  var settled = List<Result>()
  for i, row in rows {
    invariant settled.size == i
    invariant every j in 0..i { settled[j].is_true(rows[j], rows, mails, hours, as_of) }

    var outcome = so_far[i]
    if so_far[i] is :applied(position) {
      if row_counts.get(position) != 1 {
        outcome = :named_twice
      } else if row.correction is :answered(at) and at <= mails[position].at {
        outcome = :too_early
      }
    }

    prove outcome.is_true(row, rows, mails, hours, as_of)
    settled.push(outcome)
  }

  settled
}

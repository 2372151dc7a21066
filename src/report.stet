// Writes the sections of the report. Text from mail only goes in tables, which make it safe to
// print.
import time
import unicode
import zone
import ./figures { Figures }
import ./ledger { Entry }
import ./messages { Message }
import ./periods { Period }
import ./results { Result }
import ./schedule { Instant, Schedule }
import ./sheet { Row }

const longest_shown = 5
const customers_shown = 2

fn local_time(hours: Schedule, at: Instant, pattern: Str = "%a %Y-%m-%d %H:%M") -> Text {
  zone.Offset { seconds: hours.offset_at(at), name: "" }.format(pattern, Moment.from_seconds(at))
}

pub fn title(since: time.Date?, as_of: Instant, hours: Schedule) -> Text {
  start = since.map(day => " since {zone.format("%a", day.start_of_day())} {day}") else ""
  "Waits in open hours{start}, as of {local_time(hours, as_of, "%a %Y-%m-%d %H:%M %z")}\n"
}

// There are no days, since an open day isn't 24 hours.
fn duration(minutes: Int) -> Text {
  if minutes < 60 { "{minutes}m" } else { "{minutes / 60}h {(minutes % 60).zero_pad(2)}m" }
}

fn figures_row(label: Str, figures: Figures) -> List<Text> {
  claim result.size == 6 and result[0] == label
  claim result[4] == "{figures.answered}" and result[5] == "{figures.unanswered}"
  claim if figures.lengths is some(lengths) {
    result[1] == duration(lengths.typical)
      and result[2] == duration(lengths.average)
      and result[3] == duration(lengths.longest)
  } else {
    every column in 1..=3 { result[column] == "-" }
  }

  (typical, average, longest): (Text, Text, Text) = match figures.lengths {
    some(lengths) =>
      (duration(lengths.typical), duration(lengths.average), duration(lengths.longest))
    none => ("-", "-", "-")
  }

  [label, typical, average, longest, "{figures.answered}", "{figures.unanswered}"]
}

spec fn minutes_to_answer(entry: Entry) -> Size? {
  if entry.wait.answered_at is none { none } else { some(entry.minutes) }
}

spec fn figures_to_answer(period: Period) -> Figures {
  Figures.of(
    period.waits.map(entry => minutes_to_answer(entry)),
    period.earlier.map(entry => minutes_to_answer(entry)),
  )
}

fn real_minutes(entries: [Entry]) -> List<Size?> {
  entries.map(entry => if entry.is_owed() { none } else { some(entry.minutes) })
}

fn real_figures(period: Period) -> Figures {
  claim result == figures_to_answer(period)
  claim result.unanswered
    == (period.waits + period.earlier).count(entry => entry.wait.answered_at is none)

  Figures.of(real_minutes(period.waits), real_minutes(period.earlier))
}

pub proof fn no_wait_is_hidden(since: time.Date?, entries: [Entry], hours: Schedule) {
  spec period = Period.since(since, entries, hours)
  spec shown = real_figures(period)

  // Every wait is either in the figures or counted as left out, and never both.
  claim shown.answered + shown.unanswered + period.left_out() == entries.size

  // No choice of day makes the desk seem to owe fewer answers.
  claim shown.unanswered == entries.count(entry => entry.wait.answered_at is none)
}

pub fn averages(period: Period, uncorrected: Period? = none) -> Text {
  spec entries = period.waits + period.earlier
  spec to_any_reply = period.waits.map(entry => entry.minutes_to_any_reply)
  spec earlier = period.earlier.map(entry => entry.minutes_to_any_reply)
  claim any unicode.format_table(cells, _) returned text {
    result == text
      and cells.size >= 3
      and cells[1] == figures_row("Wait for a human answer", figures_to_answer(period))
      and cells[2] == figures_row("If automatic notices counted", Figures.of(to_any_reply, earlier))
      and cells[1][5] == "{entries.count(entry => entry.wait.answered_at is none)}"
      and cells[2][5] == "{entries.count(entry => entry.minutes_to_any_reply is none)}"
      and if uncorrected is some(plain) {
        cells.size == 4 and cells[3] == figures_row("Before corrections", figures_to_answer(plain))
      } else {
        cells.size == 3
      }
  }

  flattered = Figures.of(
    period.waits.map(entry => entry.minutes_to_any_reply),
    period.earlier.map(entry => entry.minutes_to_any_reply),
  )

  prove flattered.unanswered == entries.count(entry => entry.minutes_to_any_reply is none)
  var rows: List<List<Text>> = [
    ["", "Typical", "Average", "Longest", "Answered", "Unanswered"],
    figures_row("Wait for a human answer", real_figures(period)),
    figures_row("If automatic notices counted", flattered),
  ]

  if uncorrected is some(plain) {
    rows.push(figures_row("Before corrections", real_figures(plain)))
  }

  unicode.format_table(rows, [:left, :right, :right, :right, :right, :right])
}

fn longest_first(entries: [Entry]) -> List<Entry> {
  claim is_permutation(result, entries)
  claim every i in 1..result.size { result[i - 1].minutes >= result[i].minutes }

  entries.sorted_by(entry => (-entry.minutes, entry.wait.since))
}

fn order_cell(entry: Entry) -> Text { entry.key.matter.order else "-" }

pub fn longest_waits(entries: [Entry], hours: Schedule) -> Text {
  if entries.is_empty() { return "Longest waits: none\n" }
  var rows: List<List<Text>> = [["Waited", "Asked", "Answered", "Order", "Customer"]]
  for entry in longest_first(entries).first_items(longest_shown) {
    answered = entry.wait.answered_at.map(at => local_time(hours, at)) else "not yet"
    asked = local_time(hours, entry.wait.since)
    rows.push([duration(entry.minutes), asked, answered, order_cell(entry), entry.key.customer])
  }

  "Longest waits\n" + unicode.format_table(rows, [:right])
}

// The subject comes last, where right-to-left text can't disturb the other columns.
fn owed_row(entry: Entry, hours: Schedule) -> List<Text> {
  claim result.size == 6
    and result[0] == duration(entry.minutes)
    and result[2] == "{entry.wait.follow_ups}"
  claim result[3] == (entry.key.matter.order else "-") and result[4] == entry.key.customer

  [
    duration(entry.minutes),
    local_time(hours, entry.wait.since),
    "{entry.wait.follow_ups}",
    order_cell(entry),
    entry.key.customer,
    entry.subject,
  ]
}

pub fn still_owed(entries: [Entry], hours: Schedule) -> Text {
  spec listed = longest_first(entries.filter(entry => entry.wait.answered_at is none))

  // Each wait that has no answer gets one row, and no other wait does.
  claim if entries.all(entry => entry.wait.answered_at is not none) {
    result == "Still owed an answer: nobody\n"
  } else {
    any unicode.format_table(cells, _) returned text {
      result == "Still owed an answer: {listed.size}\n" + text
        and cells.size == listed.size + 1
        and every i, entry in listed { cells[i + 1] == owed_row(entry, hours) }
    }
  }

  owed = longest_first(entries.filter(entry => entry.is_owed()))
  if owed.is_empty() { return "Still owed an answer: nobody\n" }
  var rows: List<List<Text>> = [["So far", "Asked", "Follow-ups", "Order", "Customer", "Subject"]]
  for entry in owed { rows.push(owed_row(entry, hours)) }

  "Still owed an answer: {owed.size}\n" + unicode.format_table(rows, [:right, :left, :right])
}

table result_cell(outcome: Result) -> Str {
  :later         => "later"
  :no_such_mail  => "no such mail"
  :several_mails => "several mails"
  :named_twice   => "named twice"
  :too_early     => "too early"
  :applied(_)    => "applied"
}

fn correction_row(row: Row, outcome: Result) -> List<Text> {
  claim result.first() == result_cell(outcome) and result[1..] == row.cells

  [copy result_cell(outcome)] + row.cells
}

pub fn correction_list(rows: [Row], settled: [Result]) -> Text {
  require settled.size == rows.size
  claim if rows.is_empty() {
    result == "Corrections: none\n"
  } else {
    any unicode.format_table(cells, _) returned text {
      count = settled.count(each => each is :applied(_))
      result == "Corrections: {count} of {rows.size} applied\n" + text
        and cells.size == rows.size + 1
        and every i, row in rows { cells[i + 1] == correction_row(row, settled[i]) }
    }
  }

  if rows.is_empty() { return "Corrections: none\n" }
  var lines: List<List<Text>> = [["Result", "Customer", "Time", "Correction", "Answered", "Note"]]
  for i, row in rows { lines.push(correction_row(row, settled[i])) }

  applied = settled.count(each => each is :applied(_))
  "Corrections: {applied} of {rows.size} applied\n" + unicode.format_table(lines, [])
}

// Every row is padded to the widest cell, so a mail to hundreds of customers can't list them all.
fn customers_cell(customers: [Text]) -> Text {
  shown = customers.first_items(customers_shown).join(", ")
  hidden = customers.size - customers_shown
  if hidden > 0 { "{shown}, {hidden} more" } else { shown }
}

// Shows what each message was taken for, so that a lead can spot a notice that passes as human.
pub fn message_list(messages: [Message], hours: Schedule) -> Text {
  var rows: List<List<Text>> = [["Time", "Kind", "From", "Customer", "Subject"]]
  for message in messages {
    (kind, whose): (Text, Text) = match message.kind {
      :request(customer) => ("request", customer)
      :answer(customers) => ("human answer", customers_cell(customers))
      :notice(customers) => ("automatic notice", customers_cell(customers))
      :forward => ("internal forward", "")
      :thanks(customer) => ("thank-you", customer)
      :dismissed(customer) => ("dismissed", customer)
    }

    time = local_time(hours, message.at, "%Y-%m-%d %H:%M:%S")
    rows.push([time, kind, message.from, whose, message.subject])
  }

  "Messages\n" + unicode.format_table(rows, [])
}

// Writes the report, a section at a time. Text from mail only goes in tables, which make it safe to
// print.
import time
import unicode
import zone
import ./figures { Figures }
import ./findings { Findings }
import ./intake { Intake, Uncounted }
import ./ledger { Entry }
import ./messages { Message }
import ./periods { Period }
import ./results { Result }
import ./schedule { Instant, Schedule }
import ./sheet { Row }

const longest_shown = 5
const customers_shown = 2

pub data Report {
  sections: List<Text>,
  has_faults: Bool,  // mail that couldn't be counted, or a correction that's at fault
}

pub fn Report.text(self) -> Text { @sections.join("\n") }

// `rows` is none if there's no file of corrections.
pub fn Report.of(
  intake: Intake,
  rows: List<Row>? = none,
  lists_messages: Bool = false,
  since: time.Date? = none,
) -> Report {
  claim before Findings.of(mail, _, first_day) { identical(mail, intake) and first_day == since }

  // The averages never appear without those still owed, and both get all the ledger's waits.
  claim any Findings.of(_, applied, _) returned found {
    applied == (rows else [])
      and (any averages(summed, _) returned text {
        summed == found.period and result.sections.has(text)
      })
      and any still_owed(listed, _) returned text {
        listed == found.entries and result.sections.has(text)
      }
  }

  // The earlier waits that were answered are counted, and no earlier wait is among the longest.
  claim any Findings.of(_, applied, _) returned found {
    applied == (rows else [])
      and (any counts(_, _, left_out) returned _ {
        left_out == found.period.earlier.count(entry => entry.wait.answered_at is not none)
      })
      and any longest_waits(listed, _) returned text {
        listed == found.period.waits and result.sections.has(text)
      }
  }

  // No correction is hidden: every row is listed, and the figures with no rows are beside the rest.
  claim if rows is some(all) {
    any Findings.of(_, applied, _) returned found {
      any Findings.of(_, no_rows, _) returned plain {
        applied == all
          and no_rows.is_empty()
          and (any averages(summed, beside) returned text {
            summed == found.period and beside == plain.period and result.sections.has(text)
          })
      }
    }
  }

  claim if rows is some(all) {
    any Findings.of(_, applied, _) returned found {
      applied == all and any correction_list(listed, settled) returned text {
        listed == all and settled == found.corrected.results and result.sections.has(text)
      }
    }
  }

  uncorrected: Period? = if rows is none { none } else { Findings.of(intake, [], since).period }
  Findings { as_of, corrected, entries, period } = Findings.of(intake, rows else [], since)
  hours = intake.desk.hours
  var sections: List<Text> = [
    title(since, as_of, hours) + counts(intake, corrected.mails(), period.left_out()),
    averages(period, uncorrected),
    longest_waits(period.waits, hours),
    still_owed(entries, hours),
  ]

  if rows is some(listed) { sections.push(correction_list(listed, corrected.results)) }
  spec so_far = sections
  if not intake.uncounted.is_empty() { sections.push(uncounted_list(intake.uncounted)) }
  if lists_messages { sections.push(message_list(corrected.mails(), hours)) }

  // Without this step, the proof that each section is kept takes a long search.
  prove sections.has(so_far[1])
    and sections.has(so_far[2])
    and sections.has(so_far[3])
    and (rows is none or sections.has(so_far[4]))
  has_faults = not intake.uncounted.is_empty() or corrected.results.any(each => each.is_fault())
  Report { sections, has_faults }
}

fn local_time(hours: Schedule, at: Instant, pattern: Str = "%a %Y-%m-%d %H:%M") -> Text {
  zone.Offset { seconds: hours.offset_at(at), name: "" }.format(pattern, Moment.from_seconds(at))
}

fn title(since: time.Date?, as_of: Instant, hours: Schedule) -> Text {
  start = since.map(day => " since {zone.format("%a", day.start_of_day())} {day}") else ""
  "Waits in open hours{start}, as of {local_time(hours, as_of, "%a %Y-%m-%d %H:%M %z")}\n"
}

data Count { size: Int, text: Text }

fn Count.new(size: Int, singular: Str, plural: Str) -> Count {
  Count { size, text: size.with_noun(singular, plural) }
}

fn without_zeros(all: [Count]) -> List<Count> { all.filter(count => count.size > 0) }

fn count_line(verb: Str, all: [Count]) -> Text {
  if all.is_empty() { "" } else { "{verb} {all.map(count => count.text).join(", ")}.\n" }
}

// `kept` is the mail without its copies.
fn counts(intake: Intake, kept: [Message], earlier_waits: Size) -> Text {
  usual: List<Count> = [
    Count(kept.count(each => each.kind is :request(_)), "request", "requests"),
    Count(kept.count(each => each.kind is :answer(_)), "human answer", "human answers"),
    Count(kept.count(each => each.kind is :notice(_)), "automatic notice", "automatic notices"),
    Count(kept.count(each => each.kind is :forward), "internal forward", "internal forwards"),
  ]

  rare = without_zeros([
    Count(kept.count(each => each.kind is :thanks(_)), "thank-you", "thank-yous"),
    Count(
      kept.count(each => each.kind is :dismissed(_)),
      "dismissed request",
      "dismissed requests",
    ),
  ])

  left_out = without_zeros([
    Count(intake.messages.size - kept.size, "duplicate", "duplicates"),
    Count(intake.drafts, "draft", "drafts"),
    Count(intake.later, "later message", "later messages"),
    Count(earlier_waits, "earlier wait", "earlier waits"),
  ])

  count_line("Read", usual + rare) + count_line("Left out", left_out)
}

// There are no days, since an open day isn't 24 hours.
fn duration(minutes: Int) -> Text {
  if minutes < 60 { "{minutes}m" } else { "{minutes / 60}h {(minutes % 60).zero_pad(2)}m" }
}

fn figures_row(label: Str, figures: Figures) -> List<Text> {
  claim result.size == 6 and result[0] == label
  claim result[4] == "{figures.answered}" and result[5] == "{figures.unanswered}"
  claim if figures.lengths is some(lengths) {
    result[1] == duration(lengths.typical)
      and result[2] == duration(lengths.average)
      and result[3] == duration(lengths.longest)
  } else {
    every column in 1..=3 { result[column] == "-" }
  }

  (typical, average, longest): (Text, Text, Text) = match figures.lengths {
    some(lengths) =>
      (duration(lengths.typical), duration(lengths.average), duration(lengths.longest))
    none => ("-", "-", "-")
  }

  [label, typical, average, longest, "{figures.answered}", "{figures.unanswered}"]
}

spec fn minutes_to_answer(entry: Entry) -> Size? {
  if entry.wait.answered_at is none { none } else { some(entry.minutes) }
}

spec fn figures_to_answer(period: Period) -> Figures {
  Figures.of(
    period.waits.map(entry => minutes_to_answer(entry)),
    period.earlier.map(entry => minutes_to_answer(entry)),
  )
}

fn real_minutes(entries: [Entry]) -> List<Size?> {
  entries.map(entry => if entry.is_owed() { none } else { some(entry.minutes) })
}

fn real_figures(period: Period) -> Figures {
  claim result == figures_to_answer(period)
  claim result.unanswered
    == (period.waits + period.earlier).count(entry => entry.wait.answered_at is none)

  Figures.of(real_minutes(period.waits), real_minutes(period.earlier))
}

pub proof fn no_wait_is_hidden(since: time.Date?, entries: [Entry], hours: Schedule) {
  spec period = Period.since(since, entries, hours)
  spec shown = real_figures(period)

  // Every wait is either in the figures or counted as left out, and never both.
  claim shown.answered + shown.unanswered + period.left_out() == entries.size

  // No choice of day makes the desk seem to owe fewer answers.
  claim shown.unanswered == entries.count(entry => entry.wait.answered_at is none)
}

fn averages(period: Period, uncorrected: Period? = none) -> Text {
  spec entries = period.waits + period.earlier
  spec to_any_reply = period.waits.map(entry => entry.minutes_to_any_reply)
  spec earlier = period.earlier.map(entry => entry.minutes_to_any_reply)
  claim any unicode.format_table(cells, _) returned text {
    result == text
      and cells.size >= 3
      and cells[1] == figures_row("Wait for a human answer", figures_to_answer(period))
      and cells[2] == figures_row("If automatic notices counted", Figures.of(to_any_reply, earlier))
      and cells[1][5] == "{entries.count(entry => entry.wait.answered_at is none)}"
      and cells[2][5] == "{entries.count(entry => entry.minutes_to_any_reply is none)}"
      and if uncorrected is some(plain) {
        cells.size == 4 and cells[3] == figures_row("Before corrections", figures_to_answer(plain))
      } else {
        cells.size == 3
      }
  }

  flattered = Figures.of(
    period.waits.map(entry => entry.minutes_to_any_reply),
    period.earlier.map(entry => entry.minutes_to_any_reply),
  )

  prove flattered.unanswered == entries.count(entry => entry.minutes_to_any_reply is none)
  var rows: List<List<Text>> = [
    ["", "Typical", "Average", "Longest", "Answered", "Unanswered"],
    figures_row("Wait for a human answer", real_figures(period)),
    figures_row("If automatic notices counted", flattered),
  ]

  if uncorrected is some(plain) {
    rows.push(figures_row("Before corrections", real_figures(plain)))
  }

  unicode.format_table(rows, [:left, :right, :right, :right, :right, :right])
}

fn longest_first(entries: [Entry]) -> List<Entry> {
  claim is_permutation(result, entries)
  claim every i in 1..result.size { result[i - 1].minutes >= result[i].minutes }

  entries.sorted_by(entry => (-entry.minutes, entry.wait.since))
}

fn order_cell(entry: Entry) -> Text { entry.key.matter.order else "-" }

fn longest_waits(entries: [Entry], hours: Schedule) -> Text {
  if entries.is_empty() { return "Longest waits: none\n" }
  var rows: List<List<Text>> = [["Waited", "Asked", "Answered", "Order", "Customer"]]
  for entry in longest_first(entries).first_items(longest_shown) {
    answered = entry.wait.answered_at.map(at => local_time(hours, at)) else "not yet"
    asked = local_time(hours, entry.wait.since)
    rows.push([duration(entry.minutes), asked, answered, order_cell(entry), entry.key.customer])
  }

  "Longest waits\n" + unicode.format_table(rows, [:right])
}

// The subject comes last, where right-to-left text can't disturb the other columns.
fn owed_row(entry: Entry, hours: Schedule) -> List<Text> {
  claim result.size == 6
    and result[0] == duration(entry.minutes)
    and result[2] == "{entry.wait.follow_ups}"
  claim result[3] == (entry.key.matter.order else "-") and result[4] == entry.key.customer

  [
    duration(entry.minutes),
    local_time(hours, entry.wait.since),
    "{entry.wait.follow_ups}",
    order_cell(entry),
    entry.key.customer,
    entry.subject,
  ]
}

fn still_owed(entries: [Entry], hours: Schedule) -> Text {
  spec listed = longest_first(entries.filter(entry => entry.wait.answered_at is none))

  // Each wait that has no answer gets one row, and no other wait does.
  claim if entries.all(entry => entry.wait.answered_at is not none) {
    result == "Still owed an answer: nobody\n"
  } else {
    any unicode.format_table(cells, _) returned text {
      result == "Still owed an answer: {listed.size}\n" + text
        and cells.size == listed.size + 1
        and every i, entry in listed { cells[i + 1] == owed_row(entry, hours) }
    }
  }

  owed = longest_first(entries.filter(entry => entry.is_owed()))
  if owed.is_empty() { return "Still owed an answer: nobody\n" }
  var rows: List<List<Text>> = [["So far", "Asked", "Follow-ups", "Order", "Customer", "Subject"]]
  for entry in owed { rows.push(owed_row(entry, hours)) }

  "Still owed an answer: {owed.size}\n" + unicode.format_table(rows, [:right, :left, :right])
}

table result_cell(outcome: Result) -> Str {
  :later         => "later"
  :no_such_mail  => "no such mail"
  :several_mails => "several mails"
  :named_twice   => "named twice"
  :too_early     => "too early"
  :applied(_)    => "applied"
}

fn correction_row(row: Row, outcome: Result) -> List<Text> {
  claim result.first() == result_cell(outcome) and result[1..] == row.cells

  [copy result_cell(outcome)] + row.cells
}

fn correction_list(rows: [Row], settled: [Result]) -> Text {
  require settled.size == rows.size
  claim if rows.is_empty() {
    result == "Corrections: none\n"
  } else {
    any unicode.format_table(cells, _) returned text {
      count = settled.count(each => each is :applied(_))
      result == "Corrections: {count} of {rows.size} applied\n" + text
        and cells.size == rows.size + 1
        and every i, row in rows { cells[i + 1] == correction_row(row, settled[i]) }
    }
  }

  if rows.is_empty() { return "Corrections: none\n" }
  var lines: List<List<Text>> = [["Result", "Customer", "Time", "Correction", "Answered", "Note"]]
  for i, row in rows { lines.push(correction_row(row, settled[i])) }

  applied = settled.count(each => each is :applied(_))
  "Corrections: {applied} of {rows.size} applied\n" + unicode.format_table(lines, [])
}

fn uncounted_list(uncounted: [Uncounted]) -> Text {
  var rows: List<List<Text>> = [["Where", "Why", "From", "Subject"]]
  for mail in uncounted {
    rows.push([mail.place, mail.reason, mail.from, mail.subject])
  }

  "Couldn't be counted, so check by hand: {uncounted.size}\n" + unicode.format_table(rows, [])
}

// Every row is padded to the widest cell, so a mail to hundreds of customers can't list them all.
fn customers_cell(customers: [Text]) -> Text {
  shown = customers.first_items(customers_shown).join(", ")
  hidden = customers.size - customers_shown
  if hidden > 0 { "{shown}, {hidden} more" } else { shown }
}

// Shows what each message was taken for, so that a lead can spot a notice that passes as human.
fn message_list(messages: [Message], hours: Schedule) -> Text {
  var rows: List<List<Text>> = [["Time", "Kind", "From", "Customer", "Subject"]]
  for message in messages {
    (kind, whose): (Text, Text) = match message.kind {
      :request(customer) => ("request", customer)
      :answer(customers) => ("human answer", customers_cell(customers))
      :notice(customers) => ("automatic notice", customers_cell(customers))
      :forward => ("internal forward", "")
      :thanks(customer) => ("thank-you", customer)
      :dismissed(customer) => ("dismissed", customer)
    }

    time = local_time(hours, message.at, "%Y-%m-%d %H:%M:%S")
    rows.push([time, kind, message.from, whose, message.subject])
  }

  "Messages\n" + unicode.format_table(rows, [])
}

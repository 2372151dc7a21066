// Collects the mail of all the exports, and keeps track of what can't be counted.
import time
import unicode
import ./corrections { Corrected }
import ./desk { Desk }
import ./exports { Mail }
import ./history
import ./ledger { Entry }
import ./messages { Message }
import ./periods { Period }
import ./report
import ./schedule { Instant }
import ./sheet { Row }

// Mail after a time that the user chose is simply left out. Mail from the future is a flaw.
pub type Cutoff = chosen(Instant) | now(Instant)

data Uncounted { place: Text, reason: Text, from: Text, subject: Text }

pub type Intake {
  desk: Desk,
  cutoff: Cutoff,
  messages: List<Message> = [],
  drafts: Int = 0,
  later: Int = 0,
  uncounted: List<Uncounted> = [],
}

pub fn Intake.new(desk: Desk, cutoff: Cutoff) -> Intake { Intake { desk, cutoff } }

spec fn Intake.total(self) -> Int { @messages.size + @drafts + @later + @uncounted.size }

fn Intake.set_aside(edit self, export: Str, mail: Mail, reason: Str) {
  @uncounted.push(Uncounted {
    place: "{export}, {mail.place}",
    reason,
    from: mail.from.first() else "-",
    subject: mail.header("subject") else "",
  })
}

pub fn Intake.add(edit self, export: Str, mail: Mail) {
  claim @total() == (old self).total() + 1

  match messages.read(mail, @desk) {
    :draft => @drafts += 1
    :unreadable(flaw) => @set_aside(export, mail, flaw.message)
    :message(message) => match @cutoff {
      :chosen(at) if message.at > at => @later += 1
      :now(at) if message.at > at => @set_aside(export, mail, "dated in the future")
      else => @messages.push(message)
    }
  }
}

fn Intake.counts(self, kept: [Message], earlier_waits: Size) -> Text {
  var kinds: List<Text> = [
    kept.count(each => each.kind is :request(_)).with_noun("request", "requests"),
    kept.count(each => each.kind is :answer(_)).with_noun("human answer", "human answers"),
    kept.count(each => each.kind is :notice(_)).with_noun("automatic notice", "automatic notices"),
    kept.count(each => each.kind is :forward).with_noun("internal forward", "internal forwards"),
  ]

  thank_yous = kept.count(each => each.kind is :thanks(_))
  if thank_yous > 0 { kinds.push(thank_yous.with_noun("thank-you", "thank-yous")) }

  dismissed = kept.count(each => each.kind is :dismissed(_))
  if dismissed > 0 {
    kinds.push(dismissed.with_noun("dismissed request", "dismissed requests"))
  }

  left_out = [
    (@messages.size - kept.size).with_noun("duplicate", "duplicates"),
    @drafts.with_noun("draft", "drafts"),
    @later.with_noun("later message", "later messages"),
    earlier_waits.with_noun("earlier wait", "earlier waits"),
  ].filter(count => not count.starts_with("0 "))

  text = "Read {kinds.join(", ")}.\n"
  if left_out.is_empty() { text } else { "{text}Left out {left_out.join(", ")}.\n" }
}

fn Intake.uncounted_table(self) -> Text {
  var rows: List<List<Text>> = [["Where", "Why", "From", "Subject"]]
  for mail in @uncounted {
    rows.push([mail.place, mail.reason, mail.from, mail.subject])
  }

  "Couldn't be counted, so check by hand: {@uncounted.size}\n" + unicode.format_table(rows, [])
}

data Findings { as_of: Instant, corrected: Corrected, entries: List<Entry>, period: Period }

fn Intake.findings(self, rows: [Row], since: time.Date?) -> Findings {
  // The ledger gets all the mail but for copies, with its instant replies marked, and corrected.
  claim any history.in_order(mail) returned ordered {
    unmasked = ordered.map(message => history.unmasked(message, ordered, @desk.instant_seconds))
    mail == @messages and any corrections.apply(applied, given, hours, as_of) returned corrected {
      applied == rows
        and given == unmasked
        and hours == @desk.hours
        and as_of == result.as_of
        and corrected == result.corrected
    }
  }

  claim any ledger.entries(counted, hours, as_of) returned waits {
    counted == result.corrected.messages
      and hours == @desk.hours
      and as_of == result.as_of
      and waits == result.entries
  }

  // So `since` changes no wait. It only parts them afterward.
  claim result.period == Period.since(since, result.entries, @desk.hours)

  var kept = history.in_order(@messages)
  history.unmask_instant_replies(edit kept, @desk.instant_seconds)

  // An export says nothing of what happened after it was made, so its last message stands for now.
  as_of = match @cutoff {
    :chosen(at) => at
    :now(at) => kept.last()?.at else at
  }

  corrected = corrections.apply(rows, kept, @desk.hours, as_of)
  entries = ledger.entries(corrected.messages, @desk.hours, as_of)
  Findings { as_of, corrected, entries, period: Period.since(since, entries, @desk.hours) }
}

pub data Report {
  sections: List<Text>,
  has_faults: Bool,  // mail that couldn't be counted, or a correction that's at fault
}

pub fn Report.text(self) -> Text { @sections.join("\n") }

// `rows` is none if there's no file of corrections.
pub fn Intake.report(
  self,
  rows: List<Row>? = none,
  lists_messages: Bool = false,
  since: time.Date? = none,
) -> Report {
  claim before Intake.findings(_, _, first_day) { first_day == since }

  // The averages never appear without those still owed, and both get all the ledger's waits.
  claim any Intake.findings(_, applied, _) returned found {
    applied == (rows else [])
      and (any report.averages(summed, _) returned text {
        summed == found.period and result.sections.has(text)
      })
      and any report.still_owed(listed, _) returned text {
        listed == found.entries and result.sections.has(text)
      }
  }

  // The earlier waits that were answered are counted, and no earlier wait is among the longest.
  claim any Intake.findings(_, applied, _) returned found {
    applied == (rows else [])
      and (any Intake.counts(_, _, left_out) returned _ {
        left_out == found.period.earlier.count(entry => entry.wait.answered_at is not none)
      })
      and any report.longest_waits(listed, _) returned text {
        listed == found.period.waits and result.sections.has(text)
      }
  }

  // No correction is hidden: every row is listed, and the figures with no rows are beside the rest.
  claim if rows is some(all) {
    any Intake.findings(_, applied, _) returned found {
      any Intake.findings(_, no_rows, _) returned plain {
        applied == all
          and no_rows.is_empty()
          and (any report.averages(summed, beside) returned text {
            summed == found.period and beside == plain.period and result.sections.has(text)
          })
      }
    }
  }

  claim if rows is some(all) {
    any Intake.findings(_, applied, _) returned found {
      applied == all and any report.correction_list(listed, settled) returned text {
        listed == all and settled == found.corrected.results and result.sections.has(text)
      }
    }
  }

  uncorrected: Period? = if rows is none { none } else { @findings([], since).period }
  Findings { as_of, corrected, entries, period } = @findings(rows else [], since)
  hours = @desk.hours
  var sections: List<Text> = [
    report.title(since, as_of, hours) + @counts(corrected.mails(), period.left_out()),
    report.averages(period, uncorrected),
    report.longest_waits(period.waits, hours),
    report.still_owed(entries, hours),
  ]

  if rows is some(listed) {
    sections.push(report.correction_list(listed, corrected.results))
  }

  if not @uncounted.is_empty() { sections.push(@uncounted_table()) }
  if lists_messages { sections.push(report.message_list(corrected.mails(), hours)) }
  has_faults = not @uncounted.is_empty() or corrected.results.any(each => each.is_fault())
  Report { sections, has_faults }
}

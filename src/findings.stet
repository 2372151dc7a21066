// Takes the collected mail through every step that turns it into waits.
import time
import ./corrections { Corrected }
import ./history
import ./intake { Intake }
import ./ledger { Entry }
import ./periods { Period }
import ./schedule { Instant }
import ./sheet { Row }

pub data Findings { as_of: Instant, corrected: Corrected, entries: List<Entry>, period: Period }

pub fn Findings.of(intake: Intake, rows: [Row], since: time.Date?) -> Findings {
  // The ledger gets all the mail but for copies, with its instant replies marked, and corrected.
  claim any history.in_order(mail) returned ordered {
    unmasked =
      ordered.map(message => history.unmasked(message, ordered, intake.desk.instant_seconds))
    mail == intake.messages
      and any corrections.apply(applied, given, hours, as_of) returned corrected {
        applied == rows
          and given == unmasked
          and hours == intake.desk.hours
          and as_of == result.as_of
          and corrected == result.corrected
      }
  }

  claim any ledger.entries(counted, hours, as_of) returned waits {
    counted == result.corrected.messages
      and hours == intake.desk.hours
      and as_of == result.as_of
      and waits == result.entries
  }

  // So `since` changes no wait. It only parts them afterward.
  claim result.period == Period.since(since, result.entries, intake.desk.hours)

  var kept = history.in_order(intake.messages)
  history.unmask_instant_replies(edit kept, intake.desk.instant_seconds)

  // An export says nothing of what happened after it was made, so its last message stands for now.
  as_of = match intake.cutoff {
    :chosen(at) => at
    :now(at) => kept.last()?.at else at
  }

  corrected = corrections.apply(rows, kept, intake.desk.hours, as_of)
  entries = ledger.entries(corrected.messages, intake.desk.hours, as_of)
  Findings { as_of, corrected, entries, period: Period.since(since, entries, intake.desk.hours) }
}

// Takes the collected mail through every step that turns it into waits.
import time
import ./corrections { Corrected, has_answers_corrected, is_applied }
import ./history
import ./intake { Intake }
import ./ledger { Entry }
import ./periods { Period }
import ./schedule { Instant }
import ./sheet { Row }

pub data Findings { as_of: Instant, corrected: Corrected, entries: List<Entry>, period: Period }

pub fn Findings.of(intake: Intake, rows: [Row], since: time.Date?) -> Findings {
  // The ledger gets all the mail but for copies, with its instant replies marked. Then the
  // `automatic` rows are applied, thank-yous are marked, and the other rows are applied.
  claim any history.in_order(mail) returned ordered {
    any corrections.apply_to_answers(_, noticed, _, _) returned _ {
      any history.mark_thank_yous(marked) returned _ {
        unmasked =
          ordered.map(message => history.unmasked(message, ordered, intake.desk.instant_seconds))
        mail == intake.messages
          and has_answers_corrected(
            noticed, unmasked, rows, result.corrected.results, intake.desk.hours, result.as_of,
          )
          and history.has_thank_yous_marked(marked, noticed)
          and result.corrected.has_requests_corrected(marked, rows, intake.desk.hours, result.as_of)
          and if rows.is_empty() {
            history.has_thank_yous_marked(result.corrected.messages, unmasked)
          } else {
            true
          }
      }
    }
  }

  // Unless it's bare thanks, a request only leaves the waits if an applied row dismisses it.
  claim any history.in_order(mail) returned ordered {
    mail == intake.messages and every position, was in ordered {
      if was.kind is :request(customer) {
        now = result.corrected.messages[position]
        if is_applied(:dismissed, position, rows, result.corrected.results) {
          now.kind == :dismissed(customer)
        } else {
          now == was or (was.is_bare_thanks and now.kind == :thanks(customer))
        }
      }
    }
  }

  claim any ledger.entries(counted, hours, as_of) returned waits {
    counted == result.corrected.messages
      and hours == intake.desk.hours
      and as_of == result.as_of
      and waits == result.entries
  }

  // So `since` changes no wait. It only parts them afterward.
  claim result.period == Period.since(since, result.entries, intake.desk.hours)

  hours = intake.desk.hours
  var kept = history.in_order(intake.messages)
  spec in_order = kept
  history.unmask_instant_replies(edit kept, intake.desk.instant_seconds)
  spec with_instant_replies = kept
  prove kept
    == in_order.map(message => history.unmasked(message, in_order, intake.desk.instant_seconds))

  // An export says nothing of what happened after it was made, so its last message stands for now.
  as_of = match intake.cutoff {
    :chosen(at) => at
    :now(at) => kept.last()?.at else at
  }

  // Thank-yous are marked here, with or without corrections. Thanks for an answer that a row makes
  // automatic is a request, which another row may then name.
  first_results = corrections.apply_to_answers(rows, edit kept, hours, as_of)
  spec with_notices = kept
  history.mark_thank_yous(edit kept)
  corrected = corrections.apply_to_requests(rows, first_results, kept, hours, as_of)
  prove has_answers_corrected(
    with_notices, with_instant_replies, rows, corrected.results, hours, as_of,
  )
  prove not rows.is_empty()
    or history.has_thank_yous_marked(corrected.messages, with_instant_replies)

  entries = ledger.entries(corrected.messages, hours, as_of)
  Findings { as_of, corrected, entries, period: Period.since(since, entries, hours) }
}

// Applies a lead's corrections to the mail.
import ./history
import ./kinds { Kind }
import ./messages { Message }
import ./results { Result }
import ./schedule { Instant, Schedule }
import ./sheet { Correction, Row }

pub data Corrected {
  messages: List<Message>,  // the mail, and then the answers that aren't mail
  mail_count: Size,
  results: List<Result>,  // one for each row
}

pub fn Corrected.mails(self) -> [Message] { @messages[..@mail_count] }

// An applied row has this correction, and names the mail at this position.
spec fn is_applied(correction: Correction, position: Int, rows: [Row], settled: [Result]) -> Bool {
  any i, row in rows {
    row.correction == correction and settled.get(i) is some(:applied(mail)) and mail == position
  }
}

// Just the mails that applied rows name have changed, and only in their kind.
spec fn is_reclassified(
  now: [Message],
  was: [Message],
  correction: Correction,
  rows: [Row],
  settled: [Result],
) -> Bool {
  now.size == was.size and every position, mail in was {
    if not is_applied(correction, position, rows, settled) {
      now[position] == mail
    } else if correction is :automatic {
      mail.kind is :answer(customers)
        and now[position] == Message { ..mail, kind: :notice(customers) }
    } else {
      mail.kind is :request(customer)
        and now[position] == Message { ..mail, kind: :dismissed(customer) }
    }
  }
}

// These are the answers that applied rows give, and no others.
spec fn are_answers_of(
  answers: [Message],
  mails: [Message],
  rows: [Row],
  settled: [Result],
) -> Bool {
  (every answer in answers {
    answer.settles is some(position)
      and is_applied(:answered(answer.at), position, rows, settled)
      and mails.get(position)?.kind is some(:request(customer))
      and answer
        == Message { at: answer.at, kind: :answer([customer]), from: "", settles: position }
  })
    and every i, row in rows {
      if row.correction is :answered(at) and settled.get(i) is some(:applied(position)) {
        any answer in answers { answer.settles == position and answer.at == at }
      }
    }
}

fn corrected(kind: Kind, correction: Correction) -> Kind {
  match kind {
    :answer(customers) if correction is :automatic => :notice(customers)
    :request(customer) if correction is :dismissed => :dismissed(customer)
    else => kind
  }
}

// Carries out the applied rows that have this correction.
fn reclassify(edit mails: [Message], correction: Correction, rows: [Row], settled: [Result]) {
  proved require correction is not :answered(_) and results.can_be_applied(settled, rows, mails)
  claim is_reclassified(mails, old mails, correction, rows, settled)

  for i, row in rows {
    invariant is_reclassified(mails, old mails, correction, rows[..i], settled)

    if row.correction == correction and settled[i] is :applied(position) {
      mails[position].kind = corrected(mails[position].kind, correction)
    }
  }
}

// They're in the order of their requests, so that the order of the rows can't break a tie.
fn unmailed_answers(mails: [Message], rows: [Row], settled: [Result]) -> List<Message> {
  proved require results.can_be_applied(settled, rows, mails)
  claim are_answers_of(result, mails, rows, settled)

  var times = Map<Size, Int>()
  for i, row in rows {
    invariant every position, at in times { is_applied(:answered(at), position, rows, settled) }
    invariant every j in 0..i {
      if rows[j].correction is :answered(at) and settled[j] is :applied(position) {
        times.get(position) == at
      }
    }

    if row.correction is :answered(at) and settled[i] is :applied(position) { times[position] = at }
  }

  var answers = List<Message>()
  for position, mail in mails {
    invariant every done, at in times {
      if done < position {
        any answer in answers { answer.settles == done and answer.at == at }
      }
    }

    at = times.get(position) else continue
    :request(customer) = mail.kind else panic("only a request can be answered")
    answers.push(Message.unmailed_answer(customer, position, Instant(at)))
  }

  answers
}

// The mail has its instant replies unmasked. Its thank-yous are marked here, since that has to
// come between the rows that name answers and those that name requests.
pub fn apply(rows: [Row], take mails: List<Message>, hours: Schedule, as_of: Instant) -> Corrected {
  // The automatic rows are settled and applied first, then thank-yous are marked, and then come the
  // other rows.
  claim result.results.size == rows.size
    and result.mail_count == (old mails).size <= result.messages.size
  claim any reclassify(noticed, _, _, _) returned _ {
    any unmailed_answers(marked, _, _) returned added {
      is_reclassified(noticed, old mails, :automatic, rows, result.results)
        and history.has_thank_yous_marked(marked, noticed)
        and is_reclassified(result.mails(), marked, :dismissed, rows, result.results)
        and are_answers_of(added, marked, rows, result.results)
        and result.messages[result.mail_count..] == added
        and every i, row in rows {
          seen = if row.correction is :automatic { old mails } else { marked }
          result.results[i].is_true(row, rows, seen, hours, as_of)
        }
    }
  }

  // Unless it's bare thanks, a request only leaves the waits if an applied row dismisses it.
  claim every position, was in old mails {
    if was.kind is :request(customer) {
      now = result.messages[position]
      if is_applied(:dismissed, position, rows, result.results) {
        now.kind == :dismissed(customer)
      } else {
        now == was or (was.is_bare_thanks and now.kind == :thanks(customer))
      }
    }
  }

  claim if rows.is_empty() { history.has_thank_yous_marked(result.messages, old mails) }

  first = results.settle(rows, mails, hours, as_of)
  reclassify(edit mails, :automatic, rows, first)
  spec with_notices = mails
  history.mark_thank_yous(edit mails)
  spec with_thank_yous = mails

  second = results.settle(rows, mails, hours, as_of)
  answers = unmailed_answers(mails, rows, second)
  reclassify(edit mails, :dismissed, rows, second)

  settled = List.filled_by(rows.size, i => if rows[i].correction is :automatic {
    first[i]
  } else {
    second[i]
  })

  prove is_reclassified(with_notices, old mails, :automatic, rows, settled)
  prove is_reclassified(mails, with_thank_yous, :dismissed, rows, settled)
  prove are_answers_of(answers, with_thank_yous, rows, settled)

  mail_count = mails.size
  mails.append(answers)
  Corrected { messages: mails, mail_count, results: settled }
}

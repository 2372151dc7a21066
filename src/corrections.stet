// Applies a lead's corrections to the mail, in two passes: the rows that name answers, and then the
// rows that name requests. findings.stet marks the thank-yous between the two.
import ./kinds { Kind }
import ./messages { Message }
import ./results { Result }
import ./schedule { Instant, Schedule }
import ./sheet { Correction, Row }

pub data Corrected {
  messages: List<Message>,  // the mail, and then the answers that aren't mail
  mail_count: Size,
  results: List<Result>,  // one for each row
}

pub fn Corrected.mails(self) -> [Message] { @messages[..@mail_count] }

// An applied row has this correction, and names the mail at this position.
pub spec fn is_applied(
  correction: Correction,
  position: Int,
  rows: [Row],
  settled: [Result],
) -> Bool {
  any i, row in rows {
    row.correction == correction and settled.get(i) is some(:applied(mail)) and mail == position
  }
}

// Just the mails that applied rows name have changed, and only in their kind.
spec fn is_reclassified(
  now: [Message],
  was: [Message],
  correction: Correction,
  rows: [Row],
  settled: [Result],
) -> Bool {
  now.size == was.size and every position, mail in was {
    if not is_applied(correction, position, rows, settled) {
      now[position] == mail
    } else if correction is :automatic {
      mail.kind is :answer(customers)
        and now[position] == Message { ..mail, kind: :notice(customers) }
    } else {
      mail.kind is :request(customer)
        and now[position] == Message { ..mail, kind: :dismissed(customer) }
    }
  }
}

// These are the answers that applied rows give, and no others.
spec fn are_answers_of(
  answers: [Message],
  mails: [Message],
  rows: [Row],
  settled: [Result],
) -> Bool {
  (every answer in answers {
    answer.settles is some(position)
      and is_applied(:answered(answer.at), position, rows, settled)
      and mails.get(position)?.kind is some(:request(customer))
      and answer
        == Message { at: answer.at, kind: :answer([customer]), from: "", settles: position }
  })
    and every i, row in rows {
      if row.correction is :answered(at) and settled.get(i) is some(:applied(position)) {
        any answer in answers { answer.settles == position and answer.at == at }
      }
    }
}

fn corrected(kind: Kind, correction: Correction) -> Kind {
  match kind {
    :answer(customers) if correction is :automatic => :notice(customers)
    :request(customer) if correction is :dismissed => :dismissed(customer)
    else => kind
  }
}

// Carries out the applied rows that have this correction.
fn reclassify(edit mails: [Message], correction: Correction, rows: [Row], settled: [Result]) {
  proved require correction is not :answered(_) and results.can_be_applied(settled, rows, mails)
  claim is_reclassified(mails, old mails, correction, rows, settled)

  for i, row in rows {
    invariant is_reclassified(mails, old mails, correction, rows[..i], settled)

    if row.correction == correction and settled[i] is :applied(position) {
      mails[position].kind = corrected(mails[position].kind, correction)
    }
  }
}

// They're in the order of their requests, so that the order of the rows can't break a tie.
fn unmailed_answers(mails: [Message], rows: [Row], settled: [Result]) -> List<Message> {
  proved require results.can_be_applied(settled, rows, mails)
  claim are_answers_of(result, mails, rows, settled)

  var times = Map<Size, Int>()
  for i, row in rows {
    invariant every position, at in times { is_applied(:answered(at), position, rows, settled) }
    invariant every j in 0..i {
      if rows[j].correction is :answered(at) and settled[j] is :applied(position) {
        times.get(position) == at
      }
    }

    if row.correction is :answered(at) and settled[i] is :applied(position) { times[position] = at }
  }

  var answers = List<Message>()
  for position, mail in mails {
    invariant every done, at in times {
      if done < position {
        any answer in answers { answer.settles == done and answer.at == at }
      }
    }

    at = times.get(position) else continue
    :request(customer) = mail.kind else panic("only a request can be answered")
    answers.push(Message.unmailed_answer(customer, position, Instant(at)))
  }

  answers
}

// Each `automatic` row has its true result, and just the applied ones have changed the mail.
pub spec fn has_answers_corrected(
  now: [Message],
  was: [Message],
  rows: [Row],
  settled: [Result],
  hours: Schedule,
  as_of: Instant,
) -> Bool {
  settled.size == rows.size
    and is_reclassified(now, was, :automatic, rows, settled)
    and every i, row in rows {
      row.correction is not :automatic or settled[i].is_true(row, rows, was, hours, as_of)
    }
}

// Each other row has its true result, and just the applied ones have dismissed a request or added
// an answer.
pub spec fn Corrected.has_requests_corrected(
  self,
  was: [Message],
  rows: [Row],
  hours: Schedule,
  as_of: Instant,
) -> Bool {
  @results.size == rows.size
    and @mail_count == was.size <= @messages.size
    and is_reclassified(@mails(), was, :dismissed, rows, @results)
    and are_answers_of(@messages[@mail_count..], was, rows, @results)
    and every i, row in rows {
      row.correction is :automatic or @results[i].is_true(row, rows, was, hours, as_of)
    }
}

// Applies the `automatic` rows. Returns a result for every row, but only theirs are final.
pub fn apply_to_answers(
  rows: [Row],
  edit mails: [Message],
  hours: Schedule,
  as_of: Instant,
) -> List<Result> {
  claim has_answers_corrected(mails, old mails, rows, result, hours, as_of)

  settled = results.settle(rows, mails, hours, as_of)
  reclassify(edit mails, :automatic, rows, settled)
  settled
}

// Applies the `answered` and `dismissed` rows. `first` is what apply_to_answers returned.
pub fn apply_to_requests(
  rows: [Row],
  first: [Result],
  take mails: List<Message>,
  hours: Schedule,
  as_of: Instant,
) -> Corrected {
  proved require first.size == rows.size
  claim result.has_requests_corrected(old mails, rows, hours, as_of)
  claim every i, row in rows {
    row.correction is not :automatic or result.results[i] == first[i]
  }

  second = results.settle(rows, mails, hours, as_of)
  answers = unmailed_answers(mails, rows, second)
  reclassify(edit mails, :dismissed, rows, second)

  settled = List.filled_by(rows.size, i => if rows[i].correction is :automatic {
    first[i]
  } else {
    second[i]
  })

  mail_count = mails.size
  mails.append(answers)
  Corrected { messages: mails, mail_count, results: settled }
}

// Applies a lead's corrections to the mail.
import ./history
import ./kinds { Kind }
import ./messages { Message }
import ./results { Result }
import ./schedule { Instant, Schedule }
import ./sheet { Correction, Row }

pub data Corrected {
  messages: List<Message>,  // the mail, and then the answers that aren't mail
  mail_count: Size,
  results: List<Result>,  // one for each row
}

pub fn Corrected.mails(self) -> [Message] { @messages[..@mail_count] }

fn corrected(kind: Kind, correction: Correction) -> Kind {
  match kind {
    :answer(customers) if correction is :automatic => :notice(customers)
    :request(customer) if correction is :dismissed => :dismissed(customer)
    else => kind
  }
}

// Carries out the applied rows that have this correction.
fn reclassify(edit mails: [Message], correction: Correction, rows: [Row], settled: [Result]) {
  for i, row in rows {
    if row.correction == correction and settled[i] is :applied(position) {
      mails[position].kind = corrected(mails[position].kind, correction)
    }
  }
}

// They're in the order of their requests, so that the order of the rows can't break a tie.
fn unmailed_answers(mails: [Message], rows: [Row], settled: [Result]) -> List<Message> {
  var times = Map<Size, Int>()
  for i, row in rows {
    if row.correction is :answered(at) and settled[i] is :applied(position) { times[position] = at }
  }

  var answers = List<Message>()
  for position, mail in mails {
    at = times.get(position) else continue
    :request(customer) = mail.kind else panic("only a request can be answered")
    answers.push(Message.unmailed_answer(customer, position, Instant(at)))
  }

  answers
}

// The mail has its instant replies unmasked. Its thank-yous are marked here, since that has to
// come between the rows that name answers and those that name requests.
pub fn apply(rows: [Row], take mails: List<Message>, hours: Schedule, as_of: Instant) -> Corrected {
  first = results.settle(rows, mails, hours, as_of)
  reclassify(edit mails, :automatic, rows, first)
  history.mark_thank_yous(edit mails)

  second = results.settle(rows, mails, hours, as_of)
  answers = unmailed_answers(mails, rows, second)
  reclassify(edit mails, :dismissed, rows, second)

  mail_count = mails.size
  mails.append(answers)
  Corrected {
    messages: mails,
    mail_count,
    results: List.filled_by(rows.size, i => if rows[i].correction is :automatic {
      first[i]
    } else {
      second[i]
    }),
  }
}

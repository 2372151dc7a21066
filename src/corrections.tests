import ./findings { Findings }
import ./intake { Intake }
import ./ledger
import ./samples { ali, answer, cairo, mona, monday, notice, request, row, sample_desk }

fn at_five(rows: [Row], mails: [Message]) -> Corrected {
  intake = Intake { desk: sample_desk(), cutoff: :chosen(monday("17:00")), messages: mails }
  Findings.of(intake, rows, since: none).corrected
}

test "an automatic row is for all of a mail's customers, and makes their thanks requests" {
  sent = monday("10:00")
  mails = [
    Message { ..answer(sent, "Outage"), kind: :answer([mona, ali]) },
    Message { ..request(monday("10:10"), "Re: Outage", sent), is_bare_thanks: true },
    Message { ..request(monday("10:20"), "Re: Outage", sent, from: ali), is_bare_thanks: true },
  ]

  dismissal = row("10:20", "dismissed", customer: ali)
  expect at_five([dismissal], mails).results == [:no_such_mail]

  both = at_five([dismissal, row("10:00", "automatic")], mails)
  expect both.results == [:applied(2), :applied(0)]
  expect both.messages.map(each => each.kind)
    == [:notice([mona, ali]), :request(mona), :dismissed(ali)]
}

test "a row dismisses one mail, and not another with the same id" {
  mails = ["10:00", "11:00"].map(time => Message { ..request(monday(time), "Cold"), id: "same" })
  expect at_five([row("10:00", "dismissed")], mails).messages.map(each => each.kind)
    == [:dismissed(mona), :request(mona)]
}

test "rows that aren't applied change nothing" {
  mails = [request(monday("10:00"), "Cold"), answer(monday("11:00"), "Re: Cold")]
  rows = each<List<Row>>(
    [row("10:00", "answered", "10:00")],
    [row("10:00", "answered", "17:01")],
    [row("10:00", "answered", "10:30"), row("10:00", "dismissed")],
    [row("11:00", "automatic"), row("11:00", "automatic")],
  )

  expect at_five(rows, mails).messages == mails
}

type Act = asks | thanks | is_answered | is_notified
type Delay = Int where 0 <= it <= 5
type Fix = answered(Delay) | dismissed | automatic

table Topic | subject: Str {
  cold      | "Cold"
  help      | "Help"
  first     | "Order 1111"
  second    | "Order 2222"
}

data Step { act: Act, topic: Topic, parent: u8?, has_id: Bool, fix: Fix?, rank: u8 }
type Steps = List<Step> where it.size <= 50

fn clock(minute: Int) -> Text { "09:{minute.zero_pad(2)}" }

fn mail_of(step: Step, minute: Size) -> Message {
  sent = monday(clock(minute))
  parent = step.parent.map(pick => monday(clock(pick % (minute + 1))))
  mail = match step.act {
    :asks | :thanks => request(sent, step.topic.subject, parent)
    :is_answered => answer(sent, step.topic.subject, parent)
    :is_notified => notice(sent, step.topic.subject, parent)
  }

  Message {
    ..mail,
    id: if step.has_id { mail.id } else { none },
    is_bare_thanks: step.act == :thanks,
  }
}

fn row_of(step: Step, minute: Size) -> Row? {
  match try step.fix {
    :answered(delay) => row(clock(minute), "answered", clock(minute + delay))
    :dismissed => row(clock(minute), "dismissed")
    :automatic => row(clock(minute), "automatic")
  }
}

fn mails_of(steps: [Step]) -> List<Message> {
  List.filled_by(steps.size, i => mail_of(steps[i], i))
}

// Each row is beside the rank that shuffles it.
fn rows_of(steps: [Step]) -> List<(Row, u8)> {
  var rows = List<(Row, u8)>()
  for i, step in steps {
    if row_of(step, i) is some(found) { rows.push((found, step.rank)) }
  }

  rows
}

test "the order of the rows changes no result, and nothing that the ledger gets" (steps: Steps) {
  rows = rows_of(steps)
  shuffle = List.filled_by(rows.size, i => i).sorted_by(i => rows[i].1)
  plain = at_five(rows.map(each => each.0), mails_of(steps))
  shuffled = at_five(shuffle.map(i => rows[i].0), mails_of(steps))
  expect shuffled.messages == plain.messages
  expect shuffled.results == shuffle.map(i => plain.results[i])
}

test "the waits lack one request for each applied dismissal, and no more" (steps: Steps) {
  rows = rows_of(steps).map(each => each.0)
  done = at_five(rows, mails_of(steps))
  dismissals = List
    .filled_by(rows.size, i => i)
    .count(i => rows[i].correction is :dismissed and done.results[i] is :applied(_))
  waiting =
    ledger.entries(done.messages, cairo(), monday("17:00")).sum(each => each.wait.follow_ups + 1)
  thank_yous = done.mails().count(each => each.kind is :thanks(_))
  expect waiting + dismissals + thank_yous == steps.count(step => step.act is :asks | :thanks)
}

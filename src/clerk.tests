import ./ledger
import ./samples { answer, cairo, notice, request }
import ./schedule { Instant }

// A wait, as the report lists it.
data Row { since: Instant, order: Order, follow_ups: Int = 0, answered_at: Instant? = none }

fn rows(messages: [Message]) -> List<Row> {
  found = ledger.entries(messages, cairo(), 100).map(entry => Row {
    since: entry.wait.since,
    order: entry.key.order,
    follow_ups: entry.wait.follow_ups,
    answered_at: entry.wait.answered_at,
  })

  found.sorted_by(row => row.since)
}

type Act = asks_afresh | replies | is_answered | is_notified
type Pick = Int where 0 <= it < 4
data Step { act: Act, thread: Pick, number: Pick }

const numbers: List<Order> = [none, none, "1111", "2222"]

fn after_fresh_request(take waits: List<Row>, now: Instant, number: Order) -> List<Row> {
  running = waits.count(wait => wait.answered_at is none)
  for edit wait in waits {
    is_chased = wait.order == number or (running == 1 and (wait.order is none or number is none))
    if wait.answered_at is none and is_chased {
      wait.order = wait.order else number
      wait.follow_ups += 1
      return waits
    }
  }

  waits + [Row { since: now, order: number }]
}

fn after_answer(take waits: List<Row>, now: Instant, about: Order, named: Order) -> List<Row> {
  for edit wait in waits {
    if wait.order == about or (named is not none and wait.order == named) {
      wait.answered_at = wait.answered_at else now
    }
  }

  waits
}

// What the customer has written in one thread. A message's time is its position.
data Written { first: Instant, latest: Instant, number: Order = none, is_chase: Bool = false }

fn check_each_step(steps: [Step]) {
  var messages = List<Message>(), written = List<Written>(), before = List<Row>()
  for position, step in steps {
    now = Instant(position)
    act: Act = if written.is_empty() { :asks_afresh } else { step.act }
    if act == :asks_afresh { written.push(Written { first: now, latest: now }) }

    index = if act == :asks_afresh { written.size - 1 } else { step.thread % written.size }
    edit thread = written[index]
    number = numbers[step.number]
    (subject, body) = ("Mail {now}", "order {number else "unknown"}")
    messages.push(match act {
      :asks_afresh => request(now, subject, body: body)
      :replies => request(now, subject, thread.first, body)
      :is_answered => answer(now, subject, thread.first, body)
      :is_notified => notice(now, subject, thread.first)
    })

    filed = orders_of(messages, List.filled_by(messages.size, i => Size(i)))
    order = filed.get(position) else panic("every message is filed")
    after = rows(messages)
    match act {
      :asks_afresh => {
        expect after == after_fresh_request(before, now, number)
        thread.is_chase =
          after.size == before.size and before.count(wait => wait.answered_at is none) == 1
      }
      :is_answered => expect after == after_answer(before, now, order, number)
      :is_notified => expect after == before
      :replies => {}
    }

    // Mail in a thread goes where that thread's request is waiting.
    if not messages[thread.latest..now].any(message => message.kind is :answer(_)) {
      expect filed.get(Size(thread.latest)) == filed.get(position)
    }

    if act is :asks_afresh | :replies {
      thread.latest = now
      thread.number = thread.number else number
    }

    // No guess outranks the customer's own number, so two orders are never merged.
    for each_thread in written {
      if each_thread.number is not none {
        expect filed.get(Size(each_thread.latest)) == some(each_thread.number)
      } else if each_thread.is_chase {
        expect after.all(wait => wait.since != each_thread.first)
      }
    }

    expect after.sum(wait => wait.follow_ups + 1)
      == messages.count(message => message.kind is :request(_))
    before = after
  }
}

test "no mix of fresh mail, replies and answers restarts a clock or merges two orders" (
  steps: List<Step>,
) {
  check_each_step(steps.first_items(14))
}

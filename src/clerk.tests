import ./ledger
import ./samples { answer, cairo, mona, notice, request }
import ./schedule { Instant }

// A wait, as the report lists it.
data Row { since: Instant, order: Order, follow_ups: Int = 0, answered_at: Instant? = none }

fn rows(messages: [Message]) -> List<Row> {
  found = ledger.entries(messages, cairo(), 100).map(entry => Row {
    since: entry.wait.since,
    order: entry.key.matter.order,
    follow_ups: entry.wait.follow_ups,
    answered_at: entry.wait.answered_at,
  })

  found.sorted_by(row => row.since)
}

test "an answer about an order doesn't end a wait that only takes its number later" {
  expect rows([
    request(1, "Order 1111"),
    request(2, "Order 2222"),
    request(3, "Cold"),
    answer(4, "Order 1111 and order 2222"),
    request(5, "Order 1111 again"),
    answer(6, "Sorry", parent: each(1, 3, 5)),
  ])
    == [
      Row { since: 1, order: "1111", answered_at: 4 },
      Row { since: 2, order: "2222", answered_at: 4 },
      Row { since: 3, order: "1111", follow_ups: 1, answered_at: 6 },
    ]
}

test "a number in either thread moves a wait that had none, with all its chases" {
  expect rows([
    request(1, "Cold"),
    answer(2, "Order 1111"),
    request(3, "Hello?"),
    request(4, "Anyone?"),
    request(5, "It was order 1111", parent: each(1, 3)),
  ]) == [Row { since: 1, order: "1111", follow_ups: 3 }]
}

test "a wait that moves to an order joins the one that's running there" {
  expect rows([
    request(1, "Cold"),
    answer(2, "Order 1111"),
    request(3, "Hello?"),
    request(4, "Re: Order 1111", parent: 2),
    request(5, "It was order 1111", parent: 3),
    answer(6, "Sorry", parent: 1),
  ]) == [Row { since: 1, order: "1111", follow_ups: 3, answered_at: 6 }]
}

test "a request that took its number from a chase still moves to the customer's own" {
  expect rows([
    request(1, "Cold"),
    request(2, "Hello?"),
    request(3, "Order 1111"),
    request(4, "Re: Cold", parent: each<Instant?>(1, none), body: "order 2222"),
  ]) == [Row { since: 1, order: "2222", follow_ups: 2 }, Row { since: 3, order: "1111" }]
}

test "an answered chase stays put, and its thread keeps the number until it names another" {
  (body, order) = each(("thanks", "1111"), ("order 2222", "2222"))
  expect rows([
    request(1, "Order 1111"),
    request(2, "Hello?"),
    answer(3, "Sorry", parent: each(1, 2)),
    request(4, "Re: Hello?", parent: 2, body: body),
  ]) == [Row { since: 1, order: "1111", follow_ups: 1, answered_at: 3 }, Row { since: 4, order }]
}

test "a request that's tied to an earlier thread isn't taken for a chase" {
  expect rows([
    notice(1, "Coupons"),
    request(2, "Order 1111"),
    request(3, "Re: Coupons", parent: each<Instant?>(1, none)),
  ]) == [Row { since: 2, order: "1111" }, Row { since: 3, order: none }]
}

test "a chase is still fresh if its acknowledgment seems to come first" {
  expect rows([
    request(1, "Order 1111"),
    notice(2, "Thank you", parent: 3),
    request(3, "Hello?"),
    answer(4, "Sorry", parent: each(1, 2, 3)),
  ]) == [Row { since: 1, order: "1111", follow_ups: 1, answered_at: 4 }]
}

test "a chase is still fresh if an acknowledgment of the same second shares only its subject" {
  (ticket, chase) =
    (Message { ..notice(3, "Re: Hello?", parent: 77), id: none }, request(3, "Hello?"))
  (third, fourth) = each((ticket, chase), (chase, ticket))
  expect rows([request(1, "Order 1111"), notice(2, "Thank you"), third, fourth])
    == [Row { since: 1, order: "1111", follow_ups: 1 }]
}

test "a wait that's answered in a fresh request's own second isn't running" {
  (reply, fresh) = (Message { ..answer(2, "Sorry", parent: 1), id: none }, request(2, "Coupons"))
  (second, third) = each((reply, fresh), (fresh, reply))
  expect rows([request(1, "Order 1111"), second, third])
    == [Row { since: 1, order: "1111", answered_at: 2 }, Row { since: 2, order: none }]
}

test "a wait keeps its first subject when it's chased within the second" {
  messages = [request(1, "Order 1111"), Message { ..request(1, "Hello?"), id: none }]
  expect ledger.entries(messages, cairo(), 1).map(entry => entry.subject) == ["Order 1111"]
}

test "a fresh request that's numbered and answered within its second isn't taken for a chase" {
  expect rows([
    request(1, "Order 1111"),
    request(2, "Cold"),
    Message { ..request(2, "Order 2222", parent: 2), id: none },
    Message { ..answer(2, "Sorry", parent: 2), id: none },
  ]) == [Row { since: 1, order: "1111" }, Row { since: 2, order: "2222", follow_ups: 1 }]
}

test "an acknowledgment with no links joins its own second's request, whichever was exported first" {
  (asked, thanks) = (request(1, "Order 1111"), Message { ..notice(1, "Thank you"), id: "2" })
  (first, second) = each((asked, thanks), (thanks, asked))
  messages = [first, second, request(3, "Re: Thank you", parent: 2)]
  expect rows(messages) == [Row { since: 1, order: "1111", follow_ups: 1 }]
  expect ledger.entries(messages, cairo(), 3)[0].wait.notified_at == 1
}

test "a request that's answered in the second that it's numbered stays where it was" {
  reply = Message { ..answer(2, "Sorry", parent: 1), id: none }
  numbered = request(2, "Order 1111", parent: 1)
  (second, third) = each((reply, numbered), (numbered, reply))
  expect rows([request(1, "Cold"), second, third])
    == [Row { since: 1, order: none, answered_at: 2 }, Row { since: 2, order: "1111" }]
}

test "an answer that a guess has set aside doesn't end a request that's numbered afterward" {
  expect rows([
    request(1, "Order 1111"),
    request(2, "Order 2222"),
    request(3, "Cold"),
    request(4, "Late"),
    answer(5, "Order 1111 and order 2222"),
    request(6, "Hello?"),
    request(7, "It was order 1111", parent: 3),
    request(8, "That was order 1111 too", parent: 4),
  ])[2..] == [Row { since: 3, order: "1111", follow_ups: 4 }]
}

test "requests about two orders stay apart if their sender reuses an id" {
  expect rows([
    request(1, "Cold", body: "order 1111"),
    Message { ..request(2, "Charged twice", body: "order 2222"), id: "1" },
    answer(3, "Order 1111"),
  ]) == [Row { since: 1, order: "1111", answered_at: 3 }, Row { since: 2, order: "2222" }]
}

test "a request with a reused id isn't put under the order of the mail that had it before" {
  expect rows([
    request(1, "Order 1111"),
    answer(2, "Sorry", parent: 1),
    Message { ..request(3, "Coupons"), id: "1" },
  ]) == [Row { since: 1, order: "1111", answered_at: 2 }, Row { since: 3, order: none }]
}

test "an acknowledgment that seems to come first doesn't choose its request's order" {
  (body, order): (Str, Order) = each<(Str, Order)>(("order 1111", "1111"), ("", none))
  expect rows([
    Message { ..notice(1, "Thank you", parent: 2), body_orders: ["9999"] },
    request(2, "Cold", body: body),
    request(3, "Re: Thank you", parent: 1),
  ]) == [Row { since: 2, order, follow_ups: 1 }]
}

test "a reply to an acknowledgment that seems to come first is in its request's thread" {
  expect rows([
    request(1, "Order 1111"),
    answer(2, "Sorry", parent: 1),
    Message { ..notice(3, "Ticket received"), parents: each<List<Text>>(["4"], ["4", "2", "1"]) },
    request(4, "Order 2222", parent: 2),
    request(5, "Re: Ticket received", parent: 3),
    answer(6, "Sorry", parent: each(3, 5)),
  ])
    == [
      Row { since: 1, order: "1111", answered_at: 2 },
      Row { since: 4, order: "2222", follow_ups: 1, answered_at: 6 },
    ]
}

test "an answer doesn't end an order's wait just because its ticket has that number" {
  expect rows([
    request(1, "Order 1111"),
    notice(2, "Order 7788 was opened", parent: 1),
    request(3, "Order 7788"),
    answer(4, "Re: Order 7788 was opened", parent: each<Instant?>(1, 2, none)),
  ]) == [Row { since: 1, order: "1111", answered_at: 4 }, Row { since: 3, order: "7788" }]
}

type Act = asks_afresh | replies | is_answered | is_notified
type Pick = Int where 0 <= it < 4
data Step { act: Act, thread: Pick, number: Pick }

const numbers: List<Order> = [none, none, "1111", "2222"]

fn after_fresh_request(take waits: List<Row>, now: Instant, number: Order) -> List<Row> {
  running = waits.count(wait => wait.answered_at is none)
  for edit wait in waits {
    is_chased = wait.order == number or (running == 1 and (wait.order is none or number is none))
    if wait.answered_at is none and is_chased {
      wait.order = wait.order else number
      wait.follow_ups += 1
      return waits
    }
  }

  waits + [Row { since: now, order: number }]
}

fn after_answer(take waits: List<Row>, now: Instant, about: Order, named: Order) -> List<Row> {
  for edit wait in waits {
    if wait.order == about or (named is not none and wait.order == named) {
      wait.answered_at = wait.answered_at else now
    }
  }

  waits
}

// What the customer has written in one thread. A message's time is its position.
data Written { first: Instant, latest: Instant, number: Order = none, is_chase: Bool = false }

fn check_each_step(steps: [Step]) {
  var messages = List<Message>(), written = List<Written>(), before = List<Row>()
  for position, step in steps {
    now = Instant(position)
    act: Act = if written.is_empty() { :asks_afresh } else { step.act }
    if act == :asks_afresh { written.push(Written { first: now, latest: now }) }

    index = if act == :asks_afresh { written.size - 1 } else { step.thread % written.size }
    edit thread = written[index]
    number = numbers[step.number]
    (subject, body) = ("Mail {now}", "order {number else "unknown"}")
    messages.push(match act {
      :asks_afresh => request(now, subject, body: body)
      :replies => request(now, subject, thread.first, body)
      :is_answered => answer(now, subject, thread.first, body)
      :is_notified => notice(now, subject, thread.first)
    })

    filed = file(messages, List.filled_by(messages.size, i => Size(i)))
    order = (filed.get(position) else panic("every message is filed")).matter.order
    after = rows(messages)
    match act {
      :asks_afresh => {
        expect after == after_fresh_request(before, now, number)
        thread.is_chase =
          after.size == before.size and before.count(wait => wait.answered_at is none) == 1
      }
      :is_answered => expect after == after_answer(before, now, order, number)
      :is_notified => expect after == before
      :replies => {}
    }

    // Mail in a thread goes where that thread's request is waiting.
    if not messages[thread.latest..now].any(message => message.kind is :answer(_)) {
      expect filed.get(Size(thread.latest))?.matter == filed.get(position)?.matter
    }

    if act is :asks_afresh | :replies {
      thread.latest = now
      thread.number = thread.number else number
    }

    // No guess outranks the customer's own number, so two orders are never merged.
    for each_thread in written {
      if each_thread.number is not none {
        expect filed.get(Size(each_thread.latest))?.matter.order == each_thread.number
      } else if each_thread.is_chase {
        expect after.all(wait => wait.since != each_thread.first)
      }
    }

    expect after.sum(wait => wait.follow_ups + 1)
      == messages.count(message => message.kind is :request(_))
    before = after
  }
}

test "no mix of fresh mail, replies and answers restarts a clock or merges two orders" (
  steps: List<Step>,
) {
  check_each_step(steps.first_items(14))
}

data Letter { subject: Pick, parent: u8?, number: Pick }
data Second { answer: Letter?, request: Letter?, notice: Letter? }

test "the order of the exports makes no difference to a second's request, answer and notice" (
  seconds: List<Second>,
) {
  var messages = List<Message>()
  for now, second in seconds.first_items(8) {
    letters: List<(Kind, Letter?)> = [
      (:answer([mona]), second.answer),
      (:request(mona), second.request),
      (:notice([mona]), second.notice),
    ]
    for (kind, drawn) in letters {
      letter = drawn else continue
      messages.push(Message {
        ..request(
          now,
          "Mail {letter.subject}",
          body: "order {numbers[letter.number] else "unknown"}",
        ),
        kind,
        id: "{messages.size}",
        parents: if letter.parent is some(pick) { ["{pick % (messages.size + 3)}"] } else { [] },
      })
    }
  }

  reversed = messages.reversed().sorted_by(message => message.at)
  expect rows(reversed) == rows(messages)
}

import ./clerk { Matter }
import ./samples { ali, answer, at, cairo, hour, mona, notice, request }

test "a wait runs from the first request to the human answer, in open hours" {
  start = at("2026-02-05T16:00+02:00")
  messages = [
    request(start, "Order 1111"),
    notice(start + 120, "Re: Order 1111", parent: start),
    request(at("2026-02-07T09:10+02:00"), "Hello?", parent: start),
    answer(at("2026-02-07T09:30+02:00"), "Re: Order 1111", parent: start),
    request(at("2026-02-07T10:00+02:00"), "Coupons", from: ali),
  ]

  [first, second] = entries(messages, cairo(), at("2026-02-07T12:00+02:00")) else panic("two waits")
  expect first.subject == "Order 1111" and not first.is_owed() and first.wait.follow_ups == 1
  expect first.minutes == 90 and first.minutes_to_any_reply == 2
  expect second.is_owed() and second.minutes == 120 and second.minutes_to_any_reply is none
}

expect entries([], cairo(), 0).is_empty()

type Act = asks | is_answered | is_notified | is_discussed
data Step { hours_later: Gap, act: Act, is_mona: Bool, is_first_order: Bool }
type Gap = Int where 1 <= it <= 30

// The sample desk's hours for late February, written out again.
fn is_open_hour(hours_since_monday: Int) -> Bool {
  day = hours_since_monday / 24
  time = hours_since_monday % 24
  is_ramadan = 3 <= day <= 31
  night_before = 3 <= day - 1 <= 31 and (day - 1) % 7 != 4 and time < 2
  in_shift = if is_ramadan { 10 <= time < 15 or time >= 21 } else { 9 <= time < 17 }
  night_before or (day % 7 != 4 and in_shift)
}

test "matches stopwatches that only run in open hours" (steps: List<Step>) {
  monday = at("2026-02-16T00:00+02:00")
  var messages = List<Message>(), now = 0
  var running = Map<Key, Int>(), expected = List<(Text, Text, Int, Bool)>()
  for step in steps.first_items(25) {
    for _ in 0..step.hours_later {
      if is_open_hour(now) {
        for key in running.keys() { running.get_or_insert(key, 0) += 60 }
      }

      now += 1
    }

    customer = if step.is_mona { mona } else { ali }
    order = if step.is_first_order { "1111" } else { "2222" }
    key = Key { customer, matter: Matter { order } }
    reply = answer(monday + now * hour, "Order {order}", to: customer)
    messages.push(match step.act {
      :asks => request(monday + now * hour, "Order {order}", from: customer)
      :is_answered => reply
      :is_notified => Message { ..reply, kind: :notice([customer]) }
      :is_discussed => Message { ..reply, kind: :forward }
    })

    if step.act == :asks and not running.has(key) { running[key] = 0 }
    if step.act == :is_answered and running.swap_remove(key) is some(minutes) {
      expected.push((customer, order, minutes, false))
    }
  }

  for key, minutes in running {
    expected.push((key.customer, key.matter.order else "", minutes, true))
  }

  found = entries(messages, cairo(), monday + now * hour).map(entry => {
    (
      copy entry.key.customer,
      copy (entry.key.matter.order else ""),
      Int(entry.minutes),
      entry.is_owed(),
    )
  })

  expect found.sorted() == expected.sorted()
}

table Topic | subject: Str {
  blank     | ""
  help      | "Help"
  first     | "Order 1111"
  second    | "Order 2222"
}

data Letter { act: Act, topic: Topic, parent: u8?, is_chosen: Bool }

// Two letters share each second, and each may reply to any other. An id is a position.
fn mailbox(letters: [Letter]) -> List<Message> {
  List.filled_by(letters.size, i => Message {
    ..request(
      i / 2,
      letters[i].topic.subject,
      letters[i].parent.map(pick => Instant(pick % letters.size)),
    ),
    id: "{i}",
    kind: match letters[i].act {
      :asks => :request(mona)
      :is_answered => :answer([mona])
      :is_notified => :notice([mona])
      :is_discussed => :forward
    },
  })
}

test "a dismissed request with no new order does what a thank-you would" (letters: List<Letter>) {
  var dismissed = mailbox(letters), thanked = mailbox(letters)
  for i, letter in letters {
    if letter.act != :asks or not letter.is_chosen { continue }

    // Either it names no order, or it replies to a request that named the same one.
    repeats_order = letter.parent is some(pick)
      and letters[..i].get(pick % letters.size) is some(parent)
      and parent.act == :asks
      and not parent.is_chosen
      and parent.topic == letter.topic
    if letter.topic is :first | :second and not repeats_order { continue }
    dismissed[i].kind = :dismissed(mona)
    thanked[i].kind = :thanks(mona)
  }

  expect entries(dismissed, cairo(), letters.size) == entries(thanked, cairo(), letters.size)
}

test "an answer that isn't mail does just what a reply would" (letters: List<Letter>, delay: Gap) {
  var phoned = mailbox(letters), mailed = mailbox(letters)
  for i, letter in letters {
    if letter.act != :asks or not letter.is_chosen { continue }
    sent = phoned[i].at + delay
    phoned.push(Message.unmailed_answer(mona, request: i, at: sent))
    mailed.push(Message { ..answer(sent, "Call {i}", parent: i), id: none })
  }

  mailed.sort_by(message => message.at)
  as_of = letters.size + delay
  expect entries(phoned, cairo(), as_of).sorted_by(entry => "{entry}")
    == entries(mailed, cairo(), as_of).sorted_by(entry => "{entry}")
}

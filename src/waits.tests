test "neither a notice nor a follow-up changes a wait" {
  expect find(Times { requests: [50, 10, 20], notices: [10, 21], answers: [90, 70] })
    == [Wait { since: 10, answered_at: 70, notified_at: 10, follow_ups: 2 }]
}

test "a request after an answer starts a new wait, even in the same second" {
  expect find(Times { requests: [10, 30], answers: [30] }) == [
    Wait { since: 10, answered_at: 30, notified_at: none },
    Wait { since: 30, answered_at: none, notified_at: none },
  ]
}

test "an answer that came first ends nothing" {
  expect find(Times { requests: [10], answers: [5], notices: [6] })
    == [Wait { since: 10, answered_at: none, notified_at: none }]
  expect find(Times { answers: [5] }).is_empty()
}

type Tick = Instant where 0 <= it < 12

test "matches a stopwatch that's watched second by second" (
  requests: List<Tick>,
  answers: List<Tick>,
  notices: List<Tick>,
) {
  var expected = List<(Int, Int?, Int)>(), started: Int? = none, written = 0
  for now in 0..12 {
    if started is some(since) and answers.any(at => at == now) {
      expected.push((since, now, written))
      started = none
      written = 0
    }

    written += requests.count(at => at == now)
    if started is none and written > 0 { started = now }
  }

  if started is some(since) { expected.push((since, none, written)) }

  found = find(Times {
    requests: requests.map(at => Instant(at)),
    answers: answers.map(at => Instant(at)),
    notices: notices.map(at => Instant(at)),
  })

  expect found.size == expected.size
  for i, wait in found {
    (since, answered_at, count) = expected[i]
    expect wait.since == since and wait.answered_at == answered_at and wait.follow_ups == count - 1
  }
}

// Turns the times of one conversation's messages into waits.
import ./schedule { Instant }

// When a customer wrote about one order, and when the desk wrote back, in any order.
pub data Times {
  requests: List<Instant> = [],
  answers: List<Instant> = [],
  notices: List<Instant> = [],
}

pub data Wait {
  since: Instant,
  answered_at: Instant?,
  // The next automatic notice, which is only used to show how much the notices flatter.
  notified_at: Instant?,
  follow_ups: Int = 0,
}

pub spec fn Wait.covers(self, at: Instant) -> Bool {
  @since <= at and if @answered_at is some(end) { at < end } else { true }
}

pub spec fn Wait.has_ended_by(self, at: Instant) -> Bool { @answered_at is some(end) and end <= at }

// A wait starts with a request, and lasts until the next answer, if there is one. An answer in the
// request's own second can't have been written in reply to it.
pub spec fn Wait.is_true_to(self, times: Times) -> Bool {
  times.requests.has(@since)
    and (if @answered_at is some(end) { @since < end and times.answers.has(end) } else { true })
    and every answer in times.answers { answer == @since or not @covers(answer) }
}

// All but one of the requests that came during a wait are its follow-ups.
pub spec fn Wait.counts_follow_ups(self, times: Times) -> Bool {
  @follow_ups + 1 == times.requests.count(at => @covers(at))
}

pub spec fn Wait.has_first_notice(self, times: Times) -> Bool {
  (if @notified_at is some(first) { @since <= first and times.notices.has(first) } else { true })
    and every at in times.notices { at < @since or (@notified_at is some(first) and first <= at) }
}

fn first_after(times: [Instant], since: Instant) -> Instant? {
  proved require times.is_sorted()
  claim if result is some(first) { since < first and times.has(first) }
  claim every at in times { at <= since or (result is some(first) and first <= at) }

  times.get(times.partition_point(at => at <= since))
}

pub fn find(times: Times) -> List<Wait> {
  claim every wait in result { wait.is_true_to(times) }
  claim every wait in result {
    wait.counts_follow_ups(times) and wait.has_first_notice(times)
  }

  // Nobody goes missing.
  claim every request in times.requests {
    any wait in result { wait.covers(request) }
  }

  // A follow-up never restarts the clock, since no wait begins until those before it are answered.
  claim every later in 0..result.size {
    every earlier in 0..later {
      result[earlier].answered_at is some(end) and end <= result[later].since
    }
  }

  requests = times.requests.sorted()
  answers = times.answers.sorted()
  notices = times.notices.sorted()
  var waits = List<Wait>()
  for i, at in requests {
    invariant every seen in requests[..i] {
      any wait in waits { wait.covers(seen) }
    }

    invariant every wait in waits {
      wait.follow_ups + 1 == requests[..i].count(seen => wait.covers(seen))
    }

    invariant every wait in waits { wait.has_first_notice(times) }
    invariant every wait in waits {
      every j in i..requests.size { wait.since <= requests[j] }
    }

    if waits.last() is some(last) and not (last.answered_at is some(end) and end <= at) {
      waits[waits.size - 1].follow_ups += 1
    } else {
      prove every seen in requests[..i] { seen < at }

      // Unlike an answer, a notice may well come within the request's own second.
      notified_at = notices.get(notices.partition_point(notice => notice < at))
      waits.push(Wait { since: at, answered_at: first_after(answers, at), notified_at })
      spec started = waits[waits.size - 1]
      prove requests[..i].count(seen => started.covers(seen)) == 0
    }
  }

  waits
}

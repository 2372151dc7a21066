// Every wait in a mailbox, with its length in open minutes.
import ./conversations { Conversation, are_as_filed, asked, times_where, was_answered }
import ./filings { Filing, Key }
import ./links { fits_request }
import ./messages { Message }
import ./schedule { Instant, Schedule }
import ./timetable { Timetable, adds_up, open_seconds }
import ./waits { Times, Wait }

part proofs/ledger

pub data Entry {
  key: Key,
  subject: Text,
  wait: Wait,
  minutes: Size,                // until the answer, or so far
  minutes_to_any_reply: Size?,  // what the wait would seem if notices counted
}

pub fn Entry.is_owed(self) -> Bool { @wait.answered_at is none }

// A wait starts with a request that's filed under its key, and the next answer there ends it.
spec fn Entry.lasts_until_next_answer(self, messages: [Message], filing: Filing) -> Bool {
  (any position, request in messages {
    filing.has_request(messages, @key, position) and request.at == @wait.since
  })
    and (if @wait.answered_at is some(end) {
      @wait.since < end and any position, answer in messages {
        filing.has_answer(messages, @key, position) and answer.at == end
      }
    } else {
      true
    })
    and every position, answer in messages {
      if filing.has_answer(messages, @key, position) and @wait.since < answer.at {
        @wait.has_ended_by(answer.at)
      }
    }
}

spec fn Entry.has_first_notice(self, messages: [Message], filing: Filing) -> Bool {
  (if @wait.notified_at is some(first) {
    @wait.since <= first and any position, notice in messages {
      filing.has_notice(messages, @key, position) and notice.at == first
    }
  } else {
    true
  })
    and every position, notice in messages {
      if filing.has_notice(messages, @key, position) and @wait.since <= notice.at {
        @wait.notified_at is some(first) and first <= notice.at
      }
    }
}

// The request at this position is part of the wait.
spec fn Entry.includes(self, messages: [Message], filing: Filing, position: Int) -> Bool {
  filing.has_request(messages, @key, position) and @wait.covers(messages[position].at)
}

spec fn Entry.counts_follow_ups(self, messages: [Message], filing: Filing) -> Bool {
  @wait.follow_ups + 1
    == range_list(0, messages.size).count(position => @includes(messages, filing, position))
}

// A wait has ended by the time that any request of a later round comes under its order. That's when
// the request arrives, unless it had no number then and was moved to this order afterward.
spec fn Entry.ends_before_later_rounds(self, messages: [Message], filing: Filing) -> Bool {
  every position, request in messages {
    if request.kind is :request(_)
        and filing.place(@key.customer, position) is some(place)
        and place.matter.order == @key.matter.order
        and place.matter.round > @key.matter.round {
      @wait.has_ended_by(if place.link.order is none { place.since } else { request.at })
    }
  }
}

// While a wait runs, each follow-up in the thread of one of its requests is part of it too.
spec fn Entry.keeps_its_threads(self, messages: [Message], filing: Filing) -> Bool {
  every p, request in messages {
    every q, follow_up in messages {
      if @includes(messages, filing, p)
          and follow_up.kind is :request(_)
          and request.at <= follow_up.at
          and filing.share_thread(@key.customer, p, q) {
        @includes(messages, filing, q) or @wait.has_ended_by(follow_up.at)
      }
    }
  }
}

// No wait outlasts a human answer that was meant for one of its requests.
spec fn Entry.misses_no_answer(self, messages: [Message], filing: Filing) -> Bool {
  every p, request in messages {
    every q, answer in messages {
      if @includes(messages, filing, p)
          and answer.kind is :answer(_)
          and request.at < answer.at
          and filing.is_meant_for(@key.customer, p, q, answer) {
        @wait.has_ended_by(answer.at)
      }
    }
  }
}

// If notices counted, a wait would end at its first notice or its answer, and so never seem longer.
spec fn Entry.has_minutes_to_any_reply(self, hours: Schedule) -> Bool {
  match (@wait.notified_at else @wait.answered_at, @minutes_to_any_reply) {
    (some(reply), some(minutes)) => minutes <= @minutes
      and minutes == open_seconds(hours, @wait.since, min(reply, @wait.answered_at else reply)) / 60
    (none, none) => true
    else => false
  }
}

fn measure(key: Key, subject: Str, wait: Wait, open: Timetable) -> Entry {
  claim result.key == key and result.wait == wait
  claim result.minutes == open_seconds(open.hours, wait.since, wait.answered_at else open.last) / 60
  claim if (wait.notified_at else open.last) <= open.last {
    result.has_minutes_to_any_reply(open.hours)
  }

  end = wait.answered_at else open.last
  minutes = open.open_minutes(wait.since, end)
  minutes_to_any_reply: Size? = if wait.notified_at is some(at) and at <= end {
    // The open time until the notice is a part of the whole wait's.
    proof adds_up(open.hours, wait.since, max(at, wait.since), end)
    open.open_minutes(wait.since, at)
  } else if wait.answered_at is not none {
    minutes
  } else {
    none
  }

  Entry { key, subject, wait, minutes, minutes_to_any_reply }
}

// No wait starts while an earlier one with the same key is still running.
spec fn never_overlap(list: [Entry]) -> Bool {
  every later in 0..list.size {
    every earlier in 0..later {
      if list[earlier].key == list[later].key {
        list[earlier].wait.has_ended_by(list[later].wait.since)
      }
    }
  }
}

spec fn accounts_for(list: [Entry], key: Key, requests: [Instant]) -> Bool {
  every at in requests {
    any entry in list { entry.key == key and entry.wait.covers(at) }
  }
}

fn entries_of(key: Key, conversation: Conversation, open: Timetable) -> List<Entry> {
  claim every entry in result {
    entry.key == key
      and entry.wait.is_true_to(conversation.times)
      and entry.wait.counts_follow_ups(conversation.times)
      and entry.wait.has_first_notice(conversation.times)
      and entry.minutes
        == open_seconds(open.hours, entry.wait.since, entry.wait.answered_at else open.last) / 60
  }

  claim every entry in result {
    if (entry.wait.notified_at else open.last) <= open.last {
      entry.has_minutes_to_any_reply(open.hours)
    }
  }

  claim never_overlap(result) and accounts_for(result, key, conversation.times.requests)

  found = waits.find(conversation.times)
  var list = List<Entry>()
  for i, wait in found {
    invariant list.size == i and every j in 0..i { list[j].wait == found[j] and list[j].key == key }

    subject = conversation.subjects.get(wait.since) else panic("a wait starts with a request")
    list.push(measure(key, subject, wait, open))
  }

  list
}

// The mail is oldest first, and any answers that aren't mail come after it.
pub fn entries(messages: [Message], hours: Schedule, as_of: Instant) -> List<Entry> {
  require messages.all(message => message.at <= as_of)
  spec filed = Filing.new(messages)

  // A wait starts with the customer's request, and only a human answer to that customer ends it.
  claim every entry in result {
    asked(messages, entry.key.customer, entry.wait.since)
      and if entry.wait.answered_at is some(end) {
        was_answered(messages, entry.key.customer, end)
      } else {
        true
      }
  }

  // No answer is dropped, and the next one that's filed with a wait ends it.
  claim filed.has_all(messages)
  claim every entry in result { entry.lasts_until_next_answer(messages, filed) }
  claim every entry in result { entry.misses_no_answer(messages, filed) }

  claim every entry in result { entry.counts_follow_ups(messages, filed) }
  claim every entry in result {
    entry.has_first_notice(messages, filed) and entry.has_minutes_to_any_reply(hours)
  }

  // Its minutes are the open time from then until the answer, or until now.
  claim every entry in result {
    entry.minutes == open_seconds(hours, entry.wait.since, entry.wait.answered_at else as_of) / 60
  }

  // Nobody goes missing, and nobody is counted twice: every request is part of exactly one wait.
  claim every position, message in messages {
    if message.kind is :request(customer) {
      any entry in result {
        entry.key.customer == customer and entry.includes(messages, filed, position)
      }
    }
  }

  claim every position in 0..messages.size {
    every later, entry in result {
      every earlier in 0..later {
        not (entry.includes(messages, filed, position)
          and result[earlier].includes(messages, filed, position))
      }
    }
  }

  // Two orders are never merged: a wait is under the number that each of its requests was about.
  claim every entry in result {
    every position, message in messages {
      if entry.includes(messages, filed, position)
          and filed.place(entry.key.customer, position) is some(place) {
        place.link.position == position
          and place.link.has_true_orders(messages)
          and fits_request(entry.key.matter.order, message, place.link)
          and (place.link.order is none or place.link.order == entry.key.matter.order)
      }
    }
  }

  // A follow-up never restarts the clock.
  claim never_overlap(result)
  claim every entry in result { entry.ends_before_later_rounds(messages, filed) }
  claim every entry in result { entry.keeps_its_threads(messages, filed) }

  // However often they write, a customer is never owed two answers about one order.
  claim every later, entry in result {
    every other in result[..later] {
      not (entry.is_owed()
        and other.is_owed()
        and entry.key.customer == other.key.customer
        and entry.key.matter.order == other.key.matter.order)
    }
  }

  open = Timetable.new(hours, messages.first()?.at else as_of, as_of)
  filing = Filing.new(messages)
  groups = conversations.group(messages, filing)
  var found = List<Entry>()
  for key, conversation in groups {
    invariant every entry in found { not _rest.has(entry.key) }
    invariant every done, theirs in groups {
      _rest.has(done) or accounts_for(found, done, theirs.times.requests)
    }

    list = entries_of(key, conversation, open)
    prove every entry in list {
      entry.lasts_until_next_answer(messages, filing)
        and entry.counts_follow_ups(messages, filing)
        and entry.has_first_notice(messages, filing)
    } by {
      from_times_to_messages(entry, conversation.times, messages, filing)
    }

    found.append(list)
  }

  prove every entry in found { entry.ends_before_later_rounds(messages, filing) } by {
    no_round_cuts_in(entry, messages, filing)
  }

  prove every entry in found { entry.keeps_its_threads(messages, filing) } by {
    no_follow_up_gets_away(entry, messages, filing)
  }

  prove every entry in found { entry.misses_no_answer(messages, filing) } by {
    no_answer_gets_away(entry, messages, filing)
  }

  found
}

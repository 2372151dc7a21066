// Every wait in a mailbox, with its length in open minutes.
import ./conversations { Conversation, asked, was_answered }
import ./filings { Filing, Key }
import ./messages { Message }
import ./schedule { Instant, Schedule }
import ./timetable { Timetable, open_seconds }
import ./waits { Wait }

pub data Entry {
  key: Key,
  subject: Text,
  wait: Wait,
  minutes: Size,                // until the answer, or so far
  minutes_to_any_reply: Size?,  // what the wait would seem if notices counted
}

pub fn Entry.is_owed(self) -> Bool { @wait.answered_at is none }

fn measure(key: Key, subject: Str, wait: Wait, open: Timetable) -> Entry {
  claim result.key == key and result.wait == wait
  claim result.minutes == open_seconds(open.hours, wait.since, wait.answered_at else open.last) / 60

  end = wait.answered_at else open.last
  minutes = open.open_minutes(wait.since, end)
  minutes_to_any_reply: Size? = if wait.notified_at is some(at) and at <= end {
    open.open_minutes(wait.since, at)
  } else if wait.answered_at is not none {
    minutes
  } else {
    none
  }

  Entry { key, subject, wait, minutes, minutes_to_any_reply }
}

// No wait starts while an earlier one with the same key is still running.
spec fn never_overlap(list: [Entry]) -> Bool {
  every later in 0..list.size {
    every earlier in 0..later {
      if list[earlier].key == list[later].key {
        list[earlier].wait.answered_at is some(end) and end <= list[later].wait.since
      }
    }
  }
}

spec fn accounts_for(list: [Entry], key: Key, requests: [Instant]) -> Bool {
  every at in requests {
    any entry in list { entry.key == key and entry.wait.covers(at) }
  }
}

fn entries_of(key: Key, conversation: Conversation, open: Timetable) -> List<Entry> {
  claim every entry in result {
    entry.key == key
      and entry.wait.is_true_to(conversation.times)
      and entry.minutes
        == open_seconds(open.hours, entry.wait.since, entry.wait.answered_at else open.last) / 60
  }

  claim never_overlap(result) and accounts_for(result, key, conversation.times.requests)

  found = waits.find(conversation.times)
  var list = List<Entry>()
  for i, wait in found {
    invariant list.size == i and every j in 0..i { list[j].wait == found[j] and list[j].key == key }

    subject = conversation.subjects.get(wait.since) else panic("a wait starts with a request")
    list.push(measure(key, subject, wait, open))
  }

  list
}

// The messages are oldest first.
pub fn entries(messages: [Message], hours: Schedule, as_of: Instant) -> List<Entry> {
  require messages.all(message => message.at <= as_of)

  // A wait starts with the customer's request, and only a human answer to that customer ends it.
  claim every entry in result {
    asked(messages, entry.key.customer, entry.wait.since)
      and if entry.wait.answered_at is some(end) {
        was_answered(messages, entry.key.customer, end)
      } else {
        true
      }
  }

  // Its minutes are the open time from then until the answer, or until now.
  claim every entry in result {
    entry.minutes == open_seconds(hours, entry.wait.since, entry.wait.answered_at else as_of) / 60
  }

  // Nobody goes missing.
  claim every message in messages {
    if message.kind is :request(customer) {
      any entry in result {
        entry.key.customer == customer and entry.wait.covers(message.at)
      }
    }
  }

  // A follow-up never restarts the clock.
  claim never_overlap(result)

  open = Timetable.new(hours, messages.first()?.at else as_of, as_of)
  groups = conversations.group(messages, Filing.new(messages))
  var found = List<Entry>()
  for key, conversation in groups {
    invariant every entry in found { not _rest.has(entry.key) }
    invariant every done, theirs in groups {
      _rest.has(done) or accounts_for(found, done, theirs.times.requests)
    }

    found.append(entries_of(key, conversation, open))
  }

  found
}

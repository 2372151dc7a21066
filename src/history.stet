// Puts the messages of all the exports in order, and corrects what only their neighbors can show.
import ./kinds { Kind }
import ./messages { Message, is_oldest_first }
import ./schedule { Instant }

spec fn are_copies(a: Message, b: Message) -> Bool {
  a.id is not none
    and a.id == b.id
    and a.sent_at == b.sent_at
    and a.topic == b.topic
    and a.kind == b.kind
}

// Returns the messages oldest first, and keeps only the first copy of one that was exported twice.
pub fn in_order(take messages: List<Message>) -> List<Message> {
  claim is_oldest_first(result)
  claim every later in 0..result.size {
    every earlier in 0..later { not are_copies(result[earlier], result[later]) }
  }

  // Nothing is made up, and only a later copy is dropped. Mail with no id is never taken for one.
  claim every message in result { (old messages).has(message) }
  claim every message in old messages {
    any first in result {
      first == message or (are_copies(first, message) and first.at <= message.at)
    }
  }

  claim result.count(each => each.id is none) == (old messages).count(each => each.id is none)

  messages.sort_by_int(message => message.at)

  // Some programs reuse an id, so that isn't enough to tell a copy by.
  var seen = Set<(Text?, Instant?, Text, Kind)>(), kept = List<Message>()
  spec sorted = messages
  for i, message in take messages {
    invariant every first in kept {
      seen.has((first.id, first.sent_at, first.topic, first.kind))
        and every j in i..sorted.size { first.at <= sorted[j].at }
    }

    invariant every known in seen {
      any first in kept { known == (first.id, first.sent_at, first.topic, first.kind) }
    }

    invariant every done in sorted[..i] {
      any first in kept {
        first == done or (are_copies(first, done) and first.at <= done.at)
      }
    }

    invariant kept.count(each => each.id is none) == sorted[..i].count(each => each.id is none)

    key = (message.id, message.sent_at, message.topic, message.kind)
    if message.id is not none and seen.has(key) { continue }
    seen.add(key)
    kept.push(message)
  }

  kept
}

data Request { at: Instant, id: Text? }

// A reply to some other message may have crossed the request by chance. Two servers' clocks differ,
// so an instant reply can seem to be the earlier of the two.
fn is_instant(sent: Instant, parent: Text?, requests: [Request], seconds: Size) -> Bool {
  proved require requests.sorted((a, b) => a.at < b.at)
  claim result == any request in requests {
    sent - seconds <= request.at <= sent + seconds and (parent is none or request.id == parent)
  }

  start = requests.partition_point(request => request.at < sent - seconds)
  end = requests.partition_point(request => request.at <= sent + seconds)
  requests[start..end].any(request => parent is none or request.id == parent)
}

fn requests_by_customer(messages: [Message]) -> Map<Text, List<Request>> {
  proved require is_oldest_first(messages)
  claim every _, theirs in result { theirs.sorted((a, b) => a.at < b.at) }
  claim every customer, theirs in result {
    every request in theirs {
      any message in messages {
        message.kind == :request(customer) and message.at == request.at and message.id == request.id
      }
    }
  }

  claim every message in messages {
    if message.kind is :request(customer) {
      result.get(customer) is some(theirs)
        and theirs.has(Request { at: message.at, id: message.id })
    }
  }

  var requests = Map<Text, List<Request>>()
  for i, message in messages {
    invariant every _, theirs in requests {
      every request in theirs {
        every j in i..messages.size { request.at <= messages[j].at }
      }
    }

    if message.kind is :request(customer) {
      requests.get_or_insert(customer, []).push(Request { at: message.at, id: message.id })
    }
  }

  requests
}

// An answer is quick if one of its customers wrote within `seconds` of it, and the nearest counted
// message that it replies to, if there is one, is that request.
spec fn is_quick(reply: Message, customers: [Text], messages: [Message], seconds: Size) -> Bool {
  parent = reply.parents.first_where(id => messages.any(message => message.id == id))
  any request in messages {
    request.kind is :request(customer)
      and customers.has(customer)
      and reply.at - seconds <= request.at <= reply.at + seconds
      and (parent is none or request.id == parent)
  }
}

pub spec fn unmasked(message: Message, messages: [Message], seconds: Size) -> Message {
  if message.kind is :answer(customers) and is_quick(message, customers, messages, seconds) {
    Message { ..message, kind: :notice(customers) }
  } else {
    message
  }
}

// Turns each answer that came too quickly for a person into a notice.
pub fn unmask_instant_replies(edit messages: [Message], seconds: Size) {
  proved require is_oldest_first(messages)
  claim every i, was in old messages { messages[i] == unmasked(was, old messages, seconds) }
  claim is_oldest_first(messages)

  requests = requests_by_customer(messages)
  counted = Set.of(messages.filter_map(message => message.id))
  for i, edit message in messages {
    invariant every j, was in old messages {
      messages[j] == if j < i { unmasked(was, old messages, seconds) } else { was }
    }

    :answer(customers) = message.kind else continue

    // A helpdesk may reply to its own ticket id, which no mail has.
    parent = message.parents.first_where(id => counted.has(id))
    prove parent == message.parents.first_where(id => (old messages).any(each => each.id == id))
    if customers.any(
      to => requests.get(to) is some(theirs) and is_instant(message.at, parent, theirs, seconds)
    ) {
      message.kind = :notice(customers)
    }
  }
}

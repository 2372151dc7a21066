// Puts the messages of all the exports in order, and corrects what only their neighbors can show.
import ./kinds { Kind }
import ./messages { Message, is_oldest_first }
import ./schedule { Instant }
import ./wording

spec fn are_copies(a: Message, b: Message) -> Bool {
  a.id is not none
    and a.id == b.id
    and a.sent_at == b.sent_at
    and a.topic == b.topic
    and a.kind == b.kind
}

// Returns the messages oldest first, and keeps only the first copy of one that was exported twice.
pub fn in_order(take messages: List<Message>) -> List<Message> {
  claim is_oldest_first(result)
  claim every later in 0..result.size {
    every earlier in 0..later { not are_copies(result[earlier], result[later]) }
  }

  // Nothing is made up, and only a later copy is dropped. Mail with no id is never taken for one.
  claim every message in result { (old messages).has(message) }
  claim every message in old messages {
    any first in result {
      first == message or (are_copies(first, message) and first.at <= message.at)
    }
  }

  claim result.count(each => each.id is none) == (old messages).count(each => each.id is none)

  messages.sort_by_int(message => message.at)

  // Some programs reuse an id, so that isn't enough to tell a copy by.
  var seen = Set<(Text?, Instant?, Text, Kind)>(), kept = List<Message>()
  spec sorted = messages
  for i, message in take messages {
    invariant every first in kept {
      seen.has((first.id, first.sent_at, first.topic, first.kind))
        and every j in i..sorted.size { first.at <= sorted[j].at }
    }

    invariant every known in seen {
      any first in kept { known == (first.id, first.sent_at, first.topic, first.kind) }
    }

    invariant every done in sorted[..i] {
      any first in kept {
        first == done or (are_copies(first, done) and first.at <= done.at)
      }
    }

    invariant kept.count(each => each.id is none) == sorted[..i].count(each => each.id is none)

    key = (message.id, message.sent_at, message.topic, message.kind)
    if message.id is not none and seen.has(key) { continue }
    seen.add(key)
    kept.push(message)
  }

  kept
}

// The ids of all the messages that count.
data Counted { ids: Set<Text> }

fn Counted.of(messages: [Message]) -> Counted {
  claim result.has_ids_of(messages)

  Counted { ids: Set.of(messages.filter_map(message => message.id)) }
}

spec fn Counted.has_ids_of(self, messages: [Message]) -> Bool {
  every id: Text { @ids.has(id) == messages.any(message => message.id == id) }
}

// A helpdesk may reply to its own ticket id, which no mail has, so such ids are passed over.
fn Counted.nearest_parent(self, reply: Message) -> read Text? {
  reply.parents.first_where(id => @ids.has(id))
}

data Request { at: Instant, id: Text? }

// A reply to some other message may have crossed the request by chance. Two servers' clocks differ,
// so an instant reply can seem to be the earlier of the two.
fn is_instant(sent: Instant, parent: Text?, requests: [Request], seconds: Size) -> Bool {
  proved require requests.sorted((a, b) => a.at < b.at)
  claim result == any request in requests {
    sent - seconds <= request.at <= sent + seconds and (parent is none or request.id == parent)
  }

  start = requests.partition_point(request => request.at < sent - seconds)
  end = requests.partition_point(request => request.at <= sent + seconds)
  requests[start..end].any(request => parent is none or request.id == parent)
}

fn requests_by_customer(messages: [Message]) -> Map<Text, List<Request>> {
  proved require is_oldest_first(messages)
  claim every _, theirs in result { theirs.sorted((a, b) => a.at < b.at) }
  claim every customer, theirs in result {
    every request in theirs {
      any message in messages {
        message.kind == :request(customer) and message.at == request.at and message.id == request.id
      }
    }
  }

  claim every message in messages {
    if message.kind is :request(customer) {
      result.get(customer) is some(theirs)
        and theirs.has(Request { at: message.at, id: message.id })
    }
  }

  var requests = Map<Text, List<Request>>()
  for i, message in messages {
    invariant every _, theirs in requests {
      every request in theirs {
        every j in i..messages.size { request.at <= messages[j].at }
      }
    }

    if message.kind is :request(customer) {
      requests.get_or_insert(customer, []).push(Request { at: message.at, id: message.id })
    }
  }

  requests
}

// An answer is quick if one of its customers wrote within `seconds` of it, and the nearest counted
// message that it replies to, if there is one, is that request.
spec fn is_quick(reply: Message, customers: [Text], messages: [Message], seconds: Size) -> Bool {
  parent = reply.parents.first_where(id => messages.any(message => message.id == id))
  any request in messages {
    request.kind is :request(customer)
      and customers.has(customer)
      and reply.at - seconds <= request.at <= reply.at + seconds
      and (parent is none or request.id == parent)
  }
}

pub spec fn unmasked(message: Message, messages: [Message], seconds: Size) -> Message {
  if message.kind is :answer(customers) and is_quick(message, customers, messages, seconds) {
    Message { ..message, kind: :notice(customers) }
  } else {
    message
  }
}

// Turns each answer that came too quickly for a person into a notice.
pub fn unmask_instant_replies(edit messages: [Message], seconds: Size) {
  proved require is_oldest_first(messages)
  claim every i, was in old messages { messages[i] == unmasked(was, old messages, seconds) }
  claim is_oldest_first(messages)

  requests = requests_by_customer(messages)
  counted = Counted.of(messages)
  for i, edit message in messages {
    invariant every j, was in old messages {
      messages[j] == if j < i { unmasked(was, old messages, seconds) } else { was }
    }

    :answer(customers) = message.kind else continue
    parent = counted.nearest_parent(message)
    prove parent == message.parents.first_where(id => (old messages).any(each => each.id == id))
    if customers.any(
      to => requests.get(to) is some(theirs) and is_instant(message.at, parent, theirs, seconds)
    ) {
      message.kind = :notice(customers)
    }
  }
}

spec fn can_be_thanked(mail: Message, reply: Message, customer: Text) -> Bool {
  mail.kind is :answer(customers)
    and customers.has(customer)
    and wording.without_tags(mail.topic) == wording.without_tags(reply.topic)
}

// A request becomes a thank-you only if it's bare thanks for a human answer to that customer. It
// always does then, unless other mail of theirs has reused the answer's id.
spec fn is_marked(now: Message, was: Message, messages: [Message]) -> Bool {
  :request(customer) = was.kind else return now == was
  parent = was.parents.first_where(id => messages.any(message => message.id == id))
  thanks_an_answer = was.is_bare_thanks
    and parent is not none
    and any mail in messages { mail.id == parent and can_be_thanked(mail, was, customer) }

  is_id_reused = any mail in messages {
    mail.id == parent
      and mail.kind.customers().has(customer)
      and not can_be_thanked(mail, was, customer)
  }

  if now == was {
    not thanks_an_answer or is_id_reused
  } else {
    thanks_an_answer and now == Message { ..was, kind: :thanks(customer) }
  }
}

pub spec fn has_thank_yous_marked(now: [Message], was: [Message]) -> Bool {
  now.size == was.size and every i, message in was { is_marked(now[i], message, was) }
}

// The positions of messages, by id and customer.
type Index = Map<(Text, Text), List<Size>>

// The index lists just the messages with these ids, as far as `next`, which it only lists for the
// customers who are `done`.
spec fn is_index_of(
  index: Index,
  messages: [Message],
  ids: Set<Text>,
  next: Int,
  done: [Text],
) -> Bool {
  every key: (Text, Text) {
    (id, customer) = key
    every at: Size {
      (index.get(key) is some(positions) and positions.has(at))
        == (at < messages.size
          and messages[at].id == id
          and ids.has(id)
          and ((at < next and messages[at].kind.customers().has(customer))
            or (at == next and done.has(customer))))
    }
  }
}

fn index_of(messages: [Message], ids: Set<Text>) -> Index {
  claim is_index_of(result, messages, ids, messages.size, [])

  var index: Index = Map()
  for position, message in messages {
    invariant is_index_of(index, messages, ids, position, [])

    id = message.id else continue
    if not ids.has(id) { continue }
    customers = message.kind.customers()
    for i, customer in customers {
      invariant is_index_of(index, messages, ids, position, customers[..i])

      index.get_or_insert((id, customer), []).push(position)
    }
  }

  index
}

// What bare thanks may be replying to.
data Parents {
  counted: Counted,
  wanted: Set<Text>,  // the ids in its headers
  index: Index,       // of the wanted ones
}

fn Parents.kind_of(self, reply: Message, messages: [Message]) -> Kind {
  proved require is_index_of(@index, messages, @wanted, messages.size, [])
  proved require @counted.has_ids_of(messages)
  proved require not reply.is_bare_thanks or every id in reply.parents { @wanted.has(id) }
  claim is_marked(Message { ..reply, kind: result }, reply, messages)

  :request(customer) = reply.kind else return reply.kind
  if not reply.is_bare_thanks { return reply.kind }
  parent = @counted.nearest_parent(reply) else return reply.kind
  theirs = @index.get((parent, customer)) else return reply.kind

  // A reused id means the last mail that had it by then. But an answer's clock may be fast.
  earlier = theirs.partition_point(position => messages[position].at < reply.at)
  mail = messages[theirs[if earlier > 0 { earlier - 1 } else { 0 }]]
  keeps_subject = wording.without_tags(mail.topic) == wording.without_tags(reply.topic)
  if mail.kind is :answer(_) and keeps_subject { :thanks(customer) } else { reply.kind }
}

// Turns each request that only thanks a person into a thank-you. An instant reply is no person's,
// so those have to be unmasked first.
pub fn mark_thank_yous(edit messages: [Message]) {
  claim has_thank_yous_marked(messages, old messages)

  wanted = Set.of(messages.flat_map(each => if each.is_bare_thanks { each.parents } else { [] }))
  parents = Parents { index: index_of(messages, wanted), wanted, counted: Counted.of(messages) }
  kinds = messages.map(message => parents.kind_of(message, messages))

  // Each kind is right before any is stored. Without this step, the proof takes a long search.
  prove every i, was in messages { is_marked(Message { ..was, kind: kinds[i] }, was, messages) }
  for i, kind in kinds {
    invariant every j, was in old messages {
      messages[j] == if j < i { Message { ..was, kind: kinds[j] } } else { was }
    }

    messages[i].kind = kind
  }
}

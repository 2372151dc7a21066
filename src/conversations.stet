// Groups messages by customer and order.
import ./filings { Filing, Key }
import ./messages { Message }
import ./schedule { Instant }
import ./waits { Times }

// `subjects` has the subject of the first request at each time.
pub data Conversation { times: Times = Times {}, subjects: Map<Instant, Text> = Map() }

pub spec fn asked(messages: [Message], customer: Text, at: Instant) -> Bool {
  any message in messages { message.at == at and message.kind == :request(customer) }
}

pub spec fn was_answered(messages: [Message], customer: Text, at: Instant) -> Bool {
  any message in messages {
    message.at == at and message.kind is :answer(customers) and customers.has(customer)
  }
}

// The times of those of the first `count` messages whose positions are chosen.
pub spec fn times_where(messages: [Message], count: Int, is_chosen: fn(Int) -> Bool) -> [Instant] {
  claim every at in result {
    any position in 0..count {
      position < messages.size and is_chosen(position) and messages[position].at == at
    }
  }

  claim every position in 0..count {
    if count <= messages.size and is_chosen(position) { result.has(messages[position].at) }
  }

  if not (0 < count <= messages.size) { return [] }
  earlier = times_where(messages, count - 1, is_chosen)
  if is_chosen(count - 1) { earlier + [messages[count - 1].at] } else { earlier }
}

// Of the first `count` messages, each that's filed under the key is there once, and no other is.
pub spec fn are_as_filed(
  times: Times,
  messages: [Message],
  count: Int,
  filing: Filing,
  key: Key,
) -> Bool {
  times.requests
      == times_where(messages, count, position => filing.has_request(messages, key, position))
    and times.answers
      == times_where(messages, count, position => filing.has_answer(messages, key, position))
    and times.notices
      == times_where(messages, count, position => filing.has_notice(messages, key, position))
}

pub spec fn times_of(groups: Map<Key, Conversation>, key: Key) -> Times {
  groups.get(key)?.times else Times {}
}

spec fn plus_if(times: [Instant], at: Instant, is_added: Bool) -> [Instant] {
  if is_added { times + [at] } else { times }
}

spec fn gains(
  was: Times,
  now: Times,
  at: Instant,
  request: Bool,
  answer: Bool,
  notice: Bool,
) -> Bool {
  now.requests == plus_if(was.requests, at, request)
    and now.answers == plus_if(was.answers, at, answer)
    and now.notices == plus_if(was.notices, at, notice)
}

fn add(edit groups: Map<Key, Conversation>, messages: [Message], filing: Filing, position: Size) {
  claim every key: Key {
    gains(
      times_of(old groups, key),
      times_of(groups, key),
      messages[position].at,
      request: filing.has_request(messages, key, position),
      answer: filing.has_answer(messages, key, position),
      notice: filing.has_notice(messages, key, position),
    )
  }

  message = messages[position]
  match message.kind {
    :request(customer) => {
      key = Key { customer, matter: filing.get(customer, position).matter }
      edit conversation = groups.get_or_insert(key, Conversation {})
      conversation.times.requests.push(message.at)
      _ = conversation.subjects.get_or_insert(message.at, message.subject)
    }
    :answer(customers) | :notice(customers) => {
      is_answer = message.kind is :answer(_)
      keys = filing.replied_to(customers, position)
      for key in keys {
        invariant every each: Key {
          is_done = keys.has(each) and not _rest.has(each)
          gains(
            times_of(old groups, each),
            times_of(groups, each),
            message.at,
            request: false,
            answer: is_done and is_answer,
            notice: is_done and not is_answer,
          )
        }

        edit times = groups.get_or_insert(key, Conversation {}).times
        if is_answer { times.answers.push(message.at) } else { times.notices.push(message.at) }
      }
    }
    :forward | :thanks(_) | :dismissed(_) => {}
  }
}

pub fn group(messages: [Message], filing: Filing) -> Map<Key, Conversation> {
  claim every key: Key {
    are_as_filed(times_of(result, key), messages, messages.size, filing, key)
  }

  claim every key, conversation in result {
    (every at in conversation.times.requests { asked(messages, key.customer, at) })
      and every at in conversation.times.answers { was_answered(messages, key.customer, at) }
  }

  claim every position, message in messages {
    if message.kind is :request(customer) {
      any key, conversation in result {
        key.customer == customer
          and filing.has_request(messages, key, position)
          and conversation.times.requests.has(message.at)
      }
    }
  }

  var groups = Map<Key, Conversation>()
  for position in 0..messages.size {
    invariant every key: Key {
      are_as_filed(times_of(groups, key), messages, position, filing, key)
    }

    invariant every done in 0..position {
      if messages[done].kind is :request(_) {
        any key: Key { filing.has_request(messages, key, done) }
      }
    }

    add(edit groups, messages, filing, position)
  }

  groups
}

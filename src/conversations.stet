// Groups messages by customer and order.
import ./filings { Filing, Key }
import ./messages { Message }
import ./schedule { Instant }
import ./waits { Times }

// `subjects` has the subject of the first request at each time.
pub data Conversation { times: Times = Times {}, subjects: Map<Instant, Text> = Map() }

pub spec fn asked(messages: [Message], customer: Text, at: Instant) -> Bool {
  any message in messages { message.at == at and message.kind == :request(customer) }
}

pub spec fn was_answered(messages: [Message], customer: Text, at: Instant) -> Bool {
  any message in messages {
    message.at == at and message.kind is :answer(customers) and customers.has(customer)
  }
}

// The messages are oldest first.
pub fn group(messages: [Message]) -> Map<Key, Conversation> {
  claim every key, conversation in result {
    (every at in conversation.times.requests { asked(messages, key.customer, at) })
      and every at in conversation.times.answers { was_answered(messages, key.customer, at) }
  }

  claim every message in messages {
    if message.kind is :request(customer) {
      any key, conversation in result {
        key.customer == customer and conversation.times.requests.has(message.at)
      }
    }
  }

  filing = Filing.new(messages)
  var groups = Map<Key, Conversation>()
  for position, message in messages {
    match message.kind {
      :request(customer) => {
        matter = filing.get(customer, position).thread
        key = Key { customer, order: matter.order, round: matter.round }
        edit conversation = groups.get_or_insert(key, Conversation {})
        conversation.times.requests.push(message.at)
        _ = conversation.subjects.get_or_insert(message.at, message.subject)
      }
      :answer(customers) => for key in filing.replied_to(customers, position) {
        groups.get_or_insert(key, Conversation {}).times.answers.push(message.at)
      }
      :notice(customers) => for key in filing.replied_to(customers, position) {
        groups.get_or_insert(key, Conversation {}).times.notices.push(message.at)
      }
      :forward => {}
    }
  }

  groups
}

// Groups messages by customer and order.
import ./clerk { Filed }
import ./kinds { Kind }
import ./messages { Message }
import ./schedule { Instant }
import ./threads { Order }
import ./waits { Times }

// clerk.Matter says when an order has more than one round.
pub data Key { customer: Text, order: Order, round: Size = 0 }

// `subjects` has the subject of the first request at each time.
pub data Conversation { times: Times = Times {}, subjects: Map<Instant, Text> = Map() }

pub spec fn asked(messages: [Message], customer: Text, at: Instant) -> Bool {
  any message in messages { message.at == at and message.kind == :request(customer) }
}

pub spec fn was_answered(messages: [Message], customer: Text, at: Instant) -> Bool {
  any message in messages {
    message.at == at and message.kind is :answer(customers) and customers.has(customer)
  }
}

fn customers_of(kind: Kind) -> List<Text> {
  match kind {
    :request(customer) => [customer]
    :answer(customers) | :notice(customers) => customers
    :forward => []
  }
}

// Where each message is filed, for each customer, by the message's position.
type Filing { filed: Map<Text, Map<Size, Filed>> }

fn Filing.new(messages: [Message]) -> Filing {
  var positions = Map<Text, List<Size>>()
  for position, message in messages {
    for customer in customers_of(message.kind) {
      positions.get_or_insert(customer, []).push(position)
    }
  }

  var filed = Map<Text, Map<Size, Filed>>()
  for customer, theirs in positions { filed[customer] = clerk.file(messages, theirs) }

  Filing { filed }
}

fn Filing.get(self, customer: Str, position: Size) -> Filed {
  theirs = @filed.get(customer) else panic("every customer is filed")
  theirs.get(position) else panic("every message is filed")
}

fn Filing.replied_to(self, customers: [Text], position: Size) -> Set<Key> {
  claim every key in result { customers.has(key.customer) }

  var keys = Set<Key>()
  for customer in customers {
    filed = @get(customer, position)
    for matter in [filed.thread] + filed.named {
      keys.add(Key { customer, order: matter.order, round: matter.round })
    }
  }

  keys
}

// The messages are oldest first.
pub fn group(messages: [Message]) -> Map<Key, Conversation> {
  claim every key, conversation in result {
    (every at in conversation.times.requests { asked(messages, key.customer, at) })
      and every at in conversation.times.answers { was_answered(messages, key.customer, at) }
  }

  claim every message in messages {
    if message.kind is :request(customer) {
      any key, conversation in result {
        key.customer == customer and conversation.times.requests.has(message.at)
      }
    }
  }

  filing = Filing.new(messages)
  var groups = Map<Key, Conversation>()
  for position, message in messages {
    match message.kind {
      :request(customer) => {
        matter = filing.get(customer, position).thread
        key = Key { customer, order: matter.order, round: matter.round }
        edit conversation = groups.get_or_insert(key, Conversation {})
        conversation.times.requests.push(message.at)
        _ = conversation.subjects.get_or_insert(message.at, message.subject)
      }
      :answer(customers) => for key in filing.replied_to(customers, position) {
        groups.get_or_insert(key, Conversation {}).times.answers.push(message.at)
      }
      :notice(customers) => for key in filing.replied_to(customers, position) {
        groups.get_or_insert(key, Conversation {}).times.notices.push(message.at)
      }
      :forward => {}
    }
  }

  groups
}

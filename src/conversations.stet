// Groups messages by customer and order.
import ./clerk
import ./kinds { Kind }
import ./messages { Message }
import ./schedule { Instant }
import ./threads { Order }
import ./waits { Times }

pub data Key { customer: Text, order: Order }

// `subjects` has each request's subject, by its time.
pub data Conversation { times: Times = Times {}, subjects: Map<Instant, Text> = Map() }

pub spec fn asked(messages: [Message], customer: Text, at: Instant) -> Bool {
  any message in messages { message.at == at and message.kind == :request(customer) }
}

pub spec fn was_answered(messages: [Message], customer: Text, at: Instant) -> Bool {
  any message in messages {
    message.at == at and message.kind is :answer(customers) and customers.has(customer)
  }
}

fn customers_of(kind: Kind) -> List<Text> {
  match kind {
    :request(customer) => [customer]
    :answer(customers) | :notice(customers) => customers
    :forward => []
  }
}

// The order of each message's thread, for each customer, by the message's position.
type Filing { orders: Map<Text, Map<Size, Order>> }

fn Filing.new(messages: [Message]) -> Filing {
  var positions = Map<Text, List<Size>>()
  for position, message in messages {
    for customer in customers_of(message.kind) {
      positions.get_or_insert(customer, []).push(position)
    }
  }

  var orders = Map<Text, Map<Size, Order>>()
  for customer, theirs in positions { orders[customer] = clerk.orders_of(messages, theirs) }

  Filing { orders }
}

fn Filing.order(self, customer: Str, position: Size) -> Order {
  theirs = @orders.get(customer) else panic("every customer is filed")
  theirs.get(position) else panic("every message is filed")
}

// A reply counts for its own thread, and for every order that it names.
fn Filing.replied_to(self, customers: [Text], position: Size, reply: Message) -> Set<Key> {
  claim every key in result { customers.has(key.customer) }

  named = reply.subject_orders + reply.body_orders
  var keys = Set<Key>()
  for customer in customers {
    keys.add(Key { customer, order: @order(customer, position) })
    for order in named { keys.add(Key { customer, order }) }
  }

  keys
}

// The messages are oldest first.
pub fn group(messages: [Message]) -> Map<Key, Conversation> {
  claim every key, conversation in result {
    (every at in conversation.times.requests { asked(messages, key.customer, at) })
      and every at in conversation.times.answers { was_answered(messages, key.customer, at) }
  }

  claim every message in messages {
    if message.kind is :request(customer) {
      any key, conversation in result {
        key.customer == customer and conversation.times.requests.has(message.at)
      }
    }
  }

  filing = Filing.new(messages)
  var groups = Map<Key, Conversation>()
  for position, message in messages {
    match message.kind {
      :request(customer) => {
        key = Key { customer, order: filing.order(customer, position) }
        edit conversation = groups.get_or_insert(key, Conversation {})
        conversation.times.requests.push(message.at)
        conversation.subjects[message.at] = message.subject
      }
      :answer(customers) => for key in filing.replied_to(customers, position, message) {
        groups.get_or_insert(key, Conversation {}).times.answers.push(message.at)
      }
      :notice(customers) => for key in filing.replied_to(customers, position, message) {
        groups.get_or_insert(key, Conversation {}).times.notices.push(message.at)
      }
      :forward => {}
    }
  }

  groups
}

// Where every message is filed, for each of its customers.
import ./clerk { Filed }
import ./kinds { Kind }
import ./messages { Message }
import ./threads { Order }

// clerk.Matter says when an order has more than one round.
pub data Key { customer: Text, order: Order, round: Size = 0 }

fn customers_of(kind: Kind) -> List<Text> {
  match kind {
    :request(customer) => [customer]
    :answer(customers) | :notice(customers) => customers
    :forward => []
  }
}

// Where each message is filed, for each customer, by the message's position.
pub type Filing { filed: Map<Text, Map<Size, Filed>> }

pub fn Filing.new(messages: [Message]) -> Filing {
  var positions = Map<Text, List<Size>>()
  for position, message in messages {
    for customer in customers_of(message.kind) {
      positions.get_or_insert(customer, []).push(position)
    }
  }

  var filed = Map<Text, Map<Size, Filed>>()
  for customer, theirs in positions { filed[customer] = clerk.file(messages, theirs) }

  Filing { filed }
}

pub fn Filing.get(self, customer: Str, position: Size) -> Filed {
  theirs = @filed.get(customer) else panic("every customer is filed")
  theirs.get(position) else panic("every message is filed")
}

pub fn Filing.replied_to(self, customers: [Text], position: Size) -> Set<Key> {
  claim every key in result { customers.has(key.customer) }

  var keys = Set<Key>()
  for customer in customers {
    filed = @get(customer, position)
    for matter in [filed.thread] + filed.named {
      keys.add(Key { customer, order: matter.order, round: matter.round })
    }
  }

  keys
}

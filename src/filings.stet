// Where every message is filed, for each of its customers.
import ./clerk { Filed, Matter }
import ./kinds { Kind }
import ./messages { Message }
import ./threads { Order }

// clerk.Matter says when an order has more than one round.
pub data Key { customer: Text, order: Order, round: Size = 0 }

fn customers_of(kind: Kind) -> List<Text> {
  match kind {
    :request(customer) => [customer]
    :answer(customers) | :notice(customers) => customers
    :forward => []
  }
}

// Where each message is filed, for each customer, by the message's position.
pub type Filing { filed: Map<Text, Map<Size, Filed>> }

pub spec fn Key.matter(self) -> Matter { Matter { order: @order, round: @round } }

pub spec fn Filing.place(self, customer: Text, position: Int) -> Filed? {
  try (try @filed.get(customer)).get(try Size.of(position))
}

// These three say whether the message at a position is of that kind, and is filed under the key.
pub spec fn Filing.has_request(self, messages: [Message], key: Key, position: Int) -> Bool {
  0 <= position < messages.size
    and messages[position].kind == :request(key.customer)
    and @place(key.customer, position) is some(filed)
    and filed.thread == key.matter()
}

pub spec fn Filing.has_answer(self, messages: [Message], key: Key, position: Int) -> Bool {
  0 <= position < messages.size
    and messages[position].kind is :answer(customers)
    and customers.has(key.customer)
    and @counts_for(key, position)
}

pub spec fn Filing.has_notice(self, messages: [Message], key: Key, position: Int) -> Bool {
  0 <= position < messages.size
    and messages[position].kind is :notice(customers)
    and customers.has(key.customer)
    and @counts_for(key, position)
}

pub spec fn Filing.counts_for(self, key: Key, position: Int) -> Bool {
  @place(key.customer, position) is some(filed) and filed.counts_for(key.matter())
}

pub fn Filing.new(messages: [Message]) -> Filing {
  var positions = Map<Text, List<Size>>()
  for position, message in messages {
    for customer in customers_of(message.kind) {
      positions.get_or_insert(customer, []).push(position)
    }
  }

  var filed = Map<Text, Map<Size, Filed>>()
  for customer, theirs in positions { filed[customer] = clerk.file(messages, theirs) }

  Filing { filed }
}

pub fn Filing.get(self, customer: Str, position: Size) -> Filed {
  claim @place(customer, position) == result

  theirs = @filed.get(customer) else panic("every customer is filed")
  theirs.get(position) else panic("every message is filed")
}

pub fn Filing.replied_to(self, customers: [Text], position: Size) -> Set<Key> {
  claim every key: Key {
    result.has(key) == (customers.has(key.customer) and @counts_for(key, position))
  }

  var keys = Set<Key>()
  for i, customer in customers {
    invariant every key: Key {
      keys.has(key) == (customers[..i].has(key.customer) and @counts_for(key, position))
    }

    filed = @get(customer, position)
    spec others = keys
    matters = [filed.thread] + filed.named
    for j, matter in matters {
      invariant every key: Key {
        keys.has(key)
          == (others.has(key) or (key.customer == customer and matters[..j].has(key.matter())))
      }

      keys.add(Key { customer, order: matter.order, round: matter.round })
    }
  }

  keys
}

// Where every message is filed, for each of its customers.
import ./clerk { Filed, Matter }
import ./messages { Message }

// Two customers who write about one order have a matter each.
pub data Key { customer: Text, matter: Matter }

// Where each message is filed, for each customer, by the message's position.
pub type Filing { filed: Map<Text, Map<Size, Filed>> }

pub spec fn Filing.place(self, customer: Text, position: Int) -> Filed? {
  try (try @filed.get(customer)).get(try Size.of(position))
}

pub spec fn Filing.share_thread(self, customer: Text, p: Int, q: Int) -> Bool {
  @place(customer, p) is some(first)
    and @place(customer, q) is some(second)
    and first.link.thread == second.link.thread
}

pub spec fn Filing.is_meant_for(self, customer: Text, p: Int, q: Int, reply: Message) -> Bool {
  @place(customer, p) is some(request)
    and @place(customer, q) is some(filed)
    and (filed.is_meant_for(request, reply) or (reply.settles is some(settled) and settled == p))
}

// These three say whether the message at a position is of that kind, and is filed under the key.
pub spec fn Filing.has_request(self, messages: [Message], key: Key, position: Int) -> Bool {
  0 <= position < messages.size
    and messages[position].kind == :request(key.customer)
    and @place(key.customer, position) is some(filed)
    and filed.matter == key.matter
}

pub spec fn Filing.has_answer(self, messages: [Message], key: Key, position: Int) -> Bool {
  0 <= position < messages.size
    and messages[position].kind is :answer(customers)
    and customers.has(key.customer)
    and @counts_for(key, position)
}

pub spec fn Filing.has_notice(self, messages: [Message], key: Key, position: Int) -> Bool {
  0 <= position < messages.size
    and messages[position].kind is :notice(customers)
    and customers.has(key.customer)
    and @counts_for(key, position)
}

pub spec fn Filing.counts_for(self, key: Key, position: Int) -> Bool {
  @place(key.customer, position) is some(filed) and filed.counts_for(key.matter)
}

spec fn are_theirs(positions: [Size], customer: Text, messages: [Message], count: Int) -> Bool {
  positions.strictly_sorted((a, b) => a < b) and every position in positions {
    position < count <= messages.size and is_theirs(messages[position], customer)
  }
}

spec fn is_theirs(message: Message, customer: Text) -> Bool {
  match message.kind {
    :request(sender) | :thanks(sender) | :dismissed(sender) => sender == customer
    :answer(customers) | :notice(customers) => customers.has(customer)
    :forward => false
  }
}

spec fn lists_all(positions: Map<Text, List<Size>>, messages: [Message]) -> Bool {
  every position, message in messages {
    every customer: Text {
      if is_theirs(message, customer) {
        positions.get(customer) is some(theirs) and theirs.any(each => each == position)
      }
    }
  }
}

fn positions_by_customer(messages: [Message]) -> Map<Text, List<Size>> {
  claim every customer, theirs in result { are_theirs(theirs, customer, messages, messages.size) }
  claim lists_all(result, messages)

  var positions = Map<Text, List<Size>>()
  for position, message in messages {
    invariant every whose, theirs in positions { are_theirs(theirs, whose, messages, position) }
    invariant lists_all(positions, messages[..position])

    customers = message.kind.customers()
    for i, customer in customers {
      invariant lists_all(positions, messages[..position])
      invariant every whose in customers[..i] {
        positions.get(whose) is some(listed) and listed.has(position)
      }

      invariant every whose, listed in positions {
        are_theirs(listed, whose, messages, position + 1)
      }

      edit theirs = positions.get_or_insert(customer, [])
      if theirs.last() != position { theirs.push(position) }
    }
  }

  positions
}

spec fn is_well_filed(theirs: Map<Size, Filed>, customer: Text, messages: [Message]) -> Bool {
  clerk.keeps_orders_apart(theirs, messages)
    and clerk.takes_rounds_in_turn(theirs, messages)
    and clerk.keeps_threads_together(theirs, messages)
    and clerk.keeps_requests_answered(theirs, messages)
    and clerk.links_unmailed_answers(theirs, messages)
    and clerk.has_only_named_orders(theirs, messages)
    and every position, _ in theirs {
      position < messages.size and is_theirs(messages[position], customer)
    }
}

pub spec fn Filing.is_true_to(self, messages: [Message]) -> Bool {
  every customer, theirs in @filed { is_well_filed(theirs, customer, messages) }
}

// Every message is filed for each of its customers.
pub spec fn Filing.has_all(self, messages: [Message]) -> Bool {
  every position, message in messages {
    every customer: Text {
      if is_theirs(message, customer) { @place(customer, position) is not none }
    }
  }
}

pub fn Filing.new(messages: [Message]) -> Filing {
  claim result.is_true_to(messages) and result.has_all(messages)

  positions = positions_by_customer(messages)
  var filed = Map<Text, Map<Size, Filed>>()
  for customer, theirs in positions {
    invariant every done, listed in positions {
      _rest.has(done)
        or (filed.get(done) is some(places) and every position in listed { places.has(position) })
    }

    filed[customer] = clerk.file(messages, theirs)
  }

  Filing { filed }
}

pub fn Filing.get(self, customer: Str, position: Size) -> Filed {
  claim @place(customer, position) == result

  theirs = @filed.get(customer) else panic("every customer is filed")
  theirs.get(position) else panic("every message is filed")
}

pub fn Filing.replied_to(self, customers: [Text], position: Size) -> Set<Key> {
  claim every key: Key {
    result.has(key) == (customers.has(key.customer) and @counts_for(key, position))
  }

  var keys = Set<Key>()
  for i, customer in customers {
    invariant every key: Key {
      keys.has(key) == (customers[..i].has(key.customer) and @counts_for(key, position))
    }

    filed = @get(customer, position)
    spec others = keys
    matters = [filed.matter] + filed.named_matters
    for j, matter in matters {
      invariant every key: Key {
        keys.has(key)
          == (others.has(key) or (key.customer == customer and matters[..j].has(key.matter)))
      }

      keys.add(Key { customer, matter })
    }
  }

  keys
}

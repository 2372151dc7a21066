// The rules that the clerk's claims name. `all` is one customer's filed mail, by position.
part of clerk

pub spec fn is_request(messages: [Message], position: Size) -> Bool {
  position < messages.size and messages[position].kind is :request(_)
}

pub spec fn is_answer(messages: [Message], position: Size) -> Bool {
  position < messages.size and messages[position].kind is :answer(_)
}

pub spec fn Filed.counts_for(self, matter: Matter) -> Bool {
  @matter == matter or @named_matters.has(matter)
}

// A reply is meant for the requests of its thread, and for those that were already under its
// thread's order or one that it names.
pub spec fn Filed.is_meant_for(self, request: Filed, reply: Message) -> Bool {
  order = request.matter.order
  @link.thread == request.link.thread
    or (request.since < reply.at and (@matter.order == order or @link.names_order(reply, order)))
}

// An answer that counts for the matter came after `asked`, and no later than `latest`.
pub spec fn is_answered(
  all: Map<Size, Filed>,
  messages: [Message],
  matter: Matter,
  asked: Int,
  latest: Int,
) -> Bool {
  any position, filed in all {
    position < messages.size
      and messages[position].kind is :answer(_)
      and filed.counts_for(matter)
      and asked < messages[position].at <= latest
  }
}

// Mail whose thread has named a number is under that order from the moment it comes, and for good.
// No guess outranks that, so two orders are never merged.
pub spec fn keeps_orders_apart(all: Map<Size, Filed>, messages: [Message]) -> Bool {
  every position, filed in all {
    position < messages.size
      and filed.link.position == position
      and filed.link.has_true_orders(messages)
      and fits_request(filed.matter.order, messages[position], filed.link)
      and (filed.link.order is none
        or (filed.link.order == filed.matter.order and filed.since == messages[position].at))
  }
}

// Every request of an order's earlier round was answered before any of a later round came under
// that order.
pub spec fn takes_rounds_in_turn(all: Map<Size, Filed>, messages: [Message]) -> Bool {
  every p, first in all {
    every q, second in all {
      if is_request(messages, p)
          and is_request(messages, q)
          and first.matter.order == second.matter.order
          and first.matter.round < second.matter.round {
        is_answered(all, messages, first.matter, messages[p].at, second.since)
      }
    }
  }
}

// A follow-up is filed with each request of its thread that hadn't been answered when it came.
pub spec fn keeps_threads_together(all: Map<Size, Filed>, messages: [Message]) -> Bool {
  every p, first in all {
    every q, second in all {
      if is_request(messages, p)
          and is_request(messages, q)
          and first.link.thread == second.link.thread
          and messages[p].at <= messages[q].at {
        first.matter == second.matter
          or is_answered(all, messages, first.matter, messages[p].at, messages[q].at)
      }
    }
  }
}

// However a request moves later, it never loses an answer that was meant for it.
pub spec fn keeps_requests_answered(all: Map<Size, Filed>, messages: [Message]) -> Bool {
  every p, request in all {
    every q, answer in all {
      if is_request(messages, p)
          and is_answer(messages, q)
          and messages[p].at < messages[q].at
          and answer.is_meant_for(request, messages[q]) {
        is_answered(all, messages, request.matter, messages[p].at, messages[q].at)
      }
    }
  }
}

// An answer that isn't mail is in the thread of the request that it settles.
pub spec fn links_unmailed_answers(all: Map<Size, Filed>, messages: [Message]) -> Bool {
  every q, answer in all {
    if is_answer(messages, q) and messages[q].settles is some(p) {
      all.get(p) is some(request) and request.link.thread == answer.link.thread
    }
  }
}

pub spec fn has_only_named_orders(all: Map<Size, Filed>, messages: [Message]) -> Bool {
  every position, filed in all {
    every matter in filed.named_matters {
      position < messages.size and filed.link.names_order(messages[position], matter.order)
    }
  }
}

spec fn Clerk.has_rounds_of(self, was: Clerk) -> Bool {
  every order: Order { @matter(order) == was.matter(order) }
}

spec fn Clerk.is_in_a_chase(self, thread: Size) -> Bool {
  @trays.get(@orders.get(thread)) is some(tray)
    and tray.pending.get(thread) is some(pending)
    and (pending.chased is not none or not pending.chases.is_empty())
}

// The order's last answer would end a waiting request of one of these threads.
spec fn Clerk.would_cut(self, messages: [Message], moving: [Size], order: Order) -> Bool {
  any thread in moving {
    any position in @positions_of(thread) {
      is_request(messages, position) and @is_answered_after(messages[position], order)
    }
  }
}

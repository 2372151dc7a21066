// What the clerk keeps true from one message to the next, so that `file` can meet its claims.
part of clerk

spec fn Clerk.holds(self, order: Order, thread: Size, position: Size) -> Bool {
  @trays.get(order) is some(tray)
    and tray.pending.get(thread) is some(pending)
    and pending.positions.has(position)
}

spec fn Clerk.link_at(self, position: Size) -> Link? { (try @filed.get(position)).link }

// Pending mail is in its thread's tray, and a thread that has named an order is under that order.
spec fn Clerk.is_tidy(self) -> Bool {
  (every order, tray in @trays {
    every thread, pending in tray.pending {
      every position in pending.positions {
        @orders.get(thread) == order
          and @filed.get(position) is some(filed)
          and filed.link.thread == thread
          and filed.matter == @matter(order)
      }
    }
  })
    and (every thread in @certain { @orders.has(thread) })
    and every _, filed in @filed {
      if filed.link.order is some(order) {
        @certain.has(filed.link.thread)
          and @orders.get(filed.link.thread) == order
          and filed.matter.order == order
      }
    }
}

spec fn Clerk.agrees_with(self, link: Link) -> Bool {
  link.order is none or not @certain.has(link.thread) or @orders.get(link.thread) == link.order
}

// What moving mail leaves alone.
spec fn Clerk.keeps(self, was: Clerk) -> Bool {
  identical(@certain, was.certain)
    and @now == was.now
    and (every thread in @certain { @orders.get(thread) == was.orders.get(thread) })
    and every position: Size { @link_at(position) == was.link_at(position) }
}

spec fn Filed.moved_to(self, matter: Matter, now: Instant) -> Filed {
  Filed {
    ..self,
    matter: matter,
    since: proof_only(if @matter.order == matter.order { @since } else { now }),
  }
}

spec fn Clerk.is_refiled(self, was: Clerk, positions: [Size], matter: Matter) -> Bool {
  every position: Size {
    if was.filed.get(position) is some(filed) and positions.has(position) {
      @filed.get(position) == filed.moved_to(matter, was.now)
    } else {
      @filed.get(position) == was.filed.get(position)
    }
  }
}

spec fn Clerk.answered_at(self, order: Order) -> Instant? { @trays.get(order)?.answered_at }

spec fn Clerk.positions_of(self, thread: Size) -> [Size] {
  tray = @trays.get(@orders.get(thread)) else return []
  pending = tray.pending.get(thread) else return []
  pending.positions
}

// A thread's pending mail has gone to another order, where that order's answer may settle some.
spec fn has_moved(was: Clerk, now: Clerk, messages: [Message], moved: Size, to: Text) -> Bool {
  now.is_refiled(was, was.positions_of(moved), was.matter(to))
    and identical(now.certain, was.certain)
    and (every thread: Size {
      now.orders.get(thread) == if thread == moved { some(to) } else { was.orders.get(thread) }
    })
    and (every order: Order {
      now.matter(order) == was.matter(order) and now.answered_at(order) == was.answered_at(order)
    })
    and every order: Order {
      every thread: Size {
        every position: Size {
          now.holds(order, thread, position)
            == if thread == moved {
              order == to
                and was.positions_of(moved).has(position)
                and position < messages.size
                and not was.is_answered_after(messages[position], to)
            } else {
              was.holds(order, thread, position)
            }
        }
      }
    }
}

proof fn moving_is_tidy(was: Clerk, now: Clerk, messages: [Message], moved: Size, to: Text) {
  require was.is_tidy(), not was.certain.has(moved), has_moved(was, now, messages, moved, to)
  claim now.is_tidy()

  prove every order, tray in now.trays {
    every thread, pending in tray.pending {
      every position in pending.positions { now.holds(order, thread, position) }
    }
  }
}

spec fn Clerk.is_pending(self, position: Size) -> Bool {
  @filed.get(position) is some(filed) and @holds(filed.matter.order, filed.link.thread, position)
}

// The request had been answered by that time, and will never move again.
spec fn Clerk.is_settled(self, messages: [Message], position: Size, latest: Instant) -> Bool {
  position < messages.size
    and not @is_pending(position)
    and @filed.get(position) is some(filed)
    and is_answered(@filed, messages, filed.matter, messages[position].at, latest)
}

// Nothing is from the future, and a tray's last answer really came.
spec fn Clerk.has_true_times(self, messages: [Message]) -> Bool {
  (every position, filed in @filed {
    position < messages.size
      and messages[position].at <= filed.since <= @now
      and (filed.link.order is none or filed.since == messages[position].at)
      and not (messages[position].kind is :answer(_) and @is_pending(position))
  })
    and every order: Order {
      if @answered_at(order) is some(at) {
        at <= @now and is_answered(@filed, messages, @matter(order), at - 1, at)
      }
    }
}

// A request is pending until it's answered, and only answered ones are left in an old round.
spec fn Clerk.loses_no_request(self, messages: [Message]) -> Bool {
  every position, filed in @filed {
    if position < messages.size and messages[position].kind is :request(_) {
      (@is_pending(position) or @is_settled(messages, position, @now))
        and filed.matter.round <= @matter(filed.matter.order).round
        and @is_pending(position)
          == (filed.matter == @matter(filed.matter.order)
            and not @is_answered_after(messages[position], filed.matter.order))
    }
  }
}

// This and the next two are rules of `file`, and also say that the answered request will stay put.
spec fn Clerk.has_rounds_in_turn(self, messages: [Message]) -> Bool {
  every p, first in @filed {
    every q, second in @filed {
      if is_request(messages, p)
          and is_request(messages, q)
          and first.matter.order == second.matter.order
          and first.matter.round < second.matter.round {
        @is_settled(messages, p, second.since)
      }
    }
  }
}

spec fn Clerk.has_threads_together(self, messages: [Message]) -> Bool {
  every p, first in @filed {
    every q, second in @filed {
      if is_request(messages, p)
          and is_request(messages, q)
          and first.link.thread == second.link.thread
          and messages[p].at <= messages[q].at {
        @is_settled(messages, p, messages[q].at)
          or (first.matter == second.matter and @is_pending(p) == @is_pending(q))
      }
    }
  }
}

spec fn Clerk.misses_no_answer(self, messages: [Message]) -> Bool {
  has_only_named_orders(@filed, messages) and every p, request in @filed {
    every q, answer in @filed {
      if is_request(messages, p)
          and is_answer(messages, q)
          and messages[p].at < messages[q].at
          and answer.is_meant_for(request, messages[q]) {
        @is_settled(messages, p, messages[q].at)
      }
    }
  }
}

spec fn Clerk.is_timely(self, messages: [Message]) -> Bool {
  @has_true_times(messages)
    and @loses_no_request(messages)
    and @has_rounds_in_turn(messages)
    and @has_threads_together(messages)
    and @misses_no_answer(messages)
}

spec fn Clerk.is_sound(self, messages: [Message]) -> Bool { @is_tidy() and @is_timely(messages) }

spec fn keeps_answers(was: Clerk, now: Clerk, messages: [Message]) -> Bool {
  every position, filed in was.filed {
    if position < messages.size and messages[position].kind is :answer(_) {
      now.filed.get(position) == filed
    }
  }
}

spec fn stay_settled(was: Clerk, now: Clerk, messages: [Message]) -> Bool {
  every position: Size {
    every at: Instant {
      if was.is_settled(messages, position, at) { now.is_settled(messages, position, at) }
    }
  }
}

proof fn moving_is_timely(was: Clerk, now: Clerk, messages: [Message], moved: Size, to: Text) {
  require was.is_sound(messages),
    not was.certain.has(moved),
    has_moved(was, now, messages, moved, to)
  require now.now == was.now, was.orders.get(moved) != to
  claim now.is_timely(messages)

  prove every position, filed in was.filed {
    was.positions_of(moved).has(position)
      == (was.is_pending(position) and filed.link.thread == moved)
  }

  prove keeps_answers(was, now, messages)
  prove stay_settled(was, now, messages)
  prove now.has_true_times(messages)
  prove now.loses_no_request(messages)
  prove now.has_rounds_in_turn(messages)
  prove now.has_threads_together(messages)
  prove now.misses_no_answer(messages)
}

spec fn has_new_round(was: Clerk, now: Clerk, of: Order) -> Bool {
  now.now == was.now
    and now.matter(of).round == was.matter(of).round + 1
    and now.answered_at(of) is none
    and (every order: Order {
      order == of
        or (now.matter(order) == was.matter(order)
          and now.answered_at(order) == was.answered_at(order))
    })
    and (every position: Size { now.is_pending(position) == was.is_pending(position) })
    and every position: Size {
      if was.filed.get(position) is some(filed)
          and was.is_pending(position)
          and filed.matter.order == of {
        now.filed.get(position) == Filed { ..filed, matter: now.matter(of) }
      } else {
        now.filed.get(position) == was.filed.get(position)
      }
    }
}

proof fn a_new_round_is_timely(was: Clerk, now: Clerk, messages: [Message], of: Order) {
  require was.is_timely(messages), has_new_round(was, now, of)
  claim now.is_timely(messages)

  prove keeps_answers(was, now, messages)
  prove stay_settled(was, now, messages)
  prove now.has_true_times(messages)
  prove now.loses_no_request(messages)
  prove now.has_rounds_in_turn(messages)
  prove now.has_threads_together(messages)
  prove now.misses_no_answer(messages)
}

spec fn has_put(was: Clerk, now: Clerk, messages: [Message], link: Link) -> Bool {
  message = messages.get(link.position) else return false
  filed = now.filed.get(link.position) else return false
  now.now == was.now
    and filed.link == link
    and filed.since == was.now
    and filed.matter == was.matter(was.orders.get(link.thread))
    and (every position: Size {
      position == link.position or now.filed.get(position) == was.filed.get(position)
    })
    and (every order: Order {
      now.matter(order) == was.matter(order)
        and now.answered_at(order)
          == if message.kind is :answer(_) and filed.counts_for(was.matter(order)) {
            some(message.at)
          } else {
            was.answered_at(order)
          }
    })
    and (every matter in filed.named_matters { link.names_order(message, matter.order) })
    and (every order: Order {
      if link.names_order(message, order) { filed.named_matters.has(was.matter(order)) }
    })
    and now.is_pending(link.position) == (message.kind is not :answer(_))
    and every position, other in was.filed {
      now.is_pending(position)
        == (was.is_pending(position)
          and not (message.kind is :answer(_) and filed.counts_for(other.matter)))
    }
}

// Messages are filed oldest first, and a second's answers before its requests.
spec fn Clerk.is_ready_for(self, messages: [Message], next: Size) -> Bool {
  next < messages.size and @now <= messages[next].at and every position: Size {
    if @link_at(position) is not none
        and position < messages.size
        and messages[position].kind is :request(_)
        and messages[next].kind is :answer(_) {
      messages[position].at < messages[next].at
    }
  }
}

proof fn putting_is_timely(was: Clerk, now: Clerk, messages: [Message], link: Link) {
  require was.is_sound(messages),
    has_put(was, now, messages, link),
    not was.filed.has(link.position)
  require was.is_ready_for(messages, link.position), was.now == messages[link.position].at
  claim now.is_timely(messages)

  prove keeps_answers(was, now, messages)
  prove stay_settled(was, now, messages)
  prove now.has_true_times(messages)
  prove now.loses_no_request(messages)
  prove now.has_rounds_in_turn(messages)
  prove now.has_threads_together(messages)
  prove now.misses_no_answer(messages)
}

// Neither an empty tray nor a note of who chased whom makes any difference.
proof fn same_mail_is_sound(was: Clerk, now: Clerk, messages: [Message]) {
  require was.is_sound(messages), identical(now, Clerk { ..was, trays: now.trays })
  require every order: Order {
    now.matter(order) == was.matter(order) and now.answered_at(order) == was.answered_at(order)
  }

  require every order: Order {
    every thread: Size {
      every position: Size {
        now.holds(order, thread, position) == was.holds(order, thread, position)
      }
    }
  }

  claim now.is_sound(messages)

  prove every order, tray in now.trays {
    every thread, pending in tray.pending {
      every position in pending.positions { now.holds(order, thread, position) }
    }
  }

  prove every position: Size { now.is_pending(position) == was.is_pending(position) }
  prove stay_settled(was, now, messages)
}

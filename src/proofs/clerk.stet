// What the clerk keeps true from one message to the next, so that `file` can meet its claims.
part of clerk

spec fn Clerk.holds(self, order: Order, thread: Size, position: Size) -> Bool {
  @trays.get(order) is some(tray)
    and tray.pending.get(thread) is some(pending)
    and pending.positions.has(position)
}

spec fn Clerk.link_at(self, position: Size) -> Link? { (try @filed.get(position)).link }

// Pending mail is in its thread's tray, and a thread that has named an order is under that order.
spec fn Clerk.is_tidy(self) -> Bool {
  (every order, tray in @trays {
    every thread, pending in tray.pending {
      every position in pending.positions {
        @orders.get(thread) == order
          and @filed.get(position) is some(filed)
          and filed.link.thread == thread
          and filed.thread == @matter(order)
      }
    }
  })
    and (every thread in @named { @orders.has(thread) })
    and every _, filed in @filed {
      if filed.link.order is some(order) {
        @named.has(filed.link.thread)
          and @orders.get(filed.link.thread) == order
          and filed.thread.order == order
      }
    }
}

spec fn Clerk.agrees_with(self, link: Link) -> Bool {
  link.order is none or not @named.has(link.thread) or @orders.get(link.thread) == link.order
}

// What moving mail leaves alone.
spec fn Clerk.keeps(self, was: Clerk) -> Bool {
  identical(@named, was.named)
    and (every thread in @named { @orders.get(thread) == was.orders.get(thread) })
    and every position: Size { @link_at(position) == was.link_at(position) }
}

spec fn Clerk.is_refiled(self, was: Clerk, positions: [Size], matter: Matter) -> Bool {
  every position: Size {
    if was.filed.get(position) is some(filed) and positions.has(position) {
      @filed.get(position) == Filed { ..filed, thread: matter }
    } else {
      @filed.get(position) == was.filed.get(position)
    }
  }
}

spec fn Clerk.answered_at(self, order: Order) -> Instant? { @trays.get(order)?.answered_at }

spec fn Clerk.positions_of(self, thread: Size) -> [Size] {
  tray = @trays.get(@orders.get(thread)) else return []
  pending = tray.pending.get(thread) else return []
  pending.positions
}

// A thread's pending mail has gone to another order, where that order's answer may settle some.
spec fn has_moved(was: Clerk, now: Clerk, messages: [Message], moved: Size, to: Text) -> Bool {
  now.is_refiled(was, was.positions_of(moved), was.matter(to))
    and identical(now.named, was.named)
    and (every thread: Size {
      now.orders.get(thread) == if thread == moved { some(to) } else { was.orders.get(thread) }
    })
    and (every order: Order {
      now.matter(order) == was.matter(order) and now.answered_at(order) == was.answered_at(order)
    })
    and every order: Order {
      every thread: Size {
        every position: Size {
          now.holds(order, thread, position)
            == if thread == moved {
              order == to
                and was.positions_of(moved).has(position)
                and position < messages.size
                and not was.is_answered_after(messages[position], to)
            } else {
              was.holds(order, thread, position)
            }
        }
      }
    }
}

proof fn moving_is_tidy(was: Clerk, now: Clerk, messages: [Message], moved: Size, to: Text) {
  require was.is_tidy(), not was.named.has(moved), has_moved(was, now, messages, moved, to)
  claim now.is_tidy()

  prove every order, tray in now.trays {
    every thread, pending in tray.pending {
      every position in pending.positions { now.holds(order, thread, position) }
    }
  }
}

// Files each of one customer's messages under an order, and moves it if later mail shows another.
import ./messages { Message }
import ./schedule { Instant }
import ./threads { Link, Order }

// An order starts a new round when a guess puts a wait under it that's older than its last answer.
// That answer wasn't to this wait, and ends nothing in the new round.
pub data Matter { order: Order, round: Size }

// A reply counts for its own thread, and for every order that it names.
pub data Filed { thread: Matter, named: List<Matter> }

pub spec fn Filed.counts_for(self, matter: Matter) -> Bool {
  @thread == matter or @named.has(matter)
}

// One thread's unanswered mail.
data Pending {
  positions: List<Size> = [],  // of its requests and notices
  chased: Size? = none,        // the thread that it was taken to be chasing
  chases: List<Size> = [],     // the threads that were taken to be chasing it
}

// What has come for one order since its last answer.
data Tray {
  round: Size = 0,
  answered_at: Instant? = none,         // in this round
  pending: Map<Size, Pending> = Map(),  // by thread
}

type Clerk {
  filed: Map<Size, Filed> = Map(),  // by the message's position
  orders: Map<Size, Text> = Map(),  // by thread
  named: Set<Size> = Set(),         // the threads whose order isn't a guess
  trays: Map<Order, Tray> = Map(),

  // The threads of each running wait's requests. Any but the first may have moved away since.
  running: Map<Order, Deque<Size>> = Map(),
}

fn Clerk.tray(edit self, order: Order) -> edit Tray { @trays.get_or_insert(order, Tray {}) }

fn Clerk.pending(edit self, thread: Size) -> edit Pending {
  order = @orders.get(thread)
  @tray(order).pending.get_or_insert(thread, Pending {})
}

fn Clerk.matter(self, order: Order) -> Matter {
  Matter { order, round: @trays.get(order)?.round else 0 }
}

fn Clerk.is_answered_after(self, message: Message, order: Order) -> Bool {
  @trays.get(order)?.answered_at is some(at) and message.at < at
}

fn Clerk.refile(edit self, positions: [Size], order: Order) {
  matter = @matter(order)
  for position in positions {
    edit filed = @filed.get(position) else panic("pending mail is filed")
    filed.thread = matter
  }
}

fn Clerk.start_round(edit self, order: Order) {
  edit tray = @tray(order)
  tray.round += 1
  tray.answered_at = none
  positions = tray.pending.values().flat_map(pending => pending.positions)
  @refile(positions, order)
}

// What has been answered stays where its answer is.
fn Clerk.move(edit self, messages: [Message], thread: Size, order: Text) {
  from = @orders.get(thread)
  if from == order { return }
  @orders[thread] = order
  var pending = @tray(from).pending.swap_remove(thread) else return
  @refile(pending.positions, order)

  pending.positions.retain(position => not @is_answered_after(messages[position], order))
  if pending.positions.any(position => messages[position].kind is :request(_)) {
    @running.get_or_insert(order, Deque()).push_back(thread)
  }

  @tray(order).pending[thread] = pending

  edit left = @running.get(from) else return
  while left.first() is some(first) and @orders.get(first) != from { left.pop_front() }
  if left.is_empty() { _ = @running.swap_remove(from) }
}

// Moves the threads of one wait, which no earlier answer about that order may then cut in two.
fn Clerk.move_by_guess(edit self, messages: [Message], moving: [Size], order: Text) {
  for thread in moving {
    for position in copy @pending(thread).positions {
      message = messages[position]
      if message.kind is :request(_) and @is_answered_after(message, order) { @start_round(order) }
    }
  }

  for thread in moving { @move(messages, thread, order) }
}

// When a follow-up supplies the number, a request that's still waiting has to move with it, and so
// do that request's chases, or the clock would start again. A chase gives its number to a wait that
// has none, but leaves a numbered wait where it is.
fn Clerk.name(edit self, messages: [Message], thread: Size, order: Text) {
  first = if @orders.has(thread) { thread } else { @pending(thread).chased else thread }
  together = [first] + @pending(first).chases
  moving = together.filter(each => not @named.has(each))
  if moving.size > 1 {
    @move_by_guess(messages, moving, order)
  } else {
    @move(messages, thread, order)
  }

  @named.add(thread)
}

// A fresh request chases the customer's only running wait, unless they're about two orders.
fn Clerk.join_only_wait(edit self, messages: [Message], fresh: Size) {
  if @running.size != 1 { return }
  wait_order = @running.keys()[0]
  waiting = @running.get(wait_order) else panic("that's its key")
  match @orders.get(fresh) {
    some(order) => if wait_order is none {
      moving = Set.of(waiting.filter(thread => not @orders.has(thread)).into_list()).keys()
      @move_by_guess(messages, moving, order)
    }
    none => {
      first = waiting[0]
      if wait_order is some(order) { @move(messages, fresh, order) }
      @pending(fresh).chased = first
      @pending(first).chases.push(fresh)
    }
  }
}

fn Clerk.add(edit self, messages: [Message], link: Link) {
  if link.order is some(order) and not @named.has(link.thread) {
    @name(messages, link.thread, order)
  }

  if link.is_fresh_request { @join_only_wait(messages, link.thread) }

  message = messages[link.position]
  thread = @matter(@orders.get(link.thread))
  named = (message.subject_orders + message.body_orders).map(order => @matter(order))
  if message.kind is :answer(_) {
    for matter in [thread] + named {
      @trays[matter.order] = Tray { round: matter.round, answered_at: message.at }
      _ = @running.swap_remove(matter.order)
    }
  } else {
    @pending(link.thread).positions.push(link.position)
  }

  if message.kind is :request(_) {
    @running.get_or_insert(thread.order, Deque()).push_back(link.thread)
  }

  @filed[link.position] = Filed { thread, named }
}

// Files the messages at these positions, which are one customer's, oldest first.
pub fn file(messages: [Message], positions: [Size]) -> Map<Size, Filed> {
  // An answer can't be to a request of its own second, so it's taken first.
  links = threads.follow(messages, positions).sorted_by(link => {
    (messages[link.position].at, messages[link.position].kind is not :answer(_))
  })

  var clerk = Clerk {}
  for link in links { clerk.add(messages, link) }

  clerk.filed
}

// Files each of one customer's messages under an order, and moves it if later mail shows another.
//
// Each order has a *tray*, which holds the mail that has come for it since its last answer. Mail
// with no order has a tray too. An answer empties each tray that it counts for. What's still in a
// tray moves with its thread if that thread gets an order, and what has been answered never moves.
//
// A thread's order is either named in its own mail, which is certain, or is a *guess*: a fresh
// request is taken to chase the customer's only running wait, and the two then share whichever
// number they have. A guess gives way if the thread names an order later.
//
// A guess can put a wait in a tray whose last answer came after that wait began. The answer wasn't
// to that wait, so the order starts a new *round*, in which its older answers end nothing. Mail is
// therefore filed under a *matter*, which is an order and one of its rounds.
import ./kinds { Kind }
import ./links { Link, agree, fits_request, follow }
import ./messages { Message }
import ./origins
import ./schedule { Instant }
import ./threads { Order }

part clerk_rules, proofs/clerk

pub data Matter { order: Order, round: Size = 0 }

// A reply counts for its thread's matter, and for that of every order that it names.
pub data Filed {
  matter: Matter,
  named_matters: List<Matter>,
  link: ProofOnly<Link>,
  since: ProofOnly<Instant>,  // when it came under its thread's order
}

// One thread's unanswered mail.
data Pending {
  positions: List<Size> = [],  // of its requests and notices
  chased: Size? = none,        // the thread that it was taken to be chasing
  chases: List<Size> = [],     // the threads that were taken to be chasing it
}

// What has come for one order since its last answer.
data Tray {
  round: Size = 0,
  answered_at: Instant? = none,         // in this round
  pending: Map<Size, Pending> = Map(),  // by thread
}

type Clerk {
  filed: Map<Size, Filed> = Map(),  // by the message's position
  orders: Map<Size, Text> = Map(),  // by thread
  certain: Set<Size> = Set(),       // the threads whose order isn't a guess
  trays: Map<Order, Tray> = Map(),

  // The threads of each running wait's requests. Any but the first may have moved away since.
  running: Map<Order, Deque<Size>> = Map(),

  now: ProofOnly<Instant>,  // the time of the message that's being filed
}

fn Clerk.tray(edit self, order: Order) -> edit Tray { @trays.get_or_insert(order, Tray {}) }

fn Clerk.pending(edit self, thread: Size) -> edit Pending {
  order = @orders.get(thread)
  @tray(order).pending.get_or_insert(thread, Pending {})
}

fn Clerk.matter(self, order: Order) -> Matter {
  Matter { order, round: @trays.get(order)?.round else 0 }
}

fn Clerk.is_answered_after(self, message: Message, order: Order) -> Bool {
  @trays.get(order)?.answered_at is some(at) and message.at < at
}

fn Clerk.refile(edit self, positions: [Size], order: Order) {
  claim @is_refiled(old self, positions, (old self).matter(order))

  matter = @matter(order)
  for i, position in positions {
    invariant @is_refiled(old self, positions[..i], matter)

    edit filed = @filed.get(position) else panic("pending mail is filed")
    filed.since = proof_only(if filed.matter.order == order { filed.since } else { @now })
    filed.matter = matter
  }
}

fn Clerk.start_round(edit self, messages: [Message], order: Order) {
  proved require @is_sound(messages)
  claim @is_sound(messages) and @keeps(old self)
  claim @matter(order).round == (old self).matter(order).round + 1

  edit tray = @tray(order)
  tray.round += 1
  tray.answered_at = none
  positions = tray.pending.values().flat_map(pending => pending.positions)
  prove every position in positions {
    any thread: Size { (old self).holds(order, thread, position) }
  }

  prove every thread: Size {
    every position: Size {
      if (old self).holds(order, thread, position) { positions.has(position) }
    }
  }

  @refile(positions, order)
  prove @is_tidy()
  proof a_new_round_is_timely(old self, self, messages, order)
}

fn Clerk.forget_moved_threads(edit self, from: Order) {
  claim identical(self, Clerk { ..old self, running: @running })

  edit left = @running.get(from) else return
  while left.first() is some(first) and @orders.get(first) != from { left.pop_front() }
  if left.is_empty() { _ = @running.swap_remove(from) }
}

// What has been answered stays where its answer is.
fn Clerk.move(edit self, messages: [Message], thread: Size, order: Text) {
  proved require @is_sound(messages) and not @certain.has(thread)
  claim @is_sound(messages) and @keeps(old self) and @orders.get(thread) == order
  claim @has_rounds_of(old self)

  from = @orders.get(thread)
  if from == order { return }
  @orders[thread] = order
  var pending = @tray(from).pending.swap_remove(thread) else {
    proof moving_is_tidy(old self, self, messages, thread, order)
    proof moving_is_timely(old self, self, messages, thread, order)
    return
  }

  @refile(pending.positions, order)

  pending.positions.retain(position => not @is_answered_after(messages[position], order))
  if pending.positions.any(position => messages[position].kind is :request(_)) {
    @running.get_or_insert(order, Deque()).push_back(thread)
  }

  @tray(order).pending[thread] = pending
  proof moving_is_tidy(old self, self, messages, thread, order)
  proof moving_is_timely(old self, self, messages, thread, order)
  @forget_moved_threads(from)
}

fn Clerk.has_request_before_answer(self, messages: [Message], thread: Size, order: Text) -> Bool {
  tray = @trays.get(@orders.get(thread)) else return false
  pending = tray.pending.get(thread) else return false
  pending.positions.any(
    position => messages[position].kind is :request(_)
      and @is_answered_after(messages[position], order)
  )
}

// Moves the threads of one wait, which no earlier answer about that order may then cut in two.
fn Clerk.move_by_guess(edit self, messages: [Message], moving: [Size], order: Text) {
  proved require @is_sound(messages) and every thread in moving { not @certain.has(thread) }
  claim @is_sound(messages) and @keeps(old self)
  claim @has_rounds_of(old self) == not (old self).would_cut(messages, moving, order)

  if moving.any(thread => @has_request_before_answer(messages, thread, order)) {
    @start_round(messages, order)
  }

  spec ready = self
  for thread in moving {
    invariant @is_sound(messages) and @keeps(old self) and @has_rounds_of(ready)

    @move(messages, thread, order)
  }
}

// When a follow-up supplies the number, a request that's still waiting has to move with it, and so
// do that request's chases, or the clock would start again. A chase gives its number to a wait that
// has none, but leaves a numbered wait where it is.
fn Clerk.name(edit self, messages: [Message], thread: Size, order: Text) {
  proved require @is_sound(messages) and not @certain.has(thread)
  claim @is_sound(messages) and @keeps(old self) and @orders.get(thread) == order
  claim @has_rounds_of(old self)
    or (Clerk.move_by_guess called and (old self).is_in_a_chase(thread))

  first = if @orders.has(thread) { thread } else { @pending(thread).chased else thread }
  together = [first] + @pending(first).chases
  moving = together.filter(each => not @certain.has(each))
  proof same_mail_is_sound(old self, self, messages)
  prove @has_rounds_of(old self)
  prove together.size == 1 or (old self).is_in_a_chase(thread)
  if moving.size > 1 { @move_by_guess(messages, moving, order) }
  @move(messages, thread, order)
}

// A fresh request chases the customer's only running wait, unless they're about two orders.
fn Clerk.join_only_wait(edit self, messages: [Message], fresh: Size) {
  proved require @is_sound(messages)
  claim @is_sound(messages) and @keeps(old self)
  claim @has_rounds_of(old self) or (Clerk.move_by_guess called and old @orders.has(fresh))

  if @running.size != 1 { return }
  wait_order = @running.keys()[0]
  waiting = @running.get(wait_order) else panic("that's its key")
  match @orders.get(fresh) {
    some(order) => if wait_order is none {
      moving = Set.of(waiting.filter(thread => not @orders.has(thread)).into_list()).keys()
      @move_by_guess(messages, moving, order)
    }
    none => {
      first = waiting[0]
      if wait_order is some(order) { @move(messages, fresh, order) }
      spec moved = self
      @pending(fresh).chased = first
      @pending(first).chases.push(fresh)
      proof same_mail_is_sound(moved, self, messages)
    }
  }
}

fn Clerk.add(edit self, messages: [Message], link: Link) {
  proved require @is_sound(messages) and @agrees_with(link) and not @filed.has(link.position)
  proved require @is_ready_for(messages, link.position)
  claim @is_sound(messages) and @now == messages[link.position].at
  claim every other: Link {
    if (old self).agrees_with(other) and agree(link, other) { @agrees_with(other) }
  }

  claim every position: Size {
    @link_at(position)
      == if position == link.position { some(link) } else { (old self).link_at(position) }
  }

  // Only a guess starts a round, so an ordinary follow-up never does.
  claim @has_rounds_of(old self)
    or (Clerk.move_by_guess called
      and (link.is_fresh_request or (old self).is_in_a_chase(link.thread)))

  @now = proof_only(messages[link.position].at)
  prove @is_sound(messages)
  if link.order is some(order) and not @certain.has(link.thread) {
    @name(messages, link.thread, order)
    @certain.add(link.thread)
    prove @is_sound(messages)
  }

  if link.is_fresh_request { @join_only_wait(messages, link.thread) }

  spec before = self
  @put(messages, link)
  proof putting_is_timely(before, self, messages, link)
}

// Files a message under its thread's order. An answer empties each tray that it counts for.
fn Clerk.put(edit self, messages: [Message], link: Link) {
  proved require @is_tidy() and not @filed.has(link.position)
  proved require link.order is none or (@certain.has(link.thread) and @agrees_with(link))
  claim @is_tidy() and has_put(old self, self, messages, link)

  message = messages[link.position]
  own = @matter(@orders.get(link.thread))
  named_matters = (link.subject_orders + message.body_orders).map(order => @matter(order))
  if message.kind is :answer(_) {
    matters = [own] + named_matters
    for i, matter in matters {
      invariant @is_tidy()
      invariant every order: Order {
        if matters[..i].has((old self).matter(order)) {
          @trays.get(order) is some(tray)
            and tray.pending.is_empty()
            and tray.answered_at == message.at
            and @matter(order) == (old self).matter(order)
        } else {
          identical(@trays.get(order), (old @trays).get(order))
        }
      }

      @trays[matter.order] = Tray { round: matter.round, answered_at: message.at }
      _ = @running.swap_remove(matter.order)
    }
  } else {
    @pending(link.thread).positions.push(link.position)
  }

  if message.kind is :request(_) {
    @running.get_or_insert(own.order, Deque()).push_back(link.thread)
  }

  @filed[link.position] = Filed { matter: own, named_matters, link: proof_only(link), since: @now }
}

// An answer can't be to a request of its own second, but an acknowledgment can.
table turn(kind: Kind) -> Int {
  :answer(_)                                 => 0
  :request(_) or :thanks(_) or :dismissed(_) => 1
  else                                       => 2
}

// Files the messages at these positions, which are one customer's, in the order of their times.
pub fn file(messages: [Message], positions: [Size]) -> Map<Size, Filed> {
  proved require positions.strictly_sorted((a, b) => a < b)
  claim every position: Size { result.has(position) == positions.has(position) }
  claim keeps_orders_apart(result, messages)
  claim takes_rounds_in_turn(result, messages)
  claim keeps_threads_together(result, messages)
  claim keeps_requests_answered(result, messages) and has_only_named_orders(result, messages)
  claim links_unmailed_answers(result, messages)

  // Within its second, a notice also comes after any notice that it replies to.
  by_kind = positions.sorted_by(position => (messages[position].at, turn(messages[position].kind)))
  traced = origins.trace_back(messages, by_kind)
  in_turn = positions.sorted_by(position => {
    (messages[position].at, turn(messages[position].kind), traced.get(position)?.depth else 0)
  })

  links = follow(messages, in_turn, traced)
  var clerk = Clerk {
    now: proof_only(if links.is_empty() { 0 } else { messages[links[0].position].at }),
  }

  prove every j in 0..links.size {
    every i in 0..j { links[i].position != links[j].position }
  }

  prove every position in positions { in_turn.has(position) }
  prove every position in in_turn { positions.has(position) }
  for i, link in links {
    invariant clerk.is_sound(messages) and every other in links { clerk.agrees_with(other) }
    invariant every j in i..links.size { clerk.is_ready_for(messages, links[j].position) }
    invariant every j, other in links { clerk.filed.has(other.position) == (j < i) }
    invariant every position: Size {
      if clerk.link_at(position) is some(done) { done.position == position and links.has(done) }
    }

    clerk.add(messages, link)
  }

  // Without this step, the proof that orders stay apart takes a long search.
  prove every position, filed in clerk.filed {
    clerk.link_at(position) == filed.link
      and position < messages.size
      and fits_request(filed.link.order, messages[position], filed.link)
  }

  clerk.filed
}

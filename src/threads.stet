// Follows one customer's threads, and finds the order that each of them names.
import ./early_notices { EarlyNotices, starts_thread }
import ./messages { Message }
import ./origins { Origins, is_notice }
import ./tickets { Tickets, is_ticket_number }
import ./unlinked_notices { UnlinkedNotices }

part proofs/threads

// An order's number, or none for mail that's tied to no order.
pub type Order = Text?

// Ties the message at `position` to its thread.
pub data Link {
  position: Size,
  thread: Size,
  order: Order,                // the one that the thread had named by then
  is_fresh_request: Bool,      // one that is tied to no earlier thread
  subject_orders: List<Text>,  // its subject's numbers, without any ticket numbers
}

data Thread {
  first: Size,  // the position of its first mail
  order: Order,
  has_request: Bool = false,
}

type Threads {
  all: List<Thread> = [],
  by_id: Map<Text, Size> = Map(),
  by_topic: Map<Text, Size> = Map(),  // the latest with that topic
  by_position: Map<Size, Size> = Map(),
}

// Where a message was put.
data Place {
  thread: Size,
  order: Order,  // the one that the thread has named by now

  // The position of the thread's first mail, which may be this one. It's none if the thread had a
  // request already, since this message then can't be what started it.
  opened_by: Size?,
}

fn named_order(message: Message, subject_orders: [Text]) -> Order {
  subject_orders.first() else message.body_orders.first()
}

fn Threads.by_parents(self, message: Message) -> Size? {
  for parent in message.parents {
    if @by_id.get(parent) is some(thread) { return thread }
  }

  none
}

// The thread that a message replies in, or none if it's fresh. A person's reply that has lost its
// headers goes by its subject.
fn Threads.replied_in(self, message: Message) -> Size? {
  claim result is none or message.is_reply()

  if message.kind is :notice(_) or not message.is_reply() {
    @by_parents(message)
  } else {
    @by_parents(message) else @by_topic.get(message.topic)
  }
}

fn Threads.by_early_reply(self, message: Message, early: EarlyNotices) -> Size? {
  @by_id.get(try early.awaited_id(message))
}

// Subjects such as "Help" recur, so one only links a message that can't be about another order.
fn Threads.by_subject(self, message: Message, subject_orders: [Text]) -> Size? {
  thread = try @by_topic.get(message.topic)
  if named_order(message, subject_orders) is none or @all[thread].order is none {
    thread
  } else {
    none
  }
}

fn Threads.find(
  self,
  message: Message,
  subject_orders: [Text],
  early: EarlyNotices,
  unlinked: UnlinkedNotices,
) -> Size? {
  if message.settles is some(request) {
    return @by_position.get(request) else panic("a request comes before the answer that settles it")
  }

  if @by_parents(message) is some(thread) { return thread }
  if early.is_early(message) { return @by_early_reply(message, early) }
  unlinked.guess_thread(message)
    else @by_early_reply(message, early)
    else @by_subject(message, subject_orders)
}

// A customer may reply to old mail, and put a new order in its subject.
fn Thread.is_left_by(self, message: Message, subject_orders: [Text]) -> Bool {
  match message.kind {
    :request(_) => {
      // A thread with no order takes the request's, so there's no need to leave it.
      order = @order else return false

      // A reply's body may mention any order, but a fresh mail's says what it's about.
      goes_by_body = subject_orders.is_empty() and message.parents.is_empty()
      about = if goes_by_body { message.body_orders } else { subject_orders }
      not about.is_empty() and not about.has(order)
    }
    :dismissed(_) => {
      if subject_orders.is_empty() { return false }

      // It gives no thread an order, so it has to leave one that has none.
      order = @order else return true
      not subject_orders.has(order)
    }
    :answer(_) | :notice(_) | :forward | :thanks(_) => false
  }
}

// Lets later mail find the message's thread.
fn Threads.index(edit self, position: Size, message: Message, thread: Size) {
  // A thank-you draws nothing into its thread but the replies to it, so that it moves no wait.
  // Nor does a dismissed request, or an answer that isn't mail.
  if message.kind is not (:thanks(_) | :dismissed(_)) and message.settles is none {
    @by_topic[message.topic] = thread

    // Replies to a message that the export lacks still belong together.
    for parent in message.parents {
      if not @by_id.has(parent) { @by_id[parent] = thread }
    }
  }

  @send_replies_to(thread, message)
  @by_position[position] = thread
}

fn Threads.send_replies_to(edit self, thread: Size, message: Message) {
  if message.id is some(id) { @by_id[id] = thread }
}

// Adds a message to its thread, which may be a new one.
fn Threads.add(
  edit self,
  position: Size,
  message: Message,
  subject_orders: [Text],
  early: EarlyNotices,
  unlinked: UnlinkedNotices,
) -> Place {
  claim result.thread < @all.size
    and result.order == @all[result.thread].order
    and not @all[result.thread].is_left_by(message, subject_orders)
  claim if message.kind is :answer(_) and message.settles is some(request) {
    (old @by_position).get(request) == result.thread
  }

  // No thread is lost, and none changes an order that it has named.
  claim every i, was in old @all {
    i < @all.size and (was.order is none or @all[i].order == was.order)
  }

  found = @find(message, subject_orders, early, unlinked)
  index = if found is some(known) and not @all[known].is_left_by(message, subject_orders) {
    known
  } else {
    is_early_notice = message.kind is :notice(_) and early.is_early(message)
    order = if is_early_notice { none } else { named_order(message, subject_orders) }
    @all.push(Thread { first: position, order })
    @all.size - 1
  }

  @index(position, message, index)
  edit thread = @all[index]
  opened_by = if thread.has_request { none } else { some(thread.first) }
  if message.kind is :request(_) {
    thread.order = thread.order else named_order(message, subject_orders)
    thread.has_request = true
  }

  Place { thread: index, order: thread.order, opened_by }
}

// What's known of one customer's mail so far. Each part looks after its own state.
type Linker {
  threads: Threads = Threads {},
  early: EarlyNotices,
  unlinked: UnlinkedNotices = UnlinkedNotices.new(),
  tickets: Tickets = Tickets.new(),
}

fn Linker.add(edit self, messages: [Message], position: Size) -> Link {
  message = messages[position]
  subject_orders = @tickets.orders_in_subject(message, @threads.replied_in(message))
  place = @threads.add(position, message, subject_orders, @early, @unlinked)

  @tickets.note_mail(message, subject_orders, place.thread)
  @early.note_mail(message)
  begins_it =
    place.opened_by is some(first) and @early.gives_thread_its_subject(message, messages[first])
  @unlinked.note_mail(message, place.thread, begins_it)

  is_fresh_request = message.kind is :request(_)
    and place.opened_by is some(first)
    and starts_thread(message, messages[first])
  Link { position, thread: place.thread, order: place.order, is_fresh_request, subject_orders }
}

// A notice is tied to its origin once both have been added, whichever of them came last. Replies to
// it then go to the origin's thread, and it may add ticket numbers there.
fn Linker.tie_notices(edit self, messages: [Message], traced: Origins, added: Size) {
  proved require @has_true_tickets(messages)
  proved require every position, _ in traced { is_notice(messages, position) }
  claim @has_true_tickets(messages)
  claim identical(@threads.all, old @threads.all)
    and identical(@threads.by_position, old @threads.by_position)

  origin = traced.get(added)?.position else added
  if traced.has(added) { @early.hold(added, origin) }

  thread = @threads.by_position.get(origin) else return
  for notice in @early.release(origin) {
    @threads.send_replies_to(thread, messages[notice])
    @tickets.note_notice(messages[notice], messages[origin], thread, @threads.all[thread].order)
  }
}

// A link has the orders in its message's subject and no others. It only lacks a ticket number, and
// then only in a reply.
pub spec fn Link.has_true_orders(self, messages: [Message]) -> Bool {
  message = messages.get(@position) else return false
  (every number in @subject_orders { message.subject_numbers.has(number) })
    and every number in message.subject_numbers {
      @subject_orders.has(number) or (message.is_reply() and is_ticket_number(number, messages))
    }
}

// The message names the order. A ticket number in its subject names none.
pub spec fn Link.names_order(self, message: Message, order: Order) -> Bool {
  order is some(number) and (@subject_orders.has(number) or message.body_orders.has(number))
}

// A request is about an order in its subject, if it has any there, even if it's dismissed. Failing
// that, one that isn't dismissed and replies to nothing is about an order in its body.
pub spec fn fits_request(order: Order, message: Message, link: Link) -> Bool {
  if message.kind is not (:request(_) | :dismissed(_)) {
    true
  } else if not link.subject_orders.is_empty() {
    order is some(number) and link.subject_orders.has(number)
  } else if message.kind is :request(_)
      and message.parents.is_empty()
      and not message.body_orders.is_empty() {
    order is some(number) and message.body_orders.has(number)
  } else {
    true
  }
}

// No thread is about two orders.
pub spec fn agree(a: Link, b: Link) -> Bool {
  a.thread != b.thread or a.order is none or b.order is none or a.order == b.order
}

// An answer that isn't mail is in the thread of the request that it settles.
pub spec fn is_with_its_request(link: Link, links: [Link], messages: [Message]) -> Bool {
  message = messages.get(link.position) else return false
  if message.kind is :answer(_) and message.settles is some(position) {
    any request in links {
      request.position == position and request.thread == link.thread
    }
  } else {
    true
  }
}

// The positions are those of one customer's messages, oldest first, and `traced` is of their
// notices.
pub fn follow(messages: [Message], positions: [Size], traced: Origins) -> List<Link> {
  proved require every position, _ in traced { is_notice(messages, position) }
  claim result.size == positions.size and every i, link in result { link.position == positions[i] }
  claim every link in result {
    link.position < messages.size and fits_request(link.order, messages[link.position], link)
  }

  claim every link in result { link.has_true_orders(messages) }
  claim every a in result {
    every b in result { agree(a, b) }
  }

  claim every link in result { is_with_its_request(link, result, messages) }

  var linker = Linker { early: EarlyNotices.new(messages, positions) }, links = List<Link>()
  for position in positions {
    invariant every link in links {
      link.thread < linker.threads.all.size
        and (link.order is none or link.order == linker.threads.all[link.thread].order)
    }

    invariant every done, its_thread in linker.threads.by_position {
      any link in links { link.position == done and link.thread == its_thread }
    }

    invariant every link in links { link.has_true_orders(messages) }
    invariant linker.has_true_tickets(messages)

    links.push(linker.add(messages, position))
    linker.tie_notices(messages, traced, position)
  }

  links
}

// Follows one customer's threads, and finds the order that each of them names.
import ./messages { Message }
import ./origins { Origins, is_notice }
import ./tickets as ticket_numbers { Tickets, is_ticket_number }

part proofs/threads

// An order's number, or none for mail that's tied to no order.
pub type Order = Text?

// Ties the message at `position` to its thread.
pub data Link {
  position: Size,
  thread: Size,
  order: Order,                // the one that the thread had named by then
  is_fresh_request: Bool,      // one that is tied to no earlier thread
  subject_orders: List<Text>,  // its subject's numbers, without any ticket numbers
}

data Thread { order: Order, has_request: Bool = false }

data Asked { thread: Size, topic: Text }

type Threads {
  to_come: Set<Text>,  // the ids of the messages that haven't been added yet
  all: List<Thread> = [],
  by_id: Map<Text, Size> = Map(),
  by_topic: Map<Text, Size> = Map(),
  by_position: Map<Size, Size> = Map(),
  begun: Map<Text, Size> = Map(),  // the latest that the customer began, by its first topic
  just_asked: Asked? = none,       // the customer's last mail, unless an answer came after it

  // The notices whose origin is still to come, by its position.
  untied: Map<Size, List<Size>> = Map(),
}

fn named_order(message: Message, subject_orders: [Text]) -> Order {
  subject_orders.first() else message.body_orders.first()
}

fn Threads.by_parents(self, message: Message) -> Size? {
  for parent in message.parents {
    if @by_id.get(parent) is some(thread) { return thread }
  }

  none
}

// The thread that a message replies in, or none if it's fresh. A person's reply that has lost its
// headers goes by its subject.
fn Threads.replied_in(self, message: Message) -> Size? {
  claim result is none or message.is_reply()

  if message.kind is :notice(_) or not message.is_reply() {
    @by_parents(message)
  } else {
    @by_parents(message) else @by_topic.get(message.topic)
  }
}

// A message's own id is already known if a reply to it seems to have come first. But one that an
// earlier message had as its own has just been reused, and links nothing.
fn Threads.by_replies(self, message: Message) -> Size? {
  id = try message.id
  if @to_come.has(id) { try @by_id.get(id) } else { none }
}

fn Threads.precedes_its_parent(self, message: Message) -> Bool {
  message.parents.any(parent => @to_come.has(parent))
}

// An acknowledgment often has nothing to tie it to its request, and yet customers reply to it. One
// that comes after the customer's next request may still repeat its own request's subject.
fn Threads.by_timing(self, message: Message) -> Size? {
  if message.kind is not :notice(_) or named_order(message, message.subject_numbers) is not none {
    return none
  }

  asked = try @just_asked
  if message.topic == asked.topic or message.topic.is_empty() { return asked.thread }
  @begun.get(message.topic) else asked.thread
}

// Subjects such as "Help" recur, so one only links a message that can't be about another order.
fn Threads.by_subject(self, message: Message, subject_orders: [Text]) -> Size? {
  thread = try @by_topic.get(message.topic)
  if named_order(message, subject_orders) is none or @all[thread].order is none {
    thread
  } else {
    none
  }
}

fn Threads.find(self, message: Message, subject_orders: [Text]) -> Size? {
  if message.settles is some(request) {
    return @by_position.get(request) else panic("a request comes before the answer that settles it")
  }

  if @by_parents(message) is some(thread) { return thread }

  // A reply that seems to precede its request mustn't drag that request into a guessed thread.
  if @precedes_its_parent(message) { return @by_replies(message) }
  @by_timing(message) else @by_replies(message) else @by_subject(message, subject_orders)
}

// A customer may reply to old mail, and put a new order in its subject.
fn Thread.is_left_by(self, message: Message, subject_orders: [Text]) -> Bool {
  match message.kind {
    :request(_) => {
      // A thread with no order takes the request's, so there's no need to leave it.
      order = @order else return false

      // A reply's body may mention any order, but a fresh mail's says what it's about.
      goes_by_body = subject_orders.is_empty() and message.parents.is_empty()
      about = if goes_by_body { message.body_orders } else { subject_orders }
      not about.is_empty() and not about.has(order)
    }
    :dismissed(_) => {
      if subject_orders.is_empty() { return false }

      // It gives no thread an order, so it has to leave one that has none.
      order = @order else return true
      not subject_orders.has(order)
    }
    :answer(_) | :notice(_) | :forward | :thanks(_) => false
  }
}

// Adds a message to its thread, which may be a new one, and returns that thread's position.
fn Threads.add(edit self, message: Message, subject_orders: [Text]) -> Size {
  claim (old @all).is_prefix_of(@all)
    and result < @all.size
    and not @all[result].is_left_by(message, subject_orders)
  claim if message.kind is :answer(_) and message.settles is some(request) {
    @by_position.get(request) == result
  }

  found = @find(message, subject_orders)
  thread = if found is some(known) and not @all[known].is_left_by(message, subject_orders) {
    known
  } else {
    // An acknowledgment that only seems to come first leaves the number to its request.
    is_early = message.kind is :notice(_) and @precedes_its_parent(message)
    @all.push(Thread { order: if is_early { none } else { named_order(message, subject_orders) } })
    @all.size - 1
  }

  // A thank-you draws nothing into its thread but the replies to it, so that it moves no wait.
  // Nor does a dismissed request, or an answer that isn't mail.
  if message.kind is not (:thanks(_) | :dismissed(_)) and message.settles is none {
    @by_topic[message.topic] = thread

    // Replies to a message that the export lacks still belong together.
    for parent in message.parents {
      if not @by_id.has(parent) { @by_id[parent] = thread }
    }
  }

  if message.id is some(id) {
    @by_id[id] = thread
    _ = @to_come.swap_remove(id)
  }

  if message.is_from_customer() { @just_asked = Asked { thread, topic: message.topic } }
  if message.kind is :answer(_) { @just_asked = none }
  thread
}

// A reply to a notice belongs in the thread of the notice's origin. If the notice seems to come
// first, that thread isn't known until its origin has been added.
fn Threads.tie_notices(
  edit self,
  edit tickets: Tickets,
  messages: [Message],
  traced: Origins,
  added: Size,
) {
  proved require @has_true_tickets(tickets, messages)
  proved require every position, _ in traced { is_notice(messages, position) }
  claim @has_true_tickets(tickets, messages)
  claim identical(@all, old @all) and identical(@by_position, old @by_position)

  origin = traced.get(added)?.position else added
  if traced.has(added) { @untied.get_or_insert(origin, []).push(added) }

  thread = @by_position.get(origin) else return
  for position in @untied.swap_remove(origin) else [] {
    if messages[position].id is some(id) { @by_id[id] = thread }
    tickets.note_notice(messages[position], messages[origin], thread, @all[thread].order)
  }
}

// A request still starts its thread if its own acknowledgment seems to have come first.
fn starts_thread(request: Message, first: Message) -> Bool {
  first.at == request.at or (request.id is some(id) and first.parents.has(id))
}

// Mail that's no reply has a subject of the customer's own, even if a notice seems to have it
// first.
fn Threads.is_begun_by(self, thread: Size, message: Message, first: Message) -> Bool {
  message.is_from_customer()
    and not @all[thread].has_request
    and not @precedes_its_parent(message)
    and (starts_thread(message, first) or not message.is_reply())
}

// A link has the orders in its message's subject and no others. It only lacks a ticket number, and
// then only in a reply.
pub spec fn Link.has_true_orders(self, messages: [Message]) -> Bool {
  message = messages.get(@position) else return false
  (every number in @subject_orders { message.subject_numbers.has(number) })
    and every number in message.subject_numbers {
      @subject_orders.has(number) or (message.is_reply() and is_ticket_number(number, messages))
    }
}

// The message names the order. A ticket number in its subject names none.
pub spec fn Link.names_order(self, message: Message, order: Order) -> Bool {
  order is some(number) and (@subject_orders.has(number) or message.body_orders.has(number))
}

// A request is about an order in its subject, if it has any there, even if it's dismissed. Failing
// that, one that isn't dismissed and replies to nothing is about an order in its body.
pub spec fn fits_request(order: Order, message: Message, link: Link) -> Bool {
  if message.kind is not (:request(_) | :dismissed(_)) {
    true
  } else if not link.subject_orders.is_empty() {
    order is some(number) and link.subject_orders.has(number)
  } else if message.kind is :request(_)
      and message.parents.is_empty()
      and not message.body_orders.is_empty() {
    order is some(number) and message.body_orders.has(number)
  } else {
    true
  }
}

// No thread is about two orders.
pub spec fn agree(a: Link, b: Link) -> Bool {
  a.thread != b.thread or a.order is none or b.order is none or a.order == b.order
}

// An answer that isn't mail is in the thread of the request that it settles.
pub spec fn is_with_its_request(link: Link, links: [Link], messages: [Message]) -> Bool {
  message = messages.get(link.position) else return false
  if message.kind is :answer(_) and message.settles is some(position) {
    any request in links {
      request.position == position and request.thread == link.thread
    }
  } else {
    true
  }
}

// The positions are those of one customer's messages, oldest first, and `traced` is of their
// notices.
pub fn follow(messages: [Message], positions: [Size], traced: Origins) -> List<Link> {
  proved require every position, _ in traced { is_notice(messages, position) }
  claim result.size == positions.size and every i, link in result { link.position == positions[i] }
  claim every link in result {
    link.position < messages.size and fits_request(link.order, messages[link.position], link)
  }

  claim every link in result { link.has_true_orders(messages) }
  claim every a in result {
    every b in result { agree(a, b) }
  }

  claim every link in result { is_with_its_request(link, result, messages) }

  var threads = Threads { to_come: Set.of(positions.filter_map(position => messages[position].id)) }
  var links = List<Link>(), first_positions = Map<Size, Size>(), tickets = Tickets.new()
  for position in positions {
    invariant every link in links {
      link.thread < threads.all.size
        and (link.order is none or link.order == threads.all[link.thread].order)
    }

    invariant every done, its_thread in threads.by_position {
      any link in links { link.position == done and link.thread == its_thread }
    }

    invariant every link in links { link.has_true_orders(messages) }
    invariant threads.has_true_tickets(tickets, messages)

    message = messages[position]
    subject_orders = tickets.orders_in_subject(message, threads.replied_in(message))
    prove every number in message.subject_numbers {
      subject_orders.has(number) or is_ticket_number(number, messages)
    }

    index = threads.add(message, subject_orders)
    tickets.note_mail(message, subject_orders, index)
    first = first_positions.get_or_insert(index, position)
    if threads.is_begun_by(index, message, messages[first]) { threads.begun[message.topic] = index }

    edit thread = threads.all[index]
    var is_fresh_request = false
    if message.kind is :request(_) {
      is_fresh_request = not thread.has_request and starts_thread(message, messages[first])
      thread = Thread {
        order: thread.order else named_order(message, subject_orders),
        has_request: true,
      }
    }

    links.push(Link {
      position,
      thread: index,
      order: thread.order,
      is_fresh_request,
      subject_orders,
    })

    threads.by_position[position] = index
    threads.tie_notices(edit tickets, messages, traced, position)
  }

  links
}

// Finds the thread of each of one customer's messages, and the order that each thread names.
import ./early_notices { EarlyNotices }
import ./messages { Message }
import ./unlinked_notices { UnlinkedNotices }

// An order's number, or none for mail that's tied to no order.
pub type Order = Text?

// A message on its way into a thread.
pub data Incoming {
  position: Size,
  message: read Message,
  subject_orders: List<Text>,  // its subject's numbers, without any ticket numbers
}

pub data Thread {
  first: Size,  // the position of its first mail
  order: Order,
  has_request: Bool = false,
}

pub type Threads {
  pub readonly all: List<Thread> = [],
  pub readonly by_position: Map<Size, Size> = Map(),
  by_id: Map<Text, Size> = Map(),
  by_topic: Map<Text, Size> = Map(),  // the latest with that topic
}

// Where a message was put.
pub data Place {
  thread: Size,
  order: Order,  // the one that the thread has named by now

  // The position of the thread's first mail, which may be this one. It's none if the thread had a
  // request already, since this message then can't be what started it.
  opened_by: Size?,
}

pub fn Threads.new() -> Threads { Threads {} }

fn Incoming.first_order(self) -> Order { @subject_orders.first() else @message.body_orders.first() }

fn Threads.by_parents(self, message: Message) -> Size? {
  for parent in message.parents {
    if @by_id.get(parent) is some(thread) { return thread }
  }

  none
}

// The thread that a message replies in, or none if it's fresh. A person's reply that has lost its
// headers goes by its subject.
pub fn Threads.replied_in(self, message: Message) -> Size? {
  claim result is none or message.is_reply()

  if message.kind is :notice(_) or not message.is_reply() {
    @by_parents(message)
  } else {
    @by_parents(message) else @by_topic.get(message.topic)
  }
}

fn Threads.by_early_reply(self, message: Message, early: EarlyNotices) -> Size? {
  @by_id.get(try early.awaited_id(message))
}

// Subjects such as "Help" recur, so one only links a message that can't be about another order.
fn Threads.by_subject(self, incoming: Incoming) -> Size? {
  thread = try @by_topic.get(incoming.message.topic)
  if incoming.first_order() is none or @all[thread].order is none { thread } else { none }
}

fn Threads.find(self, incoming: Incoming, early: EarlyNotices, unlinked: UnlinkedNotices) -> Size? {
  message = incoming.message
  if message.settles is some(request) {
    return @by_position.get(request) else panic("a request comes before the answer that settles it")
  }

  if @by_parents(message) is some(thread) { return thread }

  // An early notice mustn't drag its request into a guessed thread.
  if early.is_early(message) { return @by_early_reply(message, early) }
  unlinked.guess_thread(message) else @by_early_reply(message, early) else @by_subject(incoming)
}

// A customer may reply to old mail, and put a new order in its subject.
fn Thread.is_left_by(self, incoming: Incoming) -> Bool {
  (message, subject_orders) = (incoming.message, incoming.subject_orders[..])
  match message.kind {
    :request(_) => {
      // A thread with no order takes the request's, so there's no need to leave it.
      order = @order else return false

      // A reply's body may mention any order, but a fresh mail's says what it's about.
      goes_by_body = subject_orders.is_empty() and message.parents.is_empty()
      about = if goes_by_body { message.body_orders } else { subject_orders }
      not about.is_empty() and not about.has(order)
    }
    :dismissed(_) => {
      if subject_orders.is_empty() { return false }

      // It gives no thread an order, so it has to leave one that has none.
      order = @order else return true
      not subject_orders.has(order)
    }
    :answer(_) | :notice(_) | :forward | :thanks(_) => false
  }
}

// Lets later mail find the message's thread.
fn Threads.remember(edit self, position: Size, message: Message, thread: Size) {
  // A thank-you draws nothing into its thread but the replies to it, so that it moves no wait.
  // Nor does a dismissed request, or an answer that isn't mail.
  if message.kind is not (:thanks(_) | :dismissed(_)) and message.settles is none {
    @by_topic[message.topic] = thread

    // Replies to a message that the export lacks still belong together.
    for parent in message.parents {
      if not @by_id.has(parent) { @by_id[parent] = thread }
    }
  }

  @send_replies_to(thread, message)
  @by_position[position] = thread
}

pub fn Threads.send_replies_to(edit self, thread: Size, message: Message) {
  if message.id is some(id) { @by_id[id] = thread }
}

// Adds a message to its thread, which may be a new one.
pub fn Threads.add(
  edit self,
  incoming: Incoming,
  early: EarlyNotices,
  unlinked: UnlinkedNotices,
) -> Place {
  claim result.thread < @all.size
    and result.order == @all[result.thread].order
    and not @all[result.thread].is_left_by(incoming)
  claim if incoming.message.kind is :answer(_) and incoming.message.settles is some(request) {
    (old @by_position).get(request) == result.thread
  }

  // No thread is lost, and none changes an order that it has named.
  claim every i, was in old @all {
    i < @all.size and (was.order is none or @all[i].order == was.order)
  }

  message = incoming.message
  found = @find(incoming, early, unlinked)
  index = if found is some(known) and not @all[known].is_left_by(incoming) {
    known
  } else {
    // An early notice leaves the order to its request.
    is_early_notice = message.kind is :notice(_) and early.is_early(message)
    order = if is_early_notice { none } else { incoming.first_order() }
    @all.push(Thread { first: incoming.position, order })
    @all.size - 1
  }

  @remember(incoming.position, message, index)
  edit thread = @all[index]
  opened_by = if thread.has_request { none } else { some(thread.first) }
  if message.kind is :request(_) {
    thread.order = thread.order else incoming.first_order()
    thread.has_request = true
  }

  Place { thread: index, order: thread.order, opened_by }
}

// Files each of one customer's messages under an order, and moves it if later mail shows another.
import ./messages { Message }
import ./threads { Link, Order }

type Clerk {
  filed: Map<Size, Order> = Map(),  // by the message's position
  orders: Map<Size, Text> = Map(),  // by thread

  // The positions of the requests and notices since each order's last answer, by thread.
  unanswered: Map<Order, Map<Size, List<Size>>> = Map(),
}

// What has been answered stays where its answer is.
fn Clerk.move(edit self, thread: Size, order: Text) {
  from = @orders.get(thread)
  positions = @unanswered.get_or_insert(from, Map()).swap_remove(thread) else []
  for position in positions { @filed[position] = order }

  @orders[thread] = order
  @unanswered.get_or_insert(order, Map())[thread] = positions
}

fn Clerk.add(edit self, message: Message, link: Link) {
  // When a follow-up supplies the number, a request that's still waiting has to move with it, or
  // the clock would start again.
  if link.order is some(order) and not @orders.has(link.thread) { @move(link.thread, order) }

  @filed[link.position] = link.order
  if message.kind is :answer(_) {
    _ = @unanswered.swap_remove(link.order)
  } else {
    @unanswered.get_or_insert(link.order, Map()).get_or_insert(link.thread, []).push(link.position)
  }
}

// Returns the order of each message at these positions, which are one customer's, oldest first.
pub fn orders_of(messages: [Message], positions: [Size]) -> Map<Size, Order> {
  // An answer can't be to a request of its own second, so it's taken first.
  links = threads.follow(messages, positions).sorted_by(link => {
    (messages[link.position].at, messages[link.position].kind is not :answer(_))
  })

  var clerk = Clerk {}
  for link in links { clerk.add(messages[link.position], link) }

  clerk.filed
}

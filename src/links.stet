// Links each of one customer's messages to its thread, oldest first. That takes three jobs:
// - threads.stet finds the thread.
// - origins.stet, early_notices.stet and unlinked_notices.stet tie notices to their requests.
// - tickets.stet tells a helpdesk's ticket numbers from orders.
import ./early_notices { EarlyNotices, starts_thread }
import ./messages { Message }
import ./origins { Origins, is_notice }
import ./threads { Incoming, Order, Threads }
import ./tickets { Tickets, is_ticket_number }
import ./unlinked_notices { UnlinkedNotices }

part proofs/links

// Ties the message at `position` to its thread.
pub data Link {
  position: Size,
  thread: Size,
  order: Order,                // the one that the thread had named by then
  is_fresh_request: Bool,      // one that is tied to no earlier thread
  subject_orders: List<Text>,  // its subject's numbers, without any ticket numbers
}

// What's known of one customer's mail so far. Each part looks after its own state.
type Linker {
  threads: Threads = Threads.new(),
  early: EarlyNotices,
  unlinked: UnlinkedNotices = UnlinkedNotices.new(),
  tickets: Tickets = Tickets.new(),
}

fn Linker.add(edit self, messages: [Message], position: Size) -> Link {
  message = messages[position]
  subject_orders = @tickets.orders_in_subject(message, @threads.replied_in(message))
  incoming = Incoming { position, message, subject_orders }
  place = @threads.add(incoming, @early, @unlinked)

  @tickets.note_mail(incoming, place.thread)
  @early.note_mail(message)
  begins_it =
    place.opened_by is some(first) and @early.gives_thread_its_subject(message, messages[first])
  @unlinked.note_mail(message, place.thread, begins_it)

  is_fresh_request = message.kind is :request(_)
    and place.opened_by is some(first)
    and starts_thread(message, messages[first])
  Link {
    position,
    thread: place.thread,
    order: place.order,
    is_fresh_request,
    subject_orders: take incoming.subject_orders,
  }
}

// A notice is tied to its origin once both have been added, whichever of them came last. Replies to
// it then go to the origin's thread, and it may add ticket numbers there.
fn Linker.tie_notices(edit self, messages: [Message], traced: Origins, added: Size) {
  proved require @has_true_tickets(messages)
  proved require every position, _ in traced { is_notice(messages, position) }
  claim @has_true_tickets(messages)
  claim identical(@threads.all, old @threads.all)
    and identical(@threads.by_position, old @threads.by_position)

  origin = traced.get(added)?.position else added
  if traced.has(added) { @early.hold(added, origin) }

  thread = @threads.by_position.get(origin) else return
  for notice in @early.release(origin) {
    @threads.send_replies_to(thread, messages[notice])
    @tickets.note_notice(messages[notice], messages[origin], thread, @threads.all[thread].order)
  }
}

// A link has the orders in its message's subject and no others. It only lacks a ticket number, and
// then only in a reply.
pub spec fn Link.has_true_orders(self, messages: [Message]) -> Bool {
  message = messages.get(@position) else return false
  (every number in @subject_orders { message.subject_numbers.has(number) })
    and every number in message.subject_numbers {
      @subject_orders.has(number) or (message.is_reply() and is_ticket_number(number, messages))
    }
}

// The message names the order. A ticket number in its subject names none.
pub spec fn Link.names_order(self, message: Message, order: Order) -> Bool {
  order is some(number) and (@subject_orders.has(number) or message.body_orders.has(number))
}

// A request is about an order in its subject, if it has any there, even if it's dismissed. Failing
// that, one that isn't dismissed and replies to nothing is about an order in its body.
pub spec fn fits_request(order: Order, message: Message, link: Link) -> Bool {
  if message.kind is not (:request(_) | :dismissed(_)) {
    true
  } else if not link.subject_orders.is_empty() {
    order is some(number) and link.subject_orders.has(number)
  } else if message.kind is :request(_)
      and message.parents.is_empty()
      and not message.body_orders.is_empty() {
    order is some(number) and message.body_orders.has(number)
  } else {
    true
  }
}

// No thread is about two orders.
pub spec fn agree(a: Link, b: Link) -> Bool {
  a.thread != b.thread or a.order is none or b.order is none or a.order == b.order
}

// An answer that isn't mail is in the thread of the request that it settles.
pub spec fn is_with_its_request(link: Link, links: [Link], messages: [Message]) -> Bool {
  message = messages.get(link.position) else return false
  if message.kind is :answer(_) and message.settles is some(position) {
    any request in links {
      request.position == position and request.thread == link.thread
    }
  } else {
    true
  }
}

// The positions are those of one customer's messages, oldest first, and `traced` is of their
// notices.
pub fn follow(messages: [Message], positions: [Size], traced: Origins) -> List<Link> {
  proved require every position, _ in traced { is_notice(messages, position) }
  claim result.size == positions.size and every i, link in result { link.position == positions[i] }
  claim every link in result {
    link.position < messages.size and fits_request(link.order, messages[link.position], link)
  }

  claim every link in result { link.has_true_orders(messages) }
  claim every a in result {
    every b in result { agree(a, b) }
  }

  claim every link in result { is_with_its_request(link, result, messages) }

  var linker = Linker { early: EarlyNotices.new(messages, positions) }, links = List<Link>()
  for position in positions {
    invariant every link in links {
      link.thread < linker.threads.all.size
        and (link.order is none or link.order == linker.threads.all[link.thread].order)
    }

    invariant every done, its_thread in linker.threads.by_position {
      any link in links { link.position == done and link.thread == its_thread }
    }

    invariant every link in links { link.has_true_orders(messages) }
    invariant linker.has_true_tickets(messages)

    links.push(linker.add(messages, position))
    linker.tie_notices(messages, traced, position)
  }

  links
}

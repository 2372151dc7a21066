// Tells a helpdesk's ticket numbers from orders, in one customer's threads. In Arabic both are a
// "طلب", so the wording can't tell them apart, but where a number first appears can.
import ./messages { Message }
import ./threads { Incoming, Order }

// Each entry is a thread and a number.
pub type Tickets {
  pub readonly from_people: Set<(Size, Text)> = Set(),   // anywhere in a person's mail
  pub readonly from_notices: Set<(Size, Text)> = Set(),  // these are the ticket numbers
}

pub fn Tickets.new() -> Tickets { Tickets {} }

// A notice had the number in its subject, and replied to a customer's mail that didn't have it.
pub spec fn is_ticket_number(number: Text, messages: [Message]) -> Bool {
  any notice in messages {
    notice.kind is :notice(_) and notice.subject_numbers.has(number) and any mail in messages {
      mail.is_from_customer()
        and mail.id is some(id)
        and notice.parents.has(id)
        and not mail.has_number(number)
    }
  }
}

// A ticket number names no order in a reply. `replied_in` is the thread that the message replies
// in, and is none for fresh mail.
pub fn Tickets.orders_in_subject(self, message: Message, replied_in: Size?) -> List<Text> {
  claim every number in result { message.subject_numbers.has(number) }
  claim every number in message.subject_numbers {
    result.has(number)
      or (replied_in is not none and any ticket in @from_notices { ticket.1 == number })
  }

  message.subject_numbers.filter(
    number => not (replied_in is some(thread) and @from_notices.has((thread, number)))
  )
}

// Once a person has named a number in a thread, no notice can make it a ticket number there.
pub fn Tickets.note_mail(edit self, incoming: Incoming, thread: Size) {
  claim identical(@from_notices, old @from_notices) and @from_people.has_all(old @from_people)
  claim incoming.message.kind is :notice(_) or every number: Text {
    if incoming.subject_orders.has(number) or incoming.message.body_orders.has(number) {
      @from_people.has((thread, number))
    }
  }

  if incoming.message.kind is :notice(_) { return }
  for number in incoming.subject_orders + incoming.message.body_orders {
    @from_people.add((thread, number))
  }
}

fn acknowledges(notice: Message, mail: Message) -> Bool {
  mail.is_from_customer() and mail.id is some(id) and notice.parents.has(id)
}

// Any new number in an acknowledgment's subject is a ticket number. `thread` and `order` are those
// of the notice's origin.
pub fn Tickets.note_notice(
  edit self,
  notice: Message,
  origin: Message,
  thread: Size,
  order: Order,
) {
  claim identical(@from_people, old @from_people)
  claim every ticket in @from_notices {
    (old @from_notices).has(ticket)
      or (acknowledges(notice, origin)
        and notice.subject_numbers.has(ticket.1)
        and not @from_people.has((thread, ticket.1)))
  }

  if not acknowledges(notice, origin) { return }
  for number in notice.subject_numbers {
    if order != number and not @from_people.has((thread, number)) {
      @from_notices.add((thread, number))
    }
  }
}

// What `follow` keeps true of ticket numbers from one message to the next.
part of links

// Whatever a customer's mail names is known to its thread, unless it's a ticket number already.
spec fn Linker.knows(self, message: Message, thread: Size, messages: [Message]) -> Bool {
  not message.is_from_customer() or every number: Text {
    if message.has_number(number) {
      @tickets.from_people.has((thread, number)) or is_ticket_number(number, messages)
    }
  }
}

spec fn Linker.has_true_tickets(self, messages: [Message]) -> Bool {
  (every ticket in @tickets.from_notices { is_ticket_number(ticket.1, messages) })
    and (every position, thread in @threads.by_position {
      position < messages.size and @knows(messages[position], thread, messages)
    })
    and every _, notices in @early.held {
      every position in notices { is_notice(messages, position) }
    }
}

// Puts the messages of all the exports in order, and corrects what only their neighbors can show.
import ./kinds { Kind }
import ./messages { Message }
import ./schedule { Instant }

// Returns the messages oldest first, and keeps only the first copy of one that was exported twice.
pub fn in_order(take messages: List<Message>) -> List<Message> {
  messages.sort_by_int(message => message.at)

  // Some programs reuse an id, so that isn't enough to tell a copy by.
  var seen = Set<(Text?, Instant?, Text, Kind)>(), kept = List<Message>()
  for message in take messages {
    key = (message.id, message.sent_at, message.topic, message.kind)
    if message.id is not none and seen.has(key) { continue }
    seen.add(key)
    kept.push(message)
  }

  kept
}

data Request { at: Instant, id: Text? }

// A reply to some other message may have crossed the request by chance. Two servers' clocks differ,
// so an instant reply can seem to be the earlier of the two.
fn is_instant(sent: Instant, parent: Text?, requests: [Request], seconds: Size) -> Bool {
  start = requests.partition_point(request => request.at < sent - seconds)
  end = requests.partition_point(request => request.at <= sent + seconds)
  requests[start..end].any(request => parent is none or request.id == parent)
}

// Turns each answer that came too quickly for a person into a notice. The messages are in order.
pub fn unmask_instant_replies(edit messages: [Message], seconds: Size) {
  var requests = Map<Text, List<Request>>()
  for message in messages {
    if message.kind is :request(customer) {
      requests.get_or_insert(customer, []).push(Request { at: message.at, id: message.id })
    }
  }

  counted = Set.of(messages.filter_map(message => message.id))
  for edit message in messages {
    :answer(customers) = message.kind else continue

    // A helpdesk may reply to its own ticket id, which no mail has.
    parent = message.parents.first_where(id => counted.has(id))
    if customers.any(
      to => requests.get(to) is some(theirs) and is_instant(message.at, parent, theirs, seconds)
    ) {
      message.kind = :notice(customers)
    }
  }
}

// Two servers' clocks differ, so an acknowledgment can be dated before the request that it replies
// to. Mail is put in threads oldest first, so the two then come in the wrong order. This is how
// they still end up together, with the request in charge:
//
// 1. The notice comes, and `is_early`, since a mail that it replies to is still to come. It's put
//    in no thread by a guess, which would drag its request in too. Unless its headers lead to a
//    thread, it opens one. That thread is known by the request's id, and has no order yet.
// 2. The request comes, and finds that thread by its `awaited_id`. It gives the thread its order,
//    and `starts_thread` just as if it had come first.
// 3. The request's own headers, or a new order in its subject, may have taken it to another thread.
//    So the notice is on `hold` until now. On its `release`, replies to it are sent to the thread
//    that the request ended up in.
//
// Any other reply that seems to precede its parent is kept out of a guessed thread in the same way.
import ./messages { Message }

// What one customer's mail is still waiting for.
pub type EarlyNotices {
  to_come: Set<Text>,  // the ids of the messages that haven't come yet

  // The positions of notices, by the position of their origin.
  pub readonly held: Map<Size, List<Size>> = Map(),
}

pub fn EarlyNotices.new(messages: [Message], positions: [Size]) -> EarlyNotices {
  EarlyNotices { to_come: Set.of(positions.filter_map(position => messages[position].id)) }
}

pub fn EarlyNotices.note_mail(edit self, message: Message) {
  if message.id is some(id) { _ = @to_come.swap_remove(id) }
}

pub fn EarlyNotices.is_early(self, message: Message) -> Bool {
  message.parents.any(parent => @to_come.has(parent))
}

// The id by which early replies know this message. There's none if an earlier message had it as its
// own, since those replies were then to that message.
pub fn EarlyNotices.awaited_id(self, message: Message) -> Str? {
  id = try message.id
  if @to_come.has(id) { id } else { none }
}

// `first` is the first mail in the request's thread. That's the request itself, or else may be its
// acknowledgment, if it's of the same second or replies to it.
pub fn starts_thread(request: Message, first: Message) -> Bool {
  first.at == request.at or (request.id is some(id) and first.parents.has(id))
}

// Mail that's no reply has a subject of the customer's own too, even if a notice with no links
// seems to have had it first.
pub fn EarlyNotices.gives_thread_its_subject(self, message: Message, first: Message) -> Bool {
  message.is_from_customer()
    and not @is_early(message)
    and (starts_thread(message, first) or not message.is_reply())
}

pub fn EarlyNotices.hold(edit self, notice: Size, origin: Size) {
  @held.get_or_insert(origin, []).push(notice)
}

pub fn EarlyNotices.release(edit self, origin: Size) -> List<Size> {
  @held.swap_remove(origin) else []
}

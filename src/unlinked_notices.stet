// An acknowledgment often has no headers to tie it to its request, and yet customers reply to it.
// This guesses its thread from what the customer last sent.
import ./messages { Message }

data Asked { thread: Size, topic: Text }

// What's known of one customer's mail so far.
pub type UnlinkedNotices {
  just_asked: Asked? = none,       // their last mail, unless an answer came after it
  begun: Map<Text, Size> = Map(),  // the latest thread that they began, by its first topic
}

pub fn UnlinkedNotices.new() -> UnlinkedNotices { UnlinkedNotices {} }

pub fn UnlinkedNotices.note_mail(edit self, message: Message, thread: Size, begins_it: Bool) {
  if begins_it { @begun[message.topic] = thread }
  if message.is_from_customer() { @just_asked = Asked { thread, topic: message.topic } }
  if message.kind is :answer(_) { @just_asked = none }
}

// Only a notice with no number gets a guess. It goes with the customer's last mail, but one that
// comes after their next request may still repeat its own request's subject.
pub fn UnlinkedNotices.guess_thread(self, message: Message) -> Size? {
  if message.kind is not :notice(_) { return none }
  if not (message.subject_numbers.is_empty() and message.body_orders.is_empty()) { return none }

  asked = try @just_asked
  if message.topic == asked.topic or message.topic.is_empty() { return asked.thread }
  @begun.get(message.topic) else asked.thread
}

// Keeps just what the ledger needs of each mail, so that bodies don't pile up in memory.
import zone
import ./desk { Desk }
import ./drafts
import ./exports { Mail }
import ./kinds { Envelope, Kind }
import ./schedule { Instant }
import ./thanks
import ./wording { Subject }

pub data Message {
  at: Instant,
  sent_at: Instant? = none,  // by the sender's clock
  kind: Kind,
  from: Text,
  id: Text? = none,
  parents: List<Text> = [],  // the ids of the messages that it follows, nearest first
  subject: Text = "",        // as it was written
  topic: Text = "",          // the subject, folded and without prefixes

  // These look like orders, but a helpdesk's ticket number does too, and only the thread can tell.
  // The message's Link has the true `subject_orders`.
  subject_numbers: List<Text> = [],

  body_orders: List<Text> = [],
  is_bare_thanks: Bool = false,  // a request with nothing in it but thanks

  // For an answer that isn't mail, the position of its request, whose id may be missing or reused.
  settles: Size? = none,
}

// An answer that a person gave some other way, such as by phone.
pub fn Message.unmailed_answer(customer: Text, request: Size, at: Instant) -> Message {
  Message { at, kind: :answer([customer]), from: "", settles: request }
}

pub fn Message.is_from_customer(self) -> Bool { @kind is :request(_) | :thanks(_) | :dismissed(_) }

// A reply may have lost its headers, and have only its "Re:" left.
pub fn Message.is_reply(self) -> Bool {
  not @parents.is_empty() or Subject.read(@subject).prefix == :reply
}

// The number is in its subject or its body, whether as an order or as a ticket number.
pub spec fn Message.has_number(self, number: Text) -> Bool {
  @subject_numbers.has(number) or @body_orders.has(number)
}

pub spec fn is_oldest_first(messages: [Message]) -> Bool {
  every later in 0..messages.size {
    every earlier in 0..later { messages[earlier].at <= messages[later].at }
  }
}

pub table Flaw | message: Str {
  no_sender    | "no readable sender"
  no_time      | "no readable date with a time zone"
}

pub type Reading = message(Message) | draft | unreadable(Flaw)

fn parse_time(text: Str) -> Instant? {
  schedule.instant(try (try zone.parse_email_date(text)).moment())
}

fn sent_at(mail: Mail) -> Instant? { parse_time(try mail.header("date")) }

fn arrived_at(mail: Mail) -> Instant? {
  parse_time(try (try mail.header("received")).cut_last(';').1)
}

// A sender's own clock may be wrong, and any mail can set the time of the report. So only mail to
// a customer goes by its Date, and the rest by the desk's mail server if it can.
fn time_of(mail: Mail, kind: Kind) -> Instant? {
  if kind is :answer(customers) | :notice(customers) and not customers.is_empty() {
    sent_at(mail) else arrived_at(mail)
  } else {
    arrived_at(mail) else sent_at(mail)
  }
}

fn ids_in(mail: Mail, header: Str) -> List<Text> {
  value = mail.header(header) else return []
  if not value.has('<') { return value.words().map(id => copy id) }
  value.split('>')
    .filter_map(piece => piece.cut_last('<').1.map(id => copy id))
    .filter(id => id != "")
}

fn lowered(addresses: [Text]) -> List<Text> {
  Set.of(addresses.map(each => each.lower_ascii())).keys()
}

fn is_bare_thanks(mail: Mail, desk: Desk) -> Bool {
  not mail.has_attachment
    and thanks.is_only_thanks(
      thanks.without_sure_quotations(mail.body, desk.policy.staff),
      desk.thanks_phrases,
    )
}

pub fn read(mail: Mail, desk: Desk) -> Reading {
  from = (mail.from.first() else return :unreadable(:no_sender)).lower_ascii()
  if not desk.policy.is_customer(from) and drafts.is_draft(mail) { return :draft }

  subject_line = mail.header("subject") else ""
  subject = Subject.read(subject_line)
  own_words = wording.without_likely_quotations(mail.body)
  kind = desk.policy.kind_of(Envelope {
    from,
    reply_to: lowered(mail.reply_to),
    to: lowered(mail.to),
    cc: lowered(mail.cc),
    prefix: subject.prefix,
    is_automatic: desk.policy.is_automatic(mail, from, subject, own_words),
  })

  at = time_of(mail, kind) else return :unreadable(:no_time)
  :message(Message {
    at,
    sent_at: sent_at(mail),
    kind,
    from,
    id: ids_in(mail, "message-id").first(),
    parents: Set.of(ids_in(mail, "in-reply-to") + ids_in(mail, "references").reversed()).keys(),
    subject: subject_line,
    topic: subject.topic,
    subject_numbers: desk.orders.orders_in(subject.topic),
    body_orders: desk.orders.orders_in(own_words),
    is_bare_thanks: kind is :request(_) and is_bare_thanks(mail, desk),
  })
}

import ./samples { ali, answer, notice, request }

test "the first copy of a message is kept" {
  first = request(10, "Cold")
  expect in_order([answer(90, "Re: Cold"), Message { ..first, at: 12 }, first])
    == [first, answer(90, "Re: Cold")]
}

test "messages aren't copies just because their ids are the same or missing" {
  first = request(10, "Cold")
  expect in_order([first, Message { ..request(50, "Cold"), id: first.id }]).size == 2
  expect in_order([first, request(10, "Cold", from: ali)]).size == 2
  expect in_order([Message { ..first, id: none }, Message { ..first, id: none }]).size == 2
}

fn is_unmasked(reply: Message) -> Bool {
  var messages = in_order([request(0, "Cold"), request(100, "Cold"), reply])
  unmask_instant_replies(edit messages, 15)
  messages.any(message => message.kind is :notice(_))
}

test "a reply within seconds of a request is automatic" {
  expect is_unmasked(answer(each(85, 100, 115), "Re: Cold", parent: 100))
  expect is_unmasked(answer(102, "Thank you for writing"))
  expect not is_unmasked(answer(116, "Re: Cold", parent: 100))
}

test "an answer that crosses a follow-up, or someone else's request, is still human" {
  expect not is_unmasked(answer(102, "Re: Cold", parent: 0))
  expect not is_unmasked(answer(102, "Your refund", to: ali))
}

// What an id in a reply's headers may belong to.
table Parent     | id: Str {
  the_request    | "100"
  older_request  | "0"
  others_request | "10"
  answer         | "30"
  notice         | "40"
  later_forward  | "200"
  ticket         | "ticket77"
  lost_mail      | "50"
}

type NearTheRequest = Instant where 80 <= it <= 120

test "a quick reply is only human if it's to some other counted message" (
  sent: NearTheRequest,
  parents: List<Parent>,
) {
  var messages = in_order([
    request(0, "Cold"),
    request(10, "Late", from: ali),
    answer(30, "Re: Cold", parent: 0),
    notice(40, "Rate us"),
    request(100, "Cold"),
    Message { ..answer(200, "Fwd: Cold"), kind: :forward },
    Message {
      ..answer(sent, "Re: Cold"),
      id: "reply",
      parents: parents.map(parent => copy parent.id),
    },
  ])

  unmask_instant_replies(edit messages, 15)
  nearest = parents.first_where(parent => parent is not (:ticket | :lost_mail))
  is_automatic = 85 <= sent <= 115 and (nearest is none or nearest == :the_request)
  expect messages.any(message => message.id == "reply" and message.kind is :notice(_))
    == is_automatic
}

fn thanks(sent: Instant, subject: Str, parent: Instant) -> Message {
  Message { ..request(sent, subject, parent), is_bare_thanks: true }
}

fn is_thank_you(reply: Message, others: [Message]) -> Bool {
  var messages = in_order([request(0, "Cold"), reply] + others)
  mark_thank_yous(edit messages)
  messages.any(message => message.kind is :thanks(_))
}

test "a thank-you keeps the answer's subject, apart from prefixes and tags" {
  sorry = answer(100, each("Cold", "[Ticket 77] Re: Cold"), parent: 0)
  expect is_thank_you(thanks(200, each("رد: COLD", "[EXTERNAL] Re: [Ticket 77] Cold"), 100), [
    sorry,
  ])
  expect not is_thank_you(thanks(200, each("", "Re: Cold again", "Cold [still]"), 100), [sorry])
}

test "a thank-you replies to a human answer to that customer" {
  other = each(
    notice(100, "Re: Cold"),
    request(100, "Re: Cold"),
    answer(100, "Re: Cold", to: ali),
    Message { ..answer(100, "Re: Cold"), kind: :forward },
  )

  reply = Message { ..thanks(200, "Re: Cold", 100), parents: ["ticket77", "100", "50"] }
  expect not is_thank_you(reply, [answer(50, "Re: Cold"), other])
  expect is_thank_you(reply, [answer(50, "Re: Cold")])
}

test "thanks for a reused id is for the customer's last mail that had it" {
  reply = thanks(200, "Re: Cold", 100)
  expect is_thank_you(reply, [
    notice(100, "Re: Cold"),
    Message { ..answer(150, "Re: Cold"), id: "100" },
    Message { ..answer(160, "Re: Late", to: ali), id: "100" },
    Message { ..notice(200, "Re: Cold"), id: "100" },
  ])

  expect not is_thank_you(reply, [
    answer(100, "Re: Cold"),
    Message { ..notice(150, "Re: Cold"), id: "100" },
  ])
}

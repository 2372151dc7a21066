import ./samples { ali, answer, request }

test "the first copy of a message is kept" {
  first = request(10, "Cold")
  expect in_order([answer(90, "Re: Cold"), Message { ..first, at: 12 }, first])
    == [first, answer(90, "Re: Cold")]
}

test "messages aren't copies just because their ids are the same or missing" {
  first = request(10, "Cold")
  expect in_order([first, Message { ..request(50, "Cold"), id: first.id }]).size == 2
  expect in_order([first, request(10, "Cold", from: ali)]).size == 2
  expect in_order([Message { ..first, id: none }, Message { ..first, id: none }]).size == 2
}

fn is_unmasked(reply: Message) -> Bool {
  var messages = in_order([request(0, "Cold"), request(100, "Cold"), reply])
  unmask_instant_replies(edit messages, 15)
  messages.any(message => message.kind is :notice(_))
}

test "a reply within seconds of a request is automatic" {
  expect is_unmasked(answer(each(85, 100, 115), "Re: Cold", parent: 100))
  expect is_unmasked(answer(102, "Thank you for writing"))
  expect not is_unmasked(answer(116, "Re: Cold", parent: 100))
}

test "an answer that crosses a follow-up, or someone else's request, is still human" {
  expect not is_unmasked(answer(102, "Re: Cold", parent: 0))
  expect not is_unmasked(answer(102, "Your refund", to: ali))
}

import ./samples { answer, dismissed, filed, notice, request }

test "an acknowledgment with no links belongs to the request just before it" {
  expect filed([
    request(1, "Order 1111"),
    notice(2, "Thank you"),
    request(3, "Order 2222"),
    notice(4, "Thank you"),
    request(5, "Re: Thank you", parent: 2),
  ]) == "1111 1111 2222 2222 1111"
}

test "so does one with other notices before it, but not with an answer" {
  (between, expected) = each(
    (notice(2, "Ticket received"), "1111 1111 1111 1111"),
    (notice(2, "Order 2222 is on its way"), "1111 2222 1111 1111"),
    (answer(2, "Sorry", parent: 1), "1111 1111 - -"),
  )

  expect filed([
    request(1, "Order 1111"),
    between,
    notice(3, "Ticket assigned"),
    request(4, "Re: Ticket assigned", parent: 3),
  ]) == expected
}

test "one that repeats an earlier subject joins the latest thread that the customer began with it" {
  second = request(2, "Help", body: "order 2222")
  before: List<Message> = [
    request(1, "Help", body: "order 1111"),
    second,
    request(3, "Re: Help", parent: 1),
    request(4, "Order 3333"),
    answer(5, "Sorry", parent: 1),
    request(6, "Order 3333"),
  ]

  expect filed(before + [notice(7, "Re: Help")]).ends_with("3333 2222")
  expect filed(before + [notice(7, "Re: Sorry")]).ends_with("3333 3333")
  expect filed([request(1, "", body: "order 1111"), second, notice(3, "")]) == "1111 2222 2222"
  expect filed([dismissed(request(1, "Praise")), second, notice(3, "Re: Praise")]) == "- 2222 -"
}

test "a reply to a thank-you, or an acknowledgment just after it, is in its thread" {
  expect filed([
    request(1, "Order 1111"),
    answer(2, "Sorry", parent: 1),
    request(3, "Order 2222"),
    Message { ..request(4, "Re: Sorry", parent: 2), kind: :thanks(samples.mona) },
    each(
      notice(5, "Ticket updated"),
      answer(5, "Welcome", parent: 4),
      request(5, "And", parent: 4),
    ),
  ]) == "1111 1111 2222 1111 1111"
}

import ./samples { filed, notice, request }

test "the customer began a thread whose first notice is dated earlier, unless they replied to it" {
  (subject, expected) = each(("Cold", "1111"), ("Re: Cold", "2222"))
  expect filed([
    notice(1, "Re: Cold"),
    request(2, subject, body: "order 1111"),
    request(3, "Order 2222"),
    notice(4, "Re: Cold"),
  ]) == "1111 1111 2222 {expected}"
}

test "an acknowledgment that seems to come first doesn't tie its request to an older order" {
  expect filed([
    request(1, "Order 1111"),
    notice(2, "Thank you", parent: 1),
    notice(3, "Thank you", parent: 4),
    request(4, "Cold", body: "order 2222"),
  ]) == "1111 1111 2222 2222"
}

test "a long chain of notices holds together, though each is dated before the one it replies to" {
  size = 20_000
  notices = List.filled_by(size, i => notice(i, "Updated", parent: i + 1))
  rest = [request(size, "Order 1111"), request(size + 1, "Hello?", parent: 0)]
  expect filed(notices + rest).ends_with("1111 1111")
}

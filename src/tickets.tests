import ./samples { answer, dismissed, filed, notice, request }
import ./schedule { Instant }

const opened = "Order 7788 was opened"

test "a ticket number names no order in its thread's replies, dismissed or not" {
  (subject, order) = each(("Order 1111", "1111"), ("Cold", "-"))
  chase = request(3, "Re: {opened}", parent: each<Instant?>(2, none))
  expect filed([request(1, subject), notice(2, opened, parent: 1), each(chase, dismissed(chase))])
    == "{order} {order} {order}"
}

test "a reply may name a true order beside the ticket number" {
  reply = request(3, "Re: {opened}, and order 2222", parent: 2)
  expect filed([
    request(1, "Order 1111"),
    notice(2, opened, parent: 1),
    each(reply, dismissed(reply)),
  ]) == "1111 1111 2222"
}

test "a ticket number is still an order in a fresh mail, or in another thread" {
  expect filed([
    request(1, "Order 2222"),
    request(2, "Order 1111"),
    notice(3, opened, parent: 2),
    each(request(4, opened), request(4, "Re: {opened}", parent: 1)),
  ]) == "2222 1111 1111 7788"
}

test "a number that a person had named in the thread is no ticket number" {
  expect filed([
    request(1, "Order 1111"),
    each(request(2, "Hello?", 1, "and order 7788"), answer(2, "New order 7788", parent: 1)),
    request(3, "Hello?", parent: 1),
    notice(4, opened, parent: 3),
    request(5, "Re: {opened}", parent: 4),
  ]).ends_with("1111 7788")
}

test "a notice adds a ticket number if it replies to the customer, with only notices between" {
  hello = request(2, "Hello?", parent: 1)
  (before, parents, order) = each<(Message, List<Text>, Str)>(
    (hello, ["ticket", "2"], "1111"),
    (dismissed(hello), ["2"], "1111"),
    (Message { ..hello, kind: :thanks(samples.mona) }, ["2"], "1111"),
    (notice(2, "Received", parent: 1), ["2", "1"], "1111"),
    (notice(2, "Received", parent: 1), ["2"], "7788"),
    (answer(2, "Sorry", parent: 1), ["2", "1"], "7788"),
  )

  expect filed([
    request(1, "Order 1111"),
    before,
    Message { ..notice(3, opened), parents },
    request(4, "Re: {opened}", parent: 3),
  ]).ends_with(order)
}

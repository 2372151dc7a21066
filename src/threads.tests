import ./samples { answer, dismissed, filed, notice, request }
import ./schedule { Instant }

test "a reply follows its thread, whatever order it mentions" {
  expect filed([
    request(1, "Cold", body: "order 1111"),
    notice(2, "Ticket opened", parent: 1),
    request(3, "Hello?", parent: 2, body: "just like order 2222"),
    answer(4, "Replacement order 3333", parent: 3),
  ]) == "1111 1111 1111 1111"
}

test "a customer starts a new thread by naming another order in the subject" {
  expect filed([
    request(1, "Order 1111"),
    request(2, "Order 2222", parent: 1),
    answer(3, "Sorry", parent: 2),
    answer(4, "Sorry again", parent: 1),
  ]) == "1111 2222 2222 1111"
}

test "a dismissed reply starts a new thread that way too, and its replies follow it" {
  expect filed([
    request(1, "Order 1111"),
    dismissed(request(2, "Order 2222", parent: 1)),
    each(answer(3, "Good", parent: 2), request(3, "And", parent: 2), notice(3, "Ticket updated")),
    answer(4, "Sorry", parent: 1),
  ]) == "1111 2222 2222 1111"
}

test "a dismissed reply stays in its thread, unless its subject has only other orders" {
  subject = each("Hello?", "Re: Order 1111", "Order 2222 and order 1111")
  expect filed([
    request(1, "Order 1111"),
    dismissed(request(2, subject, parent: 1, body: "just like order 2222")),
    answer(3, "Sorry", parent: 2),
  ]) == "1111 1111 1111"
}

test "a dismissed reply with an order leaves a thread that has named none, and doesn't number it" {
  thread: List<Message> = [
    request(2, "Cold"),
    dismissed(request(3, "Order 2222 and order 1111", parent: 2)),
    answer(4, "Sorry", parent: 3),
  ]

  expect filed(thread) == "- 2222 2222"
  expect filed([request(1, "Order 1111")] + thread) == "1111 1111 2222 2222"
}

test "the same subject links mail that has lost its headers, but not two orders" {
  first = request(1, "Help", body: "order 1111")
  expect filed([first, answer(2, "RE: help")]) == "1111 1111"
  expect filed([first, request(2, "Help", body: "order 2222")]) == "1111 2222"
  expect filed([first, answer(2, "RE: help"), request(3, "Coupons")]) == "1111 1111 -"
}

test "a thread holds together if its start is missing, or seems to come late" {
  expect filed([request(2, "Order 1111", parent: 1), answer(3, "Sorry", parent: 1)]) == "1111 1111"
  expect filed([
    notice(1, "Hi", parent: 2),
    request(2, "Order 1111"),
    request(3, "Re: Hi", parent: 1),
  ]) == "1111 1111 1111"
}

test "a follow-up that supplies the number takes the waiting request with it" {
  expect filed([request(1, "Cold"), request(2, "Coupons"), request(3, "Order 1111", parent: 1)])
    == "1111 1111 1111"

  // With two waits running, "Coupons" isn't taken for a chase.
  expect filed([
    request(1, "Order 2222"),
    request(2, "Order 3333"),
    request(3, "Cold"),
    request(4, "Coupons"),
    request(5, "Order 1111", parent: 3),
  ]) == "2222 3333 1111 - 1111"
}

test "a request that was answered stays with its answer" {
  expect filed([
    request(1, "Cold"),
    answer(2, "Which order?", parent: each<Instant?>(1, none)),
    request(3, "Order 1111", parent: each(1, 2)),
  ]) == "- - 1111"
}

test "an answer in a follow-up's own second comes first, whichever was exported first" {
  (reply, follow_up) =
    (answer(2, "Sorry"), Message { ..request(2, "Order 1111", parent: 1), id: none })
  expect filed([request(1, "Cold"), reply, follow_up]) == "- - 1111"
  expect filed([request(1, "Cold"), follow_up, reply]) == "- 1111 -"
}

test "an answer that isn't mail is in its request's thread, even if the id is missing or reused" {
  id = each<Text?>(none, "same")
  expect filed([
    Message { ..request(1, "Order 1111"), id },
    Message { ..request(2, "Order 2222"), id },
    Message.unmailed_answer(samples.mona, request: 0, at: 3),
  ]) == "1111 2222 1111"
}

test "an answer that isn't mail draws no mail with a blank subject into its thread" {
  expect filed([
    request(1, "Order 1111"),
    request(3, ""),
    Message.unmailed_answer(samples.mona, request: 0, at: 2),
  ]) == "1111 - 1111"
}

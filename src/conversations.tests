import ./clerk { Matter }
import ./samples { ali, answer, mona, notice, request }
import ./threads { Order }

fn times(messages: [Message], customer: Text, order: Order) -> Times? {
  group(messages, Filing.new(messages)).get(Key { customer, matter: Matter { order } })?.times
}

test "two customers who write about one order each need their own answer" {
  messages = [
    request(1, "Order 1111"),
    request(2, "Order 1111", from: ali),
    notice(3, "Re: Order 1111", parent: 1),
    answer(4, "Re: Order 1111", parent: 1, to: ali),
    Message { ..answer(5, "Fwd: Order 1111", parent: 1), kind: :forward },
  ]

  expect times(messages, mona, "1111") == Times { requests: [1], notices: [3] }
  expect times(messages, ali, "1111") == Times { requests: [2], answers: [4] }
}

test "an answer counts for its thread and the orders that it names, and no others" {
  messages = [
    request(1, "Order 1111"),
    request(2, "Order 2222"),
    request(3, "Order 3333"),
    request(4, "Coupons"),
    answer(5, "Sorry", parent: 1, body: "order 2222 is refunded too"),
  ]

  expect times(messages, mona, each("1111", "2222"))?.answers == [5]
  expect times(messages, mona, each<Order>("3333", none))?.answers == []
}

test "an answer that lists a customer twice counts once" {
  reply = Message { ..answer(2, "Sorry", parent: 1), kind: :answer([mona, mona]) }
  expect times([request(1, "Order 1111"), reply], mona, "1111")?.answers == [2]
}

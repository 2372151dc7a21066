expect fold("  Order\u{a0}\t#\u{200f}١٢۳4 أين ") == "order #1234 اين"

test "a subject's prefixes are taken off, and the outermost is kept" {
  expect Subject.read("RE: Fwd:Re : Cold: again")
    == Subject { prefix: :reply, topic: "cold: again", own_words: "" }
  expect Subject.read("إعادة توجيه: رد: طلب")
    == Subject { prefix: :forward, topic: "طلب", own_words: "" }
  expect Subject.read("Automatic reply: Hi")
    == Subject { prefix: :automatic, topic: "hi", own_words: "" }
  expect Subject.read("") == Subject { prefix: none, topic: "", own_words: "" }
  expect Subject.read("[Order 1234] Re: Cold")
    == Subject { prefix: :reply, topic: "[order 1234] cold", own_words: "[order 1234] " }
}

test "quoted mail isn't the sender's own words" {
  expect without_likely_quotations("Any\r\nnews?\r\n\r\n> We got it\r\nThanks")
    == "any news? thanks"
  expect without_likely_quotations("Sorry\n-----Original Message-----\nWe got it") == "sorry"
  expect without_likely_quotations("Sorry\nFrom: Mona <mona@mail.example>\nWe got it") == "sorry"
  expect without_likely_quotations("Sorry\nFrom: Mona\nSent: Monday\nWe got it")
    == "sorry from: mona"
  expect without_likely_quotations("From: Zamalek\nOrder 1234") == "from: zamalek order 1234"
}

fn orders(text: Str) -> List<Text> {
  OrderStyle { words: ["order", "ord-", "طلب"], min_digits: 4 }.orders_in(fold(text))
}

expect orders(each("Order #1234", "order no. 1234.", "(ORD-1234)", "الطلب رقم ١٢٣٤")) == ["1234"]
expect orders(each("I order 2 pizzas", "border 1234", "order now 1234", "1234", "order")).is_empty()
expect orders("ORD-5678, order 1234 and order 5678") == ["5678", "1234"]

const allowed: List<Text> = [
  "#", ":", "-", ".", "(", "number", "No", "ID", "is", "رقم", "هو", "بتاعي",
]

test "only the words and marks that README.md lists may stand before the number" (
  picks: List<u8>,
  at: u8,
) {
  var between = picks.map(pick => copy allowed[pick % allowed.size])
  (word, number) = each(("My order", "1234"), ("الطلب", "١٢٣٤"))
  expect orders("{word} {between.join(" ")} {number}") == ["1234"]

  between.insert(
    at % (between.size + 1),
    each("cost", "was", "isn't", "issue", ")", "[", ",", "هي", "بتاعك"),
  )
  expect orders("{word} {between.join(" ")} {number}").is_empty()
}

table Network | code: Str {
  vodafone    | "010"
  etisalat    | "011"
  orange      | "012"
  we          | "015"
}

type Subscriber = Int where 0 <= it <= 99_999_999
data Mobile { network: Network, subscriber: Subscriber, is_arabic: Bool }

fn Mobile.written(self) -> Text {
  western = "{@network.code}{@subscriber.zero_pad(8)}"
  if not @is_arabic { return western }
  western.bytes.map(digit => "{"٠١٢٣٤٥٦٧٨٩".char_list()[digit - '0']}").join("")
}

const pieces: List<Text> = ["order", "الطلب", "48211", "٤٨٣٩٠", "12", "no.", "#", ",", "call"]

test "a text names the same orders with mobile numbers anywhere in it" (
  picks: List<(u8, List<Mobile>)>,
) {
  var plain = "Order", with_mobiles = "Order"
  for (pick, mobiles) in picks {
    for mobile in mobiles { with_mobiles.add(" {mobile.written()}") }

    plain.add(" {pieces[pick % pieces.size]}")
    with_mobiles.add(" {pieces[pick % pieces.size]}")
  }

  expect orders(with_mobiles) == orders(plain)
}

test "any other number can be an order's, however much it looks like a mobile's" {
  for start in 0..1000 {
    for size in 4..=14 {
      number = start.zero_pad(3).pad_end(size, '7')
      is_mobile = size == 11 and Network.all.any(network => network.code == number[..3])
      expect orders("Order {number}") == if is_mobile { [] } else { [copy number] }
    }
  }
}

test "any text can be read" (text: Text) {
  expect fold(fold(text)) == fold(text)
  _ = Subject.read(text)
  _ = orders(without_likely_quotations(text))
}

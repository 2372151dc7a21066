import ./exports { Header }

const mona = "mona@mail.example"
const ali = "ali@mail.example"
const help = "help@desk.example"
const omar = "omar@desk.example"
const kitchen = "chef@koshary.example"

fn policy() -> Policy {
  Policy {
    staff: Addresses { patterns: ["@desk.example"] },
    partners: Addresses { patterns: [kitchen] },
    automatic_senders: Addresses { patterns: ["bot@desk.example"] },
    automatic_phrases: ["we got your message"],
  }
}

fn kind(mail: Envelope) -> Kind { policy().kind_of(mail) }

expect policy().is_customer(each("a@notdesk.example", "a@desk.example.net", "sous{kitchen}"))

test "a customer's mail is a request, unless a machine sent it" {
  expect kind(Envelope { from: mona, to: [help], cc: [ali] }) == :request(mona)
  expect kind(Envelope { from: mona, reply_to: [help, ali] }) == :request(ali)
  expect kind(Envelope { from: mona, is_automatic: true }) == :notice([])
}

test "staff answer only the customers in To" {
  expect kind(Envelope { from: omar, to: [help, mona], cc: [ali] }) == :answer([mona])
  expect kind(Envelope { from: omar, to: [help], cc: [mona] }) == :forward
  expect kind(Envelope { from: omar, to: [mona], is_automatic: true }) == :notice([mona])
}

test "a partner neither asks nor answers" {
  expect kind(Envelope { from: omar, to: [kitchen] }) == :forward
  expect kind(Envelope { from: kitchen, to: [help, mona] }) == :forward
}

test "a contact form's mail is its customer's request, and a colleague's forward of it isn't" {
  form = Envelope { from: help, reply_to: [mona], to: [help], is_automatic: true }
  expect kind(form) == :request(mona)
  expect kind(Envelope { ..form, is_automatic: false, prefix: :forward }) == :forward
}

fn is_automatic(from: Str = omar, header: Str = "", subject: Str = "", words: Str = "") -> Bool {
  (name, value) = header.cut_text(": ")
  mail = Mail { headers: [Header { name, value: value else "" }] }
  policy().is_automatic(mail, from, Subject.read(subject), words)
}

test "headers mark mail as automatic" {
  expect is_automatic(
    header: each("auto-submitted: Auto-Replied", "x-autoreply: yes", "precedence: bulk")
  )
  expect is_automatic(header: each("return-path: <>", "content-type: multipart/report; a=b"))
  expect not is_automatic(header: each("auto-submitted: No (typed)", "precedence: list", ""))
}

test "so do some senders and subjects" {
  expect is_automatic(from: each("bot@desk.example", "mailer-daemon@mail.example"))
  expect is_automatic(subject: "رد تلقائي: طلب") and not is_automatic(subject: "Re: Auto: Hi")
}

test "a stock phrase only counts in what the desk itself wrote" {
  expect is_automatic(words: "hi, we got your message.")
    and is_automatic(subject: "We got your message")
  expect not is_automatic(subject: "Re: We got your message")
  expect not is_automatic(from: mona, words: "you said we got your message")
}

test "a tag doesn't hide a subject's prefix" {
  expect not is_automatic(subject: "[Wassalni] Re: We got your message")
  expect is_automatic(from: mona, subject: "[EXTERNAL] Automatic reply: Cold food")
}

test "an out-of-office prefix has several spellings" {
  prefix =
    each("Autoreply", "Auto Reply", "Auto-Response", "Out of Office AutoReply", "الرد التلقائي")
  expect is_automatic(subject: "{prefix}: Cold food")
}

table Piece    | text: Str {
  reply        | "Re: "
  arabic_reply | "رد: "
  forward      | "Fwd: "
  away         | "Automatic reply: "
  gateway_tag  | "[EXTERNAL] "
  ticket_tag   | "[Ticket: 77]"
  stock_tag    | "[We got your message] "
}

test "only what the sender put before a subject's first prefix is their own" (pieces: List<Piece>) {
  first = pieces.find_where(piece => piece is :reply | :arabic_reply | :forward | :away)
  is_away = first is some(at) and pieces[at] == :away
  (topic, is_stock) = each(("Cold: again", false), ("We got your message", true))
  has_phrase = pieces[..first else pieces.size].has(:stock_tag) or (first is none and is_stock)

  subject = pieces.map(piece => copy piece.text).join("") + topic
  expect is_automatic(subject: subject) == (is_away or has_phrase)
  expect is_automatic(from: mona, subject: subject) == is_away

  // A prefix never changes what a mail is about.
  tags = pieces.filter(piece => piece.text.starts_with("[")).map(piece => copy piece.text)
  expect Subject.read(subject).topic == Subject.read(tags.join("") + topic).topic
}

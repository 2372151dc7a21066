import ./exports { Header }
import ./samples { at, sample_desk }

const mona = "Mona@mail.example"
const omar = "omar@desk.example"
const dated = "date: Sun, 1 Feb 2026 09:00:00 +0200"
const received = "received: from a by b; Sun, 1 Feb 2026 00:30:00 -0800 (PST)"

fn reading(from: Str, lines: [Str], body: Str = "") -> Reading {
  headers = lines.map(line => {
    (name, value) = line.cut_text(": ")
    Header { name, value: value else panic("it's a header") }
  })

  read(Mail { from: [from], to: [mona, mona], headers, body }, sample_desk())
}

fn time_read(from: Str, lines: [Str]) -> Instant? {
  if reading(from, lines) is :message(message) { message.at } else { none }
}

test "an answer keeps its thread and its orders" {
  headers = [
    dated,
    "subject: Re: Order 1234",
    "message-id: <c>",
    "in-reply-to: <b> (Mona)",
    "references: <a><b>",
  ]
  expect reading(omar, headers, "See order 5678\n> order 9999") == :message(Message {
    at: at("2026-02-01T09:00+02:00"),
    sent_at: at("2026-02-01T09:00+02:00"),
    kind: :answer(["mona@mail.example"]),
    from: omar,
    id: "c",
    parents: ["b", "a"],
    subject: "Re: Order 1234",
    topic: "order 1234",
    subject_numbers: ["1234"],
    body_orders: ["5678"],
  })
}

test "a request is timed by its arrival, and an answer by its sending" {
  expect time_read(mona, [received, dated]) == at("2026-02-01T10:30+02:00")
  expect time_read(omar, [received, dated]) == at("2026-02-01T09:00+02:00")
  expect time_read(mona, ["received: by b", dated]) == at("2026-02-01T09:00+02:00")
  expect time_read(omar, [received]) == at("2026-02-01T10:30+02:00")
}

test "a time isn't guessed" {
  date = each("date: Sun, 1 Feb 2026 09:00:00", "date: 30 Feb 2026 09:00 +0200", "date: soon")
  expect reading(mona, [date]) == :unreadable(:no_time)
}

expect read(Mail {}, sample_desk()) == :unreadable(:no_sender)

test "a draft isn't an answer, and a customer's mail isn't a draft" {
  mark =
    each("x-gmail-labels: Opened,Drafts", "x-unsent: 1", "x-mozilla-draft-info: internal/draft")
  expect reading(omar, [dated, mark]) == :draft
  expect reading(mona, [dated, mark]) is :message(_)
}

test "any mail can be read" (mail: Mail, date: Text, references: Text) {
  _ = read(mail, sample_desk())
  _ = reading(mona, ["date: {date}"])
  _ = reading(mona, [dated, "references: {references}"])
}

test "no outsider's clock times a mail that the desk's server has stamped" (
  others: List<Header>,
  body: Text,
) {
  mark = each("x-extra: 1", "precedence: bulk", "subject: Auto: Hi", "return-path: <>")
  lines =
    [copy received, copy dated, copy mark] + others.map(other => "{other.name}: {other.value}")
  expect reading(each(mona, "noreply@shop.example"), lines, body) is :message(message)
    and message.at == at("2026-02-01T10:30+02:00")
}

// Values that the tests of several modules share.
import time
import ./clerk
import ./desk { Desk }
import ./kinds { Addresses, Policy }
import ./messages { Message }
import ./wording { OrderStyle }
import ./schedule { ClockChange, Instant, Schedule, Season, Shift, Week }
import ./sheet { Row }

pub const hour = 3_600

// Reads a time such as "2026-02-01T09:00+02:00".
pub fn at(text: Str) -> Instant {
  moment = time.parse("{text[..16]}:00{text[16..]}") else panic("that's a time")
  schedule.instant(moment) else panic("it's in range")
}

pub fn day(date: Str) -> Int {
  (time.Date.parse(date) else panic("that's a date")).day_number()
}

fn except_fridays(shifts: List<Shift>) -> Week {
  [shifts, shifts, shifts, shifts, [], shifts, shifts]
}

// Open from 9 to 17 except on Fridays. In Ramadan, from 10 to 15 and from 21 to 2 the next morning.
pub fn cairo() -> Schedule {
  ramadan = except_fridays([
    Shift { opens: 10 * hour, closes: 15 * hour },
    Shift { opens: 21 * hour, closes: 26 * hour },
  ])

  Schedule {
    offset: 2 * hour,
    changes: [
      ClockChange { at: at("2026-04-24T00:00+02:00"), offset: 3 * hour },
      ClockChange { at: at("2026-10-30T00:00+03:00"), offset: 2 * hour },
    ],
    week: except_fridays([Shift { opens: 9 * hour, closes: 17 * hour }]),
    seasons: [Season { first_day: day("2026-02-19"), last_day: day("2026-03-19"), week: ramadan }],
    closed_days: [day("2026-03-21")],
  }
}

pub fn sample_desk() -> Desk {
  Desk {
    hours: cairo(),
    policy: Policy { staff: Addresses { patterns: ["@desk.example"] } },
    orders: OrderStyle { words: ["order"], min_digits: 4 },
    instant_seconds: 15,
    thanks_phrases: ["thanks"],
  }
}

pub const mona = "mona@mail.example"
pub const ali = "ali@mail.example"

// In these three, a message's id is its time, and `parent` is the time of the one it replies to.
pub fn request(
  sent: Instant,
  subject: Str,
  parent: Instant? = none,
  body: Str = "",
  from: Str = mona,
) -> Message {
  topic = wording.Subject.read(subject).topic
  Message {
    at: sent,
    sent_at: sent,
    kind: :request(from),
    from,
    id: "{sent}",
    parents: if parent is some(id) { ["{id}"] } else { [] },
    subject,
    topic,
    subject_numbers: sample_desk().orders.orders_in(topic),
    body_orders: sample_desk().orders.orders_in(body),
  }
}

pub fn answer(
  sent: Instant,
  subject: Str,
  parent: Instant? = none,
  body: Str = "",
  to: Str = mona,
) -> Message {
  Message { ..request(sent, subject, parent, body), kind: :answer([to]), from: "omar@desk.example" }
}

pub fn notice(sent: Instant, subject: Str, parent: Instant? = none) -> Message {
  Message { ..answer(sent, subject, parent), kind: :notice([mona]) }
}

pub fn dismissed(mail: Message) -> Message { Message { ..mail, kind: :dismissed(mona) } }

// Returns the order that each of one customer's messages is filed under, with "-" for none.
pub fn filed(messages: [Message]) -> Text {
  orders = clerk.file(messages, List.filled_by(messages.size, i => Size(i)))
  orders.entry_list()
    .sorted_by(each => each.key)
    .map(each => each.value.matter.order else "-")
    .join(" ")
}

// A row of corrections. A time with no date is on Monday, January 5, 2026.
pub fn row(mail_time: Str, correction: Str, answered: Str = "", customer: Str = mona) -> Row {
  times = [mail_time, answered].map(each => if each.count("-") == 0 and each != "" {
    "2026-01-05 {each}"
  } else {
    copy each
  })

  line = "{customer},{times[0]},{correction},{times[1]},A note"
  sheet.parse("customer,time,correction,answered,note\n{line}", cairo())[0]
}

pub fn monday(clock: Str) -> Instant { at("2026-01-05T{clock}+02:00") }

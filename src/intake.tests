import ./exports { Header }
import ./samples { at, mona, sample_desk }

fn mail(from: Str, to: Str, time: Str, extra: Str = "x-extra") -> Mail {
  headers: List<Header> = [
    Header { name: "date", value: "1 Feb 2026 {time} +0200" },
    Header { name: "subject", value: "Order 1111" },
    Header { name: "message-id", value: "<{time}>" },
    Header { name: extra, value: "1" },
  ]

  Mail { place: "message 7", from: [from], to: [to], headers }
}

const omar = "omar@desk.example"

fn report_of(cutoff: Cutoff, mails: [Mail]) -> Text {
  var intake = Intake.new(sample_desk(), cutoff)
  for each_mail in mails { intake.add("inbox", each_mail) }

  intake.report().text()
}

fn noon() -> Instant { at("2026-02-01T12:00+02:00") }

test "a chosen time leaves out later answers" {
  text = report_of(:chosen(noon()), [mail(mona, omar, "09:00"), mail(omar, mona, "12:01")])
  expect text.contains("as of Sun 2026-02-01 12:00 +0200") and text.contains("3h 00m")
  expect text.contains("Left out 1 later message.") and text.contains("Still owed an answer: 1")
}

test "copies, drafts and instant replies end no wait" {
  text = report_of(:now(noon()), [
    mail(omar, mona, "10:00", extra: "x-unsent"),
    mail(omar, mona, "09:00:03"),
    mail(mona, omar, "09:00"),
    mail(mona, omar, "09:00"),
  ])

  expect text.lines()[..3] == [
    "Waits in open hours, as of Sun 2026-02-01 09:00 +0200",
    "Read 1 request, 0 human answers, 1 automatic notice, 0 internal forwards.",
    "Left out 1 duplicate, 1 draft.",
  ]

  expect text.contains("Still owed an answer: 1")
}

test "a request that can't be timed is still shown" {
  expect report_of(:now(noon()), [mail(mona, omar, "25:00"), mail(mona, omar, "12:01")])
      .lines()
      .last_items(4)
    == [
      "Couldn't be counted, so check by hand: 2",
      "Where             Why                                From               Subject",
      "inbox, message 7  no readable date with a time zone  mona@mail.example  Order 1111",
      "inbox, message 7  dated in the future                mona@mail.example  Order 1111",
    ]
}

expect report_of(:now(noon()), [])
  .ends_with("Longest waits: none\n\nStill owed an answer: nobody\n")

test "junk mail with a false date doesn't lengthen the waits that are still running" {
  var junk = mail("deals@spam.example", omar, "11:55", extra: "x-autoreply")
  junk.headers.push(Header { name: "received", value: "by desk; 1 Feb 2026 09:30 +0200" })
  text = report_of(:now(noon()), [mail(mona, omar, "09:00"), junk])
  expect text.contains("as of Sun 2026-02-01 09:30 +0200") and text.contains("30m")
}

// Whole reports on mail that's left out, or can't be counted.
import ../exports { Mail }
import ./mailbox { from_customer, report_of, to_customer, with_header }
import ../samples { monday }

test "a chosen time leaves out later answers" {
  mails = [
    from_customer("mona", "<a>", "09:00:00", "Order 1111"),
    to_customer("mona", "<b>", "12:01:00", "Order 1111"),
  ]

  text = report_of(mails, cutoff: :chosen(monday("12:00")))
  expect text.contains("as of Mon 2026-01-05 12:00 +0200") and text.contains("3h 00m")
  expect text.contains("Left out 1 later message.") and text.contains("Still owed an answer: 1")
}

test "copies, drafts and instant replies end no wait" {
  mails = [
    with_header("x-unsent", "1", to_customer("mona", "<c>", "10:00:00", "Order 1111")),
    to_customer("mona", "<b>", "09:00:03", "Order 1111"),
    from_customer("mona", "<a>", "09:00:00", "Order 1111"),
    from_customer("mona", "<a>", "09:00:00", "Order 1111"),
  ]

  text = report_of(mails, cutoff: :now(monday("12:00")))
  expect text.lines()[..3] == [
    "Waits in open hours, as of Mon 2026-01-05 09:00 +0200",
    "Read 1 request, 0 human answers, 1 automatic notice, 0 internal forwards.",
    "Left out 1 duplicate, 1 draft.",
  ]

  expect text.contains("Still owed an answer: 1")
}

test "a request that can't be timed is still shown" {
  mails = ["25:00:00", "12:01:00"].map(sent => {
    Mail { ..from_customer("mona", "<{sent}>", sent, "Order 1111"), place: "message 7" }
  })

  expect report_of(mails, cutoff: :now(monday("12:00")), has_faults: true).lines().last_items(4)
    == [
      "Couldn't be counted, so check by hand: 2",
      "Where                 Why                                From               Subject",
      "mail.mbox, message 7  no readable date with a time zone  mona@mail.example  Order 1111",
      "mail.mbox, message 7  dated in the future                mona@mail.example  Order 1111",
    ]
}

expect report_of([], cutoff: :now(monday("12:00")))
  .ends_with("Longest waits: none\n\nStill owed an answer: nobody\n")

test "junk mail with a false date doesn't lengthen the waits that are still running" {
  junk = with_header("x-autoreply", "1", from_customer("deals", "<b>", "11:55:00", "Order 1111"))
  mails = [
    from_customer("mona", "<a>", "09:00:00", "Order 1111"),
    with_header("received", "by desk; 5 Jan 2026 09:30 +0200", junk),
  ]

  text = report_of(mails, cutoff: :now(monday("12:00")))
  expect text.contains("as of Mon 2026-01-05 09:30 +0200") and text.contains("30m")
}

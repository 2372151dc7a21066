// Whole reports on replies that came too quickly for a person.
import ./mailbox { from_customer, report_of, to_customer, with_header }

test "an instant reply to a ticket id that no mail has is automatic" {
  mails = [
    from_customer("mona", "<a>", "10:00:00", "Order 48211"),
    to_customer(
      "mona",
      "<b>",
      "10:00:02",
      "Re: Order 48211",
      parent: "<ticket77>",
      body: "Ticket opened.",
    ),
    from_customer("ali", "<c>", "11:00:00", "Order 48390"),
    with_header(
      "references",
      "<c> <ticket78>",
      to_customer(
        "ali",
        "<d>",
        "11:00:15",
        "Re: Order 48390",
        parent: "<ticket78>",
        body: "Ticket opened.",
      ),
    ),
    from_customer("salma", "<e>", "12:00:00", "Order 48502"),
    to_customer(
      "salma",
      "<f>",
      "12:00:16",
      "Re: Order 48502",
      parent: "<ticket79>",
      body: "Refunded.",
    ),
    from_customer("hany", "<g>", "13:00:00", "Order 48600"),
    from_customer("hany", "<h>", "14:00:00", "Re: Order 48600", parent: "<g>"),
    to_customer("hany", "<i>", "14:00:05", "Re: Order 48600", parent: "<g>", body: "Refunded."),
  ]

  expect report_of(mails) == """
    Waits in open hours, as of Mon 2026-01-05 17:00 +0200
    Read 5 requests, 2 human answers, 2 automatic notices, 0 internal forwards.

                                  Typical  Average  Longest  Answered  Unanswered
    Wait for a human answer           30m      30m   1h 00m         2           2
    If automatic notices counted       0m      15m   1h 00m         4           0

    Longest waits
    Waited  Asked                 Answered              Order  Customer
    7h 00m  Mon 2026-01-05 10:00  not yet               48211  mona@mail.example
    6h 00m  Mon 2026-01-05 11:00  not yet               48390  ali@mail.example
    1h 00m  Mon 2026-01-05 13:00  Mon 2026-01-05 14:00  48600  hany@mail.example
        0m  Mon 2026-01-05 12:00  Mon 2026-01-05 12:00  48502  salma@mail.example

    Still owed an answer: 2
    So far  Asked                 Follow-ups  Order  Customer           Subject
    7h 00m  Mon 2026-01-05 10:00           0  48211  mona@mail.example  Order 48211
    6h 00m  Mon 2026-01-05 11:00           0  48390  ali@mail.example   Order 48390

    """
}

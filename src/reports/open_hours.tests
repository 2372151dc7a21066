// Whole reports on waits that run through Ramadan, a holiday and a change of the clock.
import ../exports { Mail }
import ../samples { at }
import ./mailbox { from_customer, report_of, to_customer }

fn except_fridays(shifts: Str) -> Text {
  days = ["sat", "sun", "mon", "tue", "wed", "thu"].map(day => "\"{day}\": {shifts}")
  `{` + days.join(", ") + `}`
}

fn cairo_hours() -> Text {
  (usual, ramadan) =
    (except_fridays(`["09:00-17:00"]`), except_fridays(`["10:00-15:00", "21:00-02:00"]`))
  `"offset": "+02:00", "hours": `
    + usual
    + `, "closed_days": ["2026-03-21"],`
    + `"clock_changes": [{"at": "2026-04-24T00:00:00+02:00", "offset": "+03:00"}],`
    + `"seasons": [{"name": "Ramadan", "first_day": "2026-02-19", "last_day": "2026-03-19",`
    + `"hours": `
    + ramadan
    + `}]`
}

test "only open hours count, until an answer from the desk to the customer" {
  forward = to_customer("mona", "<b>", "18 Feb 2026 16:20:00 +0200", "Fwd: Order 1111", "<a>")
  partner = to_customer("mona", "<c>", "19 Feb 2026 11:00:00 +0200", "Re: Order 1111", "<a>")
  mails = [
    from_customer("mona", "<a>", "18 Feb 2026 16:00:00 +0200", "Order 1111"),
    Mail { ..forward, to: ["ops@wassalni.example"], cc: forward.to },
    Mail { ..partner, from: ["chef@koshary.example"] },
    to_customer("mona", "<d>", "19 Feb 2026 21:30:00 +0200", "Re: Order 1111", "<a>"),
    from_customer("ali", "<e>", "20 Mar 2026 01:15:00 +0200", "Order 2222"),
    to_customer("ali", "<f>", "22 Mar 2026 09:20:00 +0200", "Re: Order 2222", "<e>"),
    from_customer("salma", "<g>", "23 Apr 2026 16:30:00 +0200", "Order 3333"),
  ]

  fields = `"partners": ["chef@koshary.example"],`
  as_of = at("2026-04-25T12:00+03:00")
  expect report_of(mails, fields: fields, hours: cairo_hours(), cutoff: :chosen(as_of)) == """
    Waits in open hours, as of Sat 2026-04-25 12:00 +0300
    Read 3 requests, 2 human answers, 0 automatic notices, 2 internal forwards.

                                  Typical  Average  Longest  Answered  Unanswered
    Wait for a human answer        3h 47m   3h 47m   6h 30m         2           1
    If automatic notices counted   3h 47m   3h 47m   6h 30m         2           1

    Longest waits
    Waited  Asked                 Answered              Order  Customer
    6h 30m  Wed 2026-02-18 16:00  Thu 2026-02-19 21:30  1111   mona@mail.example
    3h 30m  Thu 2026-04-23 16:30  not yet               3333   salma@mail.example
    1h 05m  Fri 2026-03-20 01:15  Sun 2026-03-22 09:20  2222   ali@mail.example

    Still owed an answer: 1
    So far  Asked                 Follow-ups  Order  Customer            Subject
    3h 30m  Thu 2026-04-23 16:30           0  3333   salma@mail.example  Order 3333

    """
}

// Whole reports on mail in which Arabic is spelled as Egyptians type it.
import ../exports { Mail }
import ./mailbox { from_customer, report_of, to_customer, with_header }

test "Egyptian spelling names an order, and a subject is shown as it was written" {
  mails = [
    from_customer("mona", "<a>", "09:00:00", "طلبى رقم 1111"),
    from_customer("mona", "<b>", "10:00:00", "طلبى رقم 2222"),
    to_customer("mona", "<c>", "11:00:00", "Re: طلبى رقم 2222", "<b>", "Refunded."),
    from_customer("ali", "<d>", "12:00:00", "Cold food", body: "الاوردر بتاعى 3333"),
    to_customer("ali", "<e>", "12:40:00", "Your order 3333", body: "Refunded."),
    from_customer("salma", "<f>", "13:00:00", "Late", body: "طَلَبـــي 4444"),
  ]

  expect report_of(mails) == """
    Waits in open hours, as of Mon 2026-01-05 17:00 +0200
    Read 4 requests, 2 human answers, 0 automatic notices, 0 internal forwards.

                                  Typical  Average  Longest  Answered  Unanswered
    Wait for a human answer           50m      50m   1h 00m         2           2
    If automatic notices counted      50m      50m   1h 00m         2           2

    Longest waits
    Waited  Asked                 Answered              Order  Customer
    8h 00m  Mon 2026-01-05 09:00  not yet               1111   mona@mail.example
    4h 00m  Mon 2026-01-05 13:00  not yet               4444   salma@mail.example
    1h 00m  Mon 2026-01-05 10:00  Mon 2026-01-05 11:00  2222   mona@mail.example
       40m  Mon 2026-01-05 12:00  Mon 2026-01-05 12:40  3333   ali@mail.example

    Still owed an answer: 2
    So far  Asked                 Follow-ups  Order  Customer            Subject
    8h 00m  Mon 2026-01-05 09:00           0  1111   mona@mail.example   طلبى رقم 1111
    4h 00m  Mon 2026-01-05 13:00           0  4444   salma@mail.example  Late

    """
}

test "Egyptian spelling marks a notice or a thank-you, in the desk file too" {
  mails = [
    from_customer("mona", "<a>", "09:00:00", "Order 1111"),
    to_customer("mona", "<b>", "09:05:00", "رد تلقائى: Order 1111", "<a>", "Noted."),
    from_customer("ali", "<c>", "10:00:00", "Order 2222"),
    to_customer("ali", "<d>", "10:06:00", "Re: Order 2222", "<c>", "تمّ استلام رسالتك"),
    from_customer("salma", "<e>", "11:00:00", "Order 3333"),
    to_customer("salma", "<f>", "11:07:00", "Re: Order 3333", "<e>", "سنرد في أقرب فرصة"),
    from_customer("hany", "<g>", "12:00:00", "Order 4444"),
    to_customer("hany", "<h>", "12:30:00", "Re: Order 4444", "<g>", "Refunded."),
    from_customer("hany", "<i>", "12:35:00", "Re: Order 4444", "<h>", "متشكره"),
  ]

  phrases = `"automatic_phrases": ["تم استلام رسالتك", "سنرد فى اقرب فرصه"],`
  expect report_of(mails, fields: phrases) == """
    Waits in open hours, as of Mon 2026-01-05 17:00 +0200
    Read 4 requests, 1 human answer, 3 automatic notices, 0 internal forwards, 1 thank-you.

                                  Typical  Average  Longest  Answered  Unanswered
    Wait for a human answer           30m      30m      30m         1           3
    If automatic notices counted       6m      12m      30m         4           0

    Longest waits
    Waited  Asked                 Answered              Order  Customer
    8h 00m  Mon 2026-01-05 09:00  not yet               1111   mona@mail.example
    7h 00m  Mon 2026-01-05 10:00  not yet               2222   ali@mail.example
    6h 00m  Mon 2026-01-05 11:00  not yet               3333   salma@mail.example
       30m  Mon 2026-01-05 12:00  Mon 2026-01-05 12:30  4444   hany@mail.example

    Still owed an answer: 3
    So far  Asked                 Follow-ups  Order  Customer            Subject
    8h 00m  Mon 2026-01-05 09:00           0  1111   mona@mail.example   Order 1111
    7h 00m  Mon 2026-01-05 10:00           0  2222   ali@mail.example    Order 2222
    6h 00m  Mon 2026-01-05 11:00           0  3333   salma@mail.example  Order 3333

    """
}

const additions: List<Text> = [
  "",
  "\u{64e}",
  "\u{651}\u{650}",
  "\u{64b}",
  "\u{652}",
  "\u{670}",
  "ـ",
  "ـــ",
]

// The picks choose, in turn, how each Arabic letter is written and what's added after it.
fn respelled(text: Str, picks: [u8]) -> Text {
  var written = ""
  for at, c in text.char_list() {
    pick = picks.get(at % (picks.size + 1)) else 0
    written.push_char(match c {
      'ي' | 'ى' => if pick % 2 == 0 { 'ي' } else { 'ى' }
      'ة' | 'ه' => if pick % 2 == 0 { 'ة' } else { 'ه' }
      else => c
    })

    if c is 'ء'..='ي' { written.add(additions[pick / 2 % additions.size]) }
  }

  written
}

fn respelled_mail(take mail: Mail, picks: [u8]) -> Mail {
  for edit header in mail.headers { header.value = respelled(header.value, picks) }

  Mail { ..mail, body: respelled(mail.body, picks) }
}

// Returns the report on mail that's respelled, each by picks of its own, without its subjects.
fn figures_of(mails: [Mail], fields: Str, picks: [u8]) -> Text {
  written = List.filled_by(mails.size, i => respelled_mail(mails[i], picks[min(i, picks.size)..]))
  report_of(written, fields: respelled(fields, picks.reversed())).cut_text("\nSo far").0
}

test "any spelling names the same order, and ties the same subjects" (picks: List<u8>) {
  (fields, words) = each(
    ("", "طلبي رقم"),
    ("", "الاوردر بتاعي هو"),
    (`"order_words": ["شحنة", "اوردري"],`, "الشحنة رقم"),
    (`"order_words": ["شحنة", "اوردري"],`, "اوردري"),
  )

  mails = [
    from_customer("mona", "<a>", "09:00:00", "{words} 1111"),
    from_customer("mona", "<b>", "10:00:00", "الوجبة دي باردة", body: "{words} 2222"),
    to_customer("mona", "<c>", "11:00:00", "رد: الوجبة دي باردة"),
  ]

  expect figures_of(mails, fields, picks).lines().last_items(4) == [
    "8h 00m  Mon 2026-01-05 09:00  not yet               1111   mona@mail.example",
    "1h 00m  Mon 2026-01-05 10:00  Mon 2026-01-05 11:00  2222   mona@mail.example",
    "",
    "Still owed an answer: 1",
  ]
}

test "any spelling gives mail the same kind" (picks: List<u8>) {
  fields = `"automatic_phrases": ["سنرد في أقرب فرصة"],`
  form = to_customer("help", "<f>", "10:40:00", "إعادة توجيه: طلب")
  mails = [
    to_customer("mona", "<a>", "09:00:00", "رد تلقائي: طلب"),
    to_customer("mona", "<b>", "09:10:00", "الرد التلقائي: طلب"),
    to_customer("mona", "<c>", "09:20:00", "طلب", body: "سنرد في أقرب فرصة"),
    to_customer("mona", "<d>", "09:30:00", "وجبة", body: "تاريخ الإرسال:\nسنرد في أقرب فرصة"),
    from_customer("mona", "<e>", "10:00:00", "رد: وجبة", "<d>", body: """
      متشكرة
      مرسلة من هاتفي الذكي
      أرسلت من الـ iPhone
      في الجمعة، كتب عمر:
      > تم
      """),
    Mail { ..form, to: form.from, reply_to: ["mona@mail.example"] },
    with_header("x-gmail-labels", "المسودات", to_customer("mona", "<g>", "10:50:00", "طلب")),
  ]

  expect figures_of(mails, fields, picks).lines()[1..3] == [
    "Read 0 requests, 1 human answer, 3 automatic notices, 1 internal forward, 1 thank-you.",
    "Left out 1 draft.",
  ]
}

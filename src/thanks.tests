const usual: List<Text> = [
  "thanks",
  "thank you",
  "thanks a lot",
  "thank you very much",
  "many thanks",
  "شكرا",
  "شكرا جزيلا",
  "متشكر",
  "متشكرة",
  "تسلم",
]

fn says_thanks(words: Str, phrases: [Text] = usual) -> Bool {
  is_only_thanks(fold_every_alef(words), phrases.map(phrase => fold_every_alef(phrase)))
}

expect fold_every_alef("شُكْرًا ٱلإ\u{654}أ THANKS") == "شكرا الاا thanks"

test "a phrase may be an emoji, but an emoji alone is no thanks" {
  expect not says_thanks(each("", "...", "👍"))
  expect says_thanks("👍🏽!", ["👍"]) and not says_thanks("😡", ["👍"])
  expect not says_thanks("Thanks", [])
}

const spellings: List<Text> = ["THANK  You", "شكراً جزيلاً", "شُكْرًا", "\u{200f}مُتَشَكِّرة"]

const decorations: List<Text> = [
  "",
  " ",
  "\u{a0}",
  "!!",
  ".",
  "،",
  "…",
  "—",
  "«»",
  ":)",
  "^_^",
  "🙏",
  "👍🏽",
  "❤️",
  "🙋‍♀️",
  "🇪🇬",
]

const more: List<Text> = [
  "but",
  "a",
  "very",
  "No",
  "Mona",
  "لسه",
  "و",
  "2",
  "٢",
  "2️⃣",
  "?",
  "؟",
  "❓",
  "$",
  "€",
  "ⓝⓞ",
  "\u{fffc}",
  "\u{fffd}",
  "退款",
]

test "any mix of phrases and decorations is thanks, and nothing is once more is said" (
  first: (u8, u8),
  others: List<(u8, u8)>,
  at: u8,
) {
  phrases = usual + spellings
  var pieces = List<Text>()
  for (phrase, decoration) in [first] + others {
    pieces.append([decorations[decoration % decorations.size], phrases[phrase % phrases.size]])
  }

  expect says_thanks(pieces.join(" "))
  for word in more {
    var longer = copy pieces
    longer.insert(at % (pieces.size + 1), word)
    expect not says_thanks(longer.join(" ")) and not says_thanks(longer.join(""))
  }
}

fn read(lines: [Text]) -> Text {
  without_sure_quotations(lines.join("\n"), Addresses { patterns: ["@desk.example"] })
}

// What mail programs add to a reply.
const additions: List<Text> = [
  "",
  "> Refunded. Anything else?\r\n>\r\n>> Cold food",
  "On Mon, Jan 5, 2026 at 10:20 AM Omar <omar@desk.example> wrote:\n\n> Refunded.",
  "On Mon, Jan 5, 2026 at 10:20 AM Omar <\nomar@desk.example> wrote:\n> Refunded.",
  "On 5 Jan 2026, at 10:20, Omar <omar@desk.example>\nwrote:\n> Refunded.",
  "On Monday, Omar wrote:\n> Refunded.",
  "> On 5 Jan 2026, at 10:20, Omar wrote:\n> Refunded.",
  "\u{202b}في الاثنين، 5 يناير 2026 في 10:10 ص، كتب Omar <omar@desk.example>:\u{202c}\n> تم",
  "في ٥ يناير ٢٠٢٦، كتب/كتبت Omar\n<omar@desk.example>:\n\n> تم",
  "Sent from my iPhone",
  "Sent from my Samsung Galaxy S21 smartphone.",
  "Get Outlook for Android<https://aka.ms/AAb9ysg>",
  "\u{200f}أُرسلت من الـ iPhone",
]

// Quotations with no marks, which run to the end.
const endings: List<Text> = [
  "",
  "-----Original Message-----\nRefunded.",
  "From: Omar <Omar@desk.example>\nSent: Monday\n\nRefunded.",
  "From: Omar [mailto:omar@desk.example]\nRefunded.",
  "من: omar@desk.example\nتم",
]

// What a customer might write, and looks like one of those.
const lookalikes: List<Text> = [
  "On Monday the drink was missing",
  "On second thought, no. You wrote:",
  "في 2 مشروب ناقص",
  "في حاجة ناقصة وانت كتبت:",
  "Sent from my bank, and never arrived",
  "Sent from my iPhone but no refund",
  "Sent from my iPhone 2?",
  "Sent from my iPhone 2؟",
  "Sent: the wrong drink",
  "From: mona@mail.example",
  "From: omar@desk.example I got nothing",
  ">From yesterday, no refund",
  "-- see my original message",
  "-- \nMona",
]

fn picked(choices: [Text], picks: [u8]) -> List<Text> {
  picks.map(pick => choices[pick % choices.size])
}

test "all that the customer wrote is kept, wherever it is, and nothing that their program added" (
  above: List<u8>,
  below: List<u8>,
  ending: u8,
) {
  for written in ["Thanks"] + lookalikes {
    lines =
      picked(additions, above) + [written] + picked(additions, below) + picked(endings, [ending])
    expect read(lines) == fold_every_alef(written)
  }
}

test "\"On … wrote:\" is the customer's own unless it's just before a quotation" {
  body = each("On Monday you wrote:", "On Monday you wrote:\nRefunded.")
  expect read([body]) == fold_every_alef(body)
  expect read(["On Monday", "", "you wrote:", "> Refunded."]) == "on monday you wrote:"
  expect read(["On Monday I wrote:", "On Monday Omar wrote:", "> a", "> b"]) == "on monday i wrote:"
}

test "words that are typed between \"On … wrote:\" and its quotation aren't its second line" {
  (attribution, written) =
    each(("On 5 Jan, Omar wrote:", "No refund. You wrote:"), ("في 5 يناير كتب عمر:", "ده محصلش:"))
  expect read([attribution, written, "> Refunded."]).ends_with(fold_every_alef(written))
}

test "any body can be read" (body: Text) { _ = says_thanks(read([body])) }

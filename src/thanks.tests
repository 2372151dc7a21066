const usual: List<Text> = [
  "thanks",
  "thank you",
  "thanks a lot",
  "thank you very much",
  "many thanks",
  "شكرا",
  "شكرا جزيلا",
  "متشكر",
  "متشكرة",
  "تسلم",
]

fn says_thanks(words: Str, phrases: [Text] = usual) -> Bool { is_only_thanks(fold(words), phrases) }

expect fold("شُكْرًا ٱلإ\u{654}أ THANKS") == "شكرا الاا thanks"

test "a phrase may be an emoji, but an emoji alone is no thanks" {
  expect not says_thanks(each("", "...", "👍"))
  expect says_thanks("👍🏽!", ["👍"]) and not says_thanks("😡", ["👍"])
  expect not says_thanks("Thanks", [])
}

const spellings: List<Text> = ["THANK  You", "شكراً جزيلاً", "شُكْرًا", "\u{200f}مُتَشَكِّرة"]

const decorations: List<Text> = [
  "",
  " ",
  "\u{a0}",
  "!!",
  ".",
  "،",
  "…",
  "—",
  "«»",
  ":)",
  "^_^",
  "🙏",
  "👍🏽",
  "❤️",
  "🙋‍♀️",
  "🇪🇬",
]

const more: List<Text> = [
  "but",
  "a",
  "very",
  "No",
  "Mona",
  "لسه",
  "و",
  "2",
  "٢",
  "2️⃣",
  "?",
  "؟",
  "❓",
  "$",
  "€",
  "ⓝⓞ",
  "\u{fffc}",
  "\u{fffd}",
  "退款",
]

test "any mix of phrases and decorations is thanks, and nothing is once more is said" (
  first: (u8, u8),
  others: List<(u8, u8)>,
  at: u8,
) {
  phrases = usual + spellings
  var pieces = List<Text>()
  for (phrase, decoration) in [first] + others {
    pieces.append([decorations[decoration % decorations.size], phrases[phrase % phrases.size]])
  }

  expect says_thanks(pieces.join(" "))
  for word in more {
    var longer = copy pieces
    longer.insert(at % (pieces.size + 1), word)
    expect not says_thanks(longer.join(" ")) and not says_thanks(longer.join(""))
  }
}

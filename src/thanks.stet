// Tells whether a mail says thanks and nothing else. When in doubt it says no, since a request
// that's taken for thanks leaves a customer waiting unseen.
import unicode
import ./kinds { Addresses }
import ./wording

// Like wording.fold, but it also folds "ٱ", which that leaves alone.
pub fn fold_every_alef(text: Str) -> Text { wording.fold(text).replace("ٱ", "ا") }

// The first and last code point of each range.
const emoji_ranges: List<Int> = unicode.property_ranges("Emoji") else panic("that's a property")

fn is_emoji(c: Char) -> Bool {
  emoji_ranges.chunks(2).any(range => range[0] <= Int(c) <= range[1])
}

// Other symbols may mean something, or stand in for a picture or for damaged text.
fn is_decoration(c: Char) -> Bool {
  if Int(c) < 128 {
    return c == ' ' or (unicode.is_punctuation_or_symbol(c) and c != '$')
  }

  unicode.category(c).label.starts_with("P") or is_emoji(c)
}

fn is_question_mark(c: Char) -> Bool { c is '?' | '؟' | '？' | '⁇' | '⁈' | '⁉' | '❓' | '❔' }

// Each character before `end` is a decoration, or is part of one of the phrases.
spec fn says_no_more(text: [Char], end: Int, phrases: [List<Char>]) -> Bool {
  every position, c in text {
    position >= end or is_decoration(c) or any phrase in phrases {
      any start in 0..=position {
        position < start + phrase.size <= text.size and text[start..start + phrase.size] == phrase
      }
    }
  }
}

// One phrase may begin another, so this tries every way to split the text.
fn is_made_of(text: [Char], phrases: [List<Char>]) -> Bool {
  claim if result { says_no_more(text, text.size, phrases) }

  var can_split_at = List.filled(text.size + 1, false)
  can_split_at[0] = true
  for at, c in text {
    invariant every end, can_split in can_split_at {
      not can_split or says_no_more(text, end, phrases)
    }

    if not can_split_at[at] { continue }
    if is_decoration(c) { can_split_at[at + 1] = true }
    for phrase in phrases {
      if text[at..].first_items(phrase.size) == phrase { can_split_at[at + phrase.size] = true }
    }
  }

  can_split_at[text.size]
}

// The words and the phrases are folded.
pub fn is_only_thanks(words: Str, phrases: [Text]) -> Bool {
  phrases.any(phrase => words.contains(phrase))
    and not words.chars.any(c => is_question_mark(c))
    and is_made_of(words.char_list(), phrases.map(phrase => phrase.char_list()))
}

const device_openings: List<Text> = [
  "sent from ", "get outlook for ", "ارسل من ", "ارسلت من ", "مرسل من ", "مرسله من ",
  "تم الارسال من ",
]

const device_words: List<Text> = [
  "my", "for", "on", "phone", "smartphone", "mobile", "tablet", "device", "iphone", "ipad", "ios",
  "android", "samsung", "galaxy", "huawei", "xiaomi", "oppo", "pixel", "blackberry", "windows",
  "mail", "gmail", "outlook", "yahoo", "ال", "جهاز", "هاتف", "هاتفي", "الذكي", "الخاص", "بي",
  "ايفون", "الايفون",
]

fn has_digit(text: Str) -> Bool { text.bytes.any(byte => byte.is_digit()) }

// Such as "S21" or "13".
fn is_model(word: Str) -> Bool {
  word.size <= 3 and has_digit(word) and word.bytes.all(byte => byte.is_letter() or byte.is_digit())
}

// "Sent from my bank, and never arrived" starts the same way, so every word has to be known.
fn is_device_line(line: Str) -> Bool {
  opening = device_openings.first_where(each => line.starts_with(each)) else return false
  line[opening.size..].trim_chars(".").split_in(ascii_set(" <")).all(word => {
    word.is_empty()
      or device_words.has(word)
      or is_model(word)
      or word.starts_with("https://aka.ms/")  // Outlook links to itself.
  })
}

const days: List<Text> = [
  "sat", "sun", "mon", "tue", "wed", "thu", "fri", "saturday", "sunday", "monday", "tuesday",
  "wednesday", "thursday", "friday", "السبت", "الاحد", "الاثنين", "الثلاثاء", "الاربعاء", "الخميس",
  "الجمعه",
]

fn words_of(line: Str) -> List<Str> { unicode.split_where(line, c => not unicode.is_letter(c)) }

// Tests for "On … wrote:", whose second line may be empty. It has to give a date, since a complaint
// may begin with "On" or "في" too.
fn is_attribution(first: Str, second: Str) -> Bool {
  whole = "{first} {second}".trim()
  is_english = whole.starts_with("on ") and whole.ends_with(" wrote:")
  is_arabic = whole.starts_with("في ")
    and whole.ends_with(":")
    and words_of(whole).any(word => word is "كتب" | "كتبت")
  (is_english or is_arabic) and (has_digit(first) or words_of(first).any(word => days.has(word)))
}

// The lines come just before a quotation.
fn without_attribution(lines: [Text]) -> [Text] {
  last = lines.find_last_where(line => not line.is_empty()) else return lines
  if is_attribution(lines[last], "") { return lines[..last] }

  // A line that ends in a colon is complete, so what follows it is the customer's.
  is_wrapped =
    last > 0 and not lines[last - 1].ends_with(":") and is_attribution(lines[last - 1], lines[last])
  if is_wrapped { lines[..last - 1] } else { lines }
}

// All that follows is taken for a quotation, so a line that a customer might write won't do, such
// as "Sent: the wrong drink" or a signature's "From: mona@…".
fn surely_starts_quotation(line: Str, staff: Addresses) -> Bool {
  if line.starts_with("--") {
    return line.trim_chars(ascii_set("- ")) is "original message" | "forwarded message"
  }

  (line.starts_with("from:") or line.starts_with("من:"))
    and line.trim_chars(ascii_set(">] ")).split_in(ascii_set(" <:")).last() is some(address)
    and staff.has(address)
}

// Returns what a customer wrote, folded, without the quoted mail or the lines that their mail
// program added. When in doubt it keeps the text, since a complaint that's dropped would leave
// bare thanks. wording.without_likely_quotations errs the other way.
pub fn without_sure_quotations(body: Str, staff: Addresses) -> Text {
  var lines = List<Text>(), since_quotation = List<Text>()
  for raw in body.lines() {
    line = fold_every_alef(raw)
    is_rest_quoted = surely_starts_quotation(line, staff)

    // An mbox puts ">" before any line that begins "From ".
    if is_rest_quoted or (line.starts_with(">") and not raw.starts_with(">From ")) {
      lines.extend(without_attribution(since_quotation))
      since_quotation.clear()
      if is_rest_quoted { break }
    } else {
      since_quotation.push(line)
    }
  }

  (lines + since_quotation).filter(line => not (line.is_empty() or is_device_line(line))).join(" ")
}

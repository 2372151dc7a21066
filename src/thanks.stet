// Tells whether a mail says thanks and nothing else. When in doubt it says no, since a request
// that's taken for thanks leaves a customer waiting unseen.
import unicode
import ./wording

fn is_vowel_mark(c: Char) -> Bool { c is '\u{64b}'..='\u{65f}' | '\u{670}' }

// Like wording.fold, and without Arabic vowel marks.
pub fn fold(text: Str) -> Text {
  wording.fold(unicode.split_where(text, c => is_vowel_mark(c)).join("")).replace("ٱ", "ا")
}

// The first and last code point of each range.
const emoji_ranges: List<Int> = unicode.property_ranges("Emoji") else panic("that's a property")

fn is_emoji(c: Char) -> Bool {
  emoji_ranges.chunks(2).any(range => range[0] <= Int(c) <= range[1])
}

// Other symbols may mean something, or stand in for a picture or for damaged text.
fn is_decoration(c: Char) -> Bool {
  if Int(c) < 128 {
    return c == ' ' or (unicode.is_punctuation_or_symbol(c) and c != '$')
  }

  unicode.category(c).label.starts_with("P") or is_emoji(c)
}

fn is_question_mark(c: Char) -> Bool { c is '?' | '؟' | '？' | '⁇' | '⁈' | '⁉' | '❓' | '❔' }

// Each character before `end` is a decoration, or is part of one of the phrases.
spec fn says_no_more(text: [Char], end: Int, phrases: [List<Char>]) -> Bool {
  every position, c in text {
    position >= end or is_decoration(c) or any phrase in phrases {
      any start in 0..=position {
        position < start + phrase.size <= text.size and text[start..start + phrase.size] == phrase
      }
    }
  }
}

// One phrase may begin another, so this tries every way to split the text.
fn is_made_of(text: [Char], phrases: [List<Char>]) -> Bool {
  claim if result { says_no_more(text, text.size, phrases) }

  var can_split_at = List.filled(text.size + 1, false)
  can_split_at[0] = true
  for at, c in text {
    invariant every end, can_split in can_split_at {
      not can_split or says_no_more(text, end, phrases)
    }

    if not can_split_at[at] { continue }
    if is_decoration(c) { can_split_at[at + 1] = true }
    for phrase in phrases {
      if text[at..].first_items(phrase.size) == phrase { can_split_at[at + phrase.size] = true }
    }
  }

  can_split_at[text.size]
}

// The words and the phrases are folded.
pub fn is_only_thanks(words: Str, phrases: [Text]) -> Bool {
  phrases.any(phrase => words.contains(phrase))
    and not words.chars.any(c => is_question_mark(c))
    and is_made_of(words.char_list(), phrases.map(phrase => phrase.char_list()))
}

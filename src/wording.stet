// Reads what a subject or a body says, in English or Arabic.
import unicode

// A vowel mark or stretching, neither of which changes an Arabic word.
fn is_ornament(c: Char) -> Bool { c is '\u{64b}'..='\u{65f}' | '\u{670}' | 'ـ' }

pub fn without_ornaments(text: Str) -> Text {
  var plain = ""
  for c in text.chars {
    if not is_ornament(c) { plain.push_char(c) }
  }

  plain
}

// Text in lower case, with single spaces, Western digits, plain alefs, "ي" for "ى" and "ه" for "ة",
// and with no vowel marks, stretching or invisible marks. Any word that's looked for in such text
// has to be written that way too.
pub fn fold(text: Str) -> Text {
  var folded = ""
  for c in text.chars {
    if c.is_space() {
      if not folded.ends_with(" ") { folded.push(' ') }
    } else if Int(c) < 128 {
      folded.push_char(c.lower_ascii())
    } else if unicode.digit_value(c) is some(digit) {
      folded.add_int(digit)
    } else if c is 'أ' | 'إ' | 'آ' {
      folded.add("ا")
    } else if c == 'ى' {
      folded.add("ي")
    } else if c == 'ة' {
      folded.add("ه")
    } else if not (is_ornament(c) or unicode.is_default_ignorable(c)) {
      folded.push_char(unicode.lower_char(c))
    }
  }

  folded.trim()
}

pub type Prefix = reply | forward | automatic

table prefix_named(word: Str) -> Prefix? {
  "re" or "رد"                                 => :reply
  "fw" or "fwd" or "اعاده توجيه"               => :forward
  "auto" or "auto-reply" or "automatic reply"  => :automatic
  "autoreply" or "auto reply" or "auto-response" => :automatic
  "out of office" or "out of office autoreply" => :automatic
  "رد تلقائي" or "الرد التلقائي"               => :automatic
  else                                         => none
}

pub data Subject {
  prefix: Prefix?,  // the outermost one
  topic: Text,      // the folded text, without any of them
  own_words: Text,  // the folded text before the first, which no earlier mail supplied
}

// Helpdesks and gateways put tags such as "[Ticket 77]" among the prefixes. One may name the order,
// so they stay in the topic.
pub fn Subject.read(subject: Str) -> Subject {
  folded = fold(subject)
  var outermost: Prefix? = none, own_size = folded.size, tags = "", rest = folded[..]
  loop {
    if rest.starts_with("[") and rest.cut(']') is (tag, some(after)) {
      tags.add("{tag}] ")
      rest = after.trim()
    } else if rest.cut(':') is (word, some(after)) and prefix_named(word.trim()) is some(prefix) {
      if outermost is none {
        outermost = prefix
        own_size = folded.size - rest.size
      }

      rest = after.trim()
    } else {
      break
    }
  }

  Subject { prefix: outermost, topic: "{tags}{rest}".trim(), own_words: folded[..own_size] }
}

pub fn without_tags(topic: Str) -> Str {
  var rest = topic
  while rest.starts_with("[") and rest.cut(']') is (_, some(after)) { rest = after.trim() }
  rest
}

// Tests a folded line for the start of an earlier message that's included without ">" marks.
fn likely_starts_quotation(line: Str) -> Bool {
  (line.starts_with("--") and ["original message", "forwarded message"].any(w => line.contains(w)))
    or ((line.starts_with("from:") or line.starts_with("من:")) and line.contains("@"))
    or line.starts_with("sent:")
    or line.starts_with("تاريخ الارسال:")
}

// Returns what the sender wrote, folded, without anything that looks like quoted mail. When in
// doubt it drops the text, since a quoted stock phrase or order number would be taken for the
// sender's. thanks.without_sure_quotations errs the other way.
pub fn without_likely_quotations(body: Str) -> Text {
  var lines = List<Text>()
  for raw in body.lines() {
    line = fold(raw)
    if likely_starts_quotation(line) { break }
    if not line.is_empty() and not line.starts_with(">") { lines.push(line) }
  }

  lines.join(" ")
}

// An order number is a run of digits after one of these folded words.
pub data OrderStyle { words: List<Text>, min_digits: Int }

const fillers: [Str; 13] = [
  " ", "#", ":", "-", ".", "(", "number", "no", "id", "is", "رقم", "هو", "بتاعي",
]

const digits = ascii_set("0123456789")

fn is_mobile_number(number: Str) -> Bool {
  number.size == 11 and number[..3] is "010" | "011" | "012" | "015"
}

// Returns the first digits, looking past any fillers and mobile numbers.
fn digits_at_start(text: Str) -> Str {
  var rest = text
  loop {
    while fillers.first_where(each => rest.starts_with(each)) is some(filler) {
      rest = rest[filler.size..]
    }

    number = rest[..rest.bytes.skip(0, digits)]
    if not is_mobile_number(number) { return number }
    rest = rest[number.size..]
  }
}

// Returns the order numbers in folded text, in the order that it names them.
pub fn OrderStyle.orders_in(self, text: Str) -> List<Text> {
  var found = List<(Int, Text)>()
  for word in @words {
    var rest = text
    while rest.cut_text(word) is (before, some(after)) {
      // "border" isn't "order". But Arabic joins its article and prepositions to the word.
      is_whole_word = not (before.bytes.last() is some(byte) and byte.is_letter())
      number = digits_at_start(after)
      if is_whole_word and number.size >= @min_digits {
        found.push((text.size - after.size, number))
      }

      rest = after
    }
  }

  Set.of(found.sorted().map(each => each.1)).keys()
}

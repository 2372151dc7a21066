import ./samples { at, cairo, hour, mona }

const top = "customer,time,correction,answered,note\n"

test "a sheet may have a byte-order mark, CR LF, quotes and empty rows" {
  lines: List<Text> = [
    "\u{feff},,,,",
    `"customer",time,correction,answered,note`,
    "",
    `"",,`,
    `Mona@Mail.example,2026-01-05 09:00,answered,2026-01-05 09:40:30,"Said ""fine"", then`,
    `شكرا"`,
  ]

  [row] = parse(lines.join("\r\n"), cairo()) else panic("one row")
  expect row.customer == mona and row.earliest == at("2026-01-05T09:00+02:00")
  expect row.correction == :answered(at("2026-01-05T09:40+02:00") + 30)
  expect row.cells[0] == "Mona@Mail.example" and row.cells[4] == "Said \"fine\", then\r\nشكرا"
}

expect parse(top, cairo()).is_empty()

test "a time that the clock repeats is the earlier for the mail, and the later for its answer" {
  row = parse("{top}a,2026-10-29 23:30,answered,2026-10-29 23:10,Phoned", cairo())[0]
  expect row.earliest == at("2026-10-29T23:30+03:00")
  expect row.correction == :answered(at("2026-10-29T23:10+02:00"))
}

test "the first and last times of the calendar can be read on any clock" {
  hours = Schedule { ..cairo(), offset: each(-5 * hour, 5 * hour), changes: [] }
  expect parse("{top}a,0000-01-01 00:00,answered,9999-12-31 23:59:59,Phoned", hours).size == 1
}

fn mistake_in(source: [u8]) -> Mistake? {
  _ = parse(source, cairo()) catch Mistake(mistake) { return mistake }
  none
}

test "the header has to be the usual one" {
  source =
    each("", ",,,,\n", top.upper_ascii(), "time,customer,correction,answered,note", "x,{top}")
  expect mistake_in(source) == Mistake { line: 1, flaw: :wrong_header }
}

const flawed_rows: List<(Text, Flaw)> = [
  ("a,2026-01-05 09:00,dismissed,Spam", :wrong_cell_count),
  ("a,2026-01-05 09:00,dismissed,,Spam, again", :wrong_cell_count),
  (" ,2026-01-05 09:00,dismissed,,Spam", :blank_customer),
  ("a,2026-01-05 09:00,dismissed,, \u{a0}", :blank_note),
  ("a,2026-01-05 09:00,phoned,2026-01-05 09:40,Omar", :unknown_correction),
  ("a,2026-01-05 09:00,,,Spam", :unknown_correction),
  ("a,,dismissed,,Spam", :unreadable_time),
  ("a,1/5/2026 9:00,dismissed,,Spam", :unreadable_time),
  ("a,2026-02-30 09:00,dismissed,,Spam", :unreadable_time),
  ("a,2026-01-05 24:00,dismissed,,Spam", :unreadable_time),
  ("a,2026-01-05 23:59:60,dismissed,,Spam", :unreadable_time),
  ("a,2026-01-05 09:00:00.500,dismissed,,Spam", :unreadable_time),
  ("a,2026-01-05 09:00,answered,09:40,Omar", :unreadable_time),
  ("a,2026-04-24 00:00,dismissed,,Spam", :skipped_time),
  ("a,2026-04-23 09:00,answered,2026-04-24 00:59:59,Omar", :skipped_time),
  ("a,2026-01-05 09:00,answered,,Omar", :missing_answer),
  ("a,2026-01-05 09:00,dismissed,2026-01-05 09:40,Spam", :needless_answer),
  ("a,2026-01-05 09:00,automatic,2026-01-05 09:40,Robot", :needless_answer),
]

test "a wrong row is refused by its line, which counts empty rows and breaks in cells" {
  (row, flaw) = flawed_rows[each(0..flawed_rows.size)]
  source = "{top},,,,\na,2026-01-05 09:00,dismissed,,\"Two\nlines\"\n{row}\n"
  expect mistake_in(source) == Mistake { line: 5, flaw }
}

test "broken CSV and other encodings are refused by their line" {
  expect parse("{top}\na,2026-01-05 09:00,dismissed,,\"Spam\n", cairo()) fails csv.ParseError {
    line: 3,
    kind: :unclosed_quote,
  }

  expect mistake_in(concat([top, [0xd1, 0xcf, '\n']])) == Mistake { line: 2, flaw: :not_utf8 }
}

// The tests in this folder check whole reports, with a file for each subject. These helpers write
// their mail and run it through the program, from just after Python has decoded it.
import time
import ../desk
import ../exports { Header, Mail }
import ../intake { Cutoff, Intake }
import ../report { Report }
import ../samples { at, monday }
import ../sheet

// `sent` is a time such as "10:00:00" on Monday, January 5, 2026, or else a whole Date header.
pub fn from_customer(
  name: Str,
  id: Str,
  sent: Str,
  subject: Str,
  parent: Str? = none,
  body: Str = "Hello.",
) -> Mail {
  date = if sent.has(' ') { "{sent}" } else { "Mon, 05 Jan 2026 {sent} +0200" }
  var headers: List<Header> = [
    Header { name: "message-id", value: id },
    Header { name: "date", value: date },
    Header { name: "subject", value: subject },
  ]

  if parent is some(value) { headers.push(Header { name: "in-reply-to", value }) }
  Mail { from: ["{name}@mail.example"], to: ["help@wassalni.example"], headers, body }
}

pub fn to_customer(
  name: Str,
  id: Str,
  sent: Str,
  subject: Str,
  parent: Str? = none,
  body: Str = "Hello.",
) -> Mail {
  mail = from_customer(name, id, sent, subject, parent, body)
  Mail { ..mail, from: mail.to, to: mail.from }
}

pub fn notice_to(name: Str, id: Str, sent: Str, subject: Str, parent: Str? = none) -> Mail {
  with_header("auto-submitted", "auto-replied", to_customer(name, id, sent, subject, parent))
}

pub fn with_header(name: Str, value: Str, take mail: Mail) -> Mail {
  mail.headers.push(Header { name, value })
  mail
}

// The Date header for a time on the day before that Monday.
pub fn sunday(clock: Str) -> Text { "Sun, 04 Jan 2026 {clock} +0200" }

// The cutoff of a run with no --as-of, long after the mail was sent.
pub fn next_year() -> Cutoff { :now(at("2027-01-01T00:00Z")) }

const by_day = `"offset": "+02:00", "hours": {"sun": ["09:00-17:00"], "mon": ["09:00-17:00"]}`

// Returns the report on this mail, by default as of 17:00 on Monday. It has to be free of faults,
// unless the test says that it has some.
pub fn report_of(
  mails: [Mail],
  fixes: Str? = none,   // the file of corrections
  fields: Str = "",     // for the desk file, each with a comma after it
  hours: Str = by_day,  // the desk file's clock and hours
  since: Str? = none,
  cutoff: Cutoff? = none,
  lists_messages: Bool = false,
  has_faults: Bool = false,
) -> Text {
  settings = desk.parse(`{"staff": ["@wassalni.example"], ` + fields + hours + `}`)
  var intake = Intake.new(settings, cutoff else :chosen(monday("17:00")))
  for mail in mails { intake.add("mail.mbox", mail) }

  rows = fixes.map(text => sheet.parse(text, settings.hours))
  first_day = since.map(day => time.Date.parse(day) else panic("that's a date"))
  report = Report.of(intake, rows, lists_messages, first_day)
  expect report.has_faults == has_faults
  report.text()
}

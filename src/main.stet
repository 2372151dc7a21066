// waitledger --desk FILE [--since DATE] [--as-of TIME] [--corrections FILE] [--messages] EXPORT...
import cli
import csv
import grants
import io
import system
import time
import ./desk
import ./exports { Exports }
import ./intake { Cutoff, Intake }
import ./report { Report }
import ./schedule { Instant, Schedule }
import ./sheet { Row }

type ExportFiles = List<cli.File> where not it.is_empty(), "name at least one export"

// Works out from a support mailbox how long customers waited for a human answer, in open hours.
data Options {
  exports: ExportFiles,  // an mbox file, an .eml file or a Maildir. Include the sent mail
  desk: cli.File,  // the JSON file with the desk's addresses, hours and clock offsets
  since: time.Date?,  // such as 2026-02-18. Leaves out earlier waits, unless they're still owed
  as_of: time.Timestamp?,  // such as 2026-03-01T17:00:00+02:00. By default, the last message's time
  corrections: cli.File?,  // a CSV file of what the mailbox can't show, such as answers by phone
  messages: Bool,  // also list how each message was classified
}

Options is cli.Cli {
  exports as "EXPORT",
  desk as "--desk FILE",
  since as "--since DATE",
  as_of as "--as-of TIME",
  corrections as "--corrections FILE"
}

type Failure { message: LogLine }

fn instant(moment: Moment) -> Instant {
  schedule.instant(moment) else panic("a Timestamp and the clock are in the years 0 to 9999")
}

fn read_export(file: cli.File, edit mails: Intake) {
  match Exports.each_mail(grants.readable(file.path()), mail => mails.add(file.text(), mail)) {
    :ok => {}
    :failed(error) => fail Failure { message: "{file}: {system.unquoted_line(error.reason)}" }
    :timed_out | :canceled | :malformed => fail Failure { message: "{file}: reading was cut short" }
  }
}

fn read_corrections(file: cli.File, hours: Schedule) -> List<Row> {
  source = io.read(file.path()) catch e { fail Failure { message: "{e}" } }
  sheet.parse(source, hours) catch e {
    (line, reason) = match e {
      sheet.Mistake(mistake) => (mistake.line, mistake.flaw.message)
      csv.ParseError(broken) => (broken.line, system.unquoted_line(broken.kind.message().text()))
    }

    fail Failure { message: "{file}: line {line}: {reason}" }
  }
}

// Returns 1 if some mail couldn't be counted, or a correction is at fault.
fn run(options: Options) -> u8 {
  claim if succeeds {
    any Report.of(_, _, _, _) returned made {
      any io.write_stdout(written) returned _ { written == made.sections.join("\n").bytes }
    }
  }

  // The report gets the rows of the file of corrections, whenever there is one.
  claim before Report.of(_, given, _, _) {
    if options.corrections is none {
      given is none
    } else {
      any sheet.parse(_, _) returned parsed { given == parsed }
    }
  }

  claim before Report.of(_, _, _, since) { since == options.since }

  source = io.read(options.desk.path()) catch e { fail Failure { message: "{e}" } }
  settings = desk.parse(source) catch e { fail Failure { message: "{options.desk}: {e}" } }
  cutoff: Cutoff = match options.as_of {
    some(as_of) => :chosen(instant(as_of.moment()))
    none => :now(instant(Clock.now()))
  }

  rows = options.corrections.map(file => read_corrections(file, settings.hours))
  var mails = Intake.new(settings, cutoff)
  for file in options.exports { read_export(file, edit mails) }

  report = Report.of(mails, rows, options.messages, options.since)
  io.write_stdout(report.text()) catch e {
    fail Failure { message: "the report is incomplete: {e}" }
  }

  if report.has_faults { 1 } else { 0 }
}

fn main() -> u8 {
  options = cli.read<Options>("waitledger") catch e { return cli.report(e) }
  run(options) catch failure { io.report(2, "waitledger: {failure.message}") }
}

// The command, which reads an office's requirements and a couple's case, and prints the assessment.
import cli
import io
import json { Json }
import system
import time { Date }
import ./clearance { Assessment, PastDate, assess }
import ./history { CaseError, Couple }
import ./office { Office, Policy }
import ./report { report }

// Finds the dates on which a couple may marry, and what they have to redo. It exits with 0 if
// they're clear to marry, 1 if they aren't, and 2 if it can't tell.
data Options {
  office: cli.File,        // the office's requirements, in JSON
  couple: cli.FileOrDash,  // the couple's details and history, in JSON
  on: Date?,               // the date that they want, or want to postpone to
  today: Date,             // today's date at the office
  json: Bool,              // print JSON
}

Options is cli.Cli {
  office as "OFFICE", couple as "COUPLE", on as "--on DATE", today as "--today DATE"
}

data Failure { message: Text }

fn run(options: Options) -> Assessment {
  office_json = io.read(options.office.path()) catch e { fail Failure { message: "{e}" } }
  couple_json = io.reader_or_stdin(options.couple.path()).read_all() catch e {
    fail Failure { message: "{e}" }
  }

  office = Office(json.decode_strict<Policy>(office_json)) catch e {
    fail Failure { message: "{options.office}: {e}" }
  }

  couple = json.decode_strict<Couple>(couple_json) catch e {
    fail Failure { message: "{options.couple}: {e}" }
  }

  assess(office, couple, options.today, options.on) catch e {
    match e {
      CaseError(error) => fail Failure { message: "{options.couple}: {error}" }
      PastDate(error) => fail Failure { message: "--on: {error}" }
    }
  }
}

fn report_error(message: Str) -> u8 {
  io.report(2, "clear-to-marry: {system.unquoted_line(message)}")
}

fn main() -> u8 {
  options = cli.read<Options>("clear-to-marry") catch e { return cli.report(e) }
  assessment = run(options) catch failure { return report_error(failure.message) }
  output = if options.json {
    json.pretty(json.encode(assessment)) + "\n"
  } else {
    report(assessment)
  }

  io.write_stdout(output) catch e { return report_error("the output is incomplete: {e}") }

  if assessment.verdict is :clear { 0 } else { 1 }
}

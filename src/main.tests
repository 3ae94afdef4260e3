// Runs the real main on a simulated machine.
import server/scenarios { CommandResult, run_command }
import ./command/offices { banns_office, banns_read, saturday_weddings, slow_certificate_office }
import ./events {
  ana_and_ben, applied, applied_to_certify, certified, changed, decided, filed, objected,
}
import ./examples { example_couple, example_couple_json, example_office, weekday_office }
import ./history { Couple, Event }

with scenarios

// Runs the command for this office and this couple, whom it reads from standard input.
pub fn run_for(office: Str, couple: Couple, options: Str) -> CommandResult {
  run_on_text(office, json.encode(couple), "office - {options}")
}

// This is for input that no Couple could stand for. The texts are in the files `office` and
// `couple`, and the couple's is on standard input too.
pub fn run_on_text(office: Str, couple: Str, arguments: Str) -> CommandResult {
  files: [(Str, [u8]); 2] = [("office", office.bytes), ("couple", couple.bytes)]
  var result: CommandResult? = none
  scenarios.run(main, autostart: false, files: files, () => {
    result = run_command(arguments, input: couple)
  })

  result else panic("the scene runs the command")
}

pub fn not_clear(output: Str) -> CommandResult {
  CommandResult { exit_code: 1, stdout: output + "\n" }
}

pub fn refused(message: Str) -> CommandResult {
  CommandResult { exit_code: 2, stderr: "clear-to-marry: {message}\n" }
}

test "a postponement is reported in full" {
  expected = """
    Not clear to marry on 2027-05-15: 4 steps to do.
    Possible dates: 2027-02-02 through 2027-04-14

    Steps on 2027-01-09:
      passport (ana)            stands, valid through 2031-05-09
      passport (ben)            stands, valid through 2029-07-31
      birth certificate (ana)   stands, valid through 2027-04-14
      birth certificate (ben)   stands, valid through 2027-06-19
      apostille (ana)           stands
      translation (ana)         stands
      notice of marriage (ana)  waiting until 2027-02-02, valid through 2028-01-04
      notice of marriage (ben)  waiting until 2027-02-02, valid through 2028-01-04

    To do for a ceremony on 2027-05-15, in this order:
      1. Get and file birth certificate (ana) between 2027-01-09 and 2027-04-17
         Why: out of date from 2027-04-15
      2. Get and file apostille (ana) between 2027-01-09 and 2027-04-17
         Why: falls with birth certificate (ana)
         After: birth certificate (ana)
      3. Get and file translation (ana) between 2027-01-09 and 2027-05-15
         Why: falls with birth certificate (ana)
         After: birth certificate (ana)
      4. Give notice of marriage (ana) between 2027-01-09 and 2027-04-17
         Why: falls with birth certificate (ana)
         After: birth certificate (ana), apostille (ana)
         Wait: 28 days from the day it's given
    """

  arguments = "office couple --today 2027-01-09 --on 2027-05-15"
  expect run_on_text(example_office, example_couple_json, arguments) == not_clear(expected)
}

test "only a couple who are clear get the exit code 0" {
  clear = run_for(banns_office, ana_and_ben([banns_read()]), "--today 2027-01-09")
  expect clear.exit_code == 0
  expect clear.stdout.starts_with("Clear to marry.\nPossible dates: from 2027-01-24 on\n")

  early = run_for(banns_office, ana_and_ben([banns_read()]), "--today 2027-01-09 --on 2027-01-23")
  expect early.exit_code == 1
  expect early.stdout.lines()[0]
    == "Not clear to marry on 2027-01-23: the next date that can be reached is 2027-01-24."

  unread = run_for(banns_office, ana_and_ben(), "--today 2027-01-09")
  expect unread.exit_code == 1
  expect unread.stdout.starts_with("Not clear to marry: 1 step to do.\nPossible dates: none\n")
  expect unread.stdout.ends_with(
    "  1. Give banns on 2027-01-09\n     Why: not on file\n"
      + "     Wait: 3 weeks from the day it's given\n"
  )
}

test "an objection is shown, and its grounds can't forge a line" {
  objection = objected("2027-01-04", "O1", grounds: "x\nClear to marry.")
  blocked = run_for(banns_office, ana_and_ben([banns_read(), objection]), "--today 2027-01-09")
  expect blocked.exit_code == 1
  expect blocked.stdout.lines()[..5] == [
    "Not clear to marry: an objection is unresolved.",
    "Possible dates: none",
    "",
    "Objections:",
    "  O1 of 2027-01-04, not decided: x\u{FFFD}Clear to marry.",
  ]
}

test "every kind of problem is put into words" {
  events = [
    changed("2027-01-09", "name", "Ben Reis", "ben"),
    filed("2027-01-09", "birth certificate", "B3", "ana", issued: "2027-01-08"),
    certified("2027-01-09", "translation", "B3", issued: "2027-01-07"),
    objected("2027-01-09", "O2"),
    decided("2027-01-09", "O2", :upheld),
  ]
  var couple = example_couple()
  couple.history = events + couple.history  // They count by their dates, wherever they're listed.
  result = run_for(example_office, couple, "--today 2027-01-09")
  expect result.exit_code == 1
  expect result.stdout.lines()[..15] == [
    "Not clear to marry: an objection is unresolved.",
    "Possible dates: none",
    "",
    "Objections:",
    "  O2 of 2027-01-09, upheld",
    "",
    "Steps on 2027-01-09:",
    "  passport (ana)            stands, valid through 2031-05-09",
    "  passport (ben)            shows the old name",
    "  birth certificate (ana)   stands, valid through 2027-07-07",
    "  birth certificate (ben)   stands, valid through 2027-06-19",
    "  apostille (ana)           made on an old copy of birth certificate (ana)",
    "  translation (ana)         done before birth certificate (ana) was ready",
    "  notice of marriage (ana)  made on an old copy of birth certificate (ana)",
    "  notice of marriage (ben)  shows the old name",
  ]
}

test "the assessment can be had as JSON" {
  expected = `{"today":"2027-01-09","verdict":"work_needed","objections":[],`
    + `"steps":[{"step":{"name":"banns"},"problem":"missing"}],"planned":"2027-01-30",`
    + `"to_do":[{"step":{"name":"banns"},"kind":"notice","problem":"missing",`
    + `"from":"2027-01-09","by":"2027-01-09","after":[],"wait":"3 weeks"}]}`
  expect run_for(banns_office, ana_and_ben(), "--today 2027-01-09 --json")
    == not_clear(json.pretty(expected))
}

test "a detail that the office doesn't ask for changes nothing" {
  var couple = ana_and_ben([banns_read()])
  plain = run_for(banns_office, couple, "--today 2027-01-09")
  couple.partners[1].details["status"] = "divorced"
  expect run_for(banns_office, couple, "--today 2027-01-09") == plain
}

// Changes one byte of the example, or cuts it there.
test "damaged input is refused or assessed, and never panics" (
  in_office: Bool,
  has_calendar: Bool,
  position: u16,
  new_byte: u8?,
) {
  var inputs = [
    copy (if has_calendar { weekday_office } else { example_office }).bytes,
    copy example_couple_json.bytes,
  ]
  edit input = inputs[if in_office { 0 } else { 1 }]
  index = Int(position) % input.size
  if new_byte is some(byte) { input[index] = byte } else { input.truncate(index) }

  office = Office(json.decode_strict<Policy>(inputs[0])) catch _ { return }
  couple = json.decode_strict<Couple>(inputs[1]) catch _ { return }
  assessment = assess(office, couple, Date { year: 2027, month: 1, day: 9 }) catch _ { return }
  expect report(assessment).contains("lear to marry")
}

test "a paper's time is counted from the day it was applied for" {
  expected = """
    Not clear to marry on 2027-05-15: 4 steps to do.
    Possible dates: 2027-03-12 through 2027-04-10 (Fri, Sat), except 2027-03-26

    Steps on 2027-03-12:
      passport (ana)            stands, valid through 2031-05-09
      passport (ben)            stands, valid through 2029-07-31
      birth certificate (ana)   stands, valid through 2027-04-14
      birth certificate (ben)   stands, valid through 2027-06-19
      apostille (ana)           stands
      translation (ana)         stands
      notice of marriage (ana)  stands, valid through 2028-01-04
      notice of marriage (ben)  stands, valid through 2028-01-04

    To do for a ceremony on 2027-05-15, in this order:
      1. Get and file birth certificate (ana) on 2027-03-25
         Why: out of date from 2027-04-15
         Applied: on 2027-03-11, due 2027-03-25
      2. Get and file translation (ana) between 2027-03-30 and 2027-05-14
         Why: falls with birth certificate (ana)
         After: birth certificate (ana)
         Apply: by 2027-05-09, as it takes 5 days
      3. Get and file apostille (ana) between 2027-04-15 and 2027-04-16
         Why: falls with birth certificate (ana)
         After: birth certificate (ana)
         Apply: by 2027-03-26, as it takes 3 weeks
      4. Give notice of marriage (ana) between 2027-04-15 and 2027-04-16
         Why: falls with birth certificate (ana)
         After: birth certificate (ana), apostille (ana)
         Wait: 28 days from the day it's given
    """

  events = [applied("2027-03-11", "birth certificate", "ana")]
  expect run_for(weekday_office, example_couple(events), "--today 2027-03-12 --on 2027-05-15")
    == not_clear(expected)
}

test "so is a certification's, while another has yet to be applied for" {
  events = [
    applied("2027-03-11", "birth certificate", "ana"),
    filed("2027-03-25", "birth certificate", "B3", "ana", language: "pt"),
    applied_to_certify("2027-03-26", "apostille", "B3"),
  ]
  expected = """
    Not clear to marry on 2027-05-15: 3 steps to do.
    Possible dates: none

    Steps on 2027-04-06:
      passport (ana)            stands, valid through 2031-05-09
      passport (ben)            stands, valid through 2029-07-31
      birth certificate (ana)   stands, valid through 2027-09-24
      birth certificate (ben)   stands, valid through 2027-06-19
      apostille (ana)           made on an old copy of birth certificate (ana)
      translation (ana)         made on an old copy of birth certificate (ana)
      notice of marriage (ana)  made on an old copy of birth certificate (ana)
      notice of marriage (ben)  stands, valid through 2028-01-04

    To do for a ceremony on 2027-05-15, in this order:
      1. Get and file translation (ana) between 2027-04-12 and 2027-05-14
         Why: made on an old copy of birth certificate (ana)
         Apply: by 2027-05-09, as it takes 5 days
      2. Get and file apostille (ana) on 2027-04-16
         Why: made on an old copy of birth certificate (ana)
         Applied: on 2027-03-26, due 2027-04-16
      3. Give notice of marriage (ana) on 2027-04-16
         Why: made on an old copy of birth certificate (ana)
         After: apostille (ana)
         Wait: 28 days from the day it's given
    """

  expect run_for(weekday_office, example_couple(events), "--today 2027-04-06 --on 2027-05-15")
    == not_clear(expected)
}

test "a certification that's on order is applied for again if its paper has to be redone" {
  options = "--today 2027-03-12 --on 2027-05-15"
  events: List<Event> = if each(false, true) {
    [applied("2027-03-11", "birth certificate", "ana")]
  } else {
    []
  }

  apostille = applied_to_certify("2027-03-01", "apostille", "B1")
  expect run_for(weekday_office, example_couple(events + [apostille]), options)
    == run_for(weekday_office, example_couple(events), options)
}

test "an overdue paper is supposed to come today, and is filed on the next open day" {
  expected = """
    Not clear to marry: 3 steps to do.
    Possible dates: none

    Steps on 2027-01-23:
      certificate  not on file
      seal         not on file
      notice       not on file

    To do for a ceremony on 2027-02-27, in this order:
      1. Get and file certificate between 2027-01-25 and 2027-01-29
         Why: not on file
         Applied: on 2027-01-04, due 2027-01-14
      2. Get and file seal between 2027-01-25 and 2027-01-29
         Why: not on file
         After: certificate
      3. Give notice between 2027-01-25 and 2027-01-29
         Why: not on file
         After: certificate, seal
         Wait: 28 days from the day it's given
    """

  expect run_for(
    slow_certificate_office,
    ana_and_ben([applied("2027-01-04", "certificate")]),
    "--today 2027-01-23",
  ) == not_clear(expected)
}

test "a paper that's due too soon to last has to be applied for again" {
  result = run_for(
    slow_certificate_office,
    ana_and_ben([applied("2027-01-04", "certificate")]),
    "--today 2027-01-09 --on 2027-05-15",
  )
  expect result.stdout.lines()[9..12] == [
    "  1. Get and file certificate between 2027-02-16 and 2027-04-16",
    "     Why: not on file",
    "     Apply again: between 2027-02-06 and 2027-04-06, as it takes 10 days",
  ]
}

test "in JSON, a task has its latest application and when that's due" {
  office = "\{{saturday_weddings}, "
    + `"requirements": [{"type": "document", "name": "certificate", "joint": true, `
    + `"valid_for": "3 months", "takes": "1 month", "wait": "3 days"}]}`
  events = [applied("2027-01-31", "certificate"), applied("2027-01-04", "certificate")]
  expected = `{"today":"2027-02-10","wanted":"2027-02-20","verdict":"too_soon","objections":[],`
    + `"steps":[{"step":{"name":"certificate"},"problem":"missing"}],"planned":"2027-03-06",`
    + `"to_do":[{"step":{"name":"certificate"},"kind":"document","problem":"missing",`
    + `"from":"2027-03-01","by":"2027-03-03","after":[],`
    + `"takes":"1 month","applied":"2027-01-31","due":"2027-02-28","wait":"3 days"}]}`
  options = "--today 2027-02-10 --on 2027-02-20"
  expect run_for(office, ana_and_ben(events), "{options} --json")
    == not_clear(json.pretty(expected))
  expect run_for(office, ana_and_ben(events), options).stdout.lines()[0]
    == "Not clear to marry on 2027-02-20: with newly issued papers, "
      + "the next date that can be reached is 2027-03-06."
}

test "a paper that has been filed is no longer on order" {
  events = [applied("2027-01-04", "certificate"), filed("2027-01-14", "certificate", "C1")]
  expected = """
    Not clear to marry on 2027-05-15: 3 steps to do.
    Possible dates: none

    Steps on 2027-01-15:
      certificate  stands, valid through 2027-04-13
      seal         not on file
      notice       not on file

    To do for a ceremony on 2027-05-15, in this order:
      1. Get and file certificate between 2027-02-16 and 2027-04-16
         Why: out of date from 2027-04-14
         Apply: between 2027-02-06 and 2027-04-06, as it takes 10 days
      2. Get and file seal between 2027-02-16 and 2027-04-16
         Why: not on file
         After: certificate
      3. Give notice between 2027-02-16 and 2027-04-16
         Why: not on file
         After: certificate, seal
         Wait: 28 days from the day it's given
    """

  expect run_for(slow_certificate_office, ana_and_ben(events), "--today 2027-01-15 --on 2027-05-15")
    == not_clear(expected)
}

test "an application changes nothing if its paper takes no time, or isn't on the list" {
  events = [
    filed("2027-01-04", "certificate", "C1"),
    applied_to_certify("2027-01-05", "seal", "C1"),
    applied("2027-01-06", "certificate"),
  ]
  expected = """
    Not clear to marry: 2 steps to do.
    Possible dates: none

    Steps on 2027-01-09:
      certificate  stands, valid through 2027-04-03
      seal         not on file
      notice       not on file

    To do for a ceremony on 2027-02-13, in this order:
      1. Get and file seal between 2027-01-11 and 2027-01-15
         Why: not on file
      2. Give notice between 2027-01-11 and 2027-01-15
         Why: not on file
         After: seal
         Wait: 28 days from the day it's given
    """

  expect run_for(slow_certificate_office, ana_and_ben(events), "--today 2027-01-09")
    == not_clear(expected)
}

test "an order is set aside if its paper would be out of date at the ceremony" {
  expected = """
    Not clear to marry on 2027-10-16: 6 steps to do.
    Possible dates: 2027-03-12 through 2027-04-10 (Fri, Sat), except 2027-03-26

    Steps on 2027-03-12:
      passport (ana)            stands, valid through 2031-05-09
      passport (ben)            stands, valid through 2029-07-31
      birth certificate (ana)   stands, valid through 2027-04-14
      birth certificate (ben)   stands, valid through 2027-06-19
      apostille (ana)           stands
      translation (ana)         stands
      notice of marriage (ana)  stands, valid through 2028-01-04
      notice of marriage (ben)  stands, valid through 2028-01-04

    To do for a ceremony on 2027-10-16, in this order:
      1. Get and file birth certificate (ana) between 2027-04-19 and 2027-08-27
         Why: out of date from 2027-04-15
         Apply again: between 2027-04-03 and 2027-08-13, as it takes 2 weeks
      2. Get and file birth certificate (ben) between 2027-04-19 and 2027-09-17
         Why: out of date from 2027-06-20
         Apply: between 2027-04-03 and 2027-09-03, as it takes 2 weeks
      3. Give notice of marriage (ben) between 2027-04-19 and 2027-09-17
         Why: falls with birth certificate (ben)
         After: birth certificate (ben)
         Wait: 28 days from the day it's given
      4. Get and file translation (ana) between 2027-04-26 and 2027-10-15
         Why: falls with birth certificate (ana)
         After: birth certificate (ana)
         Apply: by 2027-10-10, as it takes 5 days
      5. Get and file apostille (ana) between 2027-05-10 and 2027-09-17
         Why: falls with birth certificate (ana)
         After: birth certificate (ana)
         Apply: by 2027-08-27, as it takes 3 weeks
      6. Give notice of marriage (ana) between 2027-05-10 and 2027-09-17
         Why: falls with birth certificate (ana)
         After: birth certificate (ana), apostille (ana)
         Wait: 28 days from the day it's given
    """

  events = [applied("2027-03-11", "birth certificate", "ana")]
  expect run_for(weekday_office, example_couple(events), "--today 2027-03-12 --on 2027-10-16")
    == not_clear(expected)
}

test "so is an overdue one, while one that's due a day later just lasts" {
  events = [
    applied("2027-04-02", "birth certificate", "ben"),
    applied("2027-04-03", "birth certificate", "ana"),
  ]
  anas = `{"name":"birth certificate","partner":"ana"}`
  bens = `{"name":"birth certificate","partner":"ben"}`
  expected = `[{"step":ANAS,"kind":"document","problem":{"expired":"2027-04-15"},`
    + `"from":"2027-05-04","by":"2027-08-27","after":[],`
    + `"takes":"2 weeks","applied":"2027-04-03","due":"2027-04-17"},`
    + `{"step":{"name":"translation","partner":"ana"},"kind":"certification",`
    + `"problem":{"depends_on":ANAS},"from":"2027-05-10","by":"2027-10-15","after":[ANAS],`
    + `"takes":"5 days","apply_by":"2027-10-10"},`
    + `{"step":BENS,"kind":"document","problem":{"expired":"2027-06-20"},`
    + `"from":"2027-05-18","by":"2027-09-17","after":[],`
    + `"takes":"2 weeks","apply_by":"2027-09-03","set_aside":"2027-04-02"},`
    + `{"step":{"name":"notice of marriage","partner":"ben"},"kind":"notice",`
    + `"problem":{"depends_on":BENS},"from":"2027-05-18","by":"2027-09-17","after":[BENS],`
    + `"wait":"28 days"},`
    + `{"step":{"name":"apostille","partner":"ana"},"kind":"certification",`
    + `"problem":{"depends_on":ANAS},"from":"2027-05-25","by":"2027-09-17","after":[ANAS],`
    + `"takes":"3 weeks","apply_by":"2027-08-27"},`
    + `{"step":{"name":"notice of marriage","partner":"ana"},"kind":"notice",`
    + `"problem":{"depends_on":ANAS},"from":"2027-05-25","by":"2027-09-17",`
    + `"after":[ANAS,{"name":"apostille","partner":"ana"}],"wait":"28 days"}]`
  result =
    run_for(weekday_office, example_couple(events), "--today 2027-05-04 --on 2027-10-16 --json")
  expect result.exit_code == 1
  expect json.parse(result.stdout).at("to_do").json()
    == expected.replace("ANAS", anas).replace("BENS", bens)
}

test "an order is set aside if its paper would show an old detail" {
  events = [
    applied("2027-01-09", "passport", "ana"),
    changed("2027-03-01", "name", "Ana Cole", "ana"),
  ]
  expected = """
    Not clear to marry on 2027-04-03: with newly issued papers, the next date that can be reached is 2027-05-14.
    Possible dates: none

    Steps on 2027-03-01:
      passport (ana)            shows the old name
      passport (ben)            stands, valid through 2029-07-31
      birth certificate (ana)   stands, valid through 2027-04-14
      birth certificate (ben)   stands, valid through 2027-06-19
      apostille (ana)           stands
      translation (ana)         stands
      notice of marriage (ana)  shows the old name
      notice of marriage (ben)  stands, valid through 2028-01-04

    To do for a ceremony on 2027-05-14, in this order:
      1. Get and file birth certificate (ana) between 2027-03-15 and 2027-03-25
         Why: out of date from 2027-04-15
         Apply: by 2027-03-11, as it takes 2 weeks
      2. Get and file translation (ana) between 2027-03-22 and 2027-05-14
         Why: falls with birth certificate (ana)
         After: birth certificate (ana)
         Apply: by 2027-05-09, as it takes 5 days
      3. Get and file apostille (ana) between 2027-04-05 and 2027-04-16
         Why: falls with birth certificate (ana)
         After: birth certificate (ana)
         Apply: by 2027-03-26, as it takes 3 weeks
      4. Get and file passport (ana) between 2027-04-12 and 2027-04-16
         Why: shows the old name
         Apply again: by 2027-03-05, as it takes 6 weeks
      5. Give notice of marriage (ana) between 2027-04-12 and 2027-04-16
         Why: shows the old name
         After: passport (ana), birth certificate (ana), apostille (ana)
         Wait: 28 days from the day it's given
    """

  expect run_for(weekday_office, example_couple(events), "--today 2027-03-01 --on 2027-04-03")
    == not_clear(expected)
}

test "only a real change that's listed after the application sets it aside" {
  events = [
    applied("2027-01-11", "passport", "ben"),
    changed("2027-01-11", "name", "Ben Reis", "ben"),
    changed("2027-01-11", "name", "Ana Cole", "ana"),
    applied("2027-01-11", "passport", "ana"),
    changed("2027-01-14", "name", "Ana Cole", "ana"),
    changed("2027-01-15", "venue", "Old Library"),
  ]
  expected = """
    Not clear to marry on 2027-04-10: 4 steps to do.
    Possible dates: none

    Steps on 2027-01-18:
      passport (ana)            shows the old name
      passport (ben)            shows the old name
      birth certificate (ana)   stands, valid through 2027-04-14
      birth certificate (ben)   stands, valid through 2027-06-19
      apostille (ana)           stands
      translation (ana)         stands
      notice of marriage (ana)  shows the old name
      notice of marriage (ben)  shows the old name

    To do for a ceremony on 2027-04-10, in this order:
      1. Get and file passport (ana) between 2027-02-22 and 2027-03-12
         Why: shows the old name
         Applied: on 2027-01-11, due 2027-02-22
      2. Give notice of marriage (ana) between 2027-02-22 and 2027-03-12
         Why: shows the old name
         After: passport (ana)
         Wait: 28 days from the day it's given
      3. Get and file passport (ben) between 2027-03-01 and 2027-03-12
         Why: shows the old name
         Apply again: by 2027-01-29, as it takes 6 weeks
      4. Give notice of marriage (ben) between 2027-03-01 and 2027-03-12
         Why: shows the old name
         After: passport (ben)
         Wait: 28 days from the day it's given
    """

  expect run_for(weekday_office, example_couple(events), "--today 2027-01-18 --on 2027-04-10")
    == not_clear(expected)
}

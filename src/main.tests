// Runs the real main on a simulated machine. The tests here are of the report as a whole, and those
// in command/ have a file for each subject.
import server/scenarios { CommandResult, run_command }
import ./command/offices { banns_office, banns_read }
import ./events { ana_and_ben, certified, changed, decided, filed, objected }
import ./examples { example_couple, example_couple_json, example_office, weekday_office }
import ./history { Couple }

with scenarios

// Runs the command for this office and this couple, whom it reads from standard input.
pub fn run_for(office: Str, couple: Couple, options: Str) -> CommandResult {
  run_on_text(office, json.encode(couple), "office - {options}")
}

// This is for input that no Couple could stand for. The texts are in the files `office` and
// `couple`, and the couple's is on standard input too.
pub fn run_on_text(office: Str, couple: Str, arguments: Str) -> CommandResult {
  files: [(Str, [u8]); 2] = [("office", office.bytes), ("couple", couple.bytes)]
  var result: CommandResult? = none
  scenarios.run(main, autostart: false, files: files, () => {
    result = run_command(arguments, input: couple)
  })

  result else panic("the scene runs the command")
}

pub fn not_clear(output: Str) -> CommandResult {
  CommandResult { exit_code: 1, stdout: output + "\n" }
}

pub fn refused(message: Str) -> CommandResult {
  CommandResult { exit_code: 2, stderr: "clear-to-marry: {message}\n" }
}

test "a postponement is reported in full" {
  expected = """
    Not clear to marry on 2027-05-15: 4 steps to do.
    Possible dates: 2027-02-02 through 2027-04-14

    Steps on 2027-01-09:
      passport (ana)            stands, valid through 2031-05-09
      passport (ben)            stands, valid through 2029-07-31
      birth certificate (ana)   stands, valid through 2027-04-14
      birth certificate (ben)   stands, valid through 2027-06-19
      apostille (ana)           stands
      translation (ana)         stands
      notice of marriage (ana)  waiting until 2027-02-02, valid through 2028-01-04
      notice of marriage (ben)  waiting until 2027-02-02, valid through 2028-01-04

    To do for a ceremony on 2027-05-15, in this order:
      1. Get and file birth certificate (ana) between 2027-01-09 and 2027-04-17
         Why: out of date from 2027-04-15
      2. Get and file apostille (ana) between 2027-01-09 and 2027-04-17
         Why: falls with birth certificate (ana)
         After: birth certificate (ana)
      3. Get and file translation (ana) between 2027-01-09 and 2027-05-15
         Why: falls with birth certificate (ana)
         After: birth certificate (ana)
      4. Give notice of marriage (ana) between 2027-01-09 and 2027-04-17
         Why: falls with birth certificate (ana)
         After: birth certificate (ana), apostille (ana)
         Wait: 28 days from the day it's given
    """

  arguments = "office couple --today 2027-01-09 --on 2027-05-15"
  expect run_on_text(example_office, example_couple_json, arguments) == not_clear(expected)
}

test "only a couple who are clear get the exit code 0" {
  clear = run_for(banns_office, ana_and_ben([banns_read()]), "--today 2027-01-09")
  expect clear.exit_code == 0
  expect clear.stdout.starts_with("Clear to marry.\nPossible dates: from 2027-01-24 on\n")

  early = run_for(banns_office, ana_and_ben([banns_read()]), "--today 2027-01-09 --on 2027-01-23")
  expect early.exit_code == 1
  expect early.stdout.lines()[0]
    == "Not clear to marry on 2027-01-23: the next date that can be reached is 2027-01-24."

  unread = run_for(banns_office, ana_and_ben(), "--today 2027-01-09")
  expect unread.exit_code == 1
  expect unread.stdout.starts_with("Not clear to marry: 1 step to do.\nPossible dates: none\n")
  expect unread.stdout.ends_with(
    "  1. Give banns on 2027-01-09\n     Why: not on file\n"
      + "     Wait: 3 weeks from the day it's given\n"
  )
}

test "with no wanted date, a couple are clear if some date is offered, which needn't be today" {
  events = [decided("2027-01-11", "O1", :upheld), decided("2027-01-13", "O1", :withdrawn)]
  expected = """
    Clear to marry.
    Possible dates: 2027-02-02 through 2027-04-14

    Steps on 2027-01-14:
      passport (ana)            stands, valid through 2031-05-09
      passport (ben)            stands, valid through 2029-07-31
      birth certificate (ana)   stands, valid through 2027-04-14
      birth certificate (ben)   stands, valid through 2027-06-19
      apostille (ana)           stands
      translation (ana)         stands
      notice of marriage (ana)  waiting until 2027-02-02, valid through 2028-01-04
      notice of marriage (ben)  waiting until 2027-02-02, valid through 2028-01-04
    """

  expect run_for(example_office, example_couple(events), "--today 2027-01-14")
    == CommandResult { exit_code: 0, stdout: expected + "\n" }
}

test "an objection is shown, and its grounds can't forge a line" {
  objection = objected("2027-01-04", "O1", grounds: "x\nClear to marry.")
  blocked = run_for(banns_office, ana_and_ben([banns_read(), objection]), "--today 2027-01-09")
  expect blocked.exit_code == 1
  expect blocked.stdout.lines()[..5] == [
    "Not clear to marry: an objection is unresolved.",
    "Possible dates: none",
    "",
    "Objections:",
    "  O1 of 2027-01-04, not decided: x\u{FFFD}Clear to marry.",
  ]
}

test "every kind of problem is put into words" {
  events = [
    changed("2027-01-09", "name", "Ben Reis", "ben"),
    filed("2027-01-09", "birth certificate", "B3", "ana", issued: "2027-01-08"),
    certified("2027-01-09", "translation", "B3", issued: "2027-01-07"),
    objected("2027-01-09", "O2"),
    decided("2027-01-09", "O2", :upheld),
  ]
  var couple = example_couple()
  couple.history = events + couple.history  // They count by their dates, wherever they're listed.
  result = run_for(example_office, couple, "--today 2027-01-09")
  expect result.exit_code == 1
  expect result.stdout.lines()[..15] == [
    "Not clear to marry: an objection is unresolved.",
    "Possible dates: none",
    "",
    "Objections:",
    "  O2 of 2027-01-09, upheld",
    "",
    "Steps on 2027-01-09:",
    "  passport (ana)            stands, valid through 2031-05-09",
    "  passport (ben)            shows the old name",
    "  birth certificate (ana)   stands, valid through 2027-07-07",
    "  birth certificate (ben)   stands, valid through 2027-06-19",
    "  apostille (ana)           made on an old copy of birth certificate (ana)",
    "  translation (ana)         done before birth certificate (ana) was ready",
    "  notice of marriage (ana)  made on an old copy of birth certificate (ana)",
    "  notice of marriage (ben)  shows the old name",
  ]
}

test "filing a new copy replaces the old one, and can end the possible dates" {
  events = [filed("2027-01-25", "birth certificate", "B3", "ana", language: "pt")]
  expected = """
    Not clear to marry on 2027-02-06: with newly issued papers, the next date that can be reached is 2027-03-19.
    Possible dates: none

    Steps on 2027-01-25:
      passport (ana)            stands, valid through 2031-05-09
      passport (ben)            stands, valid through 2029-07-31
      birth certificate (ana)   stands, valid through 2027-07-24
      birth certificate (ben)   stands, valid through 2027-06-19
      apostille (ana)           made on an old copy of birth certificate (ana)
      translation (ana)         made on an old copy of birth certificate (ana)
      notice of marriage (ana)  made on an old copy of birth certificate (ana)
      notice of marriage (ben)  waiting until 2027-02-02, valid through 2028-01-04

    To do for a ceremony on 2027-03-19, in this order:
      1. Get and file translation (ana) between 2027-02-01 and 2027-03-19
         Why: made on an old copy of birth certificate (ana)
         Apply: by 2027-03-14, as it takes 5 days
      2. Get and file apostille (ana) between 2027-02-15 and 2027-02-19
         Why: made on an old copy of birth certificate (ana)
         Apply: by 2027-01-29, as it takes 3 weeks
      3. Give notice of marriage (ana) between 2027-02-15 and 2027-02-19
         Why: made on an old copy of birth certificate (ana)
         After: apostille (ana)
         Wait: 28 days from the day it's given
    """

  expect run_for(weekday_office, example_couple(events), "--today 2027-01-25 --on 2027-02-06")
    == not_clear(expected)
}

test "the assessment can be had as JSON" {
  expected = `{"today":"2027-01-09","verdict":"work_needed","objections":[],`
    + `"steps":[{"step":{"name":"banns"},"problem":"missing"}],"planned":"2027-01-30",`
    + `"to_do":[{"step":{"name":"banns"},"kind":"notice","problem":"missing",`
    + `"from":"2027-01-09","by":"2027-01-09","after":[],"wait":"3 weeks"}]}`
  expect run_for(banns_office, ana_and_ben(), "--today 2027-01-09 --json")
    == not_clear(json.pretty(expected))
}

test "in JSON, an objection that's upheld after a dismissal blocks, but a date is still planned" {
  couple = example_couple([decided("2027-01-11", "O1", :upheld)])
  expected = `{"today":"2027-01-14","wanted":"2027-03-06","verdict":"blocked",`
    + `"objections":[{"id":"O1","date":"2027-01-06","grounds":"an earlier marriage","is_upheld":true}],`
    + `"steps":[`
    + `{"step":{"name":"passport","partner":"ana"},"valid_through":"2031-05-09"},`
    + `{"step":{"name":"passport","partner":"ben"},"valid_through":"2029-07-31"},`
    + `{"step":{"name":"birth certificate","partner":"ana"},"valid_through":"2027-04-14"},`
    + `{"step":{"name":"birth certificate","partner":"ben"},"valid_through":"2027-06-19"},`
    + `{"step":{"name":"apostille","partner":"ana"}},`
    + `{"step":{"name":"translation","partner":"ana"}},`
    + `{"step":{"name":"notice of marriage","partner":"ana"},`
    + `"waits_until":"2027-02-02","valid_through":"2028-01-04"},`
    + `{"step":{"name":"notice of marriage","partner":"ben"},`
    + `"waits_until":"2027-02-02","valid_through":"2028-01-04"}],`
    + `"planned":"2027-03-06","to_do":[]}`
  expect run_for(example_office, couple, "--today 2027-01-14 --on 2027-03-06 --json")
    == not_clear(json.pretty(expected))
}

test "a detail that the office doesn't ask for changes nothing" {
  var couple = ana_and_ben([banns_read()])
  plain = run_for(banns_office, couple, "--today 2027-01-09")
  couple.partners[1].details["status"] = "divorced"
  expect run_for(banns_office, couple, "--today 2027-01-09") == plain
}

// Changes one byte of the example, or cuts it there.
test "damaged input is refused or assessed, and never panics" (
  in_office: Bool,
  has_calendar: Bool,
  position: u16,
  new_byte: u8?,
) {
  var inputs = [
    copy (if has_calendar { weekday_office } else { example_office }).bytes,
    copy example_couple_json.bytes,
  ]
  edit input = inputs[if in_office { 0 } else { 1 }]
  index = Int(position) % input.size
  if new_byte is some(byte) { input[index] = byte } else { input.truncate(index) }

  office = Office(json.decode_strict<Policy>(inputs[0])) catch _ { return }
  couple = json.decode_strict<Couple>(inputs[1]) catch _ { return }
  assessment = assess(office, couple, Date { year: 2027, month: 1, day: 9 }) catch _ { return }
  expect report(assessment).contains("lear to marry")
}

#!/bin/sh
# Adds the library to a new project, as a user would, and runs README.md's example there.
set -eu

project=$(cd "$(dirname "$0")/.." && pwd)
stet new . tool empty > /dev/null
rm -f src/*.tests
stet add "$project" office/clear_to_marry
cp "$project"/examples/*.json src/

sed -n '/^```stet$/,/^```$/p' "$project/README.md" | grep -v '^```' > example
cp example src/main.stet
stet run src/main.stet > out
diff - out <<'END'
work_needed
banns: 2027-01-09 to 2027-04-24
  then wait 3 weeks
END

# Another main tries the rest of what the example prints.
sed '/^fn main/,$d' example > src/main.stet
cat >> src/main.stet <<'END'

const office_json: Str = embed "office.json"
const weekday_office_json: Str = embed "weekday_office.json"
const couple_json: Str = embed "couple.json"

fn main() {
  today = Date { year: 2027, month: 1, day: 9 }
  wanted = Date { year: 2027, month: 5, day: 15 }
  print_postponement(office_json, couple_json, today, wanted)
  print_postponement(weekday_office_json, couple_json, today, wanted)

  sundays: clear_to_marry.Weekdays = [clear_to_marry.Weekday.sunday]
  policy = Policy { requirements: [], open: sundays, ceremonies: sundays, closed: [wanted] }
  print_postponement(json.encode(policy), `{"partners": [{"id": "a"}, {"id": "b"}], "history": []}`, today, wanted)

  var couple = json.decode_strict<Couple>(couple_json)
  application = clear_to_marry.Application { date: today, document: "birth certificate", partner: "ana" }
  couple.history.push(:applied(application))
  print_postponement(weekday_office_json, json.encode(couple), Date { ..today, month: 2 }, wanted)

  print_postponement(
    `{"requirements": [{"type": "document", "name": "permit", "joint": true, "valid_for": "1 month", "takes": "1 week"}]}`,
    `{"partners": [{"id": "a"}, {"id": "b"}], "history": [{"type": "applied", "date": "2027-01-04", "document": "permit"}]}`,
    today,
    wanted,
  )
}
END

stet run src/main.stet > out
diff - out <<'END'
work_needed
birth certificate: 2027-01-09 to 2027-04-17
apostille: 2027-01-09 to 2027-04-17
translation: 2027-01-09 to 2027-05-15
notice of marriage: 2027-01-09 to 2027-04-17
  then wait 28 days
work_needed
birth certificate: 2027-01-25 to 2027-03-25
  apply by 2027-03-11
translation: 2027-02-01 to 2027-05-14
  apply by 2027-05-09
apostille: 2027-02-15 to 2027-04-16
  apply by 2027-03-26
notice of marriage: 2027-02-15 to 2027-04-16
  then wait 28 days
no_ceremony
work_needed
birth certificate: 2027-02-09 to 2027-03-25
  due 2027-01-23
translation: 2027-02-15 to 2027-05-14
  apply by 2027-05-09
apostille: 2027-03-02 to 2027-04-16
  apply by 2027-03-26
notice of marriage: 2027-03-02 to 2027-04-16
  then wait 28 days
work_needed
permit: 2027-04-16 to 2027-05-15
  set aside the order of 2027-01-04
  apply from 2027-04-09
  apply by 2027-05-08
END

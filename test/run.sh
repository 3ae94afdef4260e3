#!/bin/sh
# Runs the built program, $PROGRAM, on a far larger case than any office has: a chain of 2,000
# requirements, and a history of 200,000 events that's listed backwards.
set -eu

awk 'BEGIN {
  print "{\"requirements\": [{\"type\": \"document\", \"name\": \"r0\", \"valid_for\": \"10 years\"}"
  for (i = 1; i < 2000; i++)
    printf ",{\"type\": \"notice\", \"name\": \"r%d\", \"wait\": \"1 day\", \"relies_on\": [\"r%d\"]}\n", i, i - 1
  print "]}"
}' > office.json

awk 'BEGIN {
  print "{\"partners\": [{\"id\": \"ana\"}, {\"id\": \"ben\"}], \"history\": ["
  for (i = 0; i < 200000; i++) {
    date = sprintf("%d-01-01", 2027 - int(i / 200))
    printf "%s{\"type\": \"filed\", \"date\": \"%s\", \"issued\": \"%s\", ", i ? "," : "", date, date
    printf "\"partner\": \"%s\", \"document\": \"r0\", \"id\": \"p%d\"}\n", i % 2 ? "ana" : "ben", i
  }
  print "]}"
}' > couple.json

# Checks the exit code and one line of the report. Any other arguments are the program's.
expect_report() {
  expected_code=$1
  expected_line=$2
  shift 2
  code=0
  "$PROGRAM" office.json couple.json "$@" > out 2>&1 || code=$?
  if [ "$code" != "$expected_code" ] || ! grep -qxF -- "$expected_line" out; then
    echo "$*: expected exit code $expected_code and '$expected_line', but got $code: $(head -3 out)"
    exit 1
  fi
}

expect_report 1 'To do for a ceremony on 2032-06-30, in this order:' --today 2027-01-09
expect_report 1 'Not clear to marry on 2037-01-01: 4,000 steps to do.' --today 2027-01-09 --on 2037-01-01
expect_report 2 "clear-to-marry: couple.json: history[0]: it's dated after today" --today 2026-12-31

# The same office now opens and marries on different days, its paper takes a month, and it's closed
# on two days of every month until the calendar ends, which is 191,352 dates.
awk '
  NR == 1 {
    printf "{\"open\": [\"Mon\", \"Tue\", \"Wed\", \"Thu\", \"Fri\"], \"ceremonies\": [\"Sat\"], \"closed\": ["
    for (month = 9999 * 12 + 11; month >= 2027 * 12; month--) {
      prefix = sprintf("%d-%02d", month / 12, month % 12 + 1)
      printf "\"%s-01\", \"%s-02\"%s\n", prefix, prefix, (month > 2027 * 12 ? "," : "],")
    }
    sub(/^\{/, "")
    sub(/"valid_for"/, "\"takes\": \"1 month\", &")
  }
  { print }
' office.json > calendar.json
mv calendar.json office.json

expect_report 1 'To do for a ceremony on 2035-03-24, in this order:' --today 2027-01-09
expect_report 1 'Not clear to marry on 2037-01-01: no ceremonies are held that day.' --today 2027-01-09 --on 2037-01-01
expect_report 1 'Not clear to marry on 2037-01-03: 4,000 steps to do.' --today 2027-01-09 --on 2037-01-03

# A couple who have applied 200,000 times, and filed nothing, are planned for from the latest time.
awk 'BEGIN {
  print "{\"partners\": [{\"id\": \"ana\"}, {\"id\": \"ben\"}], \"history\": ["
  for (i = 0; i < 200000; i++) {
    printf "%s{\"type\": \"applied\", \"date\": \"%d-01-01\", ", i ? "," : "", 2027 - int(i / 200)
    printf "\"partner\": \"%s\", \"document\": \"r0\"}\n", i % 2 ? "ana" : "ben"
  }
  print "]}"
}' > couple.json

expect_report 1 '     Applied: on 2027-01-01, due 2027-02-01' --today 2027-01-09

# If they also change the name that it shows 200,000 times, that order is set aside. They put the
# wedding off until a paper that's applied for today wouldn't last.
sed -e '1s/^{/{"details": {"name": []}, /' -e 's/"takes"/"shows": ["name"], &/' office.json > named.json
mv named.json office.json
awk '
  NR == 1 {
    gsub(/"id"/, "\"details\": {\"name\": \"given\"}, &")
  }
  $0 == "]}" {
    for (i = 0; i < 200000; i++)
      printf ",{\"type\": \"changed\", \"date\": \"2027-01-05\", \"detail\": \"name\", \"to\": \"n%d\"}\n", i
  }
  { print }
' couple.json > renamed.json
mv renamed.json couple.json

expect_report 1 '     Apply again: by 2027-01-09, as it takes 1 month' --today 2027-01-09
expect_report 1 '     Apply again: between 2029-12-08 and 2031-09-23, as it takes 1 month' --today 2027-01-09 --on 2040-01-07

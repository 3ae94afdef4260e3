#!/bin/sh
# Runs the built program, $PROGRAM, for an office of 20 requirements that no date suits, since a
# birth certificate lasts just as long as the wait that follows it. That takes a few seconds at most.
set -eu

awk 'BEGIN {
  print "{\"requirements\": [{\"type\": \"document\", \"name\": \"birth\", \"valid_for\": \"3 months\"}"
  for (i = 0; i < 18; i++)
    printf ",{\"type\": \"document\", \"name\": \"r%d\", \"valid_for\": \"6 months\"}\n", i
  print ",{\"type\": \"notice\", \"name\": \"notice\", \"wait\": \"3 months\", \"relies_on\": [\"birth\"]}]}"
}' > office.json

echo '{"partners": [{"id": "ana"}, {"id": "ben"}], "history": []}' > couple.json

expect_no_date() {
  expected='Not clear to marry: with newly issued papers, no date leaves time for the waiting.'
  code=0
  timeout 30 "$PROGRAM" office.json couple.json --today 2027-01-09 > out 2>&1 || code=$?
  if [ "$code" != 1 ] || ! grep -qxF -- "$expected" out; then
    echo "$1: expected exit code 1 and '$expected' within 30 s, but got $code: $(head -3 out)"
    exit 1
  fi
}

expect_no_date 'open every day'

# Nor does it take longer if the office's weekdays are what leave no date. A notice has to be given
# just 28 days before the ceremony, and on no ceremony day is the office open. Neither a far closed
# date nor a paper on file with a far expiry may draw the search out.
sed -e 's/"valid_for": "3 months"/"valid_for": "29 days"/; s/"wait": "3 months"/"wait": "28 days"/' \
  -e '1s/^{/{"open": ["Mon"], "ceremonies": ["Tue", "Wed", "Thu", "Fri", "Sat"], "closed": ["9999-12-24"], /' \
  -e '1s/$/, {"type": "document", "name": "deed", "joint": true}/' office.json > calendar.json
mv calendar.json office.json
echo '{"partners": [{"id": "ana"}, {"id": "ben"}], "history": [{"type": "filed", "date": "2027-01-04",
  "document": "deed", "id": "D", "issued": "2027-01-04", "expires": "9990-01-01"}]}' > couple.json

expect_no_date 'open on Mondays'

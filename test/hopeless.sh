#!/bin/sh
# Runs the built program, $PROGRAM, for an office of 20 requirements that no date suits, since a
# birth certificate lasts just as long as the wait that follows it. That takes a few seconds at most.
set -eu

awk 'BEGIN {
  print "{\"requirements\": [{\"type\": \"document\", \"name\": \"birth\", \"valid_for\": \"3 months\"}"
  for (i = 0; i < 18; i++)
    printf ",{\"type\": \"document\", \"name\": \"r%d\", \"valid_for\": \"6 months\"}\n", i
  print ",{\"type\": \"notice\", \"name\": \"notice\", \"wait\": \"3 months\", \"relies_on\": [\"birth\"]}]}"
}' > office.json

echo '{"partners": [{"id": "ana"}, {"id": "ben"}], "history": []}' > couple.json

expected='Not clear to marry: no date leaves time for the waiting.'
code=0
timeout 30 "$PROGRAM" office.json couple.json --today 2027-01-09 > out 2>&1 || code=$?
if [ "$code" != 1 ] || ! grep -qxF -- "$expected" out; then
  echo "expected exit code 1 and '$expected' within 30 s, but got $code: $(head -3 out)"
  exit 1
fi

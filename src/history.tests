import json
import ./events {
  ana_and_ben, applied, applied_to_certify, certified, changed, decided, filed, notice_given,
  objected,
}

// The command's tests write their events with json.encode, so this one pins the format itself.
test "each kind of event is read from the JSON that README.md gives" {
  (kind, fields, event) = each(
    ("applied", `"document": "deed"`, applied("2027-01-09", "deed")),
    ("applied", `"document": "deed", "partner": "ana"`, applied("2027-01-09", "deed", "ana")),
    (
      "applied",
      `"certification": "seal", "of": "D"`,
      applied_to_certify("2027-01-09", "seal", "D"),
    ),
    (
      "filed",
      `"document": "deed", "id": "D", "issued": "2027-01-09"`,
      filed("2027-01-09", "deed", "D"),
    ),
    (
      "filed",
      `"document": "deed", "id": "D", "partner": "ana", "issued": "2027-01-02", `
        + `"expires": "2030-01-01", "language": "pt"`,
      filed("2027-01-09", "deed", "D", "ana", "2027-01-02", "2030-01-01", "pt"),
    ),
    (
      "certified",
      `"certification": "seal", "of": "D", "id": "S", "issued": "2027-01-02"`,
      certified("2027-01-09", "seal", "D", "S", "2027-01-02"),
    ),
    ("notice_given", `"notice": "banns"`, notice_given("2027-01-09", "banns")),
    (
      "notice_given",
      `"notice": "banns", "partner": "ana"`,
      notice_given("2027-01-09", "banns", "ana"),
    ),
    ("changed", `"detail": "venue", "to": "Barn"`, changed("2027-01-09", "venue", "Barn")),
    (
      "changed",
      `"detail": "name", "to": "Bo", "partner": "ben"`,
      changed("2027-01-09", "name", "Bo", "ben"),
    ),
    ("objected", `"id": "O"`, objected("2027-01-09", "O")),
    ("objected", `"id": "O", "grounds": "x\ny"`, objected("2027-01-09", "O", "x\ny")),
    ("decided", `"objection": "O", "outcome": "upheld"`, decided("2027-01-09", "O", :upheld)),
  )
  couple = `{"partners": [{"id": "ana"}, {"id": "ben"}], "history": [`
    + "\{\"type\": \"{kind}\", \"date\": \"2027-01-09\", {fields}}]}"
  expect json.decode_strict<Couple>(couple) == ana_and_ben([event])
}

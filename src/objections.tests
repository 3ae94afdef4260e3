import ./events { decided, objected }
import ./helpers { date }

fn open_ids(history: [Event]) -> List<Text> { open_objections(history).map(open => open.id) }

test "an objection is open until it's dismissed or withdrawn" {
  both = [objected("2027-01-01", "O1"), objected("2027-01-01", "O2")]
  expect open_ids(both) == ["O1", "O2"]
  expect open_ids([both[0], both[1], decided("2027-01-01", "O1", each(:dismissed, :withdrawn))])
    == ["O2"]
}

test "an upheld objection stays open" {
  expect open_objections([objected("2027-01-01", "O1"), decided("2027-01-02", "O1", :upheld)])
    == [OpenObjection { id: "O1", date: date("2027-01-01"), grounds: none, is_upheld: true }]
}

test "the latest decision counts, and on the same day, the last in the list" {
  objection = objected("2027-01-01", "O1")
  upheld = decided("2027-01-05", "O1", :upheld)
  expect open_ids([decided("2027-01-06", "O1", :dismissed), objection, upheld]) == []
  expect open_ids([objection, upheld, decided("2027-01-04", "O1", :dismissed)]) == ["O1"]
  expect open_ids([objection, upheld, decided("2027-01-05", "O1", :dismissed)]) == []
  expect open_ids([objection, decided("2027-01-05", "O1", :dismissed), upheld]) == ["O1"]
}

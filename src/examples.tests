// The files in examples/, for the tests that start from them.
import json
import ./history { Couple, Event }

pub const example_office: Str = embed "../examples/office.json"
pub const weekday_office: Str = embed "../examples/weekday_office.json"
pub const example_couple_json: Str = embed "../examples/couple.json"

// Returns the example couple, after some more events.
pub fn example_couple(more: [Event] = []) -> Couple {
  var couple = json.decode_strict<Couple>(example_couple_json)
  couple.history.extend(more)
  couple
}

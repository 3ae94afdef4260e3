// Shorthand that the tests share.
import time { Date }
import ./calendar { Day, Period }
import ./steps { Base, Paper, Step }

pub fn date(text: Str) -> Date { Date.read(text) else panic("a test's date is well formed") }
pub fn day(text: Str) -> Day { date(text).day_number() }

pub fn period(text: Str) -> Period {
  Period.read(text) else panic("a test's period is well formed")
}

// A birth certificate, its translation, and a notice that relies on the translation.
pub fn chain() -> List<Step> {
  [
    Step {
      name: "birth certificate",
      kind: :document,
      valid_for: period("6 months"),
      paper: Paper { serial: 0, issued: day("2027-01-10") },
    },
    Step {
      name: "translation",
      kind: :certification,
      bases: [Base { step: 0, made_on: 0 }],
      paper: Paper { serial: 1, issued: day("2027-01-20") },
    },
    Step {
      name: "notice",
      kind: :notice,
      wait: period("28 days"),
      bases: [Base { step: 1, made_on: 1 }],
      paper: Paper { serial: 2, issued: day("2027-03-01") },
    },
  ]
}

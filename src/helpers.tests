// Shorthand that the tests share.
import time { Date }
import ./calendar { Day, Period }

pub fn date(text: Str) -> Date { Date.read(text) else panic("a test's date is well formed") }
pub fn day(text: Str) -> Day { date(text).day_number() }

pub fn period(text: Str) -> Period {
  Period.read(text) else panic("a test's period is well formed")
}

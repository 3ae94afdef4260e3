// The lemmas that show that the calendar repeats every 400 years.
part of calendar

pub proof fn periods_repeat(period: Period, start: Day, later: Day) {
  require start <= later, (later - start) % cycle == 0

  decreases later - start

  claim period.exact_end(later) == min(period.exact_end(start) + later - start, end_of_calendar)

  if start < later {
    periods_repeat(period, start, later - cycle)
    months_repeat(later - cycle, period.count)
    months_repeat(later - cycle, period.count * 12)
  }
}

proof fn months_repeat(start: Day, months: Size) {
  require start + cycle <= last_day

  claim months_later(start + cycle, months)
    == min(months_later(start, months) + cycle, end_of_calendar)

  from = time.date_of_epoch_day(start)
  moved = Date { ..from, year: from.year + 400 }
  prove time.epoch_day(moved) == start + cycle by { dates_repeat(from, moved) }
  time.epoch_day_round_trip(moved)
  prove time.date_of_epoch_day(start + cycle) == moved
  if date_months_later(start, months) is some(date) {
    if date_months_later(start + cycle, months) is some(next) { dates_repeat(date, next) }
  }
}

proof fn dates_repeat(date: Date, later: Date) {
  require later.year == date.year + 400, later.month == date.month, later.day == date.day

  claim time.epoch_day(later) == time.epoch_day(date) + cycle
}

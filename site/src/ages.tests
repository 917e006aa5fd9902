import time

fn on(year: Year, month: Month, day: Figure) -> Date { Date { year, month, day } }

test "an age in years turns on the birthday" {
  born = on(1801, 5, 3)
  expect adds_up(born, on(1860, 5, 2), :years(58)) and not adds_up(born, on(1860, 5, 2), :years(59))
  expect adds_up(born, on(1860, 5, 3), :years(59)) and not adds_up(born, on(1860, 5, 3), :years(58))
}

test "missing parts of a date leave room, but only as much as they have to" {
  expect possible_ages(Date { year: 1801 }, Date { year: 1860 }, :years(0))
    == (:years(58), :years(59))
  expect possible_ages(Date { year: 1801, month: 4 }, on(1860, 4, 30), :years(0))
    == (:years(59), :years(59))
  expect possible_ages(Date { year: 1801, month: 6 }, on(1860, 5, 31), :years(0))
    == (:years(58), :years(58))
  expect possible_ages(Date { year: 1801 }, Date { year: 1801 }, :months(0))
    == (:months(0), :months(11))
}

test "an age in months is in whole months" {
  expect adds_up(on(1850, 1, 20), on(1851, 3, 19), :months(13))
  expect not adds_up(on(1850, 1, 20), on(1851, 3, 19), :months(14))
}

test "an age in weeks is in whole weeks" (weeks: Figure) {
  expect adds_up(on(1850, 1, 1), on(1850, 2, 18), :weeks(0, weeks)) == (weeks == 6)
}

test "days may be two out either way" (days: Figure) {
  expect adds_up(on(1850, 1, 20), on(1852, 3, 30), :days(26, days)) == (8 <= days <= 12)
}

test "days are counted as the calendar counts them" (start: u16, days: u16) {
  born = time.Date.of(1753, 1, 1)?.plus_days(start) else panic("it's in range")
  died = born.plus_days(days) else panic("it's in range")
  (least, most) = possible_ages(
    on(born.year, born.month, born.day),
    on(died.year, died.month, died.day),
    :days(0, 0),
  )
  expect least == :days(0, days) and most == least
}

test "a day that the month doesn't have is noticed" {
  expect not on(1850, 4, 31).exists() and not on(1850, 1, 0).exists() and on(1850, 12, 31).exists()
  expect on(1852, 2, 29).exists() and not on(1851, 2, 29).exists()
  expect on(1700, 2, 29).exists() and not on(1800, 2, 29).exists() and on(2000, 2, 29).exists()
}

test "a death is only before a birth if it has to be" {
  expect is_backward(on(1850, 5, 3), on(1850, 5, 2))
  expect not is_backward(on(1850, 5, 3), on(1850, 5, 3))
  expect not is_backward(on(1850, 5, 3), Date { year: 1850 })
}

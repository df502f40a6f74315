// When a license's royalties fall due. Periods follow the calendar.
pub module

import json { Json }
import time { Date, Month, Year, days_in_month, month_length }
import ./money { Money }

// How often royalties are paid, and how many months a period has.
pub table Frequency | months: Month {
  yearly            | 12
  half_yearly       | 6
  quarterly         | 3
}

// The last month of the period that this month is in.
pub fn Frequency.period_end(self, month: Month) -> Month {
  claim result % @months == 0 and result - @months < month <= result

  month.round_up(@months)
}

pub fn Frequency.has_period_ending(self, day: Date) -> Bool {
  claim result
    == (day.day == month_length(day.year, day.month) and match self {
      :yearly => day.month == 12
      :half_yearly => day.month is 6 | 12
      :quarterly => day.month is 3 | 6 | 9 | 12
    })

  day == last_day_of(day.year, @period_end(day.month))
}

// Which of a year's payments has to bring it up to its minimum.
pub type MinimumDue = last_payment | first_payment

// What a year owes on its royalties so far, once the period that ends with `month` is over. They
// count toward the minimum, and aren't paid on top of it.
internal fn owed_through(month: Month, royalties: Money, minimum: Money, due: MinimumDue) -> Money {
  is_minimum_due = month == 12 or due is :first_payment
  max(royalties, if is_minimum_due { minimum } else { 0 })
}

pub fn last_day_of(year: Year, month: Month) -> Date {
  claim result.year == year and result.month == month and result.day == month_length(year, month)

  Date { year, month, day: days_in_month(year, month) }
}

// How far royalties have been paid. In JSON it's 2026 or "2026-06-30".
pub type PaidThrough = year(Year) | day(Date)

pub PaidThrough is Json { tag = :untagged }

pub fn PaidThrough.last_day(self) -> Date {
  claim if self is :year(year) {
    result.year == year and result.month == 12 and result.day == 31
  }

  claim if self is :day(day) { result == day }

  match self {
    :year(year) => last_day_of(year, 12)
    :day(day) => day
  }
}

// The first year that hasn't been paid for in full.
pub fn PaidThrough.open_year(self) -> Int {
  claim result == @last_day().year + if @last_day().month == 12 { 1 } else { 0 }

  @last_day().year + @last_day().month / 12
}

// How many of the open year's months have been paid for. It's part-paid unless that's 0.
pub fn PaidThrough.months_paid(self) -> Int {
  claim result == if @last_day().month == 12 { 0 } else { @last_day().month }

  @last_day().month % 12
}

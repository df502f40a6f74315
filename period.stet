// When a license's royalties fall due. Periods follow the calendar.
pub module

import time { Date, Month, Year, days_in_month, month_length }

// How often royalties are paid, and how many months a period has.
pub table Frequency | months: Month {
  yearly            | 12
  half_yearly       | 6
  quarterly         | 3
}

// The last month of the period that this month is in.
pub fn Frequency.period_end(self, month: Month) -> Month {
  claim result % @months == 0 and result - @months < month <= result

  month.round_up(@months)
}

// Which of a year's payments has to bring it up to its minimum.
pub type MinimumDue = last_payment | first_payment

pub fn last_day_of(year: Year, month: Month) -> Date {
  claim result.year == year and result.month == month and result.day == month_length(year, month)

  Date { year, month, day: days_in_month(year, month) }
}

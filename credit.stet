// What each period is billed, with the annual minimum, and the schedule for using a credit.
pub module

import json { Json }
import time { Date, Month, Year, month_length }
import ./money { Money }
import ./period { MinimumDue, last_day_of, owed_through }

// One period of a year. With the defaults, it's the whole year.
pub data Bill {
  year: Year,
  earned: Money,   // The royalties on the period's own sales.
  minimum: Money,  // The whole year's.
  minimum_due: MinimumDue = :last_payment,
  last_month: Month = 12,

  // What the year's earlier periods earned, and what was paid for them by cash or credit.
  earned_before: Money = 0,
  paid_before: Money = 0,
} where earned_before.checked_add(earned) is not none, "the year's royalties are too large"

pub fn Bill.ends_on(self) -> Date {
  claim result.year == @year and result.month == @last_month
  claim result.day == month_length(@year, @last_month)

  last_day_of(@year, @last_month)
}

pub fn Bill.owed_so_far(self) -> Money {
  spec royalties = @earned_before + @earned
  claim if @last_month < 12 and @minimum_due is :last_payment {
    result == royalties
  } else {
    result >= royalties and result >= @minimum and (result == royalties or result == @minimum)
  }

  owed_through(@last_month, @earned_before + @earned, @minimum, @minimum_due)
}

// The amount of the bill.
pub fn Bill.due(self) -> Money {
  claim if @paid_before >= @owed_so_far() {
    result == 0
  } else {
    @paid_before + result == @owed_so_far()
  }

  max(@owed_so_far() - @paid_before, 0)
}

// What has been paid for the year once this bill is met.
pub fn Bill.paid_so_far(self) -> Money {
  claim result == max(@paid_before, @owed_so_far())

  @paid_before + @due()
}

// What the year is still overpaid by as it ends, which joins the credit.
pub fn Bill.excess(self) -> Money {
  claim (result > 0) == (@last_month == 12 and @paid_before > @owed_so_far())
  claim result == 0 or @paid_before - result == @owed_so_far()

  if @last_month == 12 { @paid_so_far() - @owed_so_far() } else { 0 }
}

pub data Payment { bill: Bill, credit_used: Money, cash: Money, credit_left: Money }

// JSON has the figures that a bill's methods give, too. They're optional so that a statement from
// before there were periods can still be read.
data WrittenPayment {
  bill: Bill,
  ends_on: Date?,
  due: Money?,
  credit_used: Money,
  cash: Money,
  paid_so_far: Money?,
  excess: Money?,
  credit_left: Money,
}

pub WrittenPayment is Json

pub Payment is StandIn {
  fn stand_in(self) -> WrittenPayment {
    WrittenPayment {
      bill: @bill,
      ends_on: @bill.ends_on(),
      due: @bill.due(),
      credit_used: @credit_used,
      cash: @cash,
      paid_so_far: @bill.paid_so_far(),
      excess: @bill.excess(),
      credit_left: @credit_left,
    }
  }

  fn from_stand_in(take written: WrittenPayment) -> Payment? {
    WrittenPayment { bill, credit_used, cash, credit_left, .. } = written
    Payment { bill, credit_used, cash, credit_left }
  }
}

pub data Schedule { payments: List<Payment>, unused: Money }

// A bill is met exactly: in cash until its year's payments reach the minimum, then from the credit
// on hand while it lasts, and then in cash again.
pub spec fn Payment.is_met_from(self, credit: Money) -> Bool {
  short_of_minimum = max(@bill.minimum.units - @bill.paid_before.units, 0)
  @cash.units + @credit_used.units == @bill.due().units
    and @credit_used <= credit
    and (@credit_used == 0 or @cash.units >= short_of_minimum)
    and (@credit_used == credit or @cash.units <= short_of_minimum)
    and @credit_left.units == credit.units - @credit_used.units + @bill.excess().units
}

// Uses the credit as early as the minimums allow. The bills are in the order that they fall due.
pub fn schedule(credit: Money, bills: [Bill]) -> Schedule fails money.TooLarge {
  spec all_credit = credit.units + bills.sum(bill => bill.excess().units)
  claim if fails { all_credit > Int.max_value() }
  claim if succeeds { result.payments.map(payment => payment.bill) == bills }
  claim if succeeds {
    every at, payment in result.payments {
      payment.is_met_from(if at == 0 { credit } else { result.payments[at - 1].credit_left })
    }
  }

  // No credit is lost or used twice.
  claim if succeeds {
    result.payments.sum(payment => payment.credit_used.units) + result.unused.units == all_credit
  }

  claim if succeeds {
    result.unused == (result.payments.last()?.credit_left else credit)
  }

  // What ends up unused was on hand after every payment, unless it's a later excess.
  claim if succeeds {
    every at, payment in result.payments {
      payment.credit_left >= result.unused or any later in bills[at + 1..] { later.excess() > 0 }
    }
  }

  var payments = List<Payment>(), left = credit
  for at, bill in bills {
    invariant left == if at == 0 { credit } else { payments[at - 1].credit_left }

    above_minimum = max(bill.paid_so_far() - max(bill.paid_before, bill.minimum), 0)
    credit_used = min(left, above_minimum)
    left = money.add(left - credit_used, bill.excess())
    payments.push(Payment { bill, credit_used, cash: bill.due() - credit_used, credit_left: left })
  }

  Schedule { payments, unused: left }
}

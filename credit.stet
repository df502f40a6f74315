// Annual minimums, and the schedule for using a credit.
pub module

import time { Year }
import ./money { Money }

// A year's royalties on its sales, and its annual minimum.
pub data Bill { year: Year, earned: Money, minimum: Money }

// Royalties count toward the minimum, and aren't paid on top of it.
pub fn Bill.due(self) -> Money {
  claim result >= @earned and result >= @minimum
  claim result == @earned or result == @minimum

  max(@earned, @minimum)
}

pub data Payment { bill: Bill, credit_used: Money, cash: Money, credit_left: Money }

pub data Schedule { payments: List<Payment>, unused: Money }

// Uses the credit as early as the minimums allow. The bills are in the order that they fall due.
pub fn schedule(credit: Money, bills: [Bill]) -> Schedule {
  claim result.payments.map(payment => payment.bill) == bills

  // Credits never reduce a payment below the annual minimum.
  claim every payment in result.payments { payment.cash >= payment.bill.minimum }

  // Every bill is met exactly, and no credit is lost or used twice.
  claim every payment in result.payments {
    payment.cash + payment.credit_used == payment.bill.due()
  }

  claim result.payments.sum(payment => payment.credit_used.units) + result.unused.units
    == credit.units

  // Credit is only held over from a year that's down to its minimum.
  claim every payment in result.payments {
    payment.credit_left == 0 or payment.cash == payment.bill.minimum
  }

  claim every at, payment in result.payments {
    payment.credit_left + payment.credit_used
      == if at == 0 { credit } else { result.payments[at - 1].credit_left }
  }

  // What ends up unused was on hand in every year.
  claim every payment in result.payments { payment.credit_left >= result.unused }

  var payments = List<Payment>(), left = credit
  for bill in bills {
    credit_used = min(left, bill.due() - bill.minimum)
    left -= credit_used
    payments.push(Payment { bill, credit_used, cash: bill.due() - credit_used, credit_left: left })
  }

  Schedule { payments, unused: left }
}

// Money, fees and payments as values. bills.stet works out which payments a contract is owed.

pub module

import time { Date }
import ./cycles { Length }

pub type Money = Decimal(2)
pub type Price = Money where it >= 0, "can't be negative"

// Whether a period is paid for on its first day or on its last.
pub type Paid = in_advance | in_arrears

pub data Fee {
  amount: Price,
  per: Length,
  paid: Paid = :in_advance,
  // Whether a period that's cut short is charged by the day. Otherwise it's owed in full.
  prorated: Bool = false,
}

pub data Payment { due: Date, amount: Money }

pub data TotalTooLarge {}

pub TotalTooLarge is Shown {
  fn text(self) -> Text { "the fees are too large to add up" }
}

pub fn total(payments: [Payment]) -> Money {
  claim if succeeds { result == payments.sum(payment => payment.amount) }

  var sum: Money = 0
  for payment in payments {
    sum = sum.checked_add(payment.amount) else fail TotalTooLarge {}
  }

  sum
}

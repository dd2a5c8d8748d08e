// What a contract costs, and when each payment falls due.

pub module

import time { Date }
import ./cycles { Anchor, Cycle, Length }
import ./dates

pub type Money = Decimal(2)
pub type Price = Money where it >= 0, "can't be negative"

// Whether a period is paid for on its first day or on its last.
pub type Paid = in_advance | in_arrears

pub data Fee {
  amount: Price,
  per: Length,
  paid: Paid = :in_advance,
  // Whether a period that's cut short is charged by the day. Otherwise it's owed in full.
  prorated: Bool = false,
}

pub data Payment { due: Date, amount: Money }

pub data TotalTooLarge {}

pub TotalTooLarge is Shown {
  fn text(self) -> Text { "the fees are too large to add up" }
}

// The payments due on or after `from`, for a fee that's in force from `start` to `last_day`.
internal fn Fee.payments(self, start: Anchor, last_day: Date, from: Date) -> List<Payment> {
  // Nothing is owed from before `from`, or after the end.
  claim if succeeds { are_due_between(result, from, last_day) }

  cycle = Cycle { start, length: @per }
  var payments = List<Payment>()
  for period in max(cycle.period_on(from), 0)..=cycle.period_on(last_day) {
    invariant are_due_between(payments, from, last_day)

    payment = @payment(cycle.start_of(period).date, cycle.start_of(period + 1).date, last_day)
    if not payment.due.is_before(from) { payments.push(payment) }
  }

  payments
}

spec fn are_due_between(payments: [Payment], from: Date, to: Date) -> Bool {
  every payment in payments {
    not payment.due.is_before(from) and not to.is_before(payment.due)
  }
}

// The payment for the period from `begins` to the day before `next`, which `last_day` may cut
// short.
fn Fee.payment(self, begins: Date, next: Date, last_day: Date) -> Payment {
  days = time.days_between(begins, next)
  days_used = min(days, time.days_between(begins, last_day) + 1)
  days_charged = if @prorated { days_used } else { days }
  amount = Money(@amount).mul_div(days_charged, days, :half_up) else panic("a share of a fee fits")
  match @paid {
    :in_advance => Payment { due: begins, amount }
    :in_arrears => Payment { due: dates.plus_days(begins, days_used - 1), amount }
  }
}

pub fn total(payments: [Payment]) -> Money {
  claim if succeeds { result == payments.sum(payment => payment.amount) }

  var sum: Money = 0
  for payment in payments {
    sum = sum.checked_add(payment.amount) else fail TotalTooLarge {}
  }

  sum
}

// What a contract costs, and when each payment falls due.

pub module

import time { Date }
import ./cycles { Anchor, Cycle, Length }
import ./dates

pub type Money = Decimal(2)
pub type Price = Money where it >= 0, "can't be negative"

// Whether a period is paid for on its first day or on its last.
pub type Paid = in_advance | in_arrears

pub data Fee {
  amount: Price,
  per: Length,
  paid: Paid = :in_advance,
  // Whether a period that's cut short is charged by the day. Otherwise it's owed in full.
  prorated: Bool = false,
}

pub data Payment { due: Date, amount: Money }

pub data TotalTooLarge {}

pub TotalTooLarge is Shown {
  fn text(self) -> Text { "the fees are too large to add up" }
}

// The payments due on or after `from`, for a fee that's in force from `start` to `last_day`.
internal fn Fee.payments(self, start: Anchor, last_day: Date, from: Date) -> List<Payment> {
  // Nothing is owed from before `from`, or after the end.
  claim if succeeds { are_due_between(result, from, last_day) }

  // They're exactly the fee's bills from that day on, and none is there twice.
  claim if succeeds {
    every payment in result { @bills(start, last_day.day_number(), payment) }
  }

  claim every payment: Payment {
    if succeeds
        and @bills(start, last_day.day_number(), payment)
        and not payment.due.is_before(from) {
      result.has(payment)
    }
  }

  claim if succeeds {
    are_in_order(result) and are_due_between(result, start.date, last_day)
  }

  cycle = Cycle { start, length: @per }
  var payments = List<Payment>()
  first = max(cycle.period_on(from), 0)
  for period in first..cycle.period_on(last_day) + 1 {
    // Each payment is due inside its own period, which keeps them in order.
    invariant are_due_between(payments, from, last_day) and are_in_order(payments)
    invariant every listed in payments { cycle.period_on(listed.due) < period }
    invariant every earlier in 0..period {
      every payment: Payment {
        if @bills_period(cycle, earlier, last_day.day_number(), payment)
            and not payment.due.is_before(from) {
          payments.has(payment)
        }
      }
    }

    payment = @payment(cycle.start_of(period).date, cycle.start_of(period + 1).date, last_day)
    prove every other: Payment {
      if @bills_period(cycle, period, last_day.day_number(), other) { other == payment }
    } by {
      one_bill_a_period(self, cycle, period, last_day.day_number(), other, payment)
    }

    if not payment.due.is_before(from) { payments.push(payment) }
  }

  payments
}

// Whether this is the payment for one of the periods of a fee that's in force from `start` to the
// day numbered `last`.
internal spec fn Fee.bills(self, start: Anchor, last: Int, payment: Payment) -> Bool {
  any period: Int {
    period >= 0 and @bills_period(Cycle { start, length: @per }, period, last, payment)
  }
}

spec fn Fee.bills_period(self, cycle: Cycle, period: Int, last: Int, payment: Payment) -> Bool {
  any begins: Date {
    any next: Date {
      cycle.begins(period, begins)
        and cycle.begins(period + 1, next)
        and @charges(begins.day_number(), next.day_number(), last, payment)
    }
  }
}

// Whether this is the payment for the days from `begins` to just before `next`, which are numbers.
spec fn Fee.charges(self, begins: Int, next: Int, last: Int, payment: Payment) -> Bool {
  ends = min(next - 1, last)
  whole = Money(@amount).units
  begins <= ends
    and payment.due.day_number() == (if @paid is :in_advance { begins } else { ends })
    and if @prorated {
      is_share(payment.amount.units, whole, ends - begins + 1, next - begins)
    } else {
      payment.amount.units == whole
    }
}

// Whether it's `used` days' worth of `whole`, to the nearest cent, with a half rounded up.
spec fn is_share(cents: Int, whole: Int, used: Int, days: Int) -> Bool {
  -days < 2 * (cents * days - whole * used) <= days
}

proof fn one_bill_a_period(
  fee: Fee,
  cycle: Cycle,
  period: Int,
  last: Int,
  one: Payment,
  other: Payment,
) {
  require fee.bills_period(cycle, period, last, one)
    and fee.bills_period(cycle, period, last, other)

  claim one == other
}

// Whether `later` could be this same bill, if the fee stayed in force after the day numbered
// `last`. It's no smaller, and only moves if it fell due because the contract ended.
internal spec fn Payment.grows_into(self, later: Payment, last: Int) -> Bool {
  @amount <= later.amount
    and (later.due == @due or (@due.day_number() == last and @due.is_before(later.due)))
}

proof fn charge_grows(fee: Fee, begins: Date, next: Date, last: Int, later: Int, payment: Payment) {
  require fee.charges(begins.day_number(), next.day_number(), last, payment) and last <= later

  claim any other: Payment {
    fee.charges(begins.day_number(), next.day_number(), later, other)
      and payment.grows_into(other, last)
  }

  ends = min(next.day_number() - 1, later)
  days = next.day_number() - begins.day_number()
  used = ends - begins.day_number() + 1
  whole = Money(fee.amount).units
  cents = if fee.prorated { (2 * whole * used + days) / (2 * days) } else { whole }
  prove 0 <= cents <= whole
  prove payment.amount.units <= cents
  other = Payment {
    due: if fee.paid is :in_advance { begins } else { time.date_of_epoch_day(ends) },
    amount: Money.units(cents),
  }

  prove fee.charges(begins.day_number(), next.day_number(), later, other)
    and payment.grows_into(other, last)
}

internal proof fn bill_grows(fee: Fee, start: Anchor, last: Int, later: Int, payment: Payment) {
  require fee.bills(start, last, payment) and last <= later

  claim payment.amount >= 0
  claim any other: Payment {
    fee.bills(start, later, other) and payment.grows_into(other, last)
  }

  prove every begins: Date {
    every next: Date {
      if fee.charges(begins.day_number(), next.day_number(), last, payment) {
        any other: Payment {
          fee.charges(begins.day_number(), next.day_number(), later, other)
            and payment.grows_into(other, last)
        }
      }
    }
  } by {
    if fee.charges(begins.day_number(), next.day_number(), last, payment) {
      charge_grows(fee, begins, next, last, later, payment)
    }
  }
}

internal proof fn total_grows(sooner: [Payment], later: [Payment], last: Int) {
  require are_in_order(sooner) and are_in_order(later)
  require every payment in later { payment.amount >= 0 }
  require every payment in sooner {
    payment.due.day_number() <= last and any other in later { payment.grows_into(other, last) }
  }

  claim sooner.sum(payment => payment.amount) <= later.sum(payment => payment.amount)
  decreases later.size

  if sooner.last() is some(own) and later.last() is some(other) {
    last_is_latest(sooner)
    if own.grows_into(other, last) {
      total_grows(sooner[..sooner.size - 1], later[..later.size - 1], last)
    } else {
      total_grows(sooner, later[..later.size - 1], last)
    }
  }
}

proof fn last_is_latest(payments: [Payment]) {
  require are_in_order(payments) and payments.size > 0

  claim every at in 0..payments.size - 1 {
    payments[at].due.is_before(payments[payments.size - 1].due)
  }

  decreases payments.size

  if payments.size > 1 { last_is_latest(payments[..payments.size - 1]) }
}

// Each is due after the one before, so none is repeated.
internal spec fn are_in_order(payments: [Payment]) -> Bool {
  every at in 1..payments.size { payments[at - 1].due.is_before(payments[at].due) }
}

internal spec fn are_due_between(payments: [Payment], from: Date, to: Date) -> Bool {
  every payment in payments {
    not payment.due.is_before(from) and not to.is_before(payment.due)
  }
}

// The payment for the period from `begins` to the day before `next`, which `last_day` may cut
// short.
fn Fee.payment(self, begins: Date, next: Date, last_day: Date) -> Payment {
  proved require begins.is_before(next) and not last_day.is_before(begins)

  claim if succeeds {
    @charges(begins.day_number(), next.day_number(), last_day.day_number(), result)
  }

  days = time.days_between(begins, next)
  days_used = min(days, time.days_between(begins, last_day) + 1)
  days_charged = if @prorated { days_used } else { days }
  amount = Money(@amount).mul_div(days_charged, days, :half_up) else panic("a share of a fee fits")
  match @paid {
    :in_advance => Payment { due: begins, amount }
    :in_arrears => Payment { due: dates.plus_days(begins, days_used - 1), amount }
  }
}

pub fn total(payments: [Payment]) -> Money {
  claim if succeeds { result == payments.sum(payment => payment.amount) }

  var sum: Money = 0
  for payment in payments {
    sum = sum.checked_add(payment.amount) else fail TotalTooLarge {}
  }

  sum
}

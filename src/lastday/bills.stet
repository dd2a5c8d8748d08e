// What's owed under a contract: its bills, and which of them are still to pay for a given end.

pub module

part bill_proofs

import time { Date }
import ./contracts { Contract }
import ./cycles { Anchor, Cycle }
import ./dates
import ./exits { Exit }
import ./fees { Fee, Money, Payment }
import ./notices { Ending }
import ./records { SettledEnd }
import ./terms

pub data NoEndInSight {}

pub NoEndInSight is Shown {
  fn text(self) -> Text {
    "the fees have no total, since no way to end the contract was found"
  }
}

// The payments that fall due on or after `from`, with any exit fee last. That one can't be taken as
// paid while its window is open, and nor can a bill that's only due sooner because of the exit. If
// the notice has to be sent again, these are what's owed if the new one achieves that exit.
pub fn committed(contract: Contract, ending: Ending, from: Date) -> List<Payment> {
  claim if succeeds {
    match ending {
      :expires(last_day) => has_payments(contract, result, from, last_day)
      :achieved(exit) | :must_resend(exit) | :settled(SettledEnd { exit, .. }) => if exit.fee == 0
          or exit.is_over(from) {
        has_unpaid(contract, result, exit, from)
      } else {
        result.last() == Payment { due: exit.last_day, amount: exit.fee }
          and has_unpaid(contract, result[..result.size - 1], exit, from)
      }
      :no_way_out(_) => false
    }
  }

  exit = match ending {
    :expires(last_day) => return regular_payments(contract, from, last_day)
    :achieved(taken) | :must_resend(taken) => taken
    :settled(end) => end.exit
    :no_way_out(_) => fail NoEndInSight {}
  }

  var payments = regular_payments(contract, unpaid_from(contract, exit, from), exit.last_day)
  if exit.fee > 0 and not exit.is_over(from) {
    payments.push(Payment { due: exit.last_day, amount: exit.fee })
  }

  payments
}

// Whether these are the regular payments up to the exit that are still to pay on `from`.
spec fn has_unpaid(contract: Contract, payments: [Payment], exit: Exit, from: Date) -> Bool {
  first = if holds_bill_over(contract, exit, from) { exit.last_day } else { from }
  has_payments(contract, payments, first, exit.last_day)
}

// The total of what `committed` gives.
internal fn fees_from(contract: Contract, ending: Ending, today: Date) -> Money {
  fees.total(committed(contract, ending, today))
}

// The day from which the regular payments are still to pay, if it ends by this exit. That's `from`,
// unless the exit's window is still open and it brought a bill forward to a day that has passed.
internal fn unpaid_from(contract: Contract, exit: Exit, from: Date) -> Date {
  claim if succeeds {
    result == if holds_bill_over(contract, exit, from) { exit.last_day } else { from }
  }

  last_day = exit.last_day
  if not last_day.is_before(from) or exit.is_over(from) { return from }
  if regular_payments(contract, last_day, last_day).is_empty() { return from }

  // Without the exit, that bill would have been the next to fall due.
  without_exit = regular_payments(contract, last_day, lasts_to(contract, from))
  if without_exit.any(payment => payment.due.is_before(from)) { from } else { last_day }
}

// Whether the exit's day has passed with its window still open, and a bill falls due on that day,
// though without the exit none would have from then until `from`.
internal spec fn holds_bill_over(contract: Contract, exit: Exit, from: Date) -> Bool {
  exit.last_day.is_before(from)
    and not exit.is_over(from)
    and (any bill: Payment {
      owes(contract, bill, exit.last_day) and bill.due == exit.last_day
    })
    and every bill: Payment {
      if owes(contract, bill, lasts_to(contract, from)) {
        bill.due.is_before(exit.last_day) or not bill.due.is_before(from)
      }
    }
}

// This day, unless the contract runs out before it.
fn lasts_to(contract: Contract, day: Date) -> Date {
  if contract.expires is some(end) and end.is_before(day) { end } else { day }
}

// How much more of the fees in advance that fell due before today is used up by staying until
// `last_day` than by the missed exit. It's 0 if that's no more.
internal fn prepaid_used_up(
  contract: Contract,
  missed: Exit,
  last_day: Date,
  today: Date,
) -> Money {
  // Earlier periods cost the same either way.
  from = billing_period_start(contract, missed.last_day) else missed.last_day
  if last_day <= missed.last_day or today <= from { return 0 }
  fees.total(prepaid(contract, from, today, last_day))
    - fees.total(prepaid(contract, from, today, missed.last_day))
}

// The payments in advance that fell due from `from` until before `today`, if it ends on `last_day`.
fn prepaid(contract: Contract, from: Date, today: Date, last_day: Date) -> List<Payment> {
  regular_payments(contract, from, last_day).filter(payment => {
    payment.due < today and billing_on(contract, payment.due)?.0.paid == :in_advance
  })
}

// The first day of the billing period that this day is in, if there's a fee by then.
fn billing_period_start(contract: Contract, day: Date) -> Date? {
  (_, cycle) = try billing_on(contract, day)
  cycle.start_of(cycle.period_on(day)).date
}

// The fee that's in force on this day, and its periods.
fn billing_on(contract: Contract, day: Date) -> (Fee, Cycle)? {
  run = try contract.runs.last_where(
    each => each.new_fee is not none and each.cycle.start.date <= day
  )
  fee = try run.new_fee
  (fee, Cycle { start: run.cycle.start, length: fee.per })
}

// The regular payments that fall due on or after `from`, in order, if it ends on `last_day`.
pub fn regular_payments(contract: Contract, from: Date, last_day: Date) -> List<Payment> {
  claim if succeeds { has_payments(contract, result, from, last_day) }

  proof terms.runs_keep_order(contract.runs)
  var payments = List<Payment>()
  for at, run in contract.runs {
    invariant are_in_order(payments) and are_due_between(payments, from, last_day)
    invariant every payment in payments { owes(contract, payment, last_day) }
    invariant every earlier in 0..at {
      every payment: Payment {
        if run_bills(contract, earlier, last_day, payment) and not payment.due.is_before(from) {
          payments.has(payment)
        }
      }
    }

    invariant every later in at..contract.runs.size {
      every payment in payments {
        contract.runs[later].new_fee is none
          or payment.due.is_before(contract.runs[later].cycle.start.date)
      }
    }

    fee = run.new_fee else continue
    var until = last_day
    if contract.runs[at + 1..].first_where(later => later.new_fee is not none) is some(next) {
      replaced = next.cycle.start.date
      if replaced <= last_day { until = dates.plus_days(replaced, -1) }
    }

    prove until.day_number() == fee_ends(contract, at, last_day)
    payments.append(payments_of(fee, run.cycle.start, until, from))
  }

  payments
}

// Whether these are all the regular payments that are owed from `from` on, once each, and no
// others.
internal spec fn has_payments(
  contract: Contract,
  payments: [Payment],
  from: Date,
  last_day: Date,
) -> Bool {
  are_in_order(payments)
    and are_due_between(payments, from, last_day)
    and (every payment in payments { owes(contract, payment, last_day) })
    and every payment: Payment {
      if owes(contract, payment, last_day) and not payment.due.is_before(from) {
        payments.has(payment)
      }
    }
}

spec fn owes(contract: Contract, payment: Payment, last_day: Date) -> Bool {
  any at in 0..contract.runs.size { run_bills(contract, at, last_day, payment) }
}

spec fn run_bills(contract: Contract, at: Int, last_day: Date, payment: Payment) -> Bool {
  0 <= at < contract.runs.size
    and contract.runs[at].new_fee is some(fee)
    and is_bill_of(fee, contract.runs[at].cycle.start, fee_ends(contract, at, last_day), payment)
}

// The number of the last day on which a run's fee is in force: until a later run has its own.
spec fn fee_ends(contract: Contract, at: Int, last_day: Date) -> Int {
  require 0 <= at < contract.runs.size

  later = contract.runs[at + 1..]
  next = later.find_where(run => run.new_fee is not none) else return last_day.day_number()
  min(later[next].cycle.start.date.day_number() - 1, last_day.day_number())
}

// The payments due on or after `from`, for a fee that's in force from `start` to `last_day`.
fn payments_of(fee: Fee, start: Anchor, last_day: Date, from: Date) -> List<Payment> {
  // Nothing is owed from before `from`, or after the end.
  claim if succeeds { are_due_between(result, from, last_day) }

  // They're exactly the fee's bills from that day on, and none is there twice.
  claim if succeeds {
    every payment in result { is_bill_of(fee, start, last_day.day_number(), payment) }
  }

  claim every payment: Payment {
    if succeeds
        and is_bill_of(fee, start, last_day.day_number(), payment)
        and not payment.due.is_before(from) {
      result.has(payment)
    }
  }

  claim if succeeds {
    are_in_order(result) and are_due_between(result, start.date, last_day)
  }

  cycle = Cycle { start, length: fee.per }
  var payments = List<Payment>()
  first = max(cycle.period_on(from), 0)
  for period in first..cycle.period_on(last_day) + 1 {
    // Each payment is due inside its own period, which keeps them in order.
    invariant are_due_between(payments, from, last_day) and are_in_order(payments)
    invariant every listed in payments { cycle.period_on(listed.due) < period }
    invariant every earlier in 0..period {
      every payment: Payment {
        if is_bill_for(fee, cycle, earlier, last_day.day_number(), payment)
            and not payment.due.is_before(from) {
          payments.has(payment)
        }
      }
    }

    payment =
      payment_for(fee, cycle.start_of(period).date, cycle.start_of(period + 1).date, last_day)
    prove every other: Payment {
      if is_bill_for(fee, cycle, period, last_day.day_number(), other) { other == payment }
    } by {
      one_bill_a_period(fee, cycle, period, last_day.day_number(), other, payment)
    }

    if not payment.due.is_before(from) { payments.push(payment) }
  }

  payments
}

// The payment for the period from `begins` to the day before `next`, which `last_day` may cut
// short.
fn payment_for(fee: Fee, begins: Date, next: Date, last_day: Date) -> Payment {
  proved require begins.is_before(next) and not last_day.is_before(begins)

  claim if succeeds {
    charges(fee, begins.day_number(), next.day_number(), last_day.day_number(), result)
  }

  days = time.days_between(begins, next)
  days_used = min(days, time.days_between(begins, last_day) + 1)
  days_charged = if fee.prorated { days_used } else { days }
  amount =
    Money(fee.amount).mul_div(days_charged, days, :half_up) else panic("a share of a fee fits")
  match fee.paid {
    :in_advance => Payment { due: begins, amount }
    :in_arrears => Payment { due: dates.plus_days(begins, days_used - 1), amount }
  }
}

// Whether this is the payment for one of the periods of a fee that's in force from `start` to the
// day numbered `last`.
spec fn is_bill_of(fee: Fee, start: Anchor, last: Int, payment: Payment) -> Bool {
  any period: Int {
    period >= 0 and is_bill_for(fee, Cycle { start, length: fee.per }, period, last, payment)
  }
}

spec fn is_bill_for(fee: Fee, cycle: Cycle, period: Int, last: Int, payment: Payment) -> Bool {
  any begins: Date {
    any next: Date {
      cycle.begins(period, begins)
        and cycle.begins(period + 1, next)
        and charges(fee, begins.day_number(), next.day_number(), last, payment)
    }
  }
}

// Whether this is the payment for the days from `begins` to just before `next`, which are numbers.
spec fn charges(fee: Fee, begins: Int, next: Int, last: Int, payment: Payment) -> Bool {
  ends = min(next - 1, last)
  whole = Money(fee.amount).units
  begins <= ends
    and payment.due.day_number() == (if fee.paid is :in_advance { begins } else { ends })
    and if fee.prorated {
      is_share(payment.amount.units, whole, ends - begins + 1, next - begins)
    } else {
      payment.amount.units == whole
    }
}

// Whether it's `used` days' worth of `whole`, to the nearest cent, with a half rounded up.
spec fn is_share(cents: Int, whole: Int, used: Int, days: Int) -> Bool {
  -days < 2 * (cents * days - whole * used) <= days
}

// Each is due after the one before, so none is repeated.
spec fn are_in_order(payments: [Payment]) -> Bool {
  every at in 1..payments.size { payments[at - 1].due.is_before(payments[at].due) }
}

spec fn are_due_between(payments: [Payment], from: Date, to: Date) -> Bool {
  every payment in payments {
    not payment.due.is_before(from) and not to.is_before(payment.due)
  }
}

// Lemmas about bills. Most lead up to the first, which lets a search for the cheapest way out stop
// at a free exit.

part of bills

// Staying longer never lowers the regular fees.
internal proof fn fees_only_grow(
  contract: Contract,
  from: Date,
  later_from: Date,
  last_day: Date,
  later_day: Date,
  payments: [Payment],
  later_payments: [Payment],
) {
  require has_payments(contract, payments, from, last_day)
  require has_payments(contract, later_payments, later_from, later_day)
  require not later_day.is_before(last_day) and not from.is_before(later_from)

  claim payments.sum(payment => payment.amount) <= later_payments.sum(payment => payment.amount)

  prove every payment in payments {
    any other in later_payments { grows_into(payment, other, last_day.day_number()) }
  } by {
    debt_grows(contract, last_day, later_day, payment)
  }

  total_grows(payments, later_payments, last_day.day_number())
}

proof fn debt_grows(contract: Contract, last_day: Date, later_day: Date, payment: Payment) {
  require owes(contract, payment, last_day) and not later_day.is_before(last_day)

  claim payment.amount >= 0
  claim any other: Payment {
    owes(contract, other, later_day) and grows_into(payment, other, last_day.day_number())
  }

  if range_list(0, contract.runs.size)
          .find_where(each => run_bills(contract, each, last_day, payment))
        is some(at)
      and contract.runs[at].new_fee is some(fee) {
    (last, later) = (fee_ends(contract, at, last_day), fee_ends(contract, at, later_day))
    bill_grows(fee, contract.runs[at].cycle.start, last, later, payment)
  }
}

// Whether `later` could be this same bill, if the fee stayed in force after the day numbered
// `last`. It's no smaller, and only moves if it fell due because the contract ended.
spec fn grows_into(payment: Payment, later: Payment, last: Int) -> Bool {
  payment.amount <= later.amount
    and (later.due == payment.due
      or (payment.due.day_number() == last and payment.due.is_before(later.due)))
}

proof fn bill_grows(fee: Fee, start: Anchor, last: Int, later: Int, payment: Payment) {
  require is_bill_of(fee, start, last, payment) and last <= later

  claim payment.amount >= 0
  claim any other: Payment {
    is_bill_of(fee, start, later, other) and grows_into(payment, other, last)
  }

  prove every begins: Date {
    every next: Date {
      if charges(fee, begins.day_number(), next.day_number(), last, payment) {
        any other: Payment {
          charges(fee, begins.day_number(), next.day_number(), later, other)
            and grows_into(payment, other, last)
        }
      }
    }
  } by {
    if charges(fee, begins.day_number(), next.day_number(), last, payment) {
      charge_grows(fee, begins, next, last, later, payment)
    }
  }
}

proof fn charge_grows(fee: Fee, begins: Date, next: Date, last: Int, later: Int, payment: Payment) {
  require charges(fee, begins.day_number(), next.day_number(), last, payment) and last <= later

  claim any other: Payment {
    charges(fee, begins.day_number(), next.day_number(), later, other)
      and grows_into(payment, other, last)
  }

  ends = min(next.day_number() - 1, later)
  days = next.day_number() - begins.day_number()
  used = ends - begins.day_number() + 1
  whole = Money(fee.amount).units
  cents = if fee.prorated { (2 * whole * used + days) / (2 * days) } else { whole }
  prove 0 <= cents <= whole
  prove payment.amount.units <= cents
  other = Payment {
    due: if fee.paid is :in_advance { begins } else { time.date_of_epoch_day(ends) },
    amount: Money.units(cents),
  }

  prove charges(fee, begins.day_number(), next.day_number(), later, other)
    and grows_into(payment, other, last)
}

proof fn total_grows(sooner: [Payment], later: [Payment], last: Int) {
  require are_in_order(sooner) and are_in_order(later)
  require every payment in later { payment.amount >= 0 }
  require every payment in sooner {
    payment.due.day_number() <= last and any other in later { grows_into(payment, other, last) }
  }

  claim sooner.sum(payment => payment.amount) <= later.sum(payment => payment.amount)
  decreases later.size

  if sooner.last() is some(own) and later.last() is some(other) {
    last_is_latest(sooner)
    if grows_into(own, other, last) {
      total_grows(sooner[..sooner.size - 1], later[..later.size - 1], last)
    } else {
      total_grows(sooner, later[..later.size - 1], last)
    }
  }
}

proof fn last_is_latest(payments: [Payment]) {
  require are_in_order(payments) and payments.size > 0

  claim every at in 0..payments.size - 1 {
    payments[at].due.is_before(payments[payments.size - 1].due)
  }

  decreases payments.size

  if payments.size > 1 { last_is_latest(payments[..payments.size - 1]) }
}

proof fn one_bill_a_period(
  fee: Fee,
  cycle: Cycle,
  period: Int,
  last: Int,
  one: Payment,
  other: Payment,
) {
  require is_bill_for(fee, cycle, period, last, one)
    and is_bill_for(fee, cycle, period, last, other)

  claim one == other
}

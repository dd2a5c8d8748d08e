// The proof that staying longer never lowers the regular fees, which lets a search for the cheapest
// way out stop at the first free exit.

part of bills

// Staying longer never lowers the regular fees.
internal proof fn fees_only_grow(
  contract: Contract,
  from: Date,
  later_from: Date,
  last_day: Date,
  later_day: Date,
  payments: [Payment],
  later_payments: [Payment],
) {
  require has_payments(contract, payments, from, last_day)
  require has_payments(contract, later_payments, later_from, later_day)
  require not later_day.is_before(last_day) and not from.is_before(later_from)

  claim payments.sum(payment => payment.amount) <= later_payments.sum(payment => payment.amount)

  prove every payment in payments {
    any other in later_payments { payment.grows_into(other, last_day.day_number()) }
  } by {
    debt_grows(contract, last_day, later_day, payment)
  }

  fees.total_grows(payments, later_payments, last_day.day_number())
}

proof fn debt_grows(contract: Contract, last_day: Date, later_day: Date, payment: Payment) {
  require owes(contract, payment, last_day) and not later_day.is_before(last_day)

  claim payment.amount >= 0
  claim any other: Payment {
    owes(contract, other, later_day) and payment.grows_into(other, last_day.day_number())
  }

  if range_list(0, contract.runs.size)
          .find_where(each => run_bills(contract, each, last_day, payment))
        is some(at)
      and contract.runs[at].new_fee is some(fee) {
    (last, later) = (fee_ends(contract, at, last_day), fee_ends(contract, at, later_day))
    fees.bill_grows(fee, contract.runs[at].cycle.start, last, later, payment)
  }
}

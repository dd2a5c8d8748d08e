// Checks that an entry's parts fit together, and makes a Contract of it.

part of contracts

// Reads an Entry. An unknown field is refused, since a misspelled "opens" would hide a window.
pub fn Contract.from_json(source: [u8]) -> Contract { Contract(json.decode_strict<Entry>(source)) }

pub fn Contract.new(entry: Entry) -> Contract {
  claim if succeeds { result.is_made_from(entry) }

  // Each recorded notice is judged as if there were no others, so that's how it's checked too.
  bare = without_records(entry)
  notices_sent = records.read(bare, entry.notices_sent)
  Contract { ..bare, notices_sent }
}

// The contract as it was before any notice was sent.
fn without_records(entry: Entry) -> Contract {
  claim if succeeds { result.is_made_from(entry) }

  // People write these for New York, Denver and London, and would be an hour out all summer.
  if entry.zone is "EST" | "MST" | "GMT" { fail Mistake.no_summer_time(entry.zone) }
  zone = tzdata.load(entry.zone) else fail Mistake.unknown_zone(entry.zone)
  var names = Set<Text>()
  for method in entry.methods {
    if names.has(method.name) { fail Mistake.repeated_method(method.name) }
    names.add(method.name)
  }

  runs = terms.lay_out(entry)
  proof terms.laid_out_end_to_end(runs, entry)  // A Contract's runs may have no gaps.
  calendar = Calendar(entry.weekend, entry.holidays)
  proof terms.runs_keep_order(runs)
  for at, run in runs {
    invariant every earlier in runs[..at] { earlier.has_timely_notice() }

    check_window(run.notice, run.term_end(run.cycle.start.date), calendar)
  }

  var contract = Contract {
    name: entry.name,
    recipient: Recipient { zone, calendar },
    methods: entry.methods,
    expires: runs[runs.size - 1].last_day,
    notices_sent: [],
    holiday_years: holidays.years_entered(entry),
    runs,
    early_exits: [],
  }

  in_order = entry.early_exits.sorted_by(each => each.last_day.day_number())
  for done, early in in_order {
    invariant terms.are_laid_out(contract.runs, entry) and contract.early_exits.size == done
    invariant every at in 0..done { contract.early_exits[at].is_made_from(in_order[at]) }

    if early.last_day < entry.starts { fail Mistake.exit_outside_contract(early.last_day) }
    contract.add_early_exit(early)
  }

  contract
}

// A notice names its exit by the date, so no two exits may share one.
fn Contract.add_early_exit(edit self, early: entries.EarlyExit) {
  proved require every exit in @early_exits { not early.last_day.is_before(exit.last_day) }

  last_day = early.last_day
  if @expires is some(end) and last_day >= end { fail Mistake.exit_outside_contract(last_day) }
  if @exit_from(last_day)?.last_day == last_day { fail Mistake.repeated_exit(last_day) }

  check_window(early.notice, last_day, @recipient.calendar)
  proof windows.closes_by_its_exit(early.notice, @recipient.calendar, last_day)
  @early_exits.push(Exit {
    last_day,
    kind: :early,
    window: early.notice.window(last_day, @recipient.calendar),
    counts_business_days: early.notice.counts_business_days(),
    closes_on_business_days: early.notice.closes_on_business_days,
    fee: early.fee,
  })
}

// A move to a business day neither mends a window nor spoils one.
fn check_window(notice: Clause, last_day: Date, calendar: Calendar) {
  claim if succeeds { notice.closes_by(last_day) }

  proof windows.closes_by_its_exit(notice, calendar, last_day)
  window = notice.stated_window(last_day, calendar)
  if window.closes > last_day { fail Mistake.closes_after_exit(last_day) }
  if window.opens is some(opens) and opens > window.closes {
    fail Mistake.opens_after_closing(last_day)
  }
}

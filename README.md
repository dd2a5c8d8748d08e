# Last Day to Cancel

Works out when a self-renewing contract can end, and the first and last safe times to send notice by each method. For a notice that's already been sent, it gives the true end date and the fees still committed. It also lists what's due across all your contracts, with what missing each deadline costs. It's a library in Stet (src/lastday/), with a small command.

## The command

    stet build -o tmp/lastday
    tmp/lastday exits examples/copier.json --now 2027-08-30T09:00 -n 1

```
Copier lease (times in America/New_York)

Fri 2027-12-31: end of term
  Notice must be received from Thu 2027-09-02 to Sat 2027-10-02.
  Method  First safe time             Last safe time              If sent now
  email   Wed 2027-09-01 17:00-04:00  Fri 2027-10-01 16:59-04:00  too early
  mail    Fri 2027-08-27 16:00-04:00  Tue 2027-09-28 15:59-04:00  in time
```

    tmp/lastday notice examples/copier.json --by mail --sent 2027-09-28T15:59

```
Copier lease (times in America/New_York)

Sent by mail on Tue 2027-09-28 15:59-04:00.
It counts as received on Fri 2027-10-01.

The last day is Fri 2027-12-31 (end of term).
Fees due from Tue 2027-09-28 until then: 1,350.00 in 3 payments.
```

`exits` takes any number of files. `-n` counts only the exits that are in reach, for which some method still has a safe time. After 200 in a row from the renewal that repeats forever, none missed and none in reach, the list stops and says how far it looked. They're counted from the last early exit, if there is one. The library gives that day as the listing's `searched_to`.

For `notice`, `--for DATE` names the exit that the notice asks for, and `--fees-from DATE` counts the fees from another day. Times are on the contract's clock, unless you add an offset. A notice that misses is shown the soonest exit that a new one can still reach. If the contract renews forever and none is found, there's no end date or total, and the library's `committed` fails. If a notice was too early and the exit that it's shown has a fee, it's also shown the soonest later one in reach that has none, unless the contract ends by then. The exit code is 0 for any answer, even "too late", and 2 for a mistake in the input.

### Naming the exit

A notice that names no exit takes the earliest whose window it's received in. So if an earlier exit has a fee, and its window shares a day with this exit's, today or later, a line follows this exit's safe times in every command. It names the soonest such exit, listed or not:

    Name this exit in the notice, or it may count for Tue 2027-11-30 (early exit, for a fee of 5,000.00).

For `notice`, today is the day of sending. The library gives that exit as a coming exit's `may_count_for`.

### What's due

    tmp/lastday due examples/copier.json --now 2027-08-30T09:00

```
Exits due: 1.

Tue 2027-09-28 15:59-04:00  Copier lease: Fri 2027-12-31 (end of term)
  Notice must be received from Thu 2027-09-02 to Sat 2027-10-02.
  Method  First safe time             Last safe time              If sent now
  email   Wed 2027-09-01 17:00-04:00  Fri 2027-10-01 16:59-04:00  too early
  mail    Fri 2027-08-27 16:00-04:00  Tue 2027-09-28 15:59-04:00  in time
  Fees from today: 1,800.00. If missed: 7,740.00, up to Sun 2028-12-31.

Copier lease: Warning: holidays may be missing for 2028, and one could move these dates.
```

`due` takes any number of files. Its horizon is the end of the day that's 60 days after today, on each contract's clock, and `--within DAYS` sets that from 0 to 3650. An exit is due if some method's last safe time lies from this minute to the horizon, even if the window hasn't opened. Its deadline is the earliest such time. The list goes by deadline, across zones, then by file, and then by the exit's day.

"Fees from today" run up to that exit, with its fee. "If missed" is the cheapest way out that's left once every method is too late for it, also counted from today, and the soonest if several tie. That's an earlier or later exit that's then in reach, or else the end that the contract comes to anyway. The search has the limit of 200 that `exits` has, and says so if it finds no way out.

Neither figure counts the regular fees in advance that fell due before today. If those come to more up to the "If missed" day than up to this exit, as a prorated one does, the difference follows the costs:

    Missing it also uses up 920.55 paid in advance.

The program can't tell whether that money would be refunded if you left in time, so check your contract. It plays no part in choosing the way out. The library gives it as a due exit's `prepaid_used_up`.

A file that can't be read or answered is named at the top as NOT CHECKED. The others are still answered, and the exit code is 2. Each contract's notes come last: its settled end, even once that day has passed, or with none each recorded notice that DOES NOT END it, and then its holiday warning.

### Recorded notices

Put each notice that you send in the contract's `notices_sent`, as in `[{"by": "mail", "sent": "2027-09-10T10:00"}]`. Only those sent at or before now count, or for `notice`, at or before `--sent`. Each is judged alone. The earliest exit that any achieves is the *settled end*, which is credited to the first sent that achieves it, and then the first listed:

    Notice sent by mail on Fri 2027-09-10 10:00-04:00 ends it on Fri 2027-12-31 (end of term).

`exits` and `due` give that line, and only the exits before it. For `notice`, it's the ending unless the new notice achieves an exit by then. The fees then run to it, and only the exits before it are flagged or offered.

## Entering a contract

Each contract is a JSON file, like [examples/copier.json](examples/copier.json). A length is written as `"30 days"`, `"2 weeks"`, `"6 months"` or `"1 year"`. Fields marked ? can be left out.

| Field | Meaning |
|-|-|
| `name`, `zone`, `starts` | Its name, the time zone that its clauses go by, and its first day. `EST`, `MST` and `GMT` have no summer time and are refused, so name a place, such as `America/New_York`, or `UTC` |
| `first_term` | A length, or the term's last day |
| `notice` | The window for ending a term |
| `fee`? | The regular fee |
| `renewals` | A list of `{length, times?, notice?, fee?}`. Without `times`, the last repeats forever. A window or a fee carries on until another replaces it |
| `renews_at_month_end`? | `true` if a renewal on 28 February or 30 April stands for the last day of every month |
| `early_exits`? | A list of `{last_day, notice, fee?}`, where the fee is one amount |
| `methods` | A list of the ways to send notice |
| `weekend`?, `holidays`? | Lists of the weekdays and dates that aren't business days. The weekend is `["saturday", "sunday"]` unless given |
| `notices_sent`? | A list of `{by, sent, for?}`, read as `notice` reads those options. One that `notice` would refuse is a mistake in the entry |

**A window** is `{opens?, closes, before?, closes_on_business_days?}`. Each end is a length, a number of `business days` or a date, and is itself inside the window. Lengths count back from the contract's last day, or with `"before": "renewal"` from the day after.

With `"closes_on_business_days": true`, a window that would close on a weekend or a holiday closes on the next business day. Its opening doesn't move. The setting carries on through renewals with its window, and a window that replaces that one has its own. A window that would be refused without it is refused with it too.

The move can take a window past its exit's last day. Until it closes, that exit is still listed and due, with any fee of its own and any bill in arrears that it brings forward, and a notice can still end the contract on that day. So the commands look for exits from today on, or from the first whose window is still open if that's earlier. The library gives that day as the contract's `looks_from`.

**A method** is `{name, received_after, cutoff?, sent_on_business_days?, received_on_business_days?}`. The day of receipt is found in this order:
1. If `received_after` is in `hours`, they're added to the sending time. With `sent_on_business_days`, a notice sent on a closed day counts as sent at the first minute of the next business day, and they run from there.
2. From the `cutoff` on, such as `"17:00"`, it counts as the next day.
3. If `received_after` is in `days`, `weeks` or `business days`, they're added. With `sent_on_business_days`, a closed day first moves to the next business day.
4. With `received_on_business_days`, a closed day moves to the next business day. It does for `"0 business days"` too.

**A fee** is `{amount, per, paid?, prorated?}`. `per` is a length, and `paid` is `"in_advance"` unless it's `"in_arrears"`. A period that's cut short is owed in full, unless `prorated` is `true`.

**Holidays.** If one could move an answer's dates, every command warns that holidays may be missing for its year, unless that year counts as entered. It does if the list has a date in that year, and the list's latest date is 1 December of that year or later. The program can't tell that a list is complete, so a holiday that's left out of such a year brings no warning. The warning covers the recorded notices that count. In `due` it also covers the costs, and any deadline that missing holidays could move inside the horizon, even if nothing is due.

[NOTES.md](NOTES.md) has the finer points of how clauses are read. Check them against your contract's wording.

## The library

Copy src/lastday/ into your project's src/, and add the line `folder src/lastday trusted` to your package.stet. The library reads no files and no clock. This example does, so its limits need `may read copier.json`.

```stet
import io
import ./lastday/agendas
import ./lastday/bills
import ./lastday/contracts { Contract }
import ./lastday/fees
import ./lastday/listings
import ./lastday/notices { Notice }

fn main() {
  contract = Contract.from_json(io.read("copier.json"))  // Or build one from an entries.Entry.
  now = Clock.now()
  for coming in listings.coming_exits(contract, now, 3).exits {
    Console.print("{coming.exit.last_day}: {coming.deadlines}")
  }

  outcome = notices.assess(contract, Notice { method: contract.method("mail"), sent: now })
  owed = fees.total(bills.committed(contract, outcome.ending, contract.date_at(now)))
  Console.print("{outcome.ending}, with {owed} still to pay")

  all = [contract].map(each => agendas.agenda(each, now, within: 60))
  for (at, due) in agendas.by_deadline(all) {
    Console.print("{due.deadline} {all[at].name}: {due.fees}, or {due.if_missed}")
  }
}
```

`assess` allows for the recorded notices, so its ending may be `:settled`, and `assess_alone` doesn't. An agenda has one contract's due exits and notes, and `by_deadline` makes one list of several.

## What's proved, and what's tested

**Proved,** for every contract, method and time zone, whenever the library gives an answer:
- **Safe times.** A notice sent at the last safe time that `exits` or `due` gives achieves that exit, and one sent a minute later doesn't. In `exits`, every minute from the first safe time through the last achieves it, and no other does. A notice that's received before the window opens is flagged as too early. All this is for a notice that names the exit, and is judged without the recorded notices.
- **Naming the exit.** Whenever the library gives an exit's safe times for a command, it names the soonest earlier exit with a fee whose window shares a day with that one's, today or later, if there is one. So one is named if a notice that names no exit, sent at a safe time and received today or later, would take an earlier exit with a fee.
- **Business days.** A delay in business days never ends on a closed day.
- **Windows that move.** With `closes_on_business_days`, a term's window closes on the next business day if it would have closed on a weekend or a holiday. Without it, it doesn't move. The opening never moves, and no method loses a safe time. That an early exit's window moves is only tested.
- **Where it looks from.** The commands look for exits from today on. They only look further back for an exit whose window has moved past its last day and is still open, and they never pass over one of those.
- **Terms.** They follow one another with no gap, with the lengths, notice clauses and fees that were entered.
- **No drift.** If every term is whole months, each renewal is on the day of the month that the contract started on, or on the last of a shorter month. If it started on a 31st, or on any month's last day with `renews_at_month_end`, every renewal is on a month's last day instead.
- **The list of exits.** It has only real exits before any settled end, in order and once each. None is left off until as many are in reach as were asked for. The exception is a contract that renews forever: after 200 in a row that are neither missed nor in reach, the list may stop, and says how far it looked.
- **The true end.** Judged alone, a notice achieves the first exit, from the one it asks for on, whose window it's received in. It's only said to have no effect if there's no such exit. If the end date depends on sending a new notice, there was still a safe time for that exit when the first was sent.
- **The settled end.** It's the earliest exit that any recorded notice sent so far really achieves, and is credited to the first sent. A new notice that achieves an exit by then is answered as if it were alone. Any other is given the settled end, and is only flagged for missing exits before it.
- **What's due.** It has just the exits before any settled end that have a last safe time from this minute to the horizon, however far off they are. Each deadline is the earliest such time. It always has any settled end. The list across contracts leaves none out, and is in order of deadline.
- **If missed.** It's a way out that's really left once every method is too late. If the contract runs out or has a settled end, it's the cheapest, and the soonest of any that tie. For any other contract, that's only proved as far as the search went.
- **Fees.** The committed payments are those due from the day that's counted from to the end, once each, and the total is their sum. Each has the right date and amount, also where a fee changes or is prorated. An exit's own fee is added once, unless its day and its window have both passed. While that window is open, a bill on the exit's last day is kept too, unless one would have fallen due from then to before the day counted from without the exit. Any other regular fee that's due earlier is left out.

**Where the proofs stop.**
- They trust the library's own working of a window's dates before any move, the day of receipt, today's date and the horizon. So they show that the safe times agree with how a notice is judged, and not that a clause was read rightly.
- They don't say that the methods, time zone, business days, recorded notices and early exits' windows are those that were entered.
- If a contract renews forever, the searches for "If missed" and for a new notice's exit may give up. That they first try 200 renewals is only tested. The library says when the first gave up, in `gave_up`, but the command only does if it found nothing.
- They don't say that the library gives an answer, rather than refusing or panicking.
- They don't cover which day each command counts the fees from, or what it prints.

**Only tested:**
- On generated contracts with every kind of clause, against a day-by-day model:
  - A valid contract is answered, with the right windows, days of receipt and horizon.
  - The list of exits goes no further than was asked, and a contract's due exits are in order and have the right costs.
  - `due` prints the right amount for what's used up of the fees paid in advance.
  - While an exit's window is open, a bill is only taken as paid if that same bill would have been due without the exit.
  - A notice is flagged for each exit that it's too late for and the first that it's too early for, even if it names none or there's a settled end.
  - A notice that misses is offered the right exits to send again for. The soonest way out is never hidden, nor, if it was too early, the soonest with no fee.
- On generated contracts: the times that `exits` prints hold when they're read back. Every command says to name the exit if a notice that's sent from now on could take an earlier one's fee. "0 business days" is answered as "0 days" with `received_on_business_days` is. No holiday could change an answer unless its year counts as entered or is warned of.
- By examples alone: cutoffs during a clock change, where the searches give up, the times shown for sending again, ties in the list of what's due and between recorded notices sent at one moment, each contract's notes, reading the file, which entries are refused, the command's options, and the rest of what it prints.

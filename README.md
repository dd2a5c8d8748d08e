# Last Day to Cancel

Many contracts renew themselves unless you give notice in time, and a letter that arrives a day late can cost you another year. This program is for the office manager who looks after such contracts. You enter each one's clauses once. It then tells you when each contract can end, the last minute at which you can send notice, and what missing that would cost. For a notice that you've already sent, it gives the true end date and the fees that you still owe.

It's a small command, with a library in Stet behind it. It uses three words throughout:

- An **exit** is a day on which notice can end the contract. It's either the last day of a term, or an early exit that the contract allows, perhaps for a fee.
- An exit's **window** is the range of days in which the other side has to *receive* your notice.
- A **safe time** is a minute in which you can *send* notice so that it counts as received inside the window. Each method of sending has its own, since mail takes longer than email.

## From a contract to its end

Build the command first. The examples below then run as shown, from this folder.

    stet build -o tmp/lastday

### 1. Enter the contract

Write each contract in a JSON file of its own. This one is [examples/copier.json](examples/copier.json):

```json
{
  "name": "Copier lease",
  "zone": "America/New_York",
  "starts": "2025-01-01",
  "first_term": "3 years",
  "notice": {"opens": "120 days", "closes": "90 days"},
  "fee": {"amount": 450.00, "per": "1 month"},
  "renewals": [
    {"length": "1 year", "fee": {"amount": 495.00, "per": "1 month"}}
  ],
  "early_exits": [
    {"last_day": "2027-06-30", "notice": {"closes": "3 months"}, "fee": 1000.00}
  ],
  "methods": [
    {"name": "email", "received_after": "0 days", "cutoff": "17:00", "received_on_business_days": true},
    {"name": "mail", "received_after": "3 business days", "cutoff": "16:00", "sent_on_business_days": true}
  ],
  "holidays": ["2027-01-01", "2027-05-31", "2027-07-05", "2027-09-06", "2027-11-25", "2027-12-24"]
}
```

This lease runs for three years at 450.00 a month, and then renews every year at 495.00 a month. Notice has to be received from 120 to 90 days before a term ends. For a fee of 1,000.00, the lease can also be left on 30 June 2027. An email counts on the business day that it's sent, if it leaves before 17:00. A letter counts three business days after it's posted, if it leaves before 16:00. [The fields of a contract](#the-fields-of-a-contract) has all that you can enter.

Check what you've entered by listing its exits, and comparing the dates with the contract. Here `-n 1` asks for one exit, and `--now` sets the time to look ahead from. Leave out `--now` to use the real time.

    tmp/lastday exits examples/copier.json --now 2027-08-30T09:00 -n 1

```
Copier lease (times in America/New_York)

Fri 2027-12-31: end of term
  Notice must be received from Thu 2027-09-02 to Sat 2027-10-02.
  Method  First safe time             Last safe time              If sent now
  email   Wed 2027-09-01 17:00-04:00  Fri 2027-10-01 16:59-04:00  too early
  mail    Fri 2027-08-27 16:00-04:00  Tue 2027-09-28 15:59-04:00  in time
```

Any minute from a method's first safe time through its last will do. On this morning a letter would be in time, but an email would arrive before the window opens. Times are on the contract's clock, and `-04:00` is that clock's offset from UTC.

### 2. See what's due

Run `due` on all your contracts' files, perhaps once a week. It lists each exit that has a last safe time in the next 60 days, with the soonest deadline first.

    tmp/lastday due examples/copier.json --now 2027-08-30T09:00

```
Exits due: 1.

Tue 2027-09-28 15:59-04:00  Copier lease: Fri 2027-12-31 (end of term)
  Notice must be received from Thu 2027-09-02 to Sat 2027-10-02.
  Method  First safe time             Last safe time              If sent now
  email   Wed 2027-09-01 17:00-04:00  Fri 2027-10-01 16:59-04:00  too early
  mail    Fri 2027-08-27 16:00-04:00  Tue 2027-09-28 15:59-04:00  in time
  Fees from today: 1,800.00. If missed: 7,740.00, up to Sun 2028-12-31.

Copier lease: Warning: holidays may be missing for 2028, and one could move these dates.
```

The deadline here is 15:59 on 28 September, the last safe time for a letter. If you meet it, you have 1,800.00 left to pay. If you miss the exit, the cheapest way out is a year later, and costs 7,740.00. The warning says that the file has no holidays for 2028, which that later exit depends on, so add them when you know them.

### 3. Send notice

Send the notice yourself, at a safe time, and name the day on which you want the contract to end. The program sends nothing. Before or after you send it, `notice` tells you what it does:

    tmp/lastday notice examples/copier.json --by mail --sent 2027-09-28T15:59 --for 2027-12-31

```
Copier lease (times in America/New_York)

Sent by mail on Tue 2027-09-28 15:59-04:00.
It counts as received on Fri 2027-10-01.

The last day is Fri 2027-12-31 (end of term).
Fees due from Tue 2027-09-28 until then: 1,350.00 in 3 payments.
```

If the letter left at 16:00, the answer would say that it's TOO LATE and DOES NOT END the contract. It would also give the times for sending again, and show that an email could still make it until Friday.

### 4. Record it

Add the notice to the contract's file, as [examples/copier-notice-sent.json](examples/copier-notice-sent.json) does:

```json
"notices_sent": [{"by": "mail", "sent": "2027-09-28T15:59", "for": "2027-12-31"}]
```

From then on, `due` confirms the end, and no longer lists that deadline. If a recorded notice has no effect, `due` says that it DOES NOT END the contract, and the deadline stays on the list.

    tmp/lastday due examples/copier-notice-sent.json --now 2027-09-29T09:00

```
Exits due: 0.

Copier lease: Notice sent by mail on Tue 2027-09-28 15:59-04:00 ends it on Fri 2027-12-31 (end of term).
```

## The fields of a contract

A length is written as `"30 days"`, `"2 weeks"`, `"6 months"` or `"1 year"`. Fields marked ? can be left out.

| Field | Meaning |
|-|-|
| `name`, `zone`, `starts` | Its name, the time zone that its clauses go by, and its first day. `EST`, `MST` and `GMT` have no summer time and are refused, so name a place, such as `America/New_York`, or `UTC` |
| `first_term` | A length, or the term's last day |
| `notice` | The window for ending a term |
| `fee`? | The regular fee |
| `renewals` | A list of `{length, times?, notice?, fee?}`. Without `times`, the last repeats forever. A window or a fee carries on until another replaces it |
| `renews_at_month_end`? | `true` if a renewal on 28 February or 30 April stands for the last day of every month. Otherwise it renews on the 28th or the 30th |
| `early_exits`? | A list of `{last_day, notice, fee?}`, where the fee is one amount |
| `methods` | A list of the ways to send notice |
| `weekend`?, `holidays`? | Lists of the weekdays and dates that aren't business days. The weekend is `["saturday", "sunday"]` unless given |
| `notices_sent`? | A list of `{by, sent, for?}`, read as `notice` reads those options. One that `notice` would refuse is a mistake in the entry |

**A window** is `{opens?, closes, before?, closes_on_business_days?}`. Each end is a length, a number of `business days` or a date, and is itself inside the window. Lengths count back from the contract's last day, or with `"before": "renewal"` from the day after. A window with no `opens` takes notice at any earlier time, even before the contract starts.

With `"closes_on_business_days": true`, a window that would close on a weekend or a holiday closes on the next business day. Otherwise it isn't extended, and its opening never moves. The setting carries on through renewals with its window, and a window that replaces that one has its own.

The move can take a window past its exit's last day, so a notice on Monday can end the contract on the Saturday before. Until the window closes, that exit is still listed and due, with any fee of its own and any bill in arrears that it brings forward. So the commands look for exits from today on, or from the first whose window is still open if that's earlier. So does a notice that names no exit.

**A method** is `{name, received_after, cutoff?, sent_on_business_days?, received_on_business_days?}`. The day of receipt is found in this order:
1. If `received_after` is in `hours`, they're added to the sending time. With `sent_on_business_days`, a notice sent on a closed day counts as sent at the first minute of the next business day, and they run from there.
2. From the `cutoff` on, such as `"17:00"`, it counts as the next day.
3. If `received_after` is in `days`, `weeks` or `business days`, they're added. With `sent_on_business_days`, a closed day first moves to the next business day.
4. With `received_on_business_days`, a closed day moves to the next business day. It does for `"0 business days"` too.

**A fee** is `{amount, per, paid?, prorated?}`. `per` is a length, and `paid` is `"in_advance"` unless it's `"in_arrears"`. A period that's cut short is owed in full, unless `prorated` is `true`.

**Holidays.** If one could move an answer's dates, every command warns that holidays may be missing for its year, unless that year counts as entered. It does if the list has a date in that year, and the list's latest date is 1 December of that year or later. The program can't tell that a list is complete, so a holiday that's left out of such a year brings no warning.

[NOTES.md](NOTES.md) has the finer points of how clauses are read. Check them against your contract's wording.

## The finer points of the commands

A time that you type is on the contract's clock, unless you add an offset. The exit code is 0 for any answer, even "too late", and 2 for a mistake in the input.

An exit is *in reach* while some method still has a safe time for it, and *missed* once every method is too late. It may be neither, as when its window is a single Saturday and mail only arrives on business days. The times of a method that can't hit a window are shown as "never". If a contract renews forever, a search for an exit in reach may give up after 200 renewals. NOTES.md says how each search counts them.

### exits

`exits` takes any number of files. It lists three exits that are in reach, or as many as `-n` asks for, along with the others that come before them. If it gives up, it says how far it looked.

### notice

A notice takes the first exit whose window it's received in, from the one that `--for` names on, or from the earliest if it names none. So one that misses an exit counts for a later one whose window is open, even if that has a fee. A notice that's too early doesn't count once the window opens, and has to be sent again.

A notice that was too late for an exit is shown its times if a quicker method could still reach it. One that was too early is shown the first exit in reach from that one on. If that exit has a fee, it's also shown the soonest later one in reach that has none. Neither of those two is shown if the contract ends by then anyway. If the contract renews forever and no exit is found, the answer says how far it looked, and has no end date or total.

The fees are those that fall due on or after the day of sending, or the day that `--fees-from DATE` gives. Earlier ones are taken as paid, and no refund is worked out.

### due

`due` takes any number of files. Its *horizon* is the end of the day that's 60 days after today, on each contract's clock, and `--within DAYS` sets that from 0 to 3650. An exit is due if some method's last safe time lies from this minute to the horizon, even if the window hasn't opened. Its deadline is the earliest such time. The list goes by deadline, across zones, then by file, and then by the exit's day.

"Fees from today" run up to that exit, with its fee. "If missed" is the cheapest way out that's left once every method is too late for it, also counted from today, and the soonest if several tie. That's an earlier or later exit that's then in reach, or else the end that the contract comes to anyway. If the search finds no way out, it says so.

Neither figure counts the regular fees in advance that fell due before today. If those come to more up to the "If missed" day than up to this exit, as a prorated one does, the difference follows the costs:

    Missing it also uses up 920.55 paid in advance.

The program can't tell whether that money would be refunded if you left in time, so check your contract. It plays no part in choosing the way out.

A file that can't be read or answered is named at the top as NOT CHECKED. The others are still answered, and the exit code is 2. Each contract's notes come last: its settled end, even once that day has passed, or with none each recorded notice that DOES NOT END it, and then its holiday warning.

### Naming the exit

A notice that names no exit could take an earlier one than you meant. So if an earlier exit has a fee, and its window shares a day with this exit's, today or later, a line follows this exit's safe times in every command. It names the soonest such exit, listed or not:

    Name this exit in the notice, or it may count for Tue 2027-11-30 (early exit, for a fee of 5,000.00).

In `notice`, that line follows the times for sending again, and today is the day of sending.

### Recorded notices

Only the recorded notices that were sent at or before now count, or for `notice`, at or before `--sent`. Each is judged alone. The earliest exit that any achieves is the *settled end*, which is credited to the first sent that achieves it, and then the first listed.

`exits` and `due` give the settled end, however long ago it was, and only the exits before it. For `notice`, it's the ending unless the new notice achieves an exit by then. The fees then run to it, and only the exits before it are flagged or offered.

## The library

Copy src/lastday/ into your project's src/, and add the line `folder src/lastday trusted` to your package.stet. The library reads no files and no clock. This example does, so its limits need `may read copier.json`.

```stet
import io
import ./lastday/agendas
import ./lastday/bills
import ./lastday/contracts { Contract }
import ./lastday/fees
import ./lastday/listings
import ./lastday/notices { Notice }

fn main() {
  contract = Contract.from_json(io.read("copier.json"))  // Or build one from an entries.Entry.
  now = Clock.now()
  for coming in listings.coming_exits(contract, now, 3).exits {
    Console.print("{coming.exit.last_day}: {coming.deadlines}")
  }

  outcome = notices.assess(contract, Notice { method: contract.method("mail"), sent: now })
  owed = fees.total(bills.committed(contract, outcome.ending, contract.date_at(now)))
  Console.print("{outcome.ending}, with {owed} still to pay")

  all = [contract].map(each => agendas.agenda(each, now, within: 60))
  for (at, due) in agendas.by_deadline(all) {
    Console.print("{due.deadline} {all[at].name}: {due.fees}, or {due.if_missed}")
  }
}
```

| For | Use |
|-|-|
| The day from which the commands look for exits | The contract's `looks_from` |
| How far a list looked before it gave up | The listing's `searched_to` |
| The exit that "Name this exit" warns of | A coming exit's `may_count_for` |
| What a notice does | `notices.assess`, which allows for the recorded notices, so that its ending may be `:settled`. `assess_alone` doesn't |
| The exits to send again for | The `offered` of `chances.second_chances` |
| The payments that are still owed | `bills.committed`, which fails if no way out was found |
| What's due | `agendas.agenda`, which has one contract's due exits and notes. `by_deadline` makes one list of several |
| What missing an exit uses up of the fees paid in advance | A due exit's `prepaid_used_up` |
| The years to warn of | `holidays.lacking_for_listing` and `lacking_for_notice`, or an agenda's `lacking_holidays` |

## What's proved, and what's tested

A rule that's *proved* has been checked by Stet's prover for every possible input. One that's *only tested* has been tried on examples, or on generated contracts. `stet prove` checks the first kind, and `stet test --scripts` the second.

**Proved,** for every contract, method and time zone, whenever the library gives an answer:
- **Safe times.** A notice sent at the last safe time that `exits` or `due` gives achieves that exit, and one sent a minute later doesn't. In `exits`, every minute from the first safe time through the last achieves it, and no other does. A notice that's received before the window opens is flagged as too early. All this is for a notice that names the exit, and is judged without the recorded notices.
- **Naming the exit.** Whenever the library gives an exit's safe times for a command, it names the soonest earlier exit with a fee whose window shares a day with that one's, today or later, if there is one. So one is named if a notice that names no exit, sent at a safe time and received today or later, would take an earlier exit with a fee.
- **Business days.** A delay in business days never ends on a closed day.
- **Windows that move.** With `closes_on_business_days`, a term's window closes on the next business day if it would have closed on a weekend or a holiday. Without it, it doesn't move. The opening never moves, and no method loses a safe time. That an early exit's window moves is only tested.
- **Where it looks from.** The commands look for exits from today on. They only look further back for an exit whose window has moved past its last day and is still open, and they never pass over one of those.
- **Terms.** They follow one another with no gap, with the lengths, notice clauses and fees that were entered.
- **No drift.** If every term is whole months, each renewal is on the day of the month that the contract started on, or on the last of a shorter month. If it started on a 31st, or on any month's last day with `renews_at_month_end`, every renewal is on a month's last day instead.
- **The list of exits.** It has only real exits before any settled end, in order and once each. None is left off until as many are in reach as were asked for. The exception is a contract that renews forever: after 200 in a row that are neither missed nor in reach, the list may stop, and says how far it looked.
- **The true end.** Judged alone, a notice achieves the first exit, from the one it asks for on, whose window it's received in. It's only said to have no effect if there's no such exit. If the end date depends on sending a new notice, there was still a safe time for that exit when the first was sent.
- **The settled end.** It's the earliest exit that any recorded notice sent so far really achieves, and is credited to the first sent. A new notice that achieves an exit by then is answered as if it were alone. Any other is given the settled end, and is only flagged for missing exits before it.
- **What's due.** It has just the exits before any settled end that have a last safe time from this minute to the horizon, however far off they are. Each deadline is the earliest such time. It always has any settled end. The list across contracts leaves none out, and is in order of deadline.
- **If missed.** It's a way out that's really left once every method is too late. If the contract runs out or has a settled end, it's the cheapest, and the soonest of any that tie. For any other contract, that's only proved as far as the search went.
- **Fees.** The committed payments are those due from the day that's counted from to the end, once each, and the total is their sum. Each has the right date and amount, also where a fee changes or is prorated. An exit's own fee is added once, unless its day and its window have both passed. While that window is open, a bill on the exit's last day is kept too, unless one would have fallen due from then to before the day counted from without the exit. Any other regular fee that's due earlier is left out.

**Where the proofs stop.**
- They trust the library's own working of a window's dates before any move, the day of receipt, today's date and the horizon. So they show that the safe times agree with how a notice is judged, and not that a clause was read rightly.
- They don't say that the methods, time zone, business days, recorded notices and early exits' windows are those that were entered.
- If a contract renews forever, the searches for "If missed" and for a new notice's exit may give up. That they first try 200 renewals is only tested. The library says when the first gave up, in `gave_up`, but the command only does if it found nothing.
- They don't say that the library gives an answer, rather than refusing or panicking.
- They don't cover which day each command counts the fees from, or what it prints.

**Only tested:**
- On generated contracts with every kind of clause, against a day-by-day model:
  - A valid contract is answered, with the right windows, days of receipt and horizon.
  - The list of exits goes no further than was asked, and a contract's due exits are in order and have the right costs.
  - `due` prints the right amount for what's used up of the fees paid in advance.
  - While an exit's window is open, a bill is only taken as paid if that same bill would have been due without the exit.
  - A notice is flagged for each exit that it's too late for and the first that it's too early for, even if it names none or there's a settled end.
  - A notice that misses is offered the right exits to send again for. The soonest way out is never hidden, nor, if it was too early, the soonest with no fee.
- On generated contracts: the times that `exits` prints hold when they're read back. Every command says to name the exit if a notice that's sent from now on could take an earlier one's fee. "0 business days" is answered as "0 days" with `received_on_business_days` is. No holiday could change an answer unless its year counts as entered or is warned of.
- By examples alone: cutoffs during a clock change, where the searches give up, the times shown for sending again, ties in the list of what's due and between recorded notices sent at one moment, each contract's notes, reading the file, which entries are refused, the command's options, this page's commands, and the rest of what it prints.

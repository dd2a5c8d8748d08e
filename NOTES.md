# Notes

## Rules that must always hold
1. Notice sent in any minute from a first safe time that a command reports through the last achieves that exit. Notice sent a minute later, or at any other time, doesn't. Here and in rule 2, a notice is judged as if none were recorded.
2. Notice received before its window opens is flagged as too early, and never achieves that exit.
3. Renewals anchored to the end of a month never drift after February.
4. Nobody is told that a contract ends on a day when it doesn't, and no exit before the settled end is left off the list. The list has as many in reach as were asked for, unless the contract ends first or it says how far it looked.
5. The fees still committed count each payment up to the true end once, and none after it. No bill is taken as paid before it could have been due.
6. If a holiday could change an answer, and its year doesn't count as entered, the command warns of that year.
7. The soonest exit that's still in reach, from the one that a notice asks for on, is either achieved or shown with its safe times, as far as its search goes, unless a recorded notice ends the contract by then.
8. No deadline inside the horizon is left off `due`, however far off its exit is, unless a recorded notice really ends the contract by that exit's day.
9. No way out that's left is cheaper than "If missed" says, as far as its search goes.
10. `closes_on_business_days` never makes a last safe time earlier.
11. If a notice that names no exit, sent from now on at one of an exit's safe times, would take an earlier exit with a fee, every command says to name the exit. That includes `notice`.
12. A delay in business days never ends on a closed day.

## Other rules

### Terms and windows
- A renewal falls on the day after a term's last day. So a monthly contract from 31 January renews on 28 February and 31 March, and its terms end on the 27th and the 30th.
- A first term that's given by its last day counts as months, if it's a whole number of them. After a term in days, months are anchored to the day on which the next term starts.
- Months count back from one month's end to another: three months before 30 June is 31 March. Three months before a renewal on 28 February is 30 November, anchored or not, since three months from that day end on 28 February.
- In a window, "0 business days" is the day that it's counted back from, even if that's a closed day.
- A window with a fixed date serves one term or one early exit, and can't carry on to a renewal.
- A window that opens after it closes, or closes after its exit, is refused. That goes by the day on which it would close if it didn't move. It's checked for an early exit, for the first term, and for the first term of each entry in `renewals`, even if it only carries on to that one.
- An early exit has to be inside the contract, and can't share its day with another exit.

### Times
- `HST` is taken as a zone. It's right for Hawaii, though the Aleutians show it in winter and have summer time.
- A cutoff passes the first time that the clock reaches it or jumps over it. A time that the clocks skip or show twice has to be typed with its offset.
- `due` refuses a `--now` that isn't a time at all. One that a contract's clocks skip or show twice only leaves that contract unchecked.
- An answer that needs a date outside the years 0 to 9999 is refused. Time zone rules are those built into the program.

### Exits and notices
- An exit that's missed or otherwise out of reach stays on the list through its last day, or until its window closes if that's later.
- The exits that a notice is shown to send again for go by the time when it was sent. `exits` says what can be reached now.
- A recorded notice is checked even if it doesn't count yet. `due` gives the "DOES NOT END" lines in the order that the notices are listed.
- For "If missed", every method being too late includes one that can never hit the window, until its "If sent now" says "too late". A way out that closes in between isn't counted as left.
- A search only gives up after 200 terms of the renewal that repeats forever, counted from the last early exit, none of which is in reach. It does so even if a later window could be hit. The four searches differ like this:

  | The search for | Missed exits | If a notice ends the contract | When it gives up |
  |-|-|-|-|
  | The list in `exits` | They don't count, and the 200 have to be in a row | It still gives up | It says how far it looked |
  | The exit that a notice that's too early is shown | They count | It goes all the way there | It says how far it looked |
  | The exit with no fee that's shown after that | They don't count | It still gives up | It shows nothing. The end date and fees never depend on this search |
  | "If missed" | They don't count | It goes all the way there | It gives the cheapest that it has found, if any, and doesn't say that it gave up |

### Fees
- Billing dates run on through renewals, and start again at a renewal that has its own fee.
- An early exit's fee is due on its last day, and so is the bill for a period in arrears that an exit cuts short. Neither is taken as paid until the exit's window has closed. The bill is only taken as paid sooner if it would have been due before the day counted from anyway, because its period, its fee or the contract would have ended. That goes by the contract's own terms, and not by other recorded notices.
- Amounts have two decimal places and no currency. A prorated amount rounds half up.

### Holidays
- The warning allows for any number of missing holidays, and errs toward naming a year. There's none unless a clause counts business days, or a window closes on them. It covers these years:
  - All from an exit's first safe time to its last day or any later closing, and those that a search passed over, including the one for "If missed".
  - Those of the window of an earlier exit with a fee, if a holiday could add or remove "Name this exit".
  - For each recorded notice that counts, those that `notice` would name.
  - If missing holidays could be holding open a window that seems to have closed, that of the last business day before it would be needed. That day would have to be one of them.
  - In `due`, while any exit is left and even if none is due, those that could move a deadline inside the horizon. They're the years in which a notice that's sent by the horizon would be on its way, if its method counts business days, and those that a later window is counted back over, unless the entered years have enough business days to keep it beyond the horizon.

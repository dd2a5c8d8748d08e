# Notes

## Rules that must always hold
1. Notice sent at a last moment that any command reports achieves that exit, and notice sent a minute later doesn't.
2. Every minute from the reported first moment to the last is safe, and no other is.
3. Notice received before its window opens is flagged as too early, and never achieves that exit.
4. Renewals anchored to the end of a month never drift after February.
5. Nobody is told that a contract ends on a day when it doesn't, and no exit before the settled end is left off the list. The list has as many in reach as were asked for, unless the contract ends first or it says how far it looked.
6. The fees still committed count each payment up to the true end once, and none after it.
7. If a holiday could change an answer, and its year doesn't count as entered, the command warns of that year.
8. The soonest exit that's still in reach, from the one that a notice asks for on, is either achieved or shown with its safe times, as far as the search below goes, unless a recorded notice ends the contract by then.
9. No deadline inside the horizon is left off `due`, however far off its exit is, unless a recorded notice really ends the contract by that exit's day.
10. No way out that's left is cheaper than "If missed" says, as far as its search goes.
11. `closes_on_business_days` never makes a last safe time earlier.
12. If a notice that names no exit, sent from now on at one of an exit's safe times, would take an earlier exit with a fee, the command says to name the exit. `notice` does so too, under its times for sending again.
13. A delay in business days never ends on a closed day.
14. No bill is taken as paid before it could have been due.

## Other rules
- A renewal falls on the day after a term's last day. So a monthly contract from 31 January renews on 28 February and 31 March, and its terms end on the 27th and the 30th.
- A first term that's given by its last day counts as months, if it's a whole number of them. After a term in days, months are anchored to the day on which the next term starts.
- 28 February and 30 April anchor renewals to the month's end only if the contract says so. Otherwise it renews on the 28th or the 30th.
- Months count back from one month's end to another: three months before 30 June is 31 March. Three months before a renewal on 28 February is 30 November, anchored or not, since three months from that day end on 28 February.
- A window that would close on a weekend or a holiday closes on the next business day if it has `closes_on_business_days`, and otherwise isn't extended. Its opening never moves.
- A window may move past its exit's last day, so a notice on Monday can end the contract on the Saturday before. While it's open after that day, every command looks from that exit on, and not just from today. So does a notice that names no exit.
- In a window, "0 business days" is the day that it's counted back from, even if that's a closed day.
- A window with no opening takes notice at any earlier time, even before the contract starts.
- A window with a fixed date serves one term or one early exit, and can't carry on to a renewal.
- A window that opens after it closes, or closes after its exit, is refused. It's checked for an early exit, for the first term, and for the first term of each entry in `renewals`, even if it only carries on to that one. That goes by the day on which it would close if it didn't move. If a method can't hit a window, its times are shown as "never".
- An early exit can't share its day with another exit.
- `HST` is taken as a zone. It's right for Hawaii, though the Aleutians show it in winter and have summer time.
- A cutoff passes the first time that the clock reaches it or jumps over it. A time that the clocks skip or show twice has to be typed with its offset.
- An exit that's missed, or that no method has a safe time left for, stays on the list through its last day, or until its window closes if that's later.
- A notice that's too early doesn't count once the window opens, and has to be sent again.
- A notice that names no exit takes the earliest whose window it's received in. One that misses an exit counts for a later one whose window is open. Both hold even if that exit has a fee.
- A notice that's too early is shown the first exit, from that one on, that some method still has a safe time for, unless the contract ends by then anyway. The search stops after 200 terms of the renewal that repeats forever, even if a later window could be hit. It then says how far it went, and gives no end date or fees.
- If the exit that it's shown has a fee, the soonest later one in reach that has none is shown after it, unless the contract ends by then anyway. That search has the list's limit of 200, and shows nothing if it finds nothing. The end date and fees don't depend on it.
- A notice that's too late is shown the exits that a quicker method could still reach. Both go by the time when it was sent, and `exits` says what can be reached now.
- A recorded notice is checked even if it doesn't count yet. Each is judged as if there were no others, and so is a notice in rules 1 to 3.
- `exits` and `due` give the settled end's line however long ago that day was. `due` gives its "DOES NOT END" lines in the order that they're listed.
- The search for "If missed" has the list's limit of 200, unless there's a settled end. It then goes all the way there, as it does for a contract that runs out. If it finds a way out and then gives up, it gives that one, and doesn't say that it gave up.
- "Every method is too late" also waits for a method that can never hit the window, until its "If sent now" says "too late". A way out that closes in between isn't counted as left.
- `due` refuses a `--now` that isn't a time at all. One that a contract's clocks skip or show twice only leaves that contract unchecked.
- Committed fees are those due on or after the day of sending. Earlier ones are taken as paid, and no refund is worked out.
- If an exit cuts short a period that's paid in arrears, that bill is due on its last day, but isn't taken as paid until its window has closed. It's only taken as paid sooner if it would have been due before the day counted from anyway, because its period, its fee or the contract would have ended. That goes by the contract's own terms, and not by other recorded notices.
- Billing dates run on through renewals, and start again at a renewal that has its own fee. An early exit's fee is due on its last day, but isn't taken as paid until its window has closed.
- Amounts have two decimal places and no currency. A prorated amount rounds half up.
- The holiday warning allows for any number of missing holidays, and errs toward naming a year: it covers all from an exit's first safe time to its last day or any later closing, and those that a search for a way out passed over. It covers the window of an earlier exit with a fee too, if a holiday could add or remove "Name this exit". For a recorded notice, it names the years that `notice` would. There's none unless a clause counts business days, or a window closes on them.
- If missing holidays could be holding open a window that seems to have closed, the warning names the year of the last business day before it would be needed. That day would have to be one of them.
- While any exit is left, `due` also warns of the years in which a notice that's sent by the horizon would be on its way, if its method counts business days. It warns of those that a later window is counted back over, unless the entered years have enough business days to keep it beyond the horizon.
- An answer that needs a date outside the years 0 to 9999 is refused. Time zone rules are those built into the program.

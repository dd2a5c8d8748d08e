# Notes

## Open questions
- **Should `HST` be refused too?** It's taken, since only `EST`, `MST` and `GMT` were to be refused. It's right for Hawaii, but the Aleutians show it in winter and have summer time.
- **Should `exits` give up before an early exit that's more than 200 renewals off?** Here it doesn't. As for a notice, the 200 are counted from the last early exit, so that one that was entered is never hidden.

## Rules that must always hold
1. Notice sent at the reported last moment achieves that exit, and notice sent a minute later doesn't.
2. Every minute from the reported first moment to the last is safe, and no other is.
3. Notice received before its window opens is flagged as too early, and never achieves that exit.
4. Renewals anchored to the end of a month never drift after February.
5. Nobody is told that a contract ends on a day when it doesn't, and no exit is left off the list. The list has as many in reach as were asked for, unless the contract runs out or it says how far it looked.
6. The fees still committed count each payment up to the true end once, and none after it.
7. If a holiday could change an answer, and its year doesn't count as entered, the command warns of that year.
8. The soonest exit that's still in reach, from the one that a notice asks for on, is either achieved or shown with its safe times, as far as the search below goes.

## Other rules
- A renewal falls on the day after a term's last day. So a monthly contract from 31 January renews on 28 February and 31 March, and its terms end on the 27th and the 30th.
- A first term that's given by its last day counts as months, if it's a whole number of them. After a term in days, months are anchored to the day on which the next term starts.
- 28 February and 30 April anchor renewals to the month's end only if the contract says so. Otherwise it renews on the 28th or the 30th.
- Months count back from one month's end to another: three months before 30 June is 31 March. Three months before a renewal on 28 February is 30 November, anchored or not, since three months from that day end on 28 February.
- A window that closes on a weekend or a holiday isn't extended.
- A window with no opening takes notice at any earlier time, even before the contract starts.
- A window with a fixed date serves one term or one early exit, and can't carry on to a renewal.
- A window that opens after it closes is refused, for an early exit or the first term that uses it. If a method can't hit a window, its times are shown as "never".
- An early exit can't share its day with another exit.
- A cutoff passes the first time that the clock reaches it or jumps over it. A time that the clocks skip or show twice has to be typed with its offset.
- An exit that's missed, or that no method has a safe time left for, stays on the list through its last day.
- A notice that's too early doesn't count once the window opens, and has to be sent again.
- A notice that names no exit takes the earliest whose window it's received in. One that misses an exit counts for a later one whose window is open. Both hold even if that exit has a fee.
- A notice that's too early is shown the first exit, from that one on, that some method still has a safe time for, unless the contract ends by then anyway. The search stops after 200 terms of the renewal that repeats forever, even if a later window could be hit. It then says how far it went, and gives no end date or fees.
- If the exit that it's shown has a fee, the soonest later one in reach that has none is shown after it, unless the contract ends by then anyway. That search has the list's limit of 200, and shows nothing if it finds nothing. The end date and fees don't depend on it.
- A notice that's too late is shown the exits that a quicker method could still reach. Both go by the time when it was sent, and `exits` says what can be reached now.
- Committed fees are those due on or after the day of sending. Earlier ones are taken as paid, and no refund is worked out.
- Billing dates run on through renewals, and start again at a renewal that has its own fee. An early exit's fee is due on its last day.
- Amounts have two decimal places and no currency. A prorated amount rounds half up.
- The holiday warning errs toward naming a year: it covers all from an exit's first safe time to its last day, and those that a search for a way out passed over. There's none unless a clause counts business days.
- An answer that needs a date outside the years 0 to 9999 is refused. Time zone rules are those built into the program.

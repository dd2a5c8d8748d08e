# Reviews

## 2027-01-07, at e5ce679
**No bug was found** beyond the gaps that README.md and NOTES.md already name. Those that could hurt a user are below.

### What was tried
- About 14,500 random contracts through `exits`, `notice` and `due`, against a separate model in Python. They had every kind of clause, windows that move, recorded notices and nine zones, with times at and around the edges of windows. Every time, end date and fee that was compared agreed, and no holiday added in a year that's neither entered nor warned of changed an answer.
- Odd times, zones, amounts, lengths and names, cutoffs during a clock change, and the years 0 and 9999. Nothing panicked.
- Files that are empty, cut short, doubled, not UTF-8, given twice, or reached through a link or a pipe, and a repeated JSON field.
- 3,000 files with tied deadlines, 2,000 recorded notices, 300 early exits, and daily terms with `--within 3650`. None took over 4 s.
- README.md's library example, in a new project.

### For the owner to decide, worst first
Each case changes this contract.

    {"name": "Lease", "zone": "America/New_York", "starts": "2027-01-01", "first_term": "1 year",
     "notice": {"opens": "120 days", "closes": "90 days", "closes_on_business_days": true},
     "renewals": [{"length": "1 year"}], "fee": {"amount": 100, "per": "1 month"},
     "methods": [{"name": "hand", "received_after": "0 days"}, {"name": "mail", "received_after": "3 days"}],
     "holidays": ["2027-12-24", "2028-12-25"]}

1. **A bill that can't have been paid drops out of the fees.** This is NOTES.md's second open question, and I'd change it. The first term and the renewal are "1 month", the window is `{"closes": "0 days", "closes_on_business_days": true}`, and the fee is `{"amount": 1200, "per": "1 year", "paid": "in_arrears"}`.
   - `notice --by hand --sent 2027-08-02T10:00` ends it on Sat 2027-07-31, with "0.00 in 0 payments". Sent on the Friday before, it gives the same last day and 1,200.00.
   - 1,200.00 seems right for both. Until the Monday notice, that bill wasn't due before 31 December, so it's still committed.
   - `due --now 2027-08-02T09:00 --within 0` says "Fees from today: 0.00. If missed: 1,200.00", though the same 1,200.00 is owed either way.
2. **One December holiday silences the warning for its year.** The window is `{"closes": "115 days"}`, the one method is received after "2 business days", and the only holiday is 2027-12-24. `exits --now 2027-08-01T11:00 -n 1` gives the last safe time Sun 2027-09-05 23:59, with no warning. With Labor Day entered, it's Thu 2027-09-02 23:59. The list 2027-01-01 and 2028-01-01 silences it too.
3. **"0 business days" lets a notice arrive on a closed day.** The window is `{"closes": "90 days"}`, and the one method is email, received after "0 business days" with a cutoff of 17:00. The last safe time is Sat 2027-10-02 16:59, and an email sent that morning is said to end the contract. That follows README.md's steps, but someone who meant "the same business day" had until Friday 16:59, and needed `received_on_business_days` too.
4. **`due` is silent about a window that no method can hit.** The window is `{"opens": "90 days", "closes": "90 days"}`, and the one method is received after "2 business days". `due --now 2027-09-01T11:00` prints only "Exits due: 0.", though the window is on 2 October and the contract then renews. Only `exits` shows "never", which would prompt someone to find another method.
5. **"If missed" doesn't say when its search gave up.** It took a contrived contract. It starts on 2027-01-04 with terms of "1 week", the window `{"opens": "5 business days", "closes": "8 days"}`, a fee of 1 a month, and the holidays 2027-01-06, 2027-01-13 and 2031-12-25. Its early exits are 2027-02-02, and 2027-03-02 for 5,000.00, both closing at "5 days". `due --now 2027-01-11T09:00 --within 25` says "If missed: 5,001.00". A notice by hand on 2031-12-19 ends it for 59.00, counted from the same day.
6. **`due` never confirms a notice that's sent after its exit's last day.** In case 1, record the Monday notice. An hour later, `due` prints only "Exits due: 0.", since the settled end has already passed.

### What the claims permit
In a scratch copy, `stet prove` still passed with these three slips together, so only tests stand in their way. An early exit's window never moved to a business day. The search for "If missed" gave up at the first renewal out of reach, and so did the search for a new notice's exit.

## 2027-01-07, at 217dc3a
This one looked where the review above didn't. **No bug was found.** Five more cases that could hurt a user are below.

### What was tried
- 595 zones, with a deadline on each day of 2027 and of 2045, by nine methods with night cutoffs or delays in hours, against Python's `zoneinfo`. 580 agreed throughout. The other 15 are in Canada, Morocco, Western Sahara, Cuba and Moldova. There the offsets themselves differ, as they would if the rules changed between Python's 2025b and the program's 2026f, but I had no newer copy to check that by.
- About 5,600 random contracts near a New Year, through all three commands, each against variants of itself. Splitting a renewal clause in two, reversing the early exits, and repeating the holidays changed no answer. Nor did whole runs of holidays, in years that were neither entered nor warned of.
- 45 ways to write a time, 26 names for a zone, odd cutoffs and dates, `null` fields, a byte-order mark, and control characters in names. Each was read rightly or refused.
- The library, copied into a new project, where its tests and proofs pass. It was called a microsecond before a deadline and on it, and with the first and last `Moment`.
- The gaps in NOTES.md that the review above doesn't list, and contracts with thousands of early exits.

### For the owner to decide, worst first
Each case changes the contract in the review above, without its `closes_on_business_days`.

1. **A notice that names no exit takes a costly one, and a recorded one can then hide the real deadline.** NOTES.md has the rule, but nothing that `exits` or `due` prints says that the times only hold if the exit is named.
   - The early exit is `{"last_day": "2027-11-30", "notice": {"closes": "30 days"}, "fee": 5000}`. `due --now 2027-09-20T09:00 --within 20` lists only the end of term, with the last safe time 2027-10-02 23:59 by hand. `notice --by hand --sent 2027-10-02T23:59` then ends it on 2027-11-30, for 5,100.00. With `--for 2027-12-31` it's 200.00.
   - The early exit is `{"last_day": "2027-06-30", "notice": {"closes": "3 months"}, "fee": 1000}`, and a letter that says "we won't renew" is recorded as `{"by": "hand", "sent": "2027-03-15T10:00"}`. `due --now 2027-09-20T09:00` prints only "Exits due: 0.", since it takes the contract to have ended in June. With `"for": "2027-12-31"`, it says that the notice DOES NOT END it, and gives the deadline, nine days off. I'd have `due` keep a line for a contract that it takes to have ended.
2. **Missing a deadline looks free when a prorated fee was paid in advance.** NOTES.md says that no refund is worked out, but the output doesn't. The first term and the renewal are "1 month", the window is `{"closes": "10 days"}`, and the fee is `{"amount": 12000, "per": "1 year", "prorated": true}`. `due --now 2027-01-18T09:00 --within 5` says "Fees from today: 0.00. If missed: 0.00". By the program's own sums, with `notice --fees-from 2027-01-01`, those two ends cost 1,019.18 and 1,939.73, so missing it loses 920.55.
3. **`due` can take minutes on a contract that may be left on any day for a fee.** The only way to enter that clause is an early exit for each day. The first term is "10 years", and each of its days but the last has `{"last_day": …, "notice": {"closes": "30 days"}, "fee": 500}`.
   - `due --now 2027-01-07T09:00 --within 3650` took 342 s, or 11 s with the usual horizon. With five years it took 76 s, or 5 s.
   - Seconds should do. With exit fees of 0 it took 0.7 s, and `exits -n 3700` took 0.2 s.
   - I don't count it as a bug, since it takes both a generated file and a very long horizon. Ten years of monthly exits took 0.4 s.
4. **A method that can never hit the window makes "If missed" too high.** NOTES.md has the rule. The window is `{"opens": "90 days", "closes": "90 days"}`, and the methods are mail, as it is, and email, received after "0 days" with `received_on_business_days`. The early exit is `{"last_day": "2028-01-31", "notice": {"closes": "2027-10-01"}, "fee": 50}`. `due --now 2027-09-20T09:00 --within 14` gives the end of term one last safe time, Wed 2027-09-29 23:59, and "If missed: 1,500.00". An email on the Thursday still ends it for 450.00, counted from the same day.
5. **A contract is refused for a window that NOTES.md only checks on "the first term that uses it".** It starts on 2026-01-01, the renewal is "4 months", and the window is `{"opens": "3 months", "closes": "90 days"}`, which is sound for the first term. `exits --now 2027-01-07T09:00` refuses the entry: "the window for 2027-04-30 opens after it closes". Started on 2025-09-01, it has that same exit and is answered, with "never" for it. Either answer is fair, but NOTES.md describes only the second.

# Reviews

## 2027-01-07, at e5ce679
**No bug was found** beyond the gaps that README.md and NOTES.md already name. Those that could hurt a user are below.

### What was tried
- About 14,500 random contracts through `exits`, `notice` and `due`, against a separate model in Python. They had every kind of clause, windows that move, recorded notices and nine zones, with times at and around the edges of windows. Every time, end date and fee that was compared agreed, and no holiday added in a year that's neither entered nor warned of changed an answer.
- Odd times, zones, amounts, lengths and names, cutoffs during a clock change, and the years 0 and 9999. Nothing panicked.
- Files that are empty, cut short, doubled, not UTF-8, given twice, or reached through a link or a pipe, and a repeated JSON field.
- 3,000 files with tied deadlines, 2,000 recorded notices, 300 early exits, and daily terms with `--within 3650`. None took over 4 s.
- README.md's library example, in a new project.

### For the owner to decide, worst first
Each case changes this contract.

    {"name": "Lease", "zone": "America/New_York", "starts": "2027-01-01", "first_term": "1 year",
     "notice": {"opens": "120 days", "closes": "90 days", "closes_on_business_days": true},
     "renewals": [{"length": "1 year"}], "fee": {"amount": 100, "per": "1 month"},
     "methods": [{"name": "hand", "received_after": "0 days"}, {"name": "mail", "received_after": "3 days"}],
     "holidays": ["2027-12-24", "2028-12-25"]}

1. **A bill that can't have been paid drops out of the fees.** This is NOTES.md's second open question, and I'd change it. The first term and the renewal are "1 month", the window is `{"closes": "0 days", "closes_on_business_days": true}`, and the fee is `{"amount": 1200, "per": "1 year", "paid": "in_arrears"}`.
   - `notice --by hand --sent 2027-08-02T10:00` ends it on Sat 2027-07-31, with "0.00 in 0 payments". Sent on the Friday before, it gives the same last day and 1,200.00.
   - 1,200.00 seems right for both. Until the Monday notice, that bill wasn't due before 31 December, so it's still committed.
   - `due --now 2027-08-02T09:00 --within 0` says "Fees from today: 0.00. If missed: 1,200.00", though the same 1,200.00 is owed either way.
2. **One December holiday silences the warning for its year.** The window is `{"closes": "115 days"}`, the one method is received after "2 business days", and the only holiday is 2027-12-24. `exits --now 2027-08-01T11:00 -n 1` gives the last safe time Sun 2027-09-05 23:59, with no warning. With Labor Day entered, it's Thu 2027-09-02 23:59. The list 2027-01-01 and 2028-01-01 silences it too.
3. **"0 business days" lets a notice arrive on a closed day.** The window is `{"closes": "90 days"}`, and the one method is email, received after "0 business days" with a cutoff of 17:00. The last safe time is Sat 2027-10-02 16:59, and an email sent that morning is said to end the contract. That follows README.md's steps, but someone who meant "the same business day" had until Friday 16:59, and needed `received_on_business_days` too.
4. **`due` is silent about a window that no method can hit.** The window is `{"opens": "90 days", "closes": "90 days"}`, and the one method is received after "2 business days". `due --now 2027-09-01T11:00` prints only "Exits due: 0.", though the window is on 2 October and the contract then renews. Only `exits` shows "never", which would prompt someone to find another method.
5. **"If missed" doesn't say when its search gave up.** It took a contrived contract. It starts on 2027-01-04 with terms of "1 week", the window `{"opens": "5 business days", "closes": "8 days"}`, a fee of 1 a month, and the holidays 2027-01-06, 2027-01-13 and 2031-12-25. Its early exits are 2027-02-02, and 2027-03-02 for 5,000.00, both closing at "5 days". `due --now 2027-01-11T09:00 --within 25` says "If missed: 5,001.00". A notice by hand on 2031-12-19 ends it for 59.00, counted from the same day.
6. **`due` never confirms a notice that's sent after its exit's last day.** In case 1, record the Monday notice. An hour later, `due` prints only "Exits due: 0.", since the settled end has already passed.

### What the claims permit
In a scratch copy, `stet prove` still passed with these three slips together, so only tests stand in their way. An early exit's window never moved to a business day. The search for "If missed" gave up at the first renewal out of reach, and so did the search for a new notice's exit.

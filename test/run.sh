#!/bin/sh
# Tests the output and exit codes of the built program, $PROGRAM. It runs in an empty folder.
set -eu

# Runs a command, saves what it prints in the files out and err, and checks its exit code.
expect_exit() {
  expected_code=$1
  shift
  code=0
  "$@" > out 2> err || code=$?
  if [ "$code" != "$expected_code" ]; then
    echo "$*: expected exit code $expected_code, but got $code: $(cat err)"
    exit 1
  fi
}

expect_text() {
  grep -qF -- "$2" "$1" || { echo "expected '$2' in $1, but got: $(cat "$1")"; exit 1; }
}

cat > phones.json <<'END'
{
  "name": "Phones", "zone": "Europe/London", "starts": "2026-02-01", "first_term": "1 year",
  "notice": {"opens": "2 months", "closes": "1 month"}, "renewals": [{"length": "1 month"}],
  "fee": {"amount": 10, "per": "1 day"},
  "methods": [{"name": "post", "received_after": "48 hours"}]
}
END

expect_exit 0 "$PROGRAM" exits phones.json --now '2027-01-06 09:00'
expect_text out 'Wed 2027-03-31: end of term'
expect_text out 'Fri 2027-02-26 23:59+00:00'

# Eight thousand Februaries later, the terms still end with their months.
expect_exit 0 "$PROGRAM" exits phones.json --now '9999-01-06 09:00'
expect_text out '9999-03-31: end of term'

# Nearly the most payments that the calendar has room for.
expect_exit 0 "$PROGRAM" notice phones.json --by post --sent 9999-02-10T09:00 --fees-from 2026-02-01
expect_text out '29,121,370.00 in'

# Every window is a Saturday, so the search for one that mail can hit has to give up.
cat > weekly.json <<'END'
{
  "name": "Towels", "zone": "Europe/London", "starts": "2027-01-04", "first_term": "1 week",
  "notice": {"opens": "1 day", "closes": "1 day"}, "renewals": [{"length": "1 week"}],
  "methods": [{"name": "post", "received_after": "2 business days"}]
}
END

expect_exit 0 "$PROGRAM" notice weekly.json --by post --sent 2027-01-06T09:00
expect_text out 'No method can hit a later window, for any exit up to Sun 2030-11-10.'
expect_exit 0 "$PROGRAM" exits weekly.json --now 2027-01-06T09:00
expect_text out 'No method can hit a later window, for any exit up to Sun 2030-11-10.'

# If it renews only so many times, the search goes on to the last, and finds the one way out.
sed 's/{"length": "1 week"}/{"length": "1 week", "times": 999}, {"length": "10 days", "times": 2}/' \
  weekly.json > limited.json
expect_exit 0 "$PROGRAM" notice limited.json --by post --sent 2027-01-06T09:00
expect_text out 'To end it on Wed 2046-03-14'
expect_exit 0 "$PROGRAM" exits limited.json --now 2027-01-06T09:00
expect_text out 'Wed 2046-03-14: end of term'

# The longest horizon, with a deadline on each of its days.
sed 's/"length": "1 month"/"length": "1 day"/' phones.json | sed 's/"1 month"}/"30 days"}/' > daily.json
expect_exit 2 "$PROGRAM" due daily.json missing weekly.json --now 2027-01-06T09:00 --within 3650
expect_text out 'missing: NOT CHECKED: no such file or folder'
expect_text out 'Exits due: 3651.'
expect_text out 'Sat 2037-01-03 23:59+00:00  Phones: Wed 2037-02-04 (end of term)'
expect_text out 'Towels: Warning: holidays may be missing for 2027'

# The same, with each weekend's windows open until Monday. On a Sunday, Saturday's is still due.
sed 's/"30 days"}/"0 days", "closes_on_business_days": true}/; s/"48 hours"/"0 days"/' daily.json > moving.json
expect_exit 0 "$PROGRAM" due moving.json --now 2027-03-07T09:00 --within 3650
expect_text out 'Exits due: 3652.'
expect_text out 'Mon 2027-03-08 23:59+00:00  Phones: Sat 2027-03-06 (end of term)'

# The longest horizon with a twelve-year fee that's been paid, which each missed day uses more of.
sed 's/"amount": 10, "per": "1 day"/"amount": 43830, "per": "12 years", "prorated": true/' daily.json > prepaid.json
expect_exit 0 "$PROGRAM" due prepaid.json --now 2027-01-06T09:00 --within 3650
[ "$(grep -c 'Missing it also uses up 10.00 paid in advance.' out)" = 3651 ]

expect_exit 2 "$PROGRAM" exits missing
expect_text err 'no such file or folder'

expect_exit 0 "$PROGRAM" --help
expect_text out usage

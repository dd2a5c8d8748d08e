// What the tests of the commands share. They run the real main on a simulated machine.
import server/scenarios { run_command }
import ./lastday/drafts {
  Draft, business_day_mail, lease, moving, saturday_window, term_window, two_years_entered,
}

pub const copier: Str = embed "../examples/copier.json"

pub fn with_tool(scene: fn()) { scenarios.run(main, autostart: false, scene) }

// The same, with the example contract in the file "copier".
pub fn with_copier(scene: fn()) {
  scenarios.run(main, autostart: false, files: [("copier", copier)], scene)
}

// Writes the example contract to the file "once", with a single renewal.
pub fn write_copier_renewing_once() {
  once = copier.replace(`"length": "1 year"`, `"length": "1 year", "times": 1`)
  scenarios.write_file("once", once)
}

pub fn write_lease(draft: Draft) { scenarios.write_file("lease", draft.json()) }

// The lease, with the holidays entered for its first two years.
pub const entered_lease = lease.but([two_years_entered])

// Its first window is a Saturday, when no mail arrives.
pub const saturday_lease =
  lease.but([saturday_window, business_day_mail, `"holidays": ["2027-01-01", "2028-12-25"]`])

pub const moving_window =
  `"notice": {"opens": "120 days", "closes": "90 days", "closes_on_business_days": true}`

// The lease, with a window that closes on business days.
pub const moving_lease = entered_lease.but([moving_window])

// The first term ends on Sat 2027-07-31, and its window closes on the Monday after.
pub const overrunning_lease =
  moving_lease.but([`"first_term": "7 months"`, term_window(moving("0 days"))])

// Monthly terms, of which July's ends on a Saturday and takes notice until the Monday after.
pub const monthly_lease = moving_lease.but([
  `"first_term": "1 month"`,
  `"renewals": [{"length": "1 month"}]`,
  term_window(moving("0 days")),
])

pub const yearly_in_arrears = `"fee": {"amount": 1200, "per": "1 year", "paid": "in_arrears"}`
pub const list_one = "exits lease --now 2027-01-07T09:00 -n 1"
pub const list_two = "exits lease --now 2027-09-01T09:00 -n 2"

// What `due` prints, without the windows and the tables.
pub fn outline(command: Str) -> List<Text> {
  run_command(command).stdout
    .lines()
    .filter(line => line.starts_with("  Fees") or not (line.is_empty() or line.starts_with(" ")))
    .map(line => "{line.trim()}")
}

// The days of each window that the command prints.
pub fn windows_in(command: Str) -> List<Text> {
  run_command(command).stdout
    .lines()
    .filter_map(line => line.strip_prefix("  Notice must be received "))
    .map(days => "{days}")
}

pub const nothing_due = "Exits due: 0.\n"

pub const mail_ends_it =
  "Notice sent by mail on Fri 2027-09-10 10:00-04:00 ends it on Fri 2027-12-31 (end of term).\n"

pub const name_this_exit = "  Name this exit in the notice, or it may count for Tue 2027-11-30 (early exit, for a fee of 5,000.00)."

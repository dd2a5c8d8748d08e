// The options and files that the commands refuse, and what they say of them.
import server/scenarios { CommandResult, run_command }
import ./lastday/drafts { early_exit, recording, usual }
import ./main {
  copier, entered_lease, list_one, list_two, moving_lease, moving_window, with_copier, with_tool,
  write_lease,
}

fn refusal(message: Str) -> CommandResult {
  CommandResult { exit_code: 2, stderr: "lastday: {message}\n" }
}

test "a time that could mean two things, or nothing, is refused" with scenarios {
  with_copier(() => {
    expect run_command("exits copier --now 2027-10-01")
      == refusal(`"2027-10-01" isn't a date and time, such as 2027-10-01T16:59`)
    expect run_command("exits copier --now 2027-03-14T02:30")
      == refusal("the clocks skip 2027-03-14T02:30")
    expect run_command("exits copier --now 2027-11-07T01:30")
      == refusal("the clocks show 2027-11-07T01:30 twice, so add an offset, such as -05:00")
    expect run_command("exits copier --now 2027-11-07T01:30-05:00").exit_code == 0
  })
}

test "a notice needs one of the contract's methods and exits" with scenarios {
  with_copier(() => {
    expect run_command("notice copier --by fax --sent 2027-09-28T12:00")
      == refusal(`the contract has no method "fax", only email, mail`)
    expect run_command("notice copier --by mail --sent 2027-09-28T12:00 --for 2027-12-01")
      == refusal("there's no exit on 2027-12-01; the next is on 2027-12-31")
  })
}

test "a mistake in a file is named" with scenarios {
  with_copier(() => {
    expect run_command("exits missing") == refusal(`"missing": no such file or folder`)
    scenarios.write_file("typo", copier.replace("90 days", "90 dys"))
    expect run_command("exits copier typo") == refusal(
      `typo: "notice.closes": must be a date, or a number of days, business days, weeks, months or years`
    )
  })
}

test "each way in which an entry's parts don't fit has its own words" with scenarios {
  hand = `{"name": "hand", "received_after": "0 days"}`
  (field, words) = each(
    (`"zone": "Mars"`, `"Mars" isn't a time zone, such as America/New_York`),
    (`"first_term": "2026-12-31"`, "the first term ends before it starts"),
    (
      `"renewals": [{"length": "1 year"}, {"length": "1 month"}]`,
      `every renewal but the last needs "times"`,
    ),
    (`"renews_at_month_end": true`, "it's meant to renew at month end, but renews on 2028-01-01"),
    (
      `"notice": {"closes": "2027-10-01"}`,
      "a notice window with a fixed date can only be for one term",
    ),
    (
      early_exit("2027-12-31", `{"closes": "30 days"}`),
      "the early exit on 2027-12-31 falls on another exit",
    ),
    (
      early_exit("2026-12-31", `{"closes": "30 days"}`),
      "the early exit on 2026-12-31 is outside the contract",
    ),
    ("\"methods\": [{hand}, {hand}]", `two methods are named "hand"`),
  )
  with_tool(() => {
    write_lease(entered_lease.but([field]))
    expect run_command(list_one) == refusal("lease: {words}")
  })
}

test "a window that carries on is only checked for a renewal clause's first term" with scenarios {
  narrow = entered_lease.but([`"notice": {"opens": "1 month", "closes": "30 days"}`])
  command = "exits lease --now 2028-01-01T09:00 -n 2"
  with_tool(() => {
    write_lease(narrow.but([`"renewals": [{"length": "2 months"}]`]))
    expect run_command(command) == refusal("lease: the window for 2028-02-29 opens after it closes")

    write_lease(narrow.but([`"renewals": [{"length": "1 month"}]`]))
    expect run_command(command).stdout.contains("""
      Tue 2028-02-29: end of term
        Notice must be received from Mon 2028-01-31 to Sun 2028-01-30.
        Method  First safe time  Last safe time  If sent now
        hand    never            never           too early
        mail    never            never           too early
      """)
  })
}

test "a zone that only looks like a place's is refused" with scenarios {
  name = each("EST", "MST", "GMT")
  command = each(list_one, "notice lease --by email --sent 2027-06-30T17:30-04:00")
  with_tool(() => {
    write_lease(usual.but([
      "\"zone\": \"{name}\"",
      `"notice": {"closes": "6 months"}`,
      `"methods": [{"name": "email", "received_after": "0 days", "cutoff": "17:00"}]`,
    ]))
    expect run_command(command) == refusal(
      "lease: \"{name}\" has no summer time, so name a place, such as America/New_York, or UTC"
    )
  })
}

test "closes_on_business_days has to be true or false" with scenarios {
  (value, reason) = each(
    (`"yes"`, "must be true or false"),
    (`"true"`, "must be true or false"),
    ("1", "must be true or false"),
    ("null", "is null"),
  )
  with_tool(() => {
    write_lease(moving_lease.but([moving_window.replace("true", value)]))
    expect run_command(list_two) == refusal("lease: \"notice.closes_on_business_days\": {reason}")
  })
}

test "a window that's refused is refused even if it moves" with scenarios {
  (window, reason) = each(
    (
      `{"opens": "2027-09-12", "closes": "2027-09-11", "closes_on_business_days": true}`,
      "opens after it closes",
    ),
    (`{"closes": "2027-12-01", "closes_on_business_days": true}`, "closes after that day"),
  )
  with_tool(() => {
    write_lease(moving_lease.but([early_exit("2027-11-30", window)]))
    expect run_command(list_two) == refusal("lease: the window for 2027-11-30 {reason}")
  })
}

test "a recorded notice that `notice` would refuse is a mistake in the entry" with scenarios {
  (method, sent, wanted) = each(
    ("fax", "2027-09-28T12:00", "2027-12-31"),
    ("mail", "2027-09-28", "2027-12-31"),
    ("mail", "2027-03-14T02:30", "2027-12-31"),
    ("mail", "2027-11-07T01:30", "2027-12-31"),
    ("mail", "2027-09-28T12:00", "2027-12-01"),
    ("mail", "9999-12-31T12:00", "2027-12-31"),
  )
  with_tool(() => {
    write_lease(usual)
    refused = run_command("notice lease --by {method} --sent {sent} --for {wanted}")
    expect refused.exit_code == 2
    reason = refused.stderr.trim_prefix("lastday: ").trim_end()

    // Neither has been sent yet, on the day of the list.
    write_lease(usual.but([recording(["email 2027-09-10T10:00", "{method} {sent} {wanted}"])]))
    expect run_command(list_one) == refusal("lease: \"notices_sent[1]\": {reason}")
  })
}

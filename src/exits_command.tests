// Examples of `exits`.
import server/scenarios { CommandResult, run_command }
import ./lastday/drafts {
  business_day_mail, early_exit, lease, moving, no_opening, recording, term_window, usual,
  weekly_renewals,
}
import ./main {
  entered_lease, list_one, list_two, mail_ends_it, moving_lease, moving_window, saturday_lease,
  windows_in, with_copier, with_tool, write_copier_renewing_once, write_lease,
}

test "exits lists each method's safe times" with scenarios {
  expected = """
    Copier lease (times in America/New_York)

    Wed 2027-06-30: early exit, for a fee of 1,000.00 (missed)
      Notice must be received by Wed 2027-03-31.
      Method  First safe time  Last safe time              If sent now
      email   any time         Wed 2027-03-31 16:59-04:00  too late
      mail    any time         Fri 2027-03-26 15:59-04:00  too late

    Fri 2027-12-31: end of term
      Notice must be received from Thu 2027-09-02 to Sat 2027-10-02.
      Method  First safe time             Last safe time              If sent now
      email   Wed 2027-09-01 17:00-04:00  Fri 2027-10-01 16:59-04:00  too early
      mail    Fri 2027-08-27 16:00-04:00  Tue 2027-09-28 15:59-04:00  too early

    """
  with_copier(() => {
    expect run_command("exits copier --now 2027-04-01T09:00 -n 1")
      == CommandResult { stdout: expected }
    write_copier_renewing_once()
    expect run_command("exits copier once").stdout
      .contains("With no notice, its last day is Sun 2028-12-31.")
  })
}

test "exits answers each file in turn, on its own clock" with scenarios {
  expected = """
    Lease (times in America/New_York)

    With no notice, its last day is Fri 2027-12-31.

    Phones (times in Europe/London)

    With no notice, its last day is Fri 2027-12-31.

    """
  one_term = entered_lease.but([`"renewals": []`])
  with_tool(() => {
    write_lease(one_term)
    scenarios.write_file(
      "phones",
      one_term.but([`"name": "Phones"`, `"zone": "Europe/London"`]).json(),
    )
    expect run_command("exits lease phones --now 2027-09-20T09:00")
      == CommandResult { stdout: expected }
  })
}

test "an exit that no method can hit is listed, but isn't counted" with scenarios {
  expected = """
    Lease (times in America/New_York)

    Fri 2027-12-31: end of term
      Notice must be received from Sat 2027-10-02 to Sat 2027-10-02.
      Method  First safe time  Last safe time  If sent now
      mail    never            never           too early

    Sun 2028-12-31: end of term
      Notice must be received from Mon 2028-10-02 to Mon 2028-10-02.
      Method  First safe time             Last safe time              If sent now
      mail    Thu 2028-09-28 00:00-04:00  Thu 2028-09-28 23:59-04:00  too early

    """
  with_tool(() => {
    write_lease(saturday_lease)
    expect run_command(list_one) == CommandResult { stdout: expected }
  })
}

test "a list that finds nothing in reach says how far it looked" with scenarios {
  with_tool(() => {
    write_lease(usual.but([
      `"starts": "2027-01-04"`,
      `"first_term": "1 week"`,
      weekly_renewals,
      `"notice": {"opens": "1 day", "closes": "1 day"}`,
      business_day_mail,
    ]))
    listed = run_command(list_one)
    expect listed.exit_code == 0
    expect listed.stdout.count("never            never") == 201
    expect listed.stdout.lines()[2] == "Sun 2027-01-10: end of term (missed)"
    expect listed.stdout.ends_with("""
      No method can hit a later window, for any exit up to Sun 2030-11-10.

      Warning: holidays may be missing for 2027, 2028, 2029, 2030, and one could move these dates.

      """)
  })
}

test "exits gives the settled end, in place of the day that it would run out" with scenarios {
  renewals =
    each(`"renewals": [{"length": "1 year"}]`, `"renewals": [{"length": "1 year", "times": 2}]`)
  now = each("2027-09-15T09:00", "2028-06-01T09:00")
  with_tool(() => {
    write_lease(lease.but([renewals, recording(["mail 2027-09-10T10:00"])]))
    expect run_command("exits lease --now {now}")
      == CommandResult { stdout: "Lease (times in America/New_York)\n\n{mail_ends_it}" }
  })
}

test "exits still lists the exits before the settled end" with scenarios {
  expected = """
    Lease (times in America/New_York)

    Fri 2027-12-31: end of term
      Notice must be received by Sat 2027-10-02.
      Method  First safe time  Last safe time              If sent now
      hand    any time         Sat 2027-10-02 23:59-04:00  in time
      mail    any time         Wed 2027-09-29 23:59-04:00  too late

    Notice sent by mail on Thu 2027-09-30 10:00-04:00 ends it on Sun 2028-12-31 (end of term).

    """
  with_tool(() => {
    write_lease(lease.but([no_opening, recording(["mail 2027-09-30T10:00"])]))
    expect run_command("exits lease --now 2027-09-30T11:00") == CommandResult { stdout: expected }
  })
}

test "a recorded notice that's not yet sent, or has no effect, leaves a list alone" with scenarios {
  with_tool(() => {
    write_lease(lease)
    before = run_command("exits lease --now 2027-09-01T09:00")
    write_lease(lease.but([recording(["mail 2027-09-10T10:00", "hand 2027-08-16T10:00"])]))
    expect run_command("exits lease --now 2027-09-01T09:00") == before
  })
}

test "a window that would close on a Saturday may close on the Monday" with scenarios {
  expected = """
    Lease (times in America/New_York)

    Fri 2027-12-31: end of term
      Notice must be received from Thu 2027-09-02 to Mon 2027-10-04.
      Method  First safe time             Last safe time              If sent now
      hand    Thu 2027-09-02 00:00-04:00  Mon 2027-10-04 23:59-04:00  too early
      mail    Mon 2027-08-30 00:00-04:00  Fri 2027-10-01 23:59-04:00  in time

    Sun 2028-12-31: end of term
      Notice must be received from Sat 2028-09-02 to Mon 2028-10-02.
      Method  First safe time             Last safe time              If sent now
      hand    Sat 2028-09-02 00:00-04:00  Mon 2028-10-02 23:59-04:00  too early
      mail    Wed 2028-08-30 00:00-04:00  Fri 2028-09-29 23:59-04:00  too early

    """
  with_tool(() => {
    write_lease(moving_lease)
    expect run_command(list_two) == CommandResult { stdout: expected }
    write_lease(moving_lease.but([moving_window.replace("true", "false")]))
    expect windows_in(list_two)[0] == "from Thu 2027-09-02 to Sat 2027-10-02."
  })
}

test "a window moves by the contract's own holidays and weekend" with scenarios {
  (field, closes) = each(
    (`"holidays": ["2027-10-04", "2027-12-24", "2028-12-25"]`, "Tue 2027-10-05"),
    (`"weekend": ["friday", "saturday"]`, "Sun 2027-10-03"),
  )
  with_tool(() => {
    write_lease(moving_lease.but([field]))
    expect windows_in(list_two)[0] == "from Thu 2027-09-02 to {closes}."
  })
}

test "closing on business days carries on with its window, and not to a new one" with scenarios {
  notice = term_window(moving("92 days"))
  with_tool(() => {
    write_lease(moving_lease.but([notice]))
    expect windows_in(list_two) == ["by Thu 2027-09-30.", "by Mon 2028-10-02."]
    write_lease(moving_lease.but([
      notice,
      `"renewals": [{"length": "1 year", "notice": {"closes": "92 days"}}]`,
    ]))
    expect windows_in(list_two) == ["by Thu 2027-09-30.", "by Sat 2028-09-30."]
  })
}

test "an early exit's dated window moves only if it says so itself" with scenarios {
  (window, days) = each(
    (`{"closes": "2027-09-11", "closes_on_business_days": true}`, "by Mon 2027-09-13."),
    (`{"closes": "2027-09-11"}`, "by Sat 2027-09-11."),
  )
  with_tool(() => {
    write_lease(moving_lease.but([early_exit("2027-11-30", window)]))
    expect windows_in(list_two)[0] == days
  })
}

test "a window of 0 business days still closes on the last day, whatever that is" with scenarios {
  with_tool(() => {
    write_lease(lease.but([`"first_term": "7 months"`, `"notice": {"closes": "0 business days"}`]))
    expect windows_in(list_one) == ["by Sat 2027-07-31."]
  })
}

test "the holiday warning covers the years between a safe time and its exit" with scenarios {
  dated = usual.but([
    `"name": "Lease"`,
    `"starts": "2027-02-01"`,
    `"first_term": "2029-01-31"`,
    `"notice": {"closes": "2028-01-04"}`,
    `"renewals": [{"length": "1 year", "notice": {"closes": "90 days"}}]`,
    `"methods": [{"name": "mail", "received_after": "3 business days"}]`,
  ])
  with_tool(() => {
    command = "exits lease --now 2027-06-01T09:00 -n 1"
    write_lease(dated.but([`"holidays": ["2027-07-05", "2029-12-25"]`]))
    unsure = run_command(command).stdout
    expect unsure.contains("Thu 2027-12-30 23:59")
    expect unsure.contains("holidays may be missing for 2028, and")

    write_lease(dated.but([`"holidays": ["2027-07-05", "2028-01-03", "2029-12-25"]`]))
    sure = run_command(command).stdout
    expect sure.contains("Wed 2027-12-29 23:59") and not sure.contains("Warning")
  })
}

test "New Year's Day doesn't hide a year of missing holidays" with scenarios {
  (more, last_safe, is_warned) = each(
    ("", "Sun 2027-09-05", true),
    (`, "2027-09-06"`, "Thu 2027-09-02", true),
    (`, "2027-09-06", "2027-12-24"`, "Thu 2027-09-02", false),
    (`, "2027-09-06", "2028-01-01"`, "Thu 2027-09-02", false),
  )
  warning = "\nWarning: holidays may be missing for 2027, and one could move these dates.\n"
  with_tool(() => {
    write_lease(usual.but([
      `"notice": {"closes": "115 days"}`,
      business_day_mail,
      `"holidays": ["2026-12-25", "2027-01-01"` + more + "]",
    ]))
    expect run_command(list_one).stdout
      .ends_with("{last_safe} 23:59-04:00  in time\n" + if is_warned { warning } else { "" })
  })
}

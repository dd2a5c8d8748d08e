// Examples of the rules on which several commands have to agree.
import server/scenarios { CommandResult, run_command }
import ./lastday/drafts {
  business_day_mail, early_exit, lease, monthly_fee, moving, saturday_window, usual,
}
import ./main {
  entered_lease, list_one, monthly_lease, moving_lease, name_this_exit, nothing_due, outline,
  overrunning_lease, windows_in, with_copier, with_tool, write_lease, yearly_in_arrears,
}

test "a Saturday letter's hours run from Monday" with scenarios {
  with_tool(() => {
    write_lease(usual.but([
      monthly_fee,
      `"notice": {"closes": "32 days"}`,
      `"methods": [{"name": "mail", "received_after": "48 hours", "sent_on_business_days": true}]`,
    ]))
    expect run_command(list_one).stdout.contains("any time         Fri 2027-11-26 23:59-05:00")
    expect run_command("notice lease --by mail --sent 2027-11-27T10:00").stdout.contains("""
      It counts as received on Wed 2027-12-01.
      TOO LATE for Fri 2027-12-31, which needs it by Mon 2027-11-29.

      The last day is Sun 2028-12-31 (end of term).
      Fees due from Sat 2027-11-27 until then: 1,300.00 in 13 payments.
      """)
  })
}

const same_business_day =
  `"methods": [{"name": "email", "received_after": "0 business days", "cutoff": "17:00"}]`

test "an email that counts on the same business day isn't received on a Saturday" with scenarios {
  list = "exits lease --now 2027-09-20T09:00 -n 1"
  with_tool(() => {
    write_lease(entered_lease.but([same_business_day]))
    expect run_command(list).stdout.ends_with("  Fri 2027-10-01 16:59-04:00  in time\n")

    verdict = run_command("notice lease --by email --sent 2027-10-01T17:00").stdout
    expect verdict.contains("received on Mon 2027-10-04.\nTOO LATE for Fri 2027-12-31,")
    expect verdict.contains(": 1,500.00 in 15 payments.")

    write_lease(lease.but([same_business_day]))
    expect run_command(list).stdout.contains("holidays may be missing for 2027, and")
  })
}

test "a window that moves past its exit keeps it listed until it closes" with scenarios {
  with_tool(() => {
    write_lease(overrunning_lease)
    for now in ["2027-07-01T09:00", "2027-08-01T09:00", "2027-08-02T23:59"] {
      expect windows_in("exits lease --now {now} -n 1") == ["by Mon 2027-08-02."]
      expect outline("due lease --now {now}")[0] == "Exits due: 1."
    }

    expect outline("due lease --now 2027-08-01T09:00 --within 1")[1..] == [
      "Mon 2027-08-02 23:59-04:00  Lease: Sat 2027-07-31 (end of term)",
      "Fees from today: 0.00. If missed: 1,200.00, up to Mon 2028-07-31.",
    ]

    expect windows_in("exits lease --now 2027-08-03T00:00 -n 1") == ["by Mon 2028-07-31."]
    expect run_command("due lease --now 2027-08-03T00:00").stdout == nothing_due
  })
}

test "an exit whose day has passed is a way out that's left, and still has its fee" with scenarios {
  early = early_exit("2027-10-02", moving("0 days"), fee: 500)
  with_tool(() => {
    write_lease(moving_lease.but([
      early,
      `"notice": {"closes": "2027-10-03"}`,
      `"renewals": [{"length": "1 year", "notice": {"closes": "90 days"}}]`,
    ]))
    expect outline("due lease --now 2027-10-03T09:00 --within 1") == [
      "Exits due: 2.",
      "Sun 2027-10-03 23:59-04:00  Lease: Fri 2027-12-31 (end of term)",
      "Fees from today: 200.00. If missed: 500.00, up to Sat 2027-10-02.",
      "Mon 2027-10-04 23:59-04:00  Lease: Sat 2027-10-02 (early exit, for a fee of 500.00)",
      "Fees from today: 500.00. If missed: 1,400.00, up to Sun 2028-12-31.",
    ]

    command = "notice lease --by hand --sent 2027-10-04T09:00"
    expect run_command(command).stdout.ends_with(": 500.00 in 1 payment.\n")
    expect run_command("{command} --fees-from 2027-10-05").stdout
      .ends_with(": 0.00 in 0 payments.\n")
  })
}

const hand_in_on_monday = "notice lease --by hand --sent 2027-08-02T10:00"

test "a bill that only falls due because of a notice isn't taken as paid before it" with scenarios {
  with_tool(() => {
    write_lease(monthly_lease.but([yearly_in_arrears]))
    expect run_command(hand_in_on_monday).stdout.ends_with("""
      The last day is Sat 2027-07-31 (end of term).
      Fees due from Mon 2027-08-02 until then: 1,200.00 in 1 payment.

      """)
    expect run_command("{hand_in_on_monday} --fees-from 2027-08-03").stdout
      .ends_with(": 0.00 in 0 payments.\n")
    expect outline("due lease --now 2027-08-02T09:00 --within 0")[2..]
      == ["Fees from today: 1,200.00. If missed: 1,200.00, up to Tue 2027-08-31."]

    write_lease(monthly_lease.but([
      `"fee": {"amount": 100, "per": "1 month", "paid": "in_arrears"}`,
    ]))
    expect run_command(hand_in_on_monday).stdout.ends_with(": 0.00 in 0 payments.\n")
  })
}

test "an exit has to be named if its safe times would take an earlier one with a fee"
    with scenarios {
  expected = """
    Exits due: 1.

    Wed 2027-09-29 23:59-04:00  Lease: Fri 2027-12-31 (end of term)
      Notice must be received from Thu 2027-09-02 to Sat 2027-10-02.
      Method  First safe time             Last safe time              If sent now
      hand    Thu 2027-09-02 00:00-04:00  Sat 2027-10-02 23:59-04:00  in time
      mail    Mon 2027-08-30 00:00-04:00  Wed 2027-09-29 23:59-04:00  in time
    {name_this_exit}
      Fees from today: 300.00. If missed: 1,500.00, up to Sun 2028-12-31.

    """
  with_tool(() => {
    write_lease(entered_lease.but([early_exit("2027-11-30", `{"closes": "30 days"}`, fee: 5000)]))
    expect run_command("notice lease --by hand --sent 2027-10-02T23:59").stdout.ends_with("""
      The last day is Tue 2027-11-30 (early exit, for a fee of 5,000.00).
      Fees due from Sat 2027-10-02 until then: 5,100.00 in 2 payments.

      """)
    expect run_command("due lease --now 2027-09-20T09:00 --within 20")
      == CommandResult { stdout: expected }

    listed = run_command("exits lease --now 2027-09-20T09:00 -n 3").stdout
    expect listed.count("Name this exit") == 1
    expect listed.contains("in time\n{name_this_exit}\n\nSun 2028-12-31: end of term\n")
  })
}

test "an exit only has to be named if a paid one's window shares a day from today on"
    with scenarios {
  closing = early_exit("2027-11-30", `{"closes": "2027-09-20"}`, fee: 5000)
  opening = early_exit("2027-11-30", `{"opens": "2027-10-02", "closes": "30 days"}`, fee: 5000)
  opening_later =
    early_exit("2027-11-30", `{"opens": "2027-10-03", "closes": "30 days"}`, fee: 5000)
  (early, on_20th, on_21st) = each(
    (closing, true, false),
    (opening, true, true),
    (opening_later, false, false),
    (early_exit("2027-11-30", `{"closes": "30 days"}`), false, false),
  )
  command = each("exits lease", "due lease --within 20")
  with_tool(() => {
    write_lease(entered_lease.but([early]))
    for (now, is_told) in [("2027-09-20T09:00", on_20th), ("2027-09-21T09:00", on_21st)] {
      lines = run_command("{command} --now {now}").stdout.lines()
      expect lines.any(line => line.contains("Fri 2027-12-31"))
      expect lines.filter(line => line.contains("Name this exit"))
        == if is_told { [name_this_exit] } else { [] }
    }
  })
}

test "notice counts missed exits among the 200 that it tries, and exits doesn't" with scenarios {
  gave_up = "No method can hit a later window, for any exit up to"
  with_tool(() => {
    // Every window is a Saturday, and those of the first 30 renewals are already missed.
    write_lease(entered_lease.but([
      saturday_window,
      business_day_mail,
      `"renewals": [{"length": "1 week", "notice": {"opens": "363 days", "closes": "363 days"}}]`,
    ]))
    verdict = run_command("notice lease --by mail --sent 2027-08-02T09:00").stdout
    expect verdict.count("TOO LATE") == 30
    expect verdict.contains("{gave_up} Fri 2031-10-31.\n")

    listed = run_command("exits lease --now 2027-08-02T09:00 -n 1").stdout
    expect (listed.count(": end of term"), listed.count("(missed)")) == (231, 30)
    expect listed.contains("{gave_up} Fri 2032-05-28.\n")
  })
}

test "exits and notice both warn of a year with no holidays" with scenarios {
  with_copier(() => {
    for command in [
      "exits copier --now 2027-07-01T09:00 -n 2",
      "notice copier --by mail --sent 2028-09-20T12:00",
    ] {
      expect run_command(command).stdout.contains("holidays may be missing for 2028, and")
    }
  })
}

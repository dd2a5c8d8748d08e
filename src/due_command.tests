// Examples of `due`.
import server/scenarios { CommandResult, run_command }
import ./lastday/drafts { business_day_mail, early_exit, lease, no_opening, recording, usual }
import ./main {
  entered_lease, mail_ends_it, monthly_lease, moving_lease, name_this_exit, nothing_due, outline,
  with_tool, write_lease, yearly_in_arrears,
}

const due_in_september = "due lease --now 2027-09-01T09:00-04:00"

const lease_due = """
  Wed 2027-09-29 23:59-04:00  Lease: Fri 2027-12-31 (end of term)
    Notice must be received from Thu 2027-09-02 to Sat 2027-10-02.
    Method  First safe time             Last safe time              If sent now
    hand    Thu 2027-09-02 00:00-04:00  Sat 2027-10-02 23:59-04:00  too early
    mail    Mon 2027-08-30 00:00-04:00  Wed 2027-09-29 23:59-04:00  in time
    Fees from today: 400.00. If missed: 1,600.00, up to Sun 2028-12-31.

  """

const one_due = "Exits due: 1.\n\n{lease_due}"

test "due lists a deadline from its horizon to its last minute" with scenarios {
  with_tool(() => {
    write_lease(lease)
    expect run_command(due_in_september) == CommandResult { stdout: one_due }
    expect run_command("{due_in_september} --within 28").stdout == one_due
    expect run_command("{due_in_september} --within 27") == CommandResult { stdout: nothing_due }
    expect outline("due lease --now 2027-10-02T23:59 --within 0") == [
      "Exits due: 1.",
      "Sat 2027-10-02 23:59-04:00  Lease: Fri 2027-12-31 (end of term)",
      "Fees from today: 200.00. If missed: 1,400.00, up to Sun 2028-12-31.",
    ]
    expect run_command("due lease --now 2027-10-03T00:00 --within 0").stdout == nothing_due
  })
}

test "due looks 60 days ahead unless it's told, and 3650 at most" with scenarios {
  with_tool(() => {
    write_lease(lease)
    expect run_command("due lease --now 2027-07-30T09:00").stdout == nothing_due
    expect outline("due lease --now 2027-07-31T09:00")[0] == "Exits due: 1."
    expect outline("due lease --within 3650")[0] == "Exits due: 10."
    for option in ["--within 3651", "--within -1", "--now 2027-09-01"] {
      refused = run_command("due lease {option}")
      expect refused.exit_code == 2 and refused.stdout == ""
    }
  })
}

test "due says nothing of a contract that has run out" with scenarios {
  with_tool(() => {
    write_lease(entered_lease.but([`"renewals": []`]))
    expect run_command("due lease --now 2028-02-01T09:00") == CommandResult { stdout: nothing_due }
  })
}

test "a far-off exit is due if its window closes soon" with scenarios {
  with_tool(() => {
    write_lease(lease.but([early_exit("2030-06-30", `{"closes": "2027-09-10"}`)]))
    expect outline(due_in_september)[..3] == [
      "Exits due: 2.",
      "Tue 2027-09-07 23:59-04:00  Lease: Sun 2030-06-30 (early exit)",
      "Fees from today: 3,400.00. If missed: 400.00, up to Fri 2027-12-31.",
    ]
    expect run_command(due_in_september).stdout.ends_with("\n\n{lease_due}")
  })
}

test "due names the files that it can't check, and answers the others" with scenarios {
  with_tool(() => {
    write_lease(lease)
    scenarios.write_file("faxed", lease.but([recording(["fax 2027-08-16T10:00"])]).json())
    scenarios.write_file(
      "tokyo",
      lease.but([
        `"name": "Tokyo"`,
        `"zone": "Asia/Tokyo"`,
        `"methods": [{"name": "mail", "received_after": "2 days", "cutoff": "10:00"}]`,
      ]).json(),
    )
    answer = run_command("due lease missing faxed tokyo --now 2027-09-01T09:00-04:00")
    expect answer.exit_code == 2 and answer.stdout.ends_with("\n\n{lease_due}")
    expect answer.stdout.starts_with("""
      missing: NOT CHECKED: no such file or folder
      faxed: NOT CHECKED: "notices_sent[0]": the contract has no method "fax", only hand, mail
      Exits due: 2.

      Thu 2027-09-30 09:59+09:00  Tokyo: Fri 2027-12-31 (end of term)
      """)

    expect run_command("due lease tokyo --now 2027-03-14T02:30") == CommandResult {
      exit_code: 2,
      stdout: "lease: NOT CHECKED: the clocks skip 2027-03-14T02:30\n{nothing_due}",
    }
  })
}

test "a name can't add lines of its own to what's due" with scenarios {
  with_tool(() => {
    write_lease(lease.but([`"name": "A\nB"`, recording(["hand 2027-08-16T10:00"])]))
    scenarios.write_file(
      "faxed",
      lease.but([`"notices_sent": [{"by": "a\nb", "sent": ""}]`]).json(),
    )
    expect outline("{due_in_september} faxed").size == 5
  })
}

test "an early exit's fee decides whether it's the way out that's left" with scenarios {
  (fee, printed, if_missed) = each(
    (500, "500.00", "800.00, up to Tue 2027-11-30"),
    (1300, "1,300.00", "1,600.00, up to Tue 2027-11-30"),
    (5000, "5,000.00", "1,600.00, up to Sun 2028-12-31"),
  )
  with_tool(() => {
    write_lease(lease.but([early_exit("2027-11-30", `{"closes": "30 days"}`, fee)]))
    expect run_command("{due_in_september} --within 30").stdout
      == one_due
        .replace("1,600.00, up to Sun 2028-12-31", if_missed)
        .replace("  Fees", "{name_this_exit.replace("5,000.00", printed)}\n  Fees")
  })
}

test "due says so if it finds no other way out" with scenarios {
  with_tool(() => {
    write_lease(lease.but([
      `"renewals": [{"length": "1 week", "notice": {"opens": "6 days", "closes": "6 days"}}]`,
      business_day_mail,
    ]))
    expect outline(due_in_september)[2]
      == "Fees from today: 400.00. If missed: no way out was found."
  })
}

test "due says how much of a prorated fee that's been paid is used up by missing it"
    with scenarios {
  prorated = `"fee": {"amount": 12000, "per": "1 year", "prorated": true}`
  looks_free = "  Fees from today: 0.00. If missed: 0.00, up to Sun 2027-02-28.\n"
  (fee, options, ending) = each(
    (
      prorated,
      "2027-01-18T09:00 --within 5",
      "{looks_free}  Missing it also uses up 920.55 paid in advance.\n",
    ),
    (prorated.replace(`, "prorated": true`, ""), "2027-01-18T09:00 --within 5", looks_free),
    (
      prorated,
      "2027-01-01T09:00 --within 20",
      "  Fees from today: 1,019.18. If missed: 1,939.73, up to Sun 2027-02-28.\n",
    ),
  )
  with_tool(() => {
    write_lease(entered_lease.but([
      fee,
      `"first_term": "1 month"`,
      `"renewals": [{"length": "1 month"}]`,
      `"notice": {"closes": "10 days"}`,
    ]))
    expect run_command("due lease --now {options}").stdout.ends_with(ending)
  })
}

test "due says that missing an exit uses up a fee that fell due after its last day" with scenarios {
  with_tool(() => {
    write_lease(monthly_lease)
    expect run_command("due lease --now 2027-08-02T09:00 --within 0").stdout.ends_with("""
        Fees from today: 0.00. If missed: 0.00, up to Tue 2027-08-31.
        Missing it also uses up 100.00 paid in advance.

      """)
  })
}

test "each exit that's due has its own costs, and what missing it uses up" with scenarios {
  with_tool(() => {
    write_lease(entered_lease.but([
      `"fee": {"amount": 7300, "per": "730 days", "prorated": true}`,
      early_exit("2027-11-30", `{"closes": "2027-09-30"}`, fee: 5000),
    ]))
    [count, early, term_end] = run_command("due lease --now 2027-09-20T09:00 --within 10").stdout
        .trim_end()
        .split_text("\n\n")
        .map(block => "{block}")
      else panic("two exits are due")
    expect count == "Exits due: 2."
    expect early.ends_with("""
      in time
        Fees from today: 5,000.00. If missed: 0.00, up to Fri 2027-12-31.
        Missing it also uses up 310.00 paid in advance.
      """)
    expect term_end.ends_with("""
      in time
      {name_this_exit}
        Fees from today: 0.00. If missed: 10.00, up to Sun 2028-12-31.
        Missing it also uses up 3,650.00 paid in advance.
      """)
  })
}

test "nothing is due once a notice has been sent in time" with scenarios {
  with_tool(() => {
    write_lease(lease.but([recording(["mail 2027-09-10T10:00"])]))
    expect run_command(due_in_september).stdout == one_due
    expect run_command("due lease --now 2027-09-15T09:00")
      == CommandResult { stdout: "{nothing_due}\nLease: {mail_ends_it}" }
  })
}

test "a notice that was too early leaves its exit due" with scenarios {
  with_tool(() => {
    write_lease(lease.but([recording(["hand 2027-08-16T10:00"])]))
    expect run_command(due_in_september).stdout
      == "{one_due}\nLease: Notice sent by hand on Mon 2027-08-16 10:00-04:00 DOES NOT END it.\n"
  })
}

test "a notice that only ends the contract a year later leaves this year's exit due"
    with scenarios {
  with_tool(() => {
    write_lease(lease.but([no_opening, recording(["mail 2027-09-30T10:00"])]))
    expect outline("due lease --now 2027-09-30T11:00") == [
      "Exits due: 1.",
      "Sat 2027-10-02 23:59-04:00  Lease: Fri 2027-12-31 (end of term)",
      "Fees from today: 300.00. If missed: 1,500.00, up to Sun 2028-12-31.",
      "Lease: Notice sent by mail on Thu 2027-09-30 10:00-04:00 ends it on Sun 2028-12-31 (end of term).",
    ]
  })
}

test "due and a recorded notice go by the day that a window has moved to" with scenarios {
  command = "due lease --now 2027-10-03T09:00 --within 1"
  with_tool(() => {
    write_lease(moving_lease)
    expect outline(command) == [
      "Exits due: 1.",
      "Mon 2027-10-04 23:59-04:00  Lease: Fri 2027-12-31 (end of term)",
      "Fees from today: 200.00. If missed: 1,400.00, up to Sun 2028-12-31.",
    ]

    write_lease(moving_lease.but([recording(["mail 2027-10-01T10:00"])]))
    expect outline(command) == [
      "Exits due: 0.",
      "Lease: Notice sent by mail on Fri 2027-10-01 10:00-04:00 ends it on Fri 2027-12-31 (end of term).",
    ]
  })
}

test "due says why nothing is due for a contract that it takes to have ended" with scenarios {
  with_tool(() => {
    write_lease(entered_lease.but([
      early_exit("2027-06-30", `{"closes": "3 months"}`, fee: 1000),
      recording(["hand 2027-03-15T10:00"]),
    ]))
    expect run_command("due lease --now 2027-09-20T09:00").stdout == """
      Exits due: 0.

      Lease: Notice sent by hand on Mon 2027-03-15 10:00-04:00 ends it on Wed 2027-06-30 (early exit, for a fee of 1,000.00).

      """
  })
}

test "due confirms a notice that's sent after its exit's last day" with scenarios {
  with_tool(() => {
    write_lease(monthly_lease.but([yearly_in_arrears, recording(["hand 2027-08-02T10:00"])]))
    expect outline("due lease --now 2027-08-02T11:00") == [
      "Exits due: 0.",
      "Lease: Notice sent by hand on Mon 2027-08-02 10:00-04:00 ends it on Sat 2027-07-31 (end of term).",
    ]
  })
}

test "due warns of a holiday that would bring a deadline inside the horizon" with scenarios {
  mail = `"methods": [{"name": "mail", "received_after": "3 business days"}]`
  with_tool(() => {
    write_lease(lease.but([mail]))
    expect outline("{due_in_september} --within 26") == [
      "Exits due: 0.",
      "Lease: Warning: holidays may be missing for 2027, and one could move these dates.",
    ]

    write_lease(lease.but([mail, `"holidays": ["2027-09-30", "2027-12-24"]`]))
    expect outline("{due_in_september} --within 26") == [
      "Exits due: 1.",
      "Mon 2027-09-27 23:59-04:00  Lease: Fri 2027-12-31 (end of term)",
      "Fees from today: 400.00. If missed: 1,600.00, up to Sun 2028-12-31.",
      "Lease: Warning: holidays may be missing for 2028, and one could move these dates.",
    ]
  })
}

test "due's notes go by file, and each contract's warning is its last" with scenarios {
  with_tool(() => {
    write_lease(usual.but([recording(["mail 2027-08-17T10:00", "email 2027-08-16T10:00"])]))
    scenarios.write_file("ended", lease.but([recording(["mail 2027-09-10T10:00"])]).json())
    expect run_command("due lease ended --now 2027-09-15T09:00 --within 0").stdout == """
      Exits due: 0.

      Copier: Notice sent by mail on Tue 2027-08-17 10:00-04:00 DOES NOT END it.
      Copier: Notice sent by email on Mon 2027-08-16 10:00-04:00 DOES NOT END it.
      Copier: Warning: holidays may be missing for 2027, and one could move these dates.
      Lease: {mail_ends_it}
      """
  })
}

// Examples of `notice`.
import server/scenarios { CommandResult, run_command }
import ./lastday/drafts {
  by_hand, early_exit, lease, monthly_fee, moving, recording, usual, weekly_renewals,
}
import ./main {
  entered_lease, list_two, mail_ends_it, moving_lease, name_this_exit, overrunning_lease,
  saturday_lease, with_copier, with_tool, write_copier_renewing_once, write_lease,
  yearly_in_arrears,
}

test "a letter at the last moment ends the contract" with scenarios {
  expected = """
    Copier lease (times in America/New_York)

    Sent by mail on Tue 2027-09-28 15:59-04:00.
    It counts as received on Fri 2027-10-01.

    The last day is Fri 2027-12-31 (end of term).
    Fees due from Tue 2027-09-28 until then: 1,350.00 in 3 payments.

    """
  with_copier(() => {
    command = "notice copier --by mail --sent 2027-09-28T15:59"
    expect run_command(command) == CommandResult { stdout: expected }
    expect run_command("{command} --fees-from 2027-11-02").stdout.contains(": 450.00 in 1 payment.")
  })
}

test "a notice gets the exit that it names, and that exit's fee" with scenarios {
  with_copier(() => {
    command = "notice copier --by email --sent 2027-03-01T09:00 --fees-from 2027-05-01"
    expect run_command(command).stdout.ends_with("""
      The last day is Wed 2027-06-30 (early exit, for a fee of 1,000.00).
      Fees due from Sat 2027-05-01 until then: 1,900.00 in 3 payments.

      """)
    expect run_command("{command} --for 2027-12-31").stdout.contains("""
      With a new notice in the next window, it ends on Fri 2027-12-31 (end of term).
      Fees due from Sat 2027-05-01 until then: 3,600.00 in 8 payments.
      """)
  })
}

test "a letter a minute later costs another year, unless an email follows it" with scenarios {
  expected = """
    It counts as received on Mon 2027-10-04.
    TOO LATE for Fri 2027-12-31, which needs it from Thu 2027-09-02 to Sat 2027-10-02.
    TOO EARLY for Sun 2028-12-31, which needs it from Sat 2028-09-02 to Mon 2028-10-02.

    The notice DOES NOT END the contract, which goes on renewing.
    With a new notice in the next window, it ends on Sun 2028-12-31 (end of term).
    Fees due from Tue 2027-09-28 until then: 7,290.00 in 15 payments.

    To end it on Fri 2027-12-31, send notice again within these times:
      Method  First safe time             Last safe time
      email   Wed 2027-09-01 17:00-04:00  Fri 2027-10-01 16:59-04:00
      mail    Fri 2027-08-27 16:00-04:00  Tue 2027-09-28 15:59-04:00

    To end it on Sun 2028-12-31, send notice again within these times:
      Method  First safe time             Last safe time
      email   Fri 2028-09-01 17:00-04:00  Mon 2028-10-02 16:59-04:00
      mail    Tue 2028-08-29 16:00-04:00  Wed 2028-09-27 15:59-04:00
    """
  with_copier(() => {
    expect run_command("notice copier --by mail --sent 2027-09-28T16:00").stdout.contains(expected)
    write_copier_renewing_once()
    expect run_command("notice once --by mail --sent 2027-09-28T16:00").stdout
      .contains("runs out on Sun 2028-12-31")
  })
}

test "a notice may ask for the day that a contract runs out, but has no effect" with scenarios {
  command = "notice lease --by hand --sent 2027-09-20T09:00"
  with_tool(() => {
    write_lease(entered_lease.but([`"renewals": []`]))
    expect run_command("{command} --for 2027-12-31").stdout.ends_with("""
      The notice has no effect, but the contract runs out on Fri 2027-12-31.
      Fees due from Mon 2027-09-20 until then: 300.00 in 3 payments.

      """)
    expect run_command("{command} --for 2027-11-30")
      == CommandResult { exit_code: 2, stderr: "lastday: there's no exit on 2027-11-30\n" }
  })
}

test "a notice that comes too late is told that an earlier one ends it" with scenarios {
  expected = """
    Lease (times in America/New_York)

    Sent by hand on Tue 2027-10-05 09:00-04:00.
    It counts as received on Tue 2027-10-05.

    {mail_ends_it}Fees due from Tue 2027-10-05 until then: 200.00 in 2 payments.

    """
  with_tool(() => {
    write_lease(lease.but([recording(["mail 2027-09-10T10:00"])]))
    expect run_command("notice lease --by hand --sent 2027-10-05T09:00")
      == CommandResult { stdout: expected }
  })
}

test "a notice is judged by the day that its window has moved to" with scenarios {
  with_tool(() => {
    write_lease(moving_lease)
    expect run_command("notice lease --by hand --sent 2027-10-04T23:59").stdout.ends_with("""
      The last day is Fri 2027-12-31 (end of term).
      Fees due from Mon 2027-10-04 until then: 200.00 in 2 payments.

      """)

    late = run_command("notice lease --by hand --sent 2027-10-05T00:00").stdout
    expect late.contains(
      "TOO LATE for Fri 2027-12-31, which needs it from Thu 2027-09-02 to Mon 2027-10-04."
    )
    expect late.contains(": 1,400.00 in 14 payments.")
  })
}

test "a notice in a window that's moved past its exit achieves it, named or not" with scenarios {
  wanted = each("", " --for 2027-07-31")
  with_tool(() => {
    write_lease(overrunning_lease)
    expect run_command("notice lease --by hand --sent 2027-08-02T23:59{wanted}").stdout
      .contains("The last day is Sat 2027-07-31 (end of term).")
    expect run_command("notice lease --by hand --sent 2027-08-03T00:00{wanted}").stdout
      .contains("The last day is Mon 2028-07-31 (end of term).")

    write_lease(overrunning_lease.but([
      recording(["hand 2027-08-02T10:00{wanted.replace("--for ", "")}"]),
    ]))
    expect run_command(list_two).stdout.ends_with("ends it on Sat 2027-07-31 (end of term).\n")
  })
}

test "a letter too slow for a window that's moved past its exit is shown a quicker way"
    with scenarios {
  with_tool(() => {
    write_lease(overrunning_lease)
    verdict = run_command("notice lease --by mail --sent 2027-08-01T09:00").stdout
    expect verdict.contains("TOO LATE for Sat 2027-07-31, which needs it by Mon 2027-08-02.")
    expect verdict.contains("To end it on Sat 2027-07-31, send notice again")
  })
}

test "nobody is told to send again for a window that can't be hit" with scenarios {
  skips_a_year = """
    TOO EARLY for Fri 2027-12-31, which needs it from Sat 2027-10-02 to Sat 2027-10-02.

    The notice DOES NOT END the contract, which goes on renewing.
    With a new notice in the next window that a method can hit, it ends on Sun 2028-12-31 (end of term).
    Fees due from Mon 2027-08-02 until then: 1,600.00 in 16 payments.

    To end it on Sun 2028-12-31, send notice again within these times:
      Method  First safe time             Last safe time
      mail    Thu 2028-09-28 00:00-04:00  Thu 2028-09-28 23:59-04:00

    """
  never_ends = """
    The notice DOES NOT END the contract, which goes on renewing.
    No method can hit a later window, for any exit up to Fri 2031-10-31.

    Warning: holidays may be missing for 2029, 2030, 2031, and one could move these dates.

    """
  with_tool(() => {
    command = "notice lease --by mail --sent 2027-08-02T09:00"
    write_lease(saturday_lease)
    expect run_command(command).stdout.ends_with(skips_a_year)
    write_lease(saturday_lease.but([weekly_renewals]))
    expect run_command(command).stdout.ends_with(never_ends)
  })
}

test "a window that can't be hit doesn't hide the next, however the contract ends" with scenarios {
  runs_out = `"renewals": [{"length": "1 year", "times": 5}]`
  far_exit = early_exit("2032-06-30", `{"closes": "1 year"}`)
  (clause, warning) = each(
    (runs_out, ""),
    (far_exit, "\nWarning: holidays may be missing for 2031, and one could move these dates.\n"),
  )
  with_tool(() => {
    write_lease(saturday_lease.but([clause]))
    expect run_command("notice lease --by mail --sent 2027-08-02T09:00").stdout.ends_with("""
      To end it on Sun 2028-12-31, send notice again within these times:
        Method  First safe time             Last safe time
        mail    Thu 2028-09-28 00:00-04:00  Thu 2028-09-28 23:59-04:00
      {warning}
      """)
  })
}

const autumn_window = `{"opens": "90 days", "closes": "60 days"}`
const costly_exit = early_exit("2027-11-30", autumn_window, fee: 5000)
const hand_in_early = "notice lease --by hand --sent 2027-02-01T09:00"

test "a notice that's too early for an exit with a fee is shown a free one too" with scenarios {
  with_tool(() => {
    write_lease(usual.but([monthly_fee, by_hand, costly_exit]))
    expect run_command(hand_in_early).stdout.ends_with("""
      TOO EARLY for Tue 2027-11-30, which needs it from Wed 2027-09-01 to Fri 2027-10-01.

      The notice DOES NOT END the contract, which goes on renewing.
      With a new notice in the next window, it ends on Tue 2027-11-30 (early exit, for a fee of 5,000.00).
      Fees due from Mon 2027-02-01 until then: 6,000.00 in 11 payments.

      To end it on Tue 2027-11-30, send notice again within these times:
        Method  First safe time             Last safe time
        hand    Wed 2027-09-01 00:00-04:00  Fri 2027-10-01 23:59-04:00

      To end it on Fri 2027-12-31, send notice again within these times:
        Method  First safe time             Last safe time
        hand    Thu 2027-09-02 00:00-04:00  Sat 2027-10-02 23:59-04:00
      {name_this_exit}

      """)
  })
}

test "no free exit is added if the contract ends by then anyway, or the first is free"
    with scenarios {
  with_tool(() => {
    if each(true, false) {
      write_lease(usual.but([monthly_fee, by_hand, costly_exit, `"renewals": []`]))
    } else {
      write_lease(usual.but([monthly_fee, by_hand, early_exit("2027-11-30", autumn_window)]))
    }

    expect run_command(hand_in_early).stdout.lines().filter(line => line.starts_with("To end it"))
      == ["To end it on Tue 2027-11-30, send notice again within these times:"]
  })
}

test "a bill that an exit brings forward is prorated, and comes with the exit's fee"
    with scenarios {
  sent = each("2027-07-30T10:00", "2027-08-02T10:00")
  with_tool(() => {
    write_lease(entered_lease.but([
      `"fee": {"amount": 3650, "per": "1 year", "paid": "in_arrears", "prorated": true}`,
      early_exit("2027-07-31", moving("0 days"), fee: 50),
    ]))
    expect run_command("notice lease --by hand --sent {sent}").stdout
      .ends_with(": 2,170.00 in 2 payments.\n")
  })
}

test "other recorded notices don't decide when a bill would have been due" with scenarios {
  with_tool(() => {
    write_lease(overrunning_lease.but([
      yearly_in_arrears,
      early_exit("2027-08-01", `{"closes": "30 days"}`),
      recording(["hand 2027-06-01T10:00 2027-08-01"]),
    ]))
    expect run_command("notice lease --by hand --sent 2027-08-02T10:00").stdout.ends_with("""
      The last day is Sat 2027-07-31 (end of term).
      Fees due from Mon 2027-08-02 until then: 1,200.00 in 1 payment.

      """)
  })
}

test "half a cent of a prorated fee rounds up" with scenarios {
  with_tool(() => {
    write_lease(entered_lease.but([`"fee": {"amount": 100.01, "per": "2 days", "prorated": true}`]))
    expect run_command(
      "notice lease --by hand --sent 2027-09-20T09:00 --fees-from 2027-12-31"
    ).stdout.ends_with(": 50.01 in 1 payment.\n")
  })
}

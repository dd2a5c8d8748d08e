// These tests run the real main on a simulated machine.
import server/scenarios { CommandResult, run_command }
import ./lastday/drafts {
  Draft, business_day_mail, by_hand, early_exit, lease, monthly_fee, moving, no_opening, recording,
  saturday_window, term_window, two_years_entered, usual, weekly_renewals,
}

pub const copier: Str = embed "../examples/copier.json"

// Its first window is a Saturday, when no mail arrives.
const saturday_lease =
  lease.but([saturday_window, business_day_mail, `"holidays": ["2027-01-01", "2028-12-25"]`])

fn with_tool(scene: fn()) { scenarios.run(main, autostart: false, scene) }

// The same, with the example contract in the file "copier".
fn with_copier(scene: fn()) {
  scenarios.run(main, autostart: false, files: [("copier", copier)], scene)
}

// Writes the example contract to the file "once", with a single renewal.
fn write_copier_renewing_once() {
  once = copier.replace(`"length": "1 year"`, `"length": "1 year", "times": 1`)
  scenarios.write_file("once", once)
}

const list_one = "exits lease --now 2027-01-07T09:00 -n 1"

fn write_lease(draft: Draft) { scenarios.write_file("lease", draft.json()) }

fn refusal(message: Str) -> CommandResult {
  CommandResult { exit_code: 2, stderr: "lastday: {message}\n" }
}

test "exits lists each method's safe times" with scenarios {
  expected = """
    Copier lease (times in America/New_York)

    Wed 2027-06-30: early exit, for a fee of 1,000.00 (missed)
      Notice must be received by Wed 2027-03-31.
      Method  First safe time  Last safe time              If sent now
      email   any time         Wed 2027-03-31 16:59-04:00  too late
      mail    any time         Fri 2027-03-26 15:59-04:00  too late

    Fri 2027-12-31: end of term
      Notice must be received from Thu 2027-09-02 to Sat 2027-10-02.
      Method  First safe time             Last safe time              If sent now
      email   Wed 2027-09-01 17:00-04:00  Fri 2027-10-01 16:59-04:00  too early
      mail    Fri 2027-08-27 16:00-04:00  Tue 2027-09-28 15:59-04:00  too early

    """
  with_copier(() => {
    expect run_command("exits copier --now 2027-04-01T09:00 -n 1")
      == CommandResult { stdout: expected }
    write_copier_renewing_once()
    expect run_command("exits copier once").stdout
      .contains("With no notice, its last day is Sun 2028-12-31.")
  })
}

test "a time that could mean two things, or nothing, is refused" with scenarios {
  with_copier(() => {
    expect run_command("exits copier --now 2027-10-01")
      == refusal(`"2027-10-01" isn't a date and time, such as 2027-10-01T16:59`)
    expect run_command("exits copier --now 2027-03-14T02:30")
      == refusal("the clocks skip 2027-03-14T02:30")
    expect run_command("exits copier --now 2027-11-07T01:30")
      == refusal("the clocks show 2027-11-07T01:30 twice, so add an offset, such as -05:00")
    expect run_command("exits copier --now 2027-11-07T01:30-05:00").exit_code == 0
  })
}

test "a mistake in a file is named" with scenarios {
  with_copier(() => {
    expect run_command("exits missing") == refusal(`"missing": no such file or folder`)
    scenarios.write_file("typo", copier.replace("90 days", "90 dys"))
    expect run_command("exits copier typo") == refusal(
      `typo: "notice.closes": must be a date, or a number of days, business days, weeks, months or years`
    )
  })
}

test "a zone that only looks like a place's is refused" with scenarios {
  name = each("EST", "MST", "GMT")
  command = each(list_one, "notice lease --by email --sent 2027-06-30T17:30-04:00")
  with_tool(() => {
    write_lease(usual.but([
      "\"zone\": \"{name}\"",
      `"notice": {"closes": "6 months"}`,
      `"methods": [{"name": "email", "received_after": "0 days", "cutoff": "17:00"}]`,
    ]))
    expect run_command(command) == refusal(
      "lease: \"{name}\" has no summer time, so name a place, such as America/New_York, or UTC"
    )
  })
}

test "a letter at the last moment ends the contract" with scenarios {
  expected = """
    Copier lease (times in America/New_York)

    Sent by mail on Tue 2027-09-28 15:59-04:00.
    It counts as received on Fri 2027-10-01.

    The last day is Fri 2027-12-31 (end of term).
    Fees due from Tue 2027-09-28 until then: 1,350.00 in 3 payments.

    """
  with_copier(() => {
    command = "notice copier --by mail --sent 2027-09-28T15:59"
    expect run_command(command) == CommandResult { stdout: expected }
    expect run_command("{command} --fees-from 2027-11-02").stdout.contains(": 450.00 in 1 payment.")
  })
}

test "a notice gets the exit that it names, and that exit's fee" with scenarios {
  with_copier(() => {
    command = "notice copier --by email --sent 2027-03-01T09:00 --fees-from 2027-05-01"
    expect run_command(command).stdout.ends_with("""
      The last day is Wed 2027-06-30 (early exit, for a fee of 1,000.00).
      Fees due from Sat 2027-05-01 until then: 1,900.00 in 3 payments.

      """)
    expect run_command("{command} --for 2027-12-31").stdout.contains("""
      With a new notice in the next window, it ends on Fri 2027-12-31 (end of term).
      Fees due from Sat 2027-05-01 until then: 3,600.00 in 8 payments.
      """)
  })
}

test "a letter a minute later costs another year, unless an email follows it" with scenarios {
  expected = """
    It counts as received on Mon 2027-10-04.
    TOO LATE for Fri 2027-12-31, which needs it from Thu 2027-09-02 to Sat 2027-10-02.
    TOO EARLY for Sun 2028-12-31, which needs it from Sat 2028-09-02 to Mon 2028-10-02.

    The notice DOES NOT END the contract, which goes on renewing.
    With a new notice in the next window, it ends on Sun 2028-12-31 (end of term).
    Fees due from Tue 2027-09-28 until then: 7,290.00 in 15 payments.

    To end it on Fri 2027-12-31, send notice again within these times:
      Method  First safe time             Last safe time
      email   Wed 2027-09-01 17:00-04:00  Fri 2027-10-01 16:59-04:00
      mail    Fri 2027-08-27 16:00-04:00  Tue 2027-09-28 15:59-04:00

    To end it on Sun 2028-12-31, send notice again within these times:
      Method  First safe time             Last safe time
      email   Fri 2028-09-01 17:00-04:00  Mon 2028-10-02 16:59-04:00
      mail    Tue 2028-08-29 16:00-04:00  Wed 2028-09-27 15:59-04:00
    """
  with_copier(() => {
    expect run_command("notice copier --by mail --sent 2027-09-28T16:00").stdout.contains(expected)
    write_copier_renewing_once()
    expect run_command("notice once --by mail --sent 2027-09-28T16:00").stdout
      .contains("runs out on Sun 2028-12-31")
  })
}

test "a Saturday letter's hours run from Monday" with scenarios {
  with_tool(() => {
    write_lease(usual.but([
      monthly_fee,
      `"notice": {"closes": "32 days"}`,
      `"methods": [{"name": "mail", "received_after": "48 hours", "sent_on_business_days": true}]`,
    ]))
    expect run_command(list_one).stdout.contains("any time         Fri 2027-11-26 23:59-05:00")
    expect run_command("notice lease --by mail --sent 2027-11-27T10:00").stdout.contains("""
      It counts as received on Wed 2027-12-01.
      TOO LATE for Fri 2027-12-31, which needs it by Mon 2027-11-29.

      The last day is Sun 2028-12-31 (end of term).
      Fees due from Sat 2027-11-27 until then: 1,300.00 in 13 payments.
      """)
  })
}

test "nobody is told to send again for a window that can't be hit" with scenarios {
  skips_a_year = """
    TOO EARLY for Fri 2027-12-31, which needs it from Sat 2027-10-02 to Sat 2027-10-02.

    The notice DOES NOT END the contract, which goes on renewing.
    With a new notice in the next window that a method can hit, it ends on Sun 2028-12-31 (end of term).
    Fees due from Mon 2027-08-02 until then: 1,600.00 in 16 payments.

    To end it on Sun 2028-12-31, send notice again within these times:
      Method  First safe time             Last safe time
      mail    Thu 2028-09-28 00:00-04:00  Thu 2028-09-28 23:59-04:00

    """
  never_ends = """
    The notice DOES NOT END the contract, which goes on renewing.
    No method can hit a later window, for any exit up to Fri 2031-10-31.

    Warning: holidays may be missing for 2029, 2030, 2031, and one could move these dates.

    """
  with_tool(() => {
    command = "notice lease --by mail --sent 2027-08-02T09:00"
    write_lease(saturday_lease)
    expect run_command(command).stdout.ends_with(skips_a_year)
    write_lease(saturday_lease.but([weekly_renewals]))
    expect run_command(command).stdout.ends_with(never_ends)
  })
}

test "a window that can't be hit doesn't hide the next, however the contract ends" with scenarios {
  runs_out = `"renewals": [{"length": "1 year", "times": 5}]`
  far_exit = early_exit("2032-06-30", `{"closes": "1 year"}`)
  (clause, warning) = each(
    (runs_out, ""),
    (far_exit, "\nWarning: holidays may be missing for 2031, and one could move these dates.\n"),
  )
  with_tool(() => {
    write_lease(saturday_lease.but([clause]))
    expect run_command("notice lease --by mail --sent 2027-08-02T09:00").stdout.ends_with("""
      To end it on Sun 2028-12-31, send notice again within these times:
        Method  First safe time             Last safe time
        mail    Thu 2028-09-28 00:00-04:00  Thu 2028-09-28 23:59-04:00
      {warning}
      """)
  })
}

const autumn_window = `{"opens": "90 days", "closes": "60 days"}`
const costly_exit = early_exit("2027-11-30", autumn_window, fee: 5000)
const hand_in_early = "notice lease --by hand --sent 2027-02-01T09:00"

test "a notice that's too early for an exit with a fee is shown a free one too" with scenarios {
  with_tool(() => {
    write_lease(usual.but([monthly_fee, by_hand, costly_exit]))
    expect run_command(hand_in_early).stdout.ends_with("""
      TOO EARLY for Tue 2027-11-30, which needs it from Wed 2027-09-01 to Fri 2027-10-01.

      The notice DOES NOT END the contract, which goes on renewing.
      With a new notice in the next window, it ends on Tue 2027-11-30 (early exit, for a fee of 5,000.00).
      Fees due from Mon 2027-02-01 until then: 6,000.00 in 11 payments.

      To end it on Tue 2027-11-30, send notice again within these times:
        Method  First safe time             Last safe time
        hand    Wed 2027-09-01 00:00-04:00  Fri 2027-10-01 23:59-04:00

      To end it on Fri 2027-12-31, send notice again within these times:
        Method  First safe time             Last safe time
        hand    Thu 2027-09-02 00:00-04:00  Sat 2027-10-02 23:59-04:00
      {name_this_exit}

      """)
  })
}

test "no free exit is added if the contract ends by then anyway, or the first is free"
    with scenarios {
  with_tool(() => {
    if each(true, false) {
      write_lease(usual.but([monthly_fee, by_hand, costly_exit, `"renewals": []`]))
    } else {
      write_lease(usual.but([monthly_fee, by_hand, early_exit("2027-11-30", autumn_window)]))
    }

    expect run_command(hand_in_early).stdout.lines().filter(line => line.starts_with("To end it"))
      == ["To end it on Tue 2027-11-30, send notice again within these times:"]
  })
}

test "an exit that no method can hit is listed, but isn't counted" with scenarios {
  expected = """
    Lease (times in America/New_York)

    Fri 2027-12-31: end of term
      Notice must be received from Sat 2027-10-02 to Sat 2027-10-02.
      Method  First safe time  Last safe time  If sent now
      mail    never            never           too early

    Sun 2028-12-31: end of term
      Notice must be received from Mon 2028-10-02 to Mon 2028-10-02.
      Method  First safe time             Last safe time              If sent now
      mail    Thu 2028-09-28 00:00-04:00  Thu 2028-09-28 23:59-04:00  too early

    """
  with_tool(() => {
    write_lease(saturday_lease)
    expect run_command(list_one) == CommandResult { stdout: expected }
  })
}

test "a list that finds nothing in reach says how far it looked" with scenarios {
  with_tool(() => {
    write_lease(usual.but([
      `"starts": "2027-01-04"`,
      `"first_term": "1 week"`,
      weekly_renewals,
      `"notice": {"opens": "1 day", "closes": "1 day"}`,
      business_day_mail,
    ]))
    listed = run_command(list_one)
    expect listed.exit_code == 0
    expect listed.stdout.count("never            never") == 201
    expect listed.stdout.lines()[2] == "Sun 2027-01-10: end of term (missed)"
    expect listed.stdout.ends_with("""
      No method can hit a later window, for any exit up to Sun 2030-11-10.

      Warning: holidays may be missing for 2027, 2028, 2029, 2030, and one could move these dates.

      """)
  })
}

test "a notice needs one of the contract's methods and exits" with scenarios {
  with_copier(() => {
    expect run_command("notice copier --by fax --sent 2027-09-28T12:00")
      == refusal(`the contract has no method "fax", only email, mail`)
    expect run_command("notice copier --by mail --sent 2027-09-28T12:00 --for 2027-12-01")
      == refusal("there's no exit on 2027-12-01; the next is on 2027-12-31")
  })
}

test "a recorded notice that `notice` would refuse is a mistake in the entry" with scenarios {
  (method, sent, wanted) = each(
    ("fax", "2027-09-28T12:00", "2027-12-31"),
    ("mail", "2027-09-28", "2027-12-31"),
    ("mail", "2027-03-14T02:30", "2027-12-31"),
    ("mail", "2027-11-07T01:30", "2027-12-31"),
    ("mail", "2027-09-28T12:00", "2027-12-01"),
    ("mail", "9999-12-31T12:00", "2027-12-31"),
  )
  with_tool(() => {
    write_lease(usual)
    refused = run_command("notice lease --by {method} --sent {sent} --for {wanted}")
    expect refused.exit_code == 2
    reason = refused.stderr.trim_prefix("lastday: ").trim_end()

    // Neither has been sent yet, on the day of the list.
    write_lease(usual.but([recording(["email 2027-09-10T10:00", "{method} {sent} {wanted}"])]))
    expect run_command(list_one) == refusal("lease: \"notices_sent[1]\": {reason}")
  })
}

const mail_ends_it =
  "Notice sent by mail on Fri 2027-09-10 10:00-04:00 ends it on Fri 2027-12-31 (end of term).\n"

test "exits gives the settled end, in place of the day that it would run out" with scenarios {
  renewals =
    each(`"renewals": [{"length": "1 year"}]`, `"renewals": [{"length": "1 year", "times": 2}]`)
  now = each("2027-09-15T09:00", "2028-06-01T09:00")
  with_tool(() => {
    write_lease(lease.but([renewals, recording(["mail 2027-09-10T10:00"])]))
    expect run_command("exits lease --now {now}")
      == CommandResult { stdout: "Lease (times in America/New_York)\n\n{mail_ends_it}" }
  })
}

test "exits still lists the exits before the settled end" with scenarios {
  expected = """
    Lease (times in America/New_York)

    Fri 2027-12-31: end of term
      Notice must be received by Sat 2027-10-02.
      Method  First safe time  Last safe time              If sent now
      hand    any time         Sat 2027-10-02 23:59-04:00  in time
      mail    any time         Wed 2027-09-29 23:59-04:00  too late

    Notice sent by mail on Thu 2027-09-30 10:00-04:00 ends it on Sun 2028-12-31 (end of term).

    """
  with_tool(() => {
    write_lease(lease.but([no_opening, recording(["mail 2027-09-30T10:00"])]))
    expect run_command("exits lease --now 2027-09-30T11:00") == CommandResult { stdout: expected }
  })
}

test "a recorded notice that's not yet sent, or has no effect, leaves a list alone" with scenarios {
  with_tool(() => {
    write_lease(lease)
    before = run_command("exits lease --now 2027-09-01T09:00")
    write_lease(lease.but([recording(["mail 2027-09-10T10:00", "hand 2027-08-16T10:00"])]))
    expect run_command("exits lease --now 2027-09-01T09:00") == before
  })
}

test "a notice that comes too late is told that an earlier one ends it" with scenarios {
  expected = """
    Lease (times in America/New_York)

    Sent by hand on Tue 2027-10-05 09:00-04:00.
    It counts as received on Tue 2027-10-05.

    {mail_ends_it}Fees due from Tue 2027-10-05 until then: 200.00 in 2 payments.

    """
  with_tool(() => {
    write_lease(lease.but([recording(["mail 2027-09-10T10:00"])]))
    expect run_command("notice lease --by hand --sent 2027-10-05T09:00")
      == CommandResult { stdout: expected }
  })
}

const due_in_september = "due lease --now 2027-09-01T09:00-04:00"
const nothing_due = "Exits due: 0.\n"

const lease_due = """
  Wed 2027-09-29 23:59-04:00  Lease: Fri 2027-12-31 (end of term)
    Notice must be received from Thu 2027-09-02 to Sat 2027-10-02.
    Method  First safe time             Last safe time              If sent now
    hand    Thu 2027-09-02 00:00-04:00  Sat 2027-10-02 23:59-04:00  too early
    mail    Mon 2027-08-30 00:00-04:00  Wed 2027-09-29 23:59-04:00  in time
    Fees from today: 400.00. If missed: 1,600.00, up to Sun 2028-12-31.

  """

const one_due = "Exits due: 1.\n\n{lease_due}"

// What `due` prints, without the windows and the tables.
fn outline(command: Str) -> List<Text> {
  run_command(command).stdout
    .lines()
    .filter(line => line.starts_with("  Fees") or not (line.is_empty() or line.starts_with(" ")))
    .map(line => "{line.trim()}")
}

test "due lists a deadline from its horizon to its last minute" with scenarios {
  with_tool(() => {
    write_lease(lease)
    expect run_command(due_in_september) == CommandResult { stdout: one_due }
    expect run_command("{due_in_september} --within 28").stdout == one_due
    expect run_command("{due_in_september} --within 27") == CommandResult { stdout: nothing_due }
    expect outline("due lease --now 2027-10-02T23:59 --within 0") == [
      "Exits due: 1.",
      "Sat 2027-10-02 23:59-04:00  Lease: Fri 2027-12-31 (end of term)",
      "Fees from today: 200.00. If missed: 1,400.00, up to Sun 2028-12-31.",
    ]
    expect run_command("due lease --now 2027-10-03T00:00 --within 0").stdout == nothing_due
  })
}

test "due looks 60 days ahead unless it's told, and 3650 at most" with scenarios {
  with_tool(() => {
    write_lease(lease)
    expect run_command("due lease --now 2027-07-30T09:00").stdout == nothing_due
    expect outline("due lease --now 2027-07-31T09:00")[0] == "Exits due: 1."
    expect outline("due lease --within 3650")[0] == "Exits due: 10."
    for option in ["--within 3651", "--within -1", "--now 2027-09-01"] {
      refused = run_command("due lease {option}")
      expect refused.exit_code == 2 and refused.stdout == ""
    }
  })
}

test "due names the files that it can't check, and answers the others" with scenarios {
  with_tool(() => {
    write_lease(lease)
    scenarios.write_file("faxed", lease.but([recording(["fax 2027-08-16T10:00"])]).json())
    scenarios.write_file(
      "tokyo",
      lease.but([
        `"name": "Tokyo"`,
        `"zone": "Asia/Tokyo"`,
        `"methods": [{"name": "mail", "received_after": "2 days", "cutoff": "10:00"}]`,
      ]).json(),
    )
    answer = run_command("due lease missing faxed tokyo --now 2027-09-01T09:00-04:00")
    expect answer.exit_code == 2 and answer.stdout.ends_with("\n\n{lease_due}")
    expect answer.stdout.starts_with("""
      missing: NOT CHECKED: no such file or folder
      faxed: NOT CHECKED: "notices_sent[0]": the contract has no method "fax", only hand, mail
      Exits due: 2.

      Thu 2027-09-30 09:59+09:00  Tokyo: Fri 2027-12-31 (end of term)
      """)

    expect run_command("due lease tokyo --now 2027-03-14T02:30") == CommandResult {
      exit_code: 2,
      stdout: "lease: NOT CHECKED: the clocks skip 2027-03-14T02:30\n{nothing_due}",
    }
  })
}

test "a far-off exit is due if its window closes soon" with scenarios {
  with_tool(() => {
    write_lease(lease.but([early_exit("2030-06-30", `{"closes": "2027-09-10"}`)]))
    expect outline(due_in_september)[..3] == [
      "Exits due: 2.",
      "Tue 2027-09-07 23:59-04:00  Lease: Sun 2030-06-30 (early exit)",
      "Fees from today: 3,400.00. If missed: 400.00, up to Fri 2027-12-31.",
    ]
    expect run_command(due_in_september).stdout.ends_with("\n\n{lease_due}")
  })
}

test "an early exit's fee decides whether it's the way out that's left" with scenarios {
  (fee, printed, if_missed) = each(
    (500, "500.00", "800.00, up to Tue 2027-11-30"),
    (1300, "1,300.00", "1,600.00, up to Tue 2027-11-30"),
    (5000, "5,000.00", "1,600.00, up to Sun 2028-12-31"),
  )
  with_tool(() => {
    write_lease(lease.but([early_exit("2027-11-30", `{"closes": "30 days"}`, fee)]))
    expect run_command("{due_in_september} --within 30").stdout
      == one_due
        .replace("1,600.00, up to Sun 2028-12-31", if_missed)
        .replace("  Fees", "{name_this_exit.replace("5,000.00", printed)}\n  Fees")
  })
}

test "due says so if it finds no other way out" with scenarios {
  with_tool(() => {
    write_lease(lease.but([
      `"renewals": [{"length": "1 week", "notice": {"opens": "6 days", "closes": "6 days"}}]`,
      business_day_mail,
    ]))
    expect outline(due_in_september)[2]
      == "Fees from today: 400.00. If missed: no way out was found."
  })
}

test "nothing is due once a notice has been sent in time" with scenarios {
  with_tool(() => {
    write_lease(lease.but([recording(["mail 2027-09-10T10:00"])]))
    expect run_command(due_in_september).stdout == one_due
    expect run_command("due lease --now 2027-09-15T09:00")
      == CommandResult { stdout: "{nothing_due}\nLease: {mail_ends_it}" }
  })
}

test "a notice that was too early leaves its exit due" with scenarios {
  with_tool(() => {
    write_lease(lease.but([recording(["hand 2027-08-16T10:00"])]))
    expect run_command(due_in_september).stdout
      == "{one_due}\nLease: Notice sent by hand on Mon 2027-08-16 10:00-04:00 DOES NOT END it.\n"
  })
}

test "a notice that only ends the contract a year later leaves this year's exit due"
    with scenarios {
  with_tool(() => {
    write_lease(lease.but([no_opening, recording(["mail 2027-09-30T10:00"])]))
    expect outline("due lease --now 2027-09-30T11:00") == [
      "Exits due: 1.",
      "Sat 2027-10-02 23:59-04:00  Lease: Fri 2027-12-31 (end of term)",
      "Fees from today: 300.00. If missed: 1,500.00, up to Sun 2028-12-31.",
      "Lease: Notice sent by mail on Thu 2027-09-30 10:00-04:00 ends it on Sun 2028-12-31 (end of term).",
    ]
  })
}

test "a name can't add lines of its own to what's due" with scenarios {
  with_tool(() => {
    write_lease(lease.but([`"name": "A\nB"`, recording(["hand 2027-08-16T10:00"])]))
    scenarios.write_file(
      "faxed",
      lease.but([`"notices_sent": [{"by": "a\nb", "sent": ""}]`]).json(),
    )
    expect outline("{due_in_september} faxed").size == 5
  })
}

test "due warns of a holiday that would bring a deadline inside the horizon" with scenarios {
  mail = `"methods": [{"name": "mail", "received_after": "3 business days"}]`
  with_tool(() => {
    write_lease(lease.but([mail]))
    expect outline("{due_in_september} --within 26") == [
      "Exits due: 0.",
      "Lease: Warning: holidays may be missing for 2027, and one could move these dates.",
    ]

    write_lease(lease.but([mail, `"holidays": ["2027-09-30", "2027-12-24"]`]))
    expect outline("{due_in_september} --within 26") == [
      "Exits due: 1.",
      "Mon 2027-09-27 23:59-04:00  Lease: Fri 2027-12-31 (end of term)",
      "Fees from today: 400.00. If missed: 1,600.00, up to Sun 2028-12-31.",
      "Lease: Warning: holidays may be missing for 2028, and one could move these dates.",
    ]
  })
}

test "due's notes go by file, and each contract's warning is its last" with scenarios {
  with_tool(() => {
    write_lease(usual.but([recording(["mail 2027-08-17T10:00", "email 2027-08-16T10:00"])]))
    scenarios.write_file("ended", lease.but([recording(["mail 2027-09-10T10:00"])]).json())
    expect run_command("due lease ended --now 2027-09-15T09:00 --within 0").stdout == """
      Exits due: 0.

      Copier: Notice sent by mail on Tue 2027-08-17 10:00-04:00 DOES NOT END it.
      Copier: Notice sent by email on Mon 2027-08-16 10:00-04:00 DOES NOT END it.
      Copier: Warning: holidays may be missing for 2027, and one could move these dates.
      Lease: {mail_ends_it}
      """
  })
}

const moving_window =
  `"notice": {"opens": "120 days", "closes": "90 days", "closes_on_business_days": true}`

const list_two = "exits lease --now 2027-09-01T09:00 -n 2"

// The lease, with a window that closes on business days.
const moving_lease = lease.but([moving_window, two_years_entered])

// The days of each window that the command prints.
fn windows_in(command: Str) -> List<Text> {
  run_command(command).stdout
    .lines()
    .filter_map(line => line.strip_prefix("  Notice must be received "))
    .map(days => "{days}")
}

test "a window that would close on a Saturday may close on the Monday" with scenarios {
  expected = """
    Lease (times in America/New_York)

    Fri 2027-12-31: end of term
      Notice must be received from Thu 2027-09-02 to Mon 2027-10-04.
      Method  First safe time             Last safe time              If sent now
      hand    Thu 2027-09-02 00:00-04:00  Mon 2027-10-04 23:59-04:00  too early
      mail    Mon 2027-08-30 00:00-04:00  Fri 2027-10-01 23:59-04:00  in time

    Sun 2028-12-31: end of term
      Notice must be received from Sat 2028-09-02 to Mon 2028-10-02.
      Method  First safe time             Last safe time              If sent now
      hand    Sat 2028-09-02 00:00-04:00  Mon 2028-10-02 23:59-04:00  too early
      mail    Wed 2028-08-30 00:00-04:00  Fri 2028-09-29 23:59-04:00  too early

    """
  with_tool(() => {
    write_lease(moving_lease)
    expect run_command(list_two) == CommandResult { stdout: expected }
    write_lease(moving_lease.but([moving_window.replace("true", "false")]))
    expect windows_in(list_two)[0] == "from Thu 2027-09-02 to Sat 2027-10-02."
  })
}

test "a notice is judged by the day that its window has moved to" with scenarios {
  with_tool(() => {
    write_lease(moving_lease)
    expect run_command("notice lease --by hand --sent 2027-10-04T23:59").stdout.ends_with("""
      The last day is Fri 2027-12-31 (end of term).
      Fees due from Mon 2027-10-04 until then: 200.00 in 2 payments.

      """)

    late = run_command("notice lease --by hand --sent 2027-10-05T00:00").stdout
    expect late.contains(
      "TOO LATE for Fri 2027-12-31, which needs it from Thu 2027-09-02 to Mon 2027-10-04."
    )
    expect late.contains(": 1,400.00 in 14 payments.")
  })
}

test "a window moves by the contract's own holidays and weekend" with scenarios {
  (field, closes) = each(
    (`"holidays": ["2027-10-04", "2027-12-24", "2028-12-25"]`, "Tue 2027-10-05"),
    (`"weekend": ["friday", "saturday"]`, "Sun 2027-10-03"),
  )
  with_tool(() => {
    write_lease(moving_lease.but([field]))
    expect windows_in(list_two)[0] == "from Thu 2027-09-02 to {closes}."
  })
}

test "closing on business days carries on with its window, and not to a new one" with scenarios {
  notice = term_window(moving("92 days"))
  with_tool(() => {
    write_lease(moving_lease.but([notice]))
    expect windows_in(list_two) == ["by Thu 2027-09-30.", "by Mon 2028-10-02."]
    write_lease(moving_lease.but([
      notice,
      `"renewals": [{"length": "1 year", "notice": {"closes": "92 days"}}]`,
    ]))
    expect windows_in(list_two) == ["by Thu 2027-09-30.", "by Sat 2028-09-30."]
  })
}

test "an early exit's dated window moves only if it says so itself" with scenarios {
  (window, days) = each(
    (`{"closes": "2027-09-11", "closes_on_business_days": true}`, "by Mon 2027-09-13."),
    (`{"closes": "2027-09-11"}`, "by Sat 2027-09-11."),
  )
  with_tool(() => {
    write_lease(moving_lease.but([early_exit("2027-11-30", window)]))
    expect windows_in(list_two)[0] == days
  })
}

test "due and a recorded notice go by the day that a window has moved to" with scenarios {
  command = "due lease --now 2027-10-03T09:00 --within 1"
  with_tool(() => {
    write_lease(moving_lease)
    expect outline(command) == [
      "Exits due: 1.",
      "Mon 2027-10-04 23:59-04:00  Lease: Fri 2027-12-31 (end of term)",
      "Fees from today: 200.00. If missed: 1,400.00, up to Sun 2028-12-31.",
    ]

    write_lease(moving_lease.but([recording(["mail 2027-10-01T10:00"])]))
    expect outline(command) == [
      "Exits due: 0.",
      "Lease: Notice sent by mail on Fri 2027-10-01 10:00-04:00 ends it on Fri 2027-12-31 (end of term).",
    ]
  })
}

test "closes_on_business_days has to be true or false" with scenarios {
  (value, reason) = each(
    (`"yes"`, "must be true or false"),
    (`"true"`, "must be true or false"),
    ("1", "must be true or false"),
    ("null", "is null"),
  )
  with_tool(() => {
    write_lease(moving_lease.but([moving_window.replace("true", value)]))
    expect run_command(list_two) == refusal("lease: \"notice.closes_on_business_days\": {reason}")
  })
}

test "a window that's refused is refused even if it moves" with scenarios {
  (window, reason) = each(
    (
      `{"opens": "2027-09-12", "closes": "2027-09-11", "closes_on_business_days": true}`,
      "opens after it closes",
    ),
    (`{"closes": "2027-12-01", "closes_on_business_days": true}`, "closes after that day"),
  )
  with_tool(() => {
    write_lease(moving_lease.but([early_exit("2027-11-30", window)]))
    expect run_command(list_two) == refusal("lease: the window for 2027-11-30 {reason}")
  })
}

// The first term ends on Sat 2027-07-31, and its window closes on the Monday after.
const overrunning_lease =
  moving_lease.but([`"first_term": "7 months"`, term_window(moving("0 days"))])

test "a window that moves past its exit keeps it listed until it closes" with scenarios {
  with_tool(() => {
    write_lease(overrunning_lease)
    for now in ["2027-07-01T09:00", "2027-08-01T09:00", "2027-08-02T23:59"] {
      expect windows_in("exits lease --now {now} -n 1") == ["by Mon 2027-08-02."]
      expect outline("due lease --now {now}")[0] == "Exits due: 1."
    }

    expect outline("due lease --now 2027-08-01T09:00 --within 1")[1..] == [
      "Mon 2027-08-02 23:59-04:00  Lease: Sat 2027-07-31 (end of term)",
      "Fees from today: 0.00. If missed: 1,200.00, up to Mon 2028-07-31.",
    ]

    expect windows_in("exits lease --now 2027-08-03T00:00 -n 1") == ["by Mon 2028-07-31."]
    expect run_command("due lease --now 2027-08-03T00:00").stdout == nothing_due
  })
}

test "a notice in a window that's moved past its exit achieves it, named or not" with scenarios {
  wanted = each("", " --for 2027-07-31")
  with_tool(() => {
    write_lease(overrunning_lease)
    expect run_command("notice lease --by hand --sent 2027-08-02T23:59{wanted}").stdout
      .contains("The last day is Sat 2027-07-31 (end of term).")
    expect run_command("notice lease --by hand --sent 2027-08-03T00:00{wanted}").stdout
      .contains("The last day is Mon 2028-07-31 (end of term).")

    write_lease(overrunning_lease.but([
      recording(["hand 2027-08-02T10:00{wanted.replace("--for ", "")}"]),
    ]))
    expect run_command(list_two).stdout.ends_with("ends it on Sat 2027-07-31 (end of term).\n")
  })
}

test "a letter too slow for a window that's moved past its exit is shown a quicker way"
    with scenarios {
  with_tool(() => {
    write_lease(overrunning_lease)
    verdict = run_command("notice lease --by mail --sent 2027-08-01T09:00").stdout
    expect verdict.contains("TOO LATE for Sat 2027-07-31, which needs it by Mon 2027-08-02.")
    expect verdict.contains("To end it on Sat 2027-07-31, send notice again")
  })
}

test "an exit whose day has passed is a way out that's left, and still has its fee" with scenarios {
  early = early_exit("2027-10-02", moving("0 days"), fee: 500)
  with_tool(() => {
    write_lease(moving_lease.but([
      early,
      `"notice": {"closes": "2027-10-03"}`,
      `"renewals": [{"length": "1 year", "notice": {"closes": "90 days"}}]`,
    ]))
    expect outline("due lease --now 2027-10-03T09:00 --within 1") == [
      "Exits due: 2.",
      "Sun 2027-10-03 23:59-04:00  Lease: Fri 2027-12-31 (end of term)",
      "Fees from today: 200.00. If missed: 500.00, up to Sat 2027-10-02.",
      "Mon 2027-10-04 23:59-04:00  Lease: Sat 2027-10-02 (early exit, for a fee of 500.00)",
      "Fees from today: 500.00. If missed: 1,400.00, up to Sun 2028-12-31.",
    ]

    command = "notice lease --by hand --sent 2027-10-04T09:00"
    expect run_command(command).stdout.ends_with(": 500.00 in 1 payment.\n")
    expect run_command("{command} --fees-from 2027-10-05").stdout
      .ends_with(": 0.00 in 0 payments.\n")
  })
}

const name_this_exit = "  Name this exit in the notice, or it may count for Tue 2027-11-30 (early exit, for a fee of 5,000.00)."

test "an exit has to be named if its safe times would take an earlier one with a fee"
    with scenarios {
  expected = """
    Exits due: 1.

    Wed 2027-09-29 23:59-04:00  Lease: Fri 2027-12-31 (end of term)
      Notice must be received from Thu 2027-09-02 to Sat 2027-10-02.
      Method  First safe time             Last safe time              If sent now
      hand    Thu 2027-09-02 00:00-04:00  Sat 2027-10-02 23:59-04:00  in time
      mail    Mon 2027-08-30 00:00-04:00  Wed 2027-09-29 23:59-04:00  in time
    {name_this_exit}
      Fees from today: 300.00. If missed: 1,500.00, up to Sun 2028-12-31.

    """
  with_tool(() => {
    write_lease(lease.but([
      two_years_entered,
      early_exit("2027-11-30", `{"closes": "30 days"}`, fee: 5000),
    ]))
    expect run_command("notice lease --by hand --sent 2027-10-02T23:59").stdout.ends_with("""
      The last day is Tue 2027-11-30 (early exit, for a fee of 5,000.00).
      Fees due from Sat 2027-10-02 until then: 5,100.00 in 2 payments.

      """)
    expect run_command("due lease --now 2027-09-20T09:00 --within 20")
      == CommandResult { stdout: expected }

    listed = run_command("exits lease --now 2027-09-20T09:00 -n 3").stdout
    expect listed.count("Name this exit") == 1
    expect listed.contains("in time\n{name_this_exit}\n\nSun 2028-12-31: end of term\n")
  })
}

test "an exit only has to be named if a paid one's window shares a day from today on"
    with scenarios {
  closing = early_exit("2027-11-30", `{"closes": "2027-09-20"}`, fee: 5000)
  opening = early_exit("2027-11-30", `{"opens": "2027-10-02", "closes": "30 days"}`, fee: 5000)
  opening_later =
    early_exit("2027-11-30", `{"opens": "2027-10-03", "closes": "30 days"}`, fee: 5000)
  (early, on_20th, on_21st) = each(
    (closing, true, false),
    (opening, true, true),
    (opening_later, false, false),
    (early_exit("2027-11-30", `{"closes": "30 days"}`), false, false),
  )
  command = each("exits lease", "due lease --within 20")
  with_tool(() => {
    write_lease(lease.but([two_years_entered, early]))
    for (now, is_told) in [("2027-09-20T09:00", on_20th), ("2027-09-21T09:00", on_21st)] {
      lines = run_command("{command} --now {now}").stdout.lines()
      expect lines.any(line => line.contains("Fri 2027-12-31"))
      expect lines.filter(line => line.contains("Name this exit"))
        == if is_told { [name_this_exit] } else { [] }
    }
  })
}

test "due says why nothing is due for a contract that it takes to have ended" with scenarios {
  with_tool(() => {
    write_lease(lease.but([
      two_years_entered,
      early_exit("2027-06-30", `{"closes": "3 months"}`, fee: 1000),
      recording(["hand 2027-03-15T10:00"]),
    ]))
    expect run_command("due lease --now 2027-09-20T09:00").stdout == """
      Exits due: 0.

      Lease: Notice sent by hand on Mon 2027-03-15 10:00-04:00 ends it on Wed 2027-06-30 (early exit, for a fee of 1,000.00).

      """
  })
}

// Monthly terms, of which July's ends on a Saturday and takes notice until the Monday after.
const monthly_lease = moving_lease.but([
  `"first_term": "1 month"`,
  `"renewals": [{"length": "1 month"}]`,
  term_window(moving("0 days")),
])

const yearly_in_arrears = `"fee": {"amount": 1200, "per": "1 year", "paid": "in_arrears"}`

test "due confirms a notice that's sent after its exit's last day" with scenarios {
  with_tool(() => {
    write_lease(monthly_lease.but([yearly_in_arrears, recording(["hand 2027-08-02T10:00"])]))
    expect outline("due lease --now 2027-08-02T11:00") == [
      "Exits due: 0.",
      "Lease: Notice sent by hand on Mon 2027-08-02 10:00-04:00 ends it on Sat 2027-07-31 (end of term).",
    ]
  })
}

const same_business_day =
  `"methods": [{"name": "email", "received_after": "0 business days", "cutoff": "17:00"}]`

test "an email that counts on the same business day isn't received on a Saturday" with scenarios {
  list = "exits lease --now 2027-09-20T09:00 -n 1"
  with_tool(() => {
    write_lease(lease.but([same_business_day, two_years_entered]))
    expect run_command(list).stdout.ends_with("  Fri 2027-10-01 16:59-04:00  in time\n")

    verdict = run_command("notice lease --by email --sent 2027-10-01T17:00").stdout
    expect verdict.contains("received on Mon 2027-10-04.\nTOO LATE for Fri 2027-12-31,")
    expect verdict.contains(": 1,500.00 in 15 payments.")

    write_lease(lease.but([same_business_day]))
    expect run_command(list).stdout.contains("holidays may be missing for 2027, and")
  })
}

test "a window of 0 business days still closes on the last day, whatever that is" with scenarios {
  with_tool(() => {
    write_lease(lease.but([`"first_term": "7 months"`, `"notice": {"closes": "0 business days"}`]))
    expect windows_in(list_one) == ["by Sat 2027-07-31."]
  })
}

const hand_in_on_monday = "notice lease --by hand --sent 2027-08-02T10:00"

test "a bill that only falls due because of a notice isn't taken as paid before it" with scenarios {
  with_tool(() => {
    write_lease(monthly_lease.but([yearly_in_arrears]))
    expect run_command(hand_in_on_monday).stdout.ends_with("""
      The last day is Sat 2027-07-31 (end of term).
      Fees due from Mon 2027-08-02 until then: 1,200.00 in 1 payment.

      """)
    expect run_command("{hand_in_on_monday} --fees-from 2027-08-03").stdout
      .ends_with(": 0.00 in 0 payments.\n")
    expect outline("due lease --now 2027-08-02T09:00 --within 0")[2..]
      == ["Fees from today: 1,200.00. If missed: 1,200.00, up to Tue 2027-08-31."]

    write_lease(monthly_lease.but([
      `"fee": {"amount": 100, "per": "1 month", "paid": "in_arrears"}`,
    ]))
    expect run_command(hand_in_on_monday).stdout.ends_with(": 0.00 in 0 payments.\n")
  })
}

test "a bill that an exit brings forward is prorated, and comes with the exit's fee"
    with scenarios {
  sent = each("2027-07-30T10:00", "2027-08-02T10:00")
  with_tool(() => {
    write_lease(lease.but([
      two_years_entered,
      `"fee": {"amount": 3650, "per": "1 year", "paid": "in_arrears", "prorated": true}`,
      early_exit("2027-07-31", moving("0 days"), fee: 50),
    ]))
    expect run_command("notice lease --by hand --sent {sent}").stdout
      .ends_with(": 2,170.00 in 2 payments.\n")
  })
}

test "due says how much of a prorated fee that's been paid is used up by missing it"
    with scenarios {
  prorated = `"fee": {"amount": 12000, "per": "1 year", "prorated": true}`
  looks_free = "  Fees from today: 0.00. If missed: 0.00, up to Sun 2027-02-28.\n"
  (fee, options, ending) = each(
    (
      prorated,
      "2027-01-18T09:00 --within 5",
      "{looks_free}  Missing it also uses up 920.55 paid in advance.\n",
    ),
    (prorated.replace(`, "prorated": true`, ""), "2027-01-18T09:00 --within 5", looks_free),
    (
      prorated,
      "2027-01-01T09:00 --within 20",
      "  Fees from today: 1,019.18. If missed: 1,939.73, up to Sun 2027-02-28.\n",
    ),
  )
  with_tool(() => {
    write_lease(lease.but([
      two_years_entered,
      fee,
      `"first_term": "1 month"`,
      `"renewals": [{"length": "1 month"}]`,
      `"notice": {"closes": "10 days"}`,
    ]))
    expect run_command("due lease --now {options}").stdout.ends_with(ending)
  })
}

test "due says that missing an exit uses up a fee that fell due after its last day" with scenarios {
  with_tool(() => {
    write_lease(monthly_lease)
    expect run_command("due lease --now 2027-08-02T09:00 --within 0").stdout.ends_with("""
        Fees from today: 0.00. If missed: 0.00, up to Tue 2027-08-31.
        Missing it also uses up 100.00 paid in advance.

      """)
  })
}

test "exits and notice both warn of a year with no holidays" with scenarios {
  with_copier(() => {
    for command in [
      "exits copier --now 2027-07-01T09:00 -n 2",
      "notice copier --by mail --sent 2028-09-20T12:00",
    ] {
      expect run_command(command).stdout.contains("holidays may be missing for 2028, and")
    }
  })
}

test "the holiday warning covers the years between a safe time and its exit" with scenarios {
  dated = usual.but([
    `"name": "Lease"`,
    `"starts": "2027-02-01"`,
    `"first_term": "2029-01-31"`,
    `"notice": {"closes": "2028-01-04"}`,
    `"renewals": [{"length": "1 year", "notice": {"closes": "90 days"}}]`,
    `"methods": [{"name": "mail", "received_after": "3 business days"}]`,
  ])
  with_tool(() => {
    command = "exits lease --now 2027-06-01T09:00 -n 1"
    write_lease(dated.but([`"holidays": ["2027-07-05", "2029-12-25"]`]))
    unsure = run_command(command).stdout
    expect unsure.contains("Thu 2027-12-30 23:59")
    expect unsure.contains("holidays may be missing for 2028, and")

    write_lease(dated.but([`"holidays": ["2027-07-05", "2028-01-03", "2029-12-25"]`]))
    sure = run_command(command).stdout
    expect sure.contains("Wed 2027-12-29 23:59") and not sure.contains("Warning")
  })
}

test "New Year's Day doesn't hide a year of missing holidays" with scenarios {
  (more, last_safe, is_warned) = each(
    ("", "Sun 2027-09-05", true),
    (`, "2027-09-06"`, "Thu 2027-09-02", true),
    (`, "2027-09-06", "2027-12-24"`, "Thu 2027-09-02", false),
    (`, "2027-09-06", "2028-01-01"`, "Thu 2027-09-02", false),
  )
  warning = "\nWarning: holidays may be missing for 2027, and one could move these dates.\n"
  with_tool(() => {
    write_lease(usual.but([
      `"notice": {"closes": "115 days"}`,
      business_day_mail,
      `"holidays": ["2026-12-25", "2027-01-01"` + more + "]",
    ]))
    expect run_command(list_one).stdout
      .ends_with("{last_safe} 23:59-04:00  in time\n" + if is_warned { warning } else { "" })
  })
}

import ./helpers { contract_with, moment }

fn listed(fields: [Str], now: Str) -> List<Text> {
  coming_exits(contract_with(fields), moment(now), 2).map(coming => {
    "{coming.exit.last_day} {coming.deadlines.map(deadline => deadline.if_sent_now.name).join(" ")}"
  })
}

test "an exit counts while any method can still reach it" {
  expect listed([], "2027-10-02 23:59:59-04:00")
    == ["2027-12-31 in_time too_late", "2028-12-31 too_early too_early"]
}

test "a missed exit is shown through its last day, but isn't counted" {
  later: List<Text> = ["2028-12-31 too_early too_early", "2029-12-31 too_early too_early"]
  expect listed([], "2027-12-31 23:59-05:00") == ["2027-12-31 too_late too_late"] + later
  expect listed([], "2028-01-01 00:00-05:00") == later
}

expect listed([`"renewals": []`], "2027-01-01 12:00Z").is_empty()

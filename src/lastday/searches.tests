// Which of the searches for an exit give up before a settled end. Each one's own tests have its
// limit.
import ./agendas
import ./chances
import ./drafts { early_exit, recording, saturday_window, thursdays_closed, usual, weekly_renewals }
import ./helpers { date, moment }
import ./listings
import ./notices { Notice }

// A notice that went by sea ends it with the 250th weekly term. Before that, mail can only hit the
// early exit, which has a fee, and the 230th term, which ends on 2032-05-28.
const settled_far_off = usual.but([
  saturday_window,
  weekly_renewals,
  early_exit("2027-11-30", `{"opens": "2 months", "closes": "1 month"}`, fee: 500),
  `"methods": [{"name": "mail", "received_after": "2 days", "sent_on_business_days": true}, {"name": "sea", "received_after": "2021 days"}]`,
  thursdays_closed("2027-01-01", "2033-01-01", but_for: ["2032-02-26"]),
  recording(["sea 2027-01-04T10:00 2032-10-15"]),
])

const now = moment("2027-02-01 12:00Z")

// The exits that a letter is shown to send again for.
fn shown_to_letter(wanted: Str) -> List<Text> {
  contract = settled_far_off.contract()
  notice = Notice { method: contract.method("mail"), sent: now, wanted: date(wanted) }
  chances.second_chances(contract, notice, notices.assess(contract, notice)).offered
    .map(chance => "{chance.exit.last_day}")
}

test "a list gives up after 200 renewals, even if there's a settled end" {
  listing = listings.coming_exits(settled_far_off.contract(), now, 2)
  expect listing.settled?.exit.last_day == date("2032-10-15")
  expect listing.searched_to == date("2031-10-31")
}

test "the search for a free exit gives up after 200 renewals, even if there's a settled end" {
  expect shown_to_letter("2027-11-30") == ["2027-11-30"]
}

test "the search for a new notice's exit goes all the way to a settled end" {
  expect shown_to_letter("2027-12-31") == ["2032-05-28"]
}

test "the search for a way out once an exit is missed goes all the way to a settled end" {
  due = agendas.agenda(settled_far_off.contract(), now, 300).due
  expect due.map(exit => exit.if_missed.cheapest?.last_day) == [some(date("2032-05-28"))]
}

// When a search for an exit in reach gives up.
//
// A weekly term whose window is a Saturday may never be in reach, and trying all up to 9999 would
// take minutes. So a search gives up once it has tried 200 in vain. It only counts terms of the
// renewal that repeats forever, after any early exit, so it never gives up on a contract that runs
// out.

import ./contracts { Contract }
import ./exits { Exit }

const max_tries = 200

// The searches differ in three ways, and users can see each in how far they're told that it went.
// - `counts_missed`: an exit that's already missed is one of the 200.
// - `in_a_row`: the count starts again after any exit that isn't one of them.
// - `reaches_end`: there's no limit if a notice ends the contract, so the search goes all the way.
pub table Purpose | counts_missed: Bool | in_a_row: Bool | reaches_end: Bool {
  listing         | false               | true           | false  // listings.coming_exits
  new_notice      | true                | false          | true   // chances.first_in_reach
  free_exit       | false               | false          | false  // chances.free_exit_after
  way_out         | false               | false          | true   // costs.if_missed
}

pub data Search {
  purpose: Purpose,
  has_end: Bool,  // Whether a notice ends the contract, so that only the exits before then matter.
  tries: Int = 0,
}

// Takes note of the next exit that the search has looked at, and returns whether to stop there. One
// that counts missed exits needn't work out `is_missed`.
pub fn Search.gives_up_at(
  edit self,
  contract: Contract,
  exit: Exit,
  is_in_reach: Bool,
  is_missed: Bool? = none,
) -> Bool {
  claim @purpose == old @purpose and @has_end == old @has_end
  claim if result {
    contract.expires is none and not is_in_reach and not (@has_end and @purpose.reaches_end)
  }

  if @has_end and @purpose.reaches_end { return false }

  is_in_vain = not is_in_reach
    and (@purpose.counts_missed or is_missed == false)
    and contract.only_repeats_from(exit)
  if is_in_vain { @tries += 1 } else if @purpose.in_a_row { @tries = 0 }
  is_in_vain and @tries == max_tries
}

// Claims about several calls together. The package doesn't call anything here.

import ./missing { Gap, Gaps }
import ./supply
import ./totals { Limits, Piece, TooLarge }
import ./usable

// What `totals.gaps` claims of the gaps that remain is true of the list that a caller collects.
pub fn collected(take gaps: Gaps) -> List<Gap> {
  claim result == (old gaps).remaining()

  (take gaps).list()
}

// `fewest` and `nearest` promise to answer if the usable entries are easy. So they also answer if
// all the entries are.
pub proof fn usable_entries_stay_easy(pieces: [Piece], target: Int, limits: Limits) {
  require supply.are_valid(pieces), Int.min_value() <= target <= Int.max_value()
  claim if totals.is_easy(pieces, target, limits) {
    totals.is_easy(usable.usable_part(pieces, :whole(target)), target, limits)
  }

  usable.is_no_harder(pieces, target)
}

// What `fewest` answers without the unusable entries, it doesn't refuse with them.
pub fn fewest_allows_unusable_entries(pieces: [Piece], target: Int, limits: Limits) -> Bool {
  claim result

  entries = usable.entries(pieces, :whole(target))
  prove usable.usable_part(entries, :whole(target)) == entries
  _ = totals.fewest(entries, target, limits) catch _ { return true }
  _ = totals.fewest(pieces, target, limits) catch failure { return failure is not TooLarge(_) }
  true
}

// The same for `nearest`.
pub fn nearest_allows_unusable_entries(pieces: [Piece], target: Int, limits: Limits) -> Bool {
  claim result

  entries = usable.entries(pieces, :whole(target))
  prove usable.usable_part(entries, :whole(target)) == entries
  _ = totals.nearest(entries, target, limits) catch _ { return true }
  _ = totals.nearest(pieces, target, limits) catch failure { return failure is not TooLarge(_) }
  true
}

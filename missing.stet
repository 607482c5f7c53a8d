// Reads the runs of missing totals off a list of the reachable ones.

import ./supply { rises_within }

// The totals from `first` to `last`, both included, none of which can be made.
pub data Gap { first: Int, last: Int }

// Gives the gaps in rising order, to a `for` loop or to `list()`.
//
// It isn't a List because one may not fit where the totals do. If the sizes share a factor, every
// total has a gap after it, and a gap takes twice the memory of a total.
pub type Gaps { totals: List<Int>, up_to: Int, passed: Size }
  claim rises_within(@totals, @up_to)

// The gaps that follow each of these rising totals, as far as `up_to`.
pub fn gaps_after(take totals: List<Int>, up_to: Int) -> Gaps {
  proved require rises_within(totals, up_to)
  claim result.remaining() == gaps_from(old totals, up_to, 0)

  Gaps { totals, up_to, passed: 0 }
}

pub Gaps is Iterator {
  fn next(edit self) -> Gap? {
    claim never panics
    claim never allocates
    claim terminates
    claim if result is some(gap) {
      (old self).remaining() == [gap] + @remaining()
    } else {
      (old self).remaining().size == 0 and @remaining().size == 0
    }

    while @passed < @totals.size {
      made = @totals[@passed]
      @passed += 1
      last = if @passed < @totals.size { @totals[@passed] - 1 } else { @up_to }
      if made < last { return Gap { first: made + 1, last } }
    }

    none
  }
}

// The gaps that are still to come, in order.
pub spec fn Gaps.remaining(self) -> [Gap] { gaps_from(@totals, @up_to, @passed) }

pub spec fn Gap.has(self, total: Int) -> Bool { @first <= total <= @last }

// The gaps rise, stay within the bound, and never touch.
pub spec fn rise_apart(gaps: [Gap], up_to: Int) -> Bool {
  every at in 0..gaps.size {
    0 <= gaps[at].first <= gaps[at].last <= up_to
      and every earlier in 0..at { gaps[earlier].last + 1 < gaps[at].first }
  }
}

// The gaps that follow `totals[at]` and each later total.
pub spec fn gaps_from(totals: [Int], up_to: Int, at: Int) -> [Gap] {
  require rises_within(totals, up_to), up_to <= Int.max_value(), at >= 0
  decreases totals.size - at

  if at >= totals.size { return [] }
  later = gaps_from(totals, up_to, at + 1)
  last = if at + 1 < totals.size { totals[at + 1] - 1 } else { up_to }
  if totals[at] < last { [Gap { first: totals[at] + 1, last }] + later } else { later }
}

// From `totals[at]` up to the bound, each total is either listed or in one gap, and never both.
pub proof fn gaps_hold_the_rest(totals: [Int], up_to: Int, at: Int) {
  require rises_within(totals, up_to), up_to <= Int.max_value(), 0 <= at < totals.size
  decreases totals.size - at

  spec found = gaps_from(totals, up_to, at)

  claim rise_apart(found, up_to) and every gap in found { totals[at] < gap.first }
  claim every gap in found {
    every total in totals { not gap.has(total) }
  }

  claim every total in totals[at]..=up_to {
    totals.has(total) or any gap in found { gap.has(total) }
  }

  if at + 1 < totals.size { gaps_hold_the_rest(totals, up_to, at + 1) }
}

// Reads the runs of missing totals off a list of the reachable ones.

// The totals from `first` to `last`, both included, none of which can be made.
pub data Gap { first: Int, last: Int }

// Gives the gaps in rising order, to a `for` loop or to `list()`.
//
// It isn't a List because one may not fit where the totals do. If the sizes share a factor, every
// total has a gap after it, and a gap takes twice the memory of a total.
pub type Gaps { totals: List<Int>, up_to: Int, passed: Size }

// The gaps that follow each of these rising totals, as far as `up_to`.
pub fn gaps_after(take totals: List<Int>, up_to: Int) -> Gaps { Gaps { totals, up_to, passed: 0 } }

pub Gaps is Iterator {
  fn next(edit self) -> Gap? {
    while @passed < @totals.size {
      made = @totals[@passed]
      @passed += 1
      last = if @passed < @totals.size { @totals[@passed] - 1 } else { @up_to }
      if made < last { return Gap { first: made + 1, last } }
    }

    none
  }
}

// Picks the cheaper method, and gives the two one interface.

import ../budget { Limits }
import ./bundles { Best, Bundle, Side }
import ./halves { Halves }
import ./totals_table { Table }

pub type Search = by_table(Table) | by_halves(Halves)

// Does the work for the totals from 0 to `reach`, unless it's refused. `selections` is how many
// choices the caller will ask for.
pub fn Search.build(bundles: [Bundle], reach: Int, selections: Int, limits: Limits) -> Search {
  claim if fails { Table.build never called and Halves.build never called }

  match limits.cheaper(totals_table.cost(bundles, reach, selections), halves.cost(bundles)) {
    :by_table => :by_table(Table.build(bundles, reach))
    :by_halves => :by_halves(Halves.build(bundles, reach))
  }
}

// Every total from 0 to `reach` that the bundles make, in rising order, unless it's refused.
pub fn every_total(bundles: [Bundle], reach: Int, limits: Limits) -> List<Int> {
  claim if fails { Table.build never called and halves.totals never called }

  match limits.cheaper(
    totals_table.cost(bundles, reach, selections: 0),
    halves.totals_cost(bundles),
  ) {
    :by_table => Table.build(bundles, reach).totals()
    :by_halves => halves.totals(bundles, reach)
  }
}

// What a search found, and the bundles that make it.
pub data Choice { best: Best, bundles: List<Bundle> }

// Chooses the total that's nearest to `target` on one side, with the fewest pieces. `bundles` are
// those that the search was built from.
pub fn Search.nearest(self, bundles: [Bundle], target: Int, side: Side) -> Choice? {
  match self {
    :by_table(built) => {
      best = try built.nearest(target, side)
      Choice { best, bundles: totals_table.choose(bundles, best.total) }
    }
    :by_halves(built) => {
      pair = try built.nearest(target, side)
      Choice { best: pair.best, bundles: built.choose(bundles, pair) }
    }
  }
}

// Picks the cheaper method, and gives the two one interface.

import ../budget { Limits }
import ./bundles { Bundle, Choice }
import ./halves { Halves }
import ./totals_table { Table }

pub type Search = by_table(Table) | by_halves(Halves)

// Does the work for the totals from 0 to `reach`, unless it's refused. `selections` is how many
// choices the caller will ask for.
pub fn Search.build(bundles: [Bundle], reach: Int, selections: Int, limits: Limits) -> Search {
  match limits.cheaper(totals_table.cost(bundles, reach, selections), halves.cost(bundles)) {
    :by_table => :by_table(Table.build(bundles, reach))
    :by_halves => :by_halves(Halves.build(bundles, reach))
  }
}

// Chooses the bundles that make `target` with the fewest pieces, if any do.
pub fn Search.exactly(self, bundles: [Bundle], target: Int) -> Choice? {
  match self {
    :by_table(built) => built.exactly(bundles, target)
    :by_halves(built) => built.exactly(bundles, target)
  }
}

// Picks the cheaper method, and gives the two one interface.

import ../budget { Limits }
import ../supply { Piece, are_valid, can_make, can_take, rises_within }
import ./bundles {
  Best, Bundle, Side, add_up_to, are_among, come_from, has_every_total, is_nearest, loses_nothing,
  made_totals_can_be_made, makes, makes_each, pack,
}
import ./halves { Halves }
import ./totals_table { Table }

type Built = by_table(Table) | by_halves(Halves)

// Knows the totals from 0 to `reach` that the bundles make.
pub type Search { pub readonly bundles: List<Bundle>, pub readonly reach: Int, built: Built }
  claim match @built {
    :by_table(built) => built.covers(@bundles, @reach)
      and built.is_made_by(@bundles)
      and totals_table.fits(@bundles, @reach)
    :by_halves(built) => built.covers(@bundles, @reach) and built.is_made_by(@bundles)
  }

// Does the work, unless it's refused. `selections` is how many choices the caller will ask for.
pub fn Search.build(pieces: [Piece], reach: Int, selections: Int, limits: Limits) -> Search {
  require reach >= 0, 1 <= selections <= 2
  proved require are_valid(pieces)
  claim if succeeds {
    result.reach == reach
      and loses_nothing(result.bundles, pieces, reach)
      and come_from(result.bundles, pieces)
  }

  claim if fails { Table.build never called and Halves.build never called }

  method = limits.cheaper(totals_table.cost(pieces, reach, selections), halves.cost(pieces, reach))
  bundles = pack(pieces, reach)
  built: Built = match method {
    :by_table => :by_table(Table.build(bundles, reach))
    :by_halves => :by_halves(Halves.build(bundles, reach))
  }

  Search { bundles, reach, built }
}

// What a search found, and the bundles that make it.
pub data Choice { best: Best, bundles: List<Bundle> }

// Chooses the total that's nearest to `target` on one side, with the fewest pieces.
pub fn Search.nearest(self, target: Int, side: Side) -> Choice? {
  require 0 <= target <= @reach
  claim is_nearest(result?.best, @bundles, @reach, target, side)
  claim if side == :below { result is not none }
  claim if result is some(choice) {
    are_among(choice.bundles, @bundles) and add_up_to(choice.bundles, choice.best)
  }

  // Taking nothing is always a choice.
  prove makes(@bundles, 0, 0)

  match @built {
    :by_table(built) => {
      best = try built.nearest(target, side)
      Choice { best, bundles: built.choose(@bundles, best) }
    }
    :by_halves(built) => {
      found = built.nearest(target, side)
      proof halves.nearest_pair_is_nearest(built, found?.best, @bundles, @reach, target, side)
      pair = try found
      Choice { best: pair.best, bundles: built.choose(@bundles, pair) }
    }
  }
}

// Every total from 0 to `reach` that the pieces make, in rising order, unless it's refused.
pub fn every_total(pieces: [Piece], reach: Int, limits: Limits) -> List<Int> {
  proved require are_valid(pieces) and reach >= 0
  claim if succeeds {
    rises_within(result, reach) and every total in result { can_make(pieces, total) }
  }

  claim every total in 0..=reach {
    every count in 0..=total {
      if succeeds and can_take(pieces, total, count) { result.has(total) }
    }
  }

  claim if fails { Table.build never called and halves.totals never called }

  by_table = totals_table.cost(pieces, reach, selections: 0)
  method = limits.cheaper(by_table, halves.totals_cost(pieces, reach))
  bundles = pack(pieces, reach)
  listed = match method {
    :by_table => Table.build(bundles, reach).totals()
    :by_halves => halves.totals(bundles, reach)
  }

  prove has_every_total(listed, bundles, reach) and makes_each(bundles, listed)
  proof made_totals_can_be_made(pieces, bundles, listed)
  listed
}

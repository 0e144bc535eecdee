// Finds the cells that are most responsible for a reversal, by asking what would happen without
// them. It sets aside the cell that does most to keep the slopes apart, and then the next, until
// the reversal is gone. That's quick, but a cleverer choice might need fewer cells.
import ./comparison { Comparison, Lens, Summary, compare }
import ./grid { Cell, Grid, Spot, all_spots }

// `after` is the comparison once this cell and those before it have been corrected.
pub data Culprit { spot: Spot, people: Int, after: Comparison }

// `corrected` is the grid with all of the culprits corrected.
pub data Blame { culprits: List<Culprit>, corrected: Grid }

// A biased survey is corrected by reaching everyone in a cell. Grouping can't be corrected in that
// way, so there the cell's people are left out.
fn correct(cell: Cell, lens: Lens) -> Cell {
  match lens {
    :selection => Cell { ..cell, reach: :full }
    :grouping => Cell { reach: cell.reach }
  }
}

fn people_at_stake(grid: Grid, spot: Spot, lens: Lens) -> Int {
  grid.count(spot, if lens == :selection { :missed } else { :everyone })
}

pub fn blame(grid: Grid, lens: Lens) -> Blame {
  // Cells are blamed just when there's a reversal, and correcting those cells alone ends it.
  claim result.culprits.is_empty() == not compare(grid, lens).verdict().is_reversal
  claim not compare(result.corrected, lens).verdict().is_reversal
  claim every spot: Spot {
    is_as_blamed(result.corrected, spot, grid, result.culprits, lens)
  }

  var corrected = grid, culprits = List<Culprit>(), found = compare(grid, lens)
  while found.verdict().is_reversal {
    invariant found == compare(corrected, lens)
    invariant if culprits.is_empty() {
      corrected == grid
    } else {
      compare(grid, lens).verdict().is_reversal
    }

    spot = most_responsible(corrected, found)
    people = people_at_stake(corrected, spot, lens)
    corrected.put(spot, correct(corrected.at(spot), lens))
    found = compare(corrected, lens)
    culprits.push(Culprit { spot, people, after: found })
  }

  Blame { culprits, corrected }
}

spec fn is_as_blamed(
  corrected: Grid,
  spot: Spot,
  grid: Grid,
  culprits: [Culprit],
  lens: Lens,
) -> Bool {
  is_blamed = culprits.any(culprit => culprit.spot == spot)
  corrected.at(spot) == if is_blamed { correct(grid.at(spot), lens) } else { grid.at(spot) }
}

// Of cells that tie, this takes the lowest, and then the one furthest left.
fn most_responsible(grid: Grid, found: Comparison) -> Spot {
  reversed = found.reversed_parts()
  sign = if found.overall.trend?.direction() == :rising { 1.0 } else { -1.0 }
  var best: Spot? = none, narrowest = 0.0
  for spot in all_spots {
    if people_at_stake(grid, spot, found.lens) == 0 { continue }
    overall = slope_if_corrected(found.overall, grid, spot, found.lens)
    var gap = 0.0
    for part in reversed {
      gap += sign * (overall - slope_if_corrected(part, grid, spot, found.lens))
    }

    if best is none or gap < narrowest { (best, narrowest) = (spot, gap) }
  }

  // With nobody left out of the survey, or nobody left at all, there could be no reversal.
  best else panic("a reversal has no cells behind it")
}

// A trend that would vanish counts as flat, since neither can be part of a reversal.
fn slope_if_corrected(summary: Summary, grid: Grid, spot: Spot, lens: Lens) -> F64 {
  cell = grid.at(spot)
  change = correct(cell, lens).count(spot, summary.who) - cell.count(spot, summary.who)
  summary.trend?.adding(change, spot)?.slope() else 0.0
}

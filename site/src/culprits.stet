// Finds the cells that are most responsible for a reversal, by asking what would happen without
// them. It sets aside the cell that does most to keep the slopes apart, and then the next, until
// the reversal is gone. That's quick, but a cleverer choice might need fewer cells.
import ./comparison { Comparison, Lens, Summary, compare, reversals_are_real }
import ./grid { Cell, Grid, Spot, Who, all_spots }
import ./trend { points_of, run_needs_variation }

// `after` is the comparison once this cell and those before it have been corrected.
pub data Culprit { spot: Spot, people: Int, after: Comparison }

// `corrected` is the grid with all of the culprits corrected.
pub data Blame { culprits: List<Culprit>, corrected: Grid }

// A biased survey is corrected by reaching everyone in a cell. Grouping can't be corrected in that
// way, so there the cell's people are left out.
fn correct(cell: Cell, lens: Lens) -> Cell {
  claim if lens == :selection {
    result.people == cell.people and every spot: Spot { result.count(spot, :missed) == 0 }
  } else {
    result.size() == 0 and result.reach == cell.reach
  }

  match lens {
    :selection => Cell { ..cell, reach: :full }
    :grouping => Cell { reach: cell.reach }
  }
}

fn correct_all(grid: Grid, spots: [Spot], lens: Lens) -> Grid {
  claim every spot: Spot {
    result.at(spot) == if spots.has(spot) { correct(grid.at(spot), lens) } else { grid.at(spot) }
  }

  var corrected = grid
  for spot in spots { corrected.put(spot, correct(grid.at(spot), lens)) }

  corrected
}

// Whether correcting these cells alone would leave no reversal.
fn is_enough(grid: Grid, spots: [Spot], lens: Lens) -> Bool {
  not compare(correct_all(grid, spots, lens), lens).verdict().is_reversal
}

fn without(spots: [Spot], spot: Spot) -> List<Spot> { spots.filter(other => other != spot) }

fn people_at_stake(grid: Grid, spot: Spot, lens: Lens) -> Int {
  grid.count(spot, if lens == :selection { :missed } else { :everyone })
}

pub fn blame(grid: Grid, lens: Lens) -> Blame {
  // Cells are blamed just when there's a reversal, and correcting those cells alone ends it.
  claim result.culprits.is_empty() == not compare(grid, lens).verdict().is_reversal
  claim not compare(result.corrected, lens).verdict().is_reversal
  claim every spot: Spot {
    is_as_blamed(result.corrected, spot, grid, result.culprits, lens)
  }

  // A cell is blamed once at most, and only for people who are really there.
  claim are_distinct(result.culprits) and are_counted_from(grid, result.culprits, lens)

  // Every blamed cell is needed, and if any one cell would do, no more than one is blamed.
  spec spots = result.culprits.map(culprit => culprit.spot)
  claim every spot in spots { not is_enough(grid, without(spots, spot), lens) }
  claim if all_spots.any(spot => is_enough(grid, [spot], lens)) { spots.size <= 1 }

  claim never panics
  claim terminates

  var corrected = grid, culprits = List<Culprit>(), found = compare(grid, lens)
  while found.verdict().is_reversal {
    invariant found == compare(corrected, lens)
    invariant if culprits.is_empty() {
      corrected == grid
    } else {
      compare(grid, lens).verdict().is_reversal
    }

    invariant every spot: Spot { is_as_blamed(corrected, spot, grid, culprits, lens) }
    invariant are_distinct(culprits) and are_counted_from(grid, culprits, lens)
    decreases all_at_stake(corrected, lens)

    spot = most_responsible(corrected, found)
    people = people_at_stake(corrected, spot, lens)
    spec before = corrected
    corrected.put(spot, correct(corrected.at(spot), lens))
    proof correcting_makes_progress(before, corrected, spot, lens)
    found = compare(corrected, lens)
    culprits.push(Culprit { spot, people, after: found })
  }

  Blame { culprits, corrected }
}

spec fn is_as_blamed(
  corrected: Grid,
  spot: Spot,
  grid: Grid,
  culprits: [Culprit],
  lens: Lens,
) -> Bool {
  is_blamed = culprits.any(culprit => culprit.spot == spot)
  corrected.at(spot) == if is_blamed { correct(grid.at(spot), lens) } else { grid.at(spot) }
}

spec fn are_distinct(culprits: [Culprit]) -> Bool {
  every later in 0..culprits.size {
    every earlier in 0..later { culprits[earlier].spot != culprits[later].spot }
  }
}

spec fn are_counted_from(grid: Grid, culprits: [Culprit], lens: Lens) -> Bool {
  who = if lens == :selection { Who.missed } else { :everyone }
  every culprit in culprits {
    0 < culprit.people and culprit.people == grid.count(culprit.spot, who)
  }
}

// Of cells that tie, this takes the lowest, and then the one furthest left.
fn most_responsible(grid: Grid, found: Comparison) -> Spot {
  proved require found == compare(grid, found.lens) and found.verdict().is_reversal
  claim people_at_stake(grid, result, found.lens) > 0
  claim never panics
  claim terminates

  reversed = found.reversed_parts()
  sign = if found.overall.trend?.direction() == :rising { 1.0 } else { -1.0 }
  var best: Spot? = none, narrowest = 0.0
  proof a_reversal_has_people_at_stake(grid, found.lens)
  for at, spot in all_spots {
    invariant match best {
      some(chosen) => people_at_stake(grid, chosen, found.lens) > 0
      none => every i in 0..at { people_at_stake(grid, all_spots[i], found.lens) == 0 }
    }

    if people_at_stake(grid, spot, found.lens) == 0 { continue }
    overall = slope_if_corrected(found.overall, grid, spot, found.lens)
    var gap = 0.0
    for part in reversed {
      gap += sign * (overall - slope_if_corrected(part, grid, spot, found.lens))
    }

    if best is none or gap < narrowest { (best, narrowest) = (spot, gap) }
  }

  best else panic("a reversal has no cells behind it")
}

// A trend that would vanish counts as flat, since neither can be part of a reversal.
fn slope_if_corrected(summary: Summary, grid: Grid, spot: Spot, lens: Lens) -> F64 {
  proved require summary.trend is not some(trend) or trend.fits_a_grid()
  claim never panics

  cell = grid.at(spot)
  change = correct(cell, lens).count(spot, summary.who) - cell.count(spot, summary.who)
  summary.trend?.adding(change, spot)?.slope() else 0.0
}

spec fn all_at_stake(grid: Grid, lens: Lens) -> Int {
  claim result >= 0

  all_spots.sum(spot => people_at_stake(grid, spot, lens))
}

// The search ends, since each correction leaves fewer people at stake.
proof fn correcting_makes_progress(before: Grid, after: Grid, spot: Spot, lens: Lens) {
  require people_at_stake(before, spot, lens) > 0
  require every other: Spot {
    after.at(other) == if other == spot { correct(before.at(spot), lens) } else { before.at(other) }
  }

  claim all_at_stake(after, lens) < all_at_stake(before, lens)

  sum_differs_at(
    all_spots,
    spot.position(),
    each => people_at_stake(before, each, lens),
    each => people_at_stake(after, each, lens),
  )
}

// With nobody left out of the survey, or nobody left at all, there could be no reversal.
proof fn a_reversal_has_people_at_stake(grid: Grid, lens: Lens) {
  require compare(grid, lens).verdict().is_reversal
  claim any i in 0..all_spots.size { people_at_stake(grid, all_spots[i], lens) > 0 }

  if all_spots.any(spot => people_at_stake(grid, spot, lens) > 0) { return }
  reversals_are_real(grid, lens)
  if lens == :selection {
    prove points_of(grid, :surveyed) == points_of(grid, :everyone)
  } else {
    run_needs_variation(points_of(grid, :everyone))
  }
}

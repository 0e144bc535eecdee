// Finds the cells that are most responsible for a reversal, by asking what would happen without
// them. If no one cell would end it, this sets aside the cell that does most to keep the slopes
// apart, and then the next, until the reversal is gone. Then it puts back any that weren't needed.
// That's quick, but a cleverer choice might need fewer cells.
import ./comparison { Comparison, Lens, Summary, compare, reversals_are_real }
import ./grid { Cell, Grid, Spot, Who, all_spots }
import ./trend { points_of, run_needs_variation }

// `after` is the comparison once this cell and those before it have been corrected.
pub data Culprit { spot: Spot, people: Int, after: Comparison }

// `corrected` is the grid with all of the culprits corrected.
pub data Blame { culprits: List<Culprit>, corrected: Grid }

// A biased survey is corrected by reaching everyone in a cell. Grouping can't be corrected in that
// way, so there the cell's people are left out.
fn correct(cell: Cell, lens: Lens) -> Cell {
  claim if lens == :selection {
    result.people == cell.people and every spot: Spot { result.count(spot, :missed) == 0 }
  } else {
    result.size() == 0 and result.reach == cell.reach
  }

  match lens {
    :selection => Cell { ..cell, reach: :full }
    :grouping => Cell { reach: cell.reach }
  }
}

fn correct_all(grid: Grid, spots: [Spot], lens: Lens) -> Grid {
  claim every spot: Spot {
    result.at(spot) == if spots.has(spot) { correct(grid.at(spot), lens) } else { grid.at(spot) }
  }

  var corrected = grid
  for spot in spots { corrected.put(spot, correct(grid.at(spot), lens)) }

  corrected
}

// Whether correcting these cells alone would leave no reversal.
fn is_enough(grid: Grid, spots: [Spot], lens: Lens) -> Bool {
  not compare(correct_all(grid, spots, lens), lens).verdict().is_reversal
}

fn without(spots: [Spot], spot: Spot) -> List<Spot> {
  claim every other: Spot { result.has(other) == (spots.has(other) and other != spot) }

  spots.filter(other => other != spot)
}

fn people_at_stake(grid: Grid, spot: Spot, lens: Lens) -> Int {
  grid.count(spot, if lens == :selection { :missed } else { :everyone })
}

pub fn blame(grid: Grid, lens: Lens) -> Blame {
  // Cells are blamed just when there's a reversal, and correcting those cells alone ends it.
  claim result.culprits.is_empty() == not compare(grid, lens).verdict().is_reversal
  claim not compare(result.corrected, lens).verdict().is_reversal
  claim every spot: Spot {
    is_as_blamed(result.corrected, spot, grid, result.culprits, lens)
  }

  // A cell is blamed once at most, and only for people who are really there.
  claim are_distinct(result.culprits) and are_counted_from(grid, result.culprits, lens)

  // Every blamed cell is needed, and if any one cell would do, no more than one is blamed.
  spec spots = result.culprits.map(culprit => culprit.spot)
  claim has_none_to_spare(grid, spots, lens)
  claim if all_spots.any(spot => is_enough(grid, [spot], lens)) { spots.size <= 1 }

  claim never panics
  claim terminates

  blamed = cells_to_blame(grid, lens)
  culprits = List.filled_by(blamed.size, i => Culprit {
    spot: blamed[i],
    people: people_at_stake(grid, blamed[i], lens),
    after: compare(correct_all(grid, blamed[..=i], lens), lens),
  })

  Blame { culprits, corrected: correct_all(grid, blamed, lens) }
}

fn cells_to_blame(grid: Grid, lens: Lens) -> List<Spot> {
  claim result.is_empty() == not compare(grid, lens).verdict().is_reversal
  claim is_remedy(grid, result, lens) and has_none_to_spare(grid, result, lens)
  claim if all_spots.any(spot => is_enough(grid, [spot], lens)) { result.size <= 1 }
  claim never panics
  claim terminates

  found = compare(grid, lens)
  proof correcting_nothing(grid, lens)
  if not found.verdict().is_reversal { return [] }

  alone = cells_enough_alone(grid, lens)
  if not alone.is_empty() { return [most_responsible(grid, found, alone)] }

  var spots = search(grid, lens)
  while shortened(grid, spots, lens) is some(fewer) {
    // However many cells are put back, those that are left still end the reversal.
    invariant is_remedy(grid, spots, lens)
    decreases spots.size

    spots = fewer
  }

  spots
}

fn cells_enough_alone(grid: Grid, lens: Lens) -> List<Spot> {
  proved require compare(grid, lens).verdict().is_reversal
  claim every spot in result {
    people_at_stake(grid, spot, lens) > 0 and is_enough(grid, [spot], lens)
  }

  claim if result.is_empty() {
    every spot in all_spots { not is_enough(grid, [spot], lens) }
  }

  claim never panics
  claim terminates

  var spots = List<Spot>()
  for spot in all_spots {
    proof correcting_nobody(grid, spot, lens)
    if people_at_stake(grid, spot, lens) > 0 and is_enough(grid, [spot], lens) { spots.push(spot) }
  }

  spots
}

// Finds fewer cells that are still enough, by leaving out one of them or by stopping early.
fn shortened(grid: Grid, spots: [Spot], lens: Lens) -> List<Spot>? {
  proved require is_remedy(grid, spots, lens)
  claim match result {
    some(fewer) => is_remedy(grid, fewer, lens) and fewer.size < spots.size
    none => has_none_to_spare(grid, spots, lens)
  }

  claim never panics
  claim terminates

  for spot in reverse spots {
    others = without(spots, spot)
    if is_enough(grid, others, lens) { return others }
  }

  for count in 0..spots.size {
    if is_enough(grid, spots[..count], lens) { return spots[..count].list() }
  }

  none
}

// Takes the most responsible of the cells that are left, until there's no reversal.
fn search(grid: Grid, lens: Lens) -> List<Spot> {
  claim is_remedy(grid, result, lens)
  claim never panics
  claim terminates

  var spots = List<Spot>()
  loop {
    invariant are_suspects(grid, spots, lens)
    decreases all_at_stake(correct_all(grid, spots, lens), lens)

    corrected = correct_all(grid, spots, lens)
    found = compare(corrected, lens)
    if not found.verdict().is_reversal { return spots }
    proof a_reversal_has_people_at_stake(corrected, lens)
    suspects = all_spots.filter(each => people_at_stake(corrected, each, lens) > 0)
    spot = most_responsible(corrected, found, suspects)

    // A cell that has been corrected has nobody left at stake, so it isn't chosen again.
    prove people_at_stake(corrected, spot, lens) > 0
    prove not spots.has(spot) and people_at_stake(grid, spot, lens) > 0
    spots.push(spot)
    proof correcting_makes_progress(corrected, correct_all(grid, spots, lens), spot, lens)
  }
}

// Each of these cells has people at stake, and is listed once.
spec fn are_suspects(grid: Grid, spots: [Spot], lens: Lens) -> Bool {
  every later in 0..spots.size {
    people_at_stake(grid, spots[later], lens) > 0
      and every earlier in 0..later { spots[earlier] != spots[later] }
  }
}

spec fn is_remedy(grid: Grid, spots: [Spot], lens: Lens) -> Bool {
  are_suspects(grid, spots, lens) and is_enough(grid, spots, lens)
}

// The reversal would be back without any one of these cells, or if the list stopped early.
spec fn has_none_to_spare(grid: Grid, spots: [Spot], lens: Lens) -> Bool {
  every i in 0..spots.size {
    not is_enough(grid, without(spots, spots[i]), lens) and not is_enough(grid, spots[..i], lens)
  }
}

spec fn is_as_blamed(
  corrected: Grid,
  spot: Spot,
  grid: Grid,
  culprits: [Culprit],
  lens: Lens,
) -> Bool {
  is_blamed = culprits.any(culprit => culprit.spot == spot)
  corrected.at(spot) == if is_blamed { correct(grid.at(spot), lens) } else { grid.at(spot) }
}

spec fn are_distinct(culprits: [Culprit]) -> Bool {
  every later in 0..culprits.size {
    every earlier in 0..later { culprits[earlier].spot != culprits[later].spot }
  }
}

spec fn are_counted_from(grid: Grid, culprits: [Culprit], lens: Lens) -> Bool {
  who = if lens == :selection { Who.missed } else { :everyone }
  every culprit in culprits {
    0 < culprit.people and culprit.people == grid.count(culprit.spot, who)
  }
}

// The suspect whose correction would bring the slopes closest. Of those that tie, it's the first.
fn most_responsible(grid: Grid, found: Comparison, suspects: [Spot]) -> Spot {
  proved require found == compare(grid, found.lens) and not suspects.is_empty()
  claim suspects.has(result)
  claim never panics
  claim terminates

  reversed = found.reversed_parts()
  sign = if found.overall.trend?.direction() == :rising { 1.0 } else { -1.0 }
  var best = suspects[0], narrowest = 0.0
  for at, spot in suspects {
    overall = slope_if_corrected(found.overall, grid, spot, found.lens)
    var gap = 0.0
    for part in reversed {
      gap += sign * (overall - slope_if_corrected(part, grid, spot, found.lens))
    }

    if at == 0 or gap < narrowest { (best, narrowest) = (spot, gap) }
  }

  best
}

// A trend that would vanish counts as flat, since neither can be part of a reversal.
fn slope_if_corrected(summary: Summary, grid: Grid, spot: Spot, lens: Lens) -> F64 {
  proved require summary.trend is not some(trend) or trend.fits_a_grid()
  claim never panics

  cell = grid.at(spot)
  change = correct(cell, lens).count(spot, summary.who) - cell.count(spot, summary.who)
  summary.trend?.adding(change, spot)?.slope() else 0.0
}

spec fn all_at_stake(grid: Grid, lens: Lens) -> Int {
  claim result >= 0

  all_spots.sum(spot => people_at_stake(grid, spot, lens))
}

proof fn correcting_nothing(grid: Grid, lens: Lens) {
  claim correct_all(grid, [], lens) == grid

  prove every i in 0..all_spots.size {
    correct_all(grid, [], lens).at(all_spots[i]) == grid.at(all_spots[i])
  }
}

// So the search loses nothing by passing over the cells that have nobody at stake.
proof fn correcting_nobody(grid: Grid, spot: Spot, lens: Lens) {
  claim if people_at_stake(grid, spot, lens) == 0 {
    is_enough(grid, [spot], lens) == not compare(grid, lens).verdict().is_reversal
  }

  if people_at_stake(grid, spot, lens) != 0 { return }
  spec corrected = correct_all(grid, [spot], lens)
  prove every who: Who { points_of(corrected, who) == points_of(grid, who) }
  reversals_are_real(grid, lens)
  reversals_are_real(corrected, lens)
}

// The search ends, since each correction leaves fewer people at stake.
proof fn correcting_makes_progress(before: Grid, after: Grid, spot: Spot, lens: Lens) {
  require people_at_stake(before, spot, lens) > 0
  require every other: Spot {
    after.at(other) == if other == spot { correct(before.at(spot), lens) } else { before.at(other) }
  }

  claim all_at_stake(after, lens) < all_at_stake(before, lens)

  sum_differs_at(
    all_spots,
    spot.position(),
    each => people_at_stake(before, each, lens),
    each => people_at_stake(after, each, lens),
  )
}

// With nobody left out of the survey, or nobody left at all, there could be no reversal.
proof fn a_reversal_has_people_at_stake(grid: Grid, lens: Lens) {
  require compare(grid, lens).verdict().is_reversal
  claim any i in 0..all_spots.size { people_at_stake(grid, all_spots[i], lens) > 0 }

  if all_spots.any(spot => people_at_stake(grid, spot, lens) > 0) { return }
  reversals_are_real(grid, lens)
  if lens == :selection {
    prove points_of(grid, :surveyed) == points_of(grid, :everyone)
  } else {
    run_needs_variation(points_of(grid, :everyone))
  }
}

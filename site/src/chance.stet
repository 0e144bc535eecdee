// Tells a survey's reversal that's down to the rounding of shares from one that was painted.
import ./comparison {
  Comparison, Lens, are_opposite, compare, is_reversed, reversals_are_real, summarize,
}
import ./grid { Grid, Reach, Spot, all_spots, cell_count }
import ./trend {
  Point, fit, points_of, rise_of, run_needs_variation, run_of, scaling_keeps_the_slope,
}

// Only `diagnose` makes one, so both parts are about the same grid. This isn't in Comparison, since
// the search for cells makes hundreds of those and never asks about chance.
pub type Diagnosis { pub readonly comparison: Comparison, pub readonly is_by_chance: Bool }
  claim if @is_by_chance {
    @comparison.lens == :selection and @comparison.verdict().is_reversal
  }

pub fn diagnose(grid: Grid, lens: Lens) -> Diagnosis {
  claim result.comparison == compare(grid, lens)
  claim result.is_by_chance
    == (lens == :selection and is_reversed(grid, :surveyed) and not is_biased(grid))
  claim never panics

  comparison = compare(grid, lens)
  proof reversals_are_real(grid, lens)
  is_backwards = lens == :selection and comparison.verdict().is_reversal
  Diagnosis { comparison, is_by_chance: is_backwards and not shares_mislead(grid) }
}

fn shares_mislead(grid: Grid) -> Bool {
  claim if is_reversed(grid, :surveyed) { result == is_biased(grid) }
  claim never panics

  proof run_needs_variation(exact_shares(grid))
  (some(whole), some(survey), some(exact)) = (
    summarize(grid, :everyone).trend,
    summarize(grid, :surveyed).trend,
    fit(exact_shares(grid)),
  ) else return false
  are_opposite(whole, exact) or exact.is_nearer(survey, whole)
}

// Those who would be surveyed if no share were rounded. They're counted in quarters of a person,
// which keeps the numbers whole and changes no slope.
fn exact_shares(grid: Grid) -> List<Point> {
  claim result.size == cell_count
  claim every spot: Spot {
    people = grid.at(spot).reach.quarters * grid.count(spot, :everyone)
    result[spot.position()] == Point { x: spot.column, y: spot.row, people }
  }

  all_spots.map(spot => {
    cell = grid.at(spot)
    Point { x: spot.column, y: spot.row, people: cell.reach.quarters * cell.size() }
  })
}

// Whether, if each cell counted for exactly its painted share, the slope would be reversed, or be
// nearer to the survey's than to everyone's.
pub spec fn is_biased(grid: Grid) -> Bool {
  (whole, exact) = (points_of(grid, :everyone), exact_shares(grid))
  survey = points_of(grid, :surveyed)
  (rise_of(whole) > 0 and rise_of(exact) < 0)
    or (rise_of(whole) < 0 and rise_of(exact) > 0)
    or slope_gap(exact, survey).abs() * run_of(whole)
      < slope_gap(exact, whole).abs() * run_of(survey)
}

// How far one slope is above another, times both runs to keep it whole.
spec fn slope_gap(one: [Point], other: [Point]) -> Int {
  rise_of(one) * run_of(other) - rise_of(other) * run_of(one)
}

// The way from everyone's slope to the survey's is made first by the painted shares, and then by
// their rounding. This says whether the shares made more than half of it.
pub spec fn is_mostly_painted(grid: Grid) -> Bool {
  (whole, exact) = (points_of(grid, :everyone), exact_shares(grid))
  survey = points_of(grid, :surveyed)

  // Both are multiplied by all three runs, to keep them whole.
  painted = (rise_of(exact) * run_of(whole) - rise_of(whole) * run_of(exact)) * run_of(survey)
  gap = (rise_of(survey) * run_of(whole) - rise_of(whole) * run_of(survey)) * run_of(exact)
  if gap > 0 { 2 * painted > gap } else { 2 * painted < gap }
}

pub proof fn an_even_survey_is_not_biased(grid: Grid, reach: Reach) {
  require every cell in grid.cells { cell.size() == 0 or cell.reach == reach }
  claim not is_biased(grid)

  scaling_keeps_the_slope(points_of(grid, :everyone), exact_shares(grid), reach.quarters)
  run_needs_variation(points_of(grid, :everyone))
}

pub proof fn a_mostly_painted_reversal_is_biased(grid: Grid) {
  claim if is_reversed(grid, :surveyed) and is_mostly_painted(grid) { is_biased(grid) }

  run_needs_variation(points_of(grid, :surveyed))
  run_needs_variation(exact_shares(grid))
}

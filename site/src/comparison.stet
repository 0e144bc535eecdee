// Compares everyone's trend with the trends of some of them, and says whether one is reversed.
import ./grid { Grid, Who, nobody_is_anywhere, totals_add_up }
import ./trend { Trend, fit, has_variation, points_of, rise_of, run_needs_variation, run_of }

// The two ways in which a part of the population can tell a different story from the whole.
pub table Lens | label: Str {
  grouping     | "Grouping"
  selection    | "Selection"
}

pub fn Lens.parts(self) -> List<Who> {
  // The claims below range over these, so one that was left out here would be missed by them too.
  claim every who: Who {
    result.has(who) == if self == :grouping { who is :group(_) } else { who == :surveyed }
  }

  match self {
    :grouping => [:group(:first), :group(:second), :group(:third), :group(:fourth)]
    :selection => [:surveyed]
  }
}

pub data Summary { who: Who, people: Int, trend: Trend? }

pub spec fn Summary.describes(self, grid: Grid) -> Bool {
  points = points_of(grid, @who)
  @people == grid.total(@who)
    and (@trend is not none) == has_variation(points)
    and (@trend?.rise else 0) == rise_of(points)
    and (@trend?.run else 0) == run_of(points)
    and (@trend is not some(trend) or trend.is_fitted_to(points))
}

pub fn summarize(grid: Grid, who: Who) -> Summary {
  claim result.who == who and result.describes(grid)
  claim never panics
  claim terminates

  points = points_of(grid, who)
  proof run_needs_variation(points)
  Summary { who, people: grid.total(who), trend: fit(points) }
}

pub spec fn trend_count(summaries: [Summary]) -> Int {
  summaries.count(summary => summary.trend is not none)
}

// A flat trend is the opposite of nothing, and so is a missing one.
pub fn are_opposite(one: Trend?, other: Trend?) -> Bool {
  (some(a), some(b)) = (one, other) else return false
  (a.direction(), b.direction()) is (:rising, :falling) | (:falling, :rising)
}

// What a reversal really is: one slope is above zero, and the other is below it.
pub spec fn is_reversed(grid: Grid, who: Who) -> Bool {
  whole = rise_of(points_of(grid, :everyone))
  part = rise_of(points_of(grid, who))
  (whole > 0 and part < 0) or (whole < 0 and part > 0)
}

// Whether these people are in at least two columns, which is what it takes to have a trend.
pub spec fn has_trend(grid: Grid, who: Who) -> Bool { has_variation(points_of(grid, who)) }

// `parts` leaves out those that have nobody in them.
pub data Comparison { lens: Lens, overall: Summary, parts: List<Summary> }

pub fn compare(grid: Grid, lens: Lens) -> Comparison {
  claim result.lens == lens
  claim result.overall.describes(grid) and result.overall.who == :everyone
  claim every part in result.parts { part.people != 0 }
  claim every part in result.parts { part.describes(grid) and lens.parts().has(part.who) }
  claim every who in lens.parts() {
    grid.total(who) == 0 or result.parts.any(part => part.who == who)
  }

  claim never panics
  claim terminates

  parts = lens.parts().filter(who => grid.total(who) != 0).map(who => summarize(grid, who))
  Comparison { lens, overall: summarize(grid, :everyone), parts }
}

pub fn Comparison.reverses(self, part: Summary) -> Bool { are_opposite(@overall.trend, part.trend) }

pub fn Comparison.reversed_parts(self) -> List<Summary> { @parts.filter(part => @reverses(part)) }

pub table Verdict    | label: Str           | is_reversal: Bool {
  reversed           | "Reversed"           | true
  partly_reversed    | "Partly reversed"    | true
  not_reversed       | "No reversal"        | false
  nothing_to_compare | "Nothing to compare" | false
}

pub fn Comparison.verdict(self) -> Verdict {
  if @overall.trend is none or @parts.all(part => part.trend is none) { return :nothing_to_compare }
  if @parts.all(part => @reverses(part)) { return :reversed }
  if @parts.any(part => @reverses(part)) { :partly_reversed } else { :not_reversed }
}

// The lens to look through first, which is one that shows a reversal if either does.
pub fn telling_lens(grid: Grid) -> Lens {
  Lens.all.first_where(lens => compare(grid, lens).verdict().is_reversal) else :grouping
}

pub proof fn reversals_are_real(grid: Grid, lens: Lens) {
  spec found = compare(grid, lens)

  claim found.verdict().is_reversal == lens.parts().any(who => is_reversed(grid, who))
  claim every part in found.reversed_parts() { is_reversed(grid, part.who) }
  claim every who in lens.parts() {
    if is_reversed(grid, who) { found.reversed_parts().any(part => part.who == who) }
  }

  prove every who in lens.parts() {
    grid.total(who) != 0 or rise_of(points_of(grid, who)) == 0
  } by {
    nobody_has_no_slope(grid, who)
  }
}

// When each of the four verdicts is given, in terms of the grid alone.
pub proof fn each_verdict_has_its_case(grid: Grid, lens: Lens) {
  spec verdict = compare(grid, lens).verdict()
  spec can_compare = has_trend(grid, :everyone) and lens.parts().any(who => has_trend(grid, who))
  spec is_one_reversed = lens.parts().any(who => is_reversed(grid, who))
  spec is_one_not = lens.parts().any(who => grid.total(who) != 0 and not is_reversed(grid, who))

  claim (verdict == :nothing_to_compare) == not can_compare
  claim (verdict == :not_reversed) == (can_compare and not is_one_reversed)
  claim (verdict == :partly_reversed) == (is_one_reversed and is_one_not)
  claim (verdict == :reversed) == (is_one_reversed and not is_one_not)

  spec found = compare(grid, lens)
  prove every part in found.parts { found.reverses(part) == is_reversed(grid, part.who) }
  prove is_one_not == found.parts.any(part => not found.reverses(part))
  prove every who in lens.parts() {
    grid.total(who) != 0 or (not has_trend(grid, who) and rise_of(points_of(grid, who)) == 0)
  } by {
    nobody_has_no_slope(grid, who)
  }
}

// The page opens on a reversal if there's one to see.
pub proof fn no_reversal_is_hidden_at_first(grid: Grid, lens: Lens) {
  claim if compare(grid, lens).verdict().is_reversal {
    compare(grid, telling_lens(grid)).verdict().is_reversal
  }
}

proof fn nobody_has_no_slope(grid: Grid, who: Who) {
  claim if grid.total(who) == 0 {
    rise_of(points_of(grid, who)) == 0 and not has_trend(grid, who)
  }

  if grid.total(who) != 0 { return }
  nobody_is_anywhere(grid, who)
  run_needs_variation(points_of(grid, who))
}

// The harm would be to accuse an honest survey, such as a census. This covers any that misses
// nobody, whatever was painted.
pub proof fn missing_nobody_reverses_nothing(grid: Grid) {
  claim if grid.total(:surveyed) == grid.total(:everyone) {
    not is_reversed(grid, :surveyed) and not compare(grid, :selection).verdict().is_reversal
  }

  if grid.total(:surveyed) != grid.total(:everyone) { return }
  reversals_are_real(grid, :selection)
  totals_add_up(grid)
  nobody_is_anywhere(grid, :missed)
  prove points_of(grid, :surveyed) == points_of(grid, :everyone)
}

// The headline's "2 of the 4 groups" counts these, and so do the lines that are drawn.
pub proof fn parts_are_counted_once(grid: Grid, lens: Lens) {
  spec found = compare(grid, lens)

  claim found.parts.size == lens.parts().count(who => grid.total(who) != 0)
  claim found.reversed_parts().size == lens.parts().count(who => is_reversed(grid, who))
  claim trend_count(found.parts) == lens.parts().count(who => has_trend(grid, who))

  prove every who in lens.parts() {
    grid.total(who) != 0 or not (is_reversed(grid, who) or has_trend(grid, who))
  } by {
    nobody_has_no_slope(grid, who)
  }
}

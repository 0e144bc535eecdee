// Finds why a trend is reversed, in the two cases where there's a plain answer.
import ./comparison { Lens, compare }
import ./culprits { Blame, blame }
import ./grid { Grid, Group, Who }
import ./trend { Sums, points_of }

// Of two groups, `left` has the lower average across.
pub type Reason = groups(left: Group, right: Group) | missed(Blame)

pub fn reason_for(grid: Grid, lens: Lens) -> Reason? {
  found = compare(grid, lens)
  overall = try found.overall.trend
  if not found.verdict().is_reversal { return none }

  match lens {
    :grouping => {
      if found.parts.any(part => part.trend?.direction() == overall.direction()) { return none }
      (one, other) = try hardest_pair(grid, overall.rise.sign())
      is_in_order = gap_across(sums_of(grid, :group(one)), sums_of(grid, :group(other))) > 0
      if is_in_order { :groups(left: one, right: other) } else { :groups(left: other, right: one) }
    }
    :selection => if found.is_by_chance(grid) { none } else { :missed(blame(grid, lens)) }
  }
}

pub fn sums_of(grid: Grid, who: Who) -> Sums { Sums.of(points_of(grid, who)) }

// A tie goes to the pair that's earlier here.
const pairs: List<(Group, Group)> = [
  (:first, :second),
  (:first, :third),
  (:first, :fourth),
  (:second, :third),
  (:second, :fourth),
  (:third, :fourth),
]

// The pair that pulls hardest in this direction, which is 1 for up or -1 for down, if any does.
fn hardest_pair(grid: Grid, direction: Int) -> (Group, Group)? {
  var best: (Group, Group)? = none, hardest = Pull { top: 0, bottom: 1 }
  for (one, other) in pairs {
    pull = pull_of(sums_of(grid, :group(one)), sums_of(grid, :group(other)), direction)
    if pull.is_harder_than(hardest) { (best, hardest) = ((one, other), pull) }
  }

  best
}

// An exact fraction. If either group is empty it's 0 over 0, and is never the harder of two.
data Pull { top: Int, bottom: Int }

// Each gap has both sizes in it already, so one lot is divided out again.
fn pull_of(one: Sums, other: Sums, direction: Int) -> Pull {
  Pull {
    top: direction * gap_across(one, other) * gap_up(one, other),
    bottom: one.people * other.people,
  }
}

fn Pull.is_harder_than(self, other: Pull) -> Bool {
  i128(@top) * other.bottom > i128(other.top) * @bottom
}

// How far the second average is beyond the first, times both sizes to keep it whole.
fn gap_across(from: Sums, to: Sums) -> Int { from.people * to.x - to.people * from.x }
fn gap_up(from: Sums, to: Sums) -> Int { from.people * to.y - to.people * from.y }

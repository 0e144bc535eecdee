// Finds why a trend is reversed, in the two cases where there's a plain answer.
import ./chance { diagnose, is_biased }
import ./comparison { Lens, is_reversed, reversals_are_real, summarize }
import ./culprits { Blame, blame }
import ./grid { Grid, Group, Who }
import ./trend { Point, Sums, points_of, rise_of, sums_match_pairs }

// Of two groups, `left` has the lower average across.
pub type Reason = groups(left: Group, right: Group) | missed(Blame)

pub fn reason_for(grid: Grid, lens: Lens) -> Reason? {
  claim (result is some(:groups(_, _))) == (lens == :grouping and is_down_to_grouping(grid))
  claim (result is some(:missed(_)))
    == (lens == :selection and is_reversed(grid, :surveyed) and is_biased(grid))
  claim if result is some(:missed(blamed)) { blamed == blame(grid, :selection) }

  // The harm would be to name two groups that don't differ in the way that everyone's trend goes.
  claim if result is some(:groups(left, right)) { differ_everyones_way(grid, left, right) }

  diagnosis = diagnose(grid, lens)
  found = diagnosis.comparison
  proof reversals_are_real(grid, lens)
  if not found.verdict().is_reversal { return none }
  if lens == :selection {
    return if diagnosis.is_by_chance { none } else { :missed(blame(grid, lens)) }
  }

  sign = (try found.overall.trend).rise.sign()
  if Group.all.any(group => goes(grid, group, sign)) { return none }
  proof some_pair_pulls_everyones_way(grid, sign)
  (left, right) = left_to_right(grid, try hardest_pair(grid, sign))
  :groups(left, right)
}

// The sign is that of a slope: 1 for up, or -1 for down.
fn goes(grid: Grid, group: Group, sign: Int) -> Bool {
  claim result == (sign * rise_in(grid, :group(group)) > 0)

  sign * (summarize(grid, :group(group)).trend?.rise else 0) > 0
}

fn left_to_right(grid: Grid, pair: (Group, Group)) -> (Group, Group) {
  spec whole = rise_in(grid, :everyone)
  claim if (whole > 0 and pulls(grid, pair, 1)) or (whole < 0 and pulls(grid, pair, -1)) {
    differ_everyones_way(grid, result.0, result.1)
  }

  (one, other) = pair
  proof sums_give_the_rise(grid, :group(one))
  proof sums_give_the_rise(grid, :group(other))
  is_in_order = gap_across(sums_of(grid, :group(one)), sums_of(grid, :group(other))) > 0
  if is_in_order { (one, other) } else { (other, one) }
}

pub fn sums_of(grid: Grid, who: Who) -> Sums { Sums.of(points_of(grid, who)) }

// A tie goes to the pair that's earlier here.
const pairs: List<(Group, Group)> = [
  (:first, :second),
  (:first, :third),
  (:first, :fourth),
  (:second, :third),
  (:second, :fourth),
  (:third, :fourth),
]

// The pair that pulls hardest toward a slope of this sign, if any does.
fn hardest_pair(grid: Grid, sign: Int) -> (Group, Group)? {
  claim match result {
    some(pair) => pulls(grid, pair, sign)
    none => every pair in pairs { not pulls(grid, pair, sign) }
  }

  var best: (Group, Group)? = none, hardest = Pull { top: 0, bottom: 1 }
  for at, pair in pairs {
    invariant hardest.top >= 0 and hardest.bottom > 0
    invariant match best {
      some(found) => pulls(grid, found, sign)
      none => hardest.top == 0 and every earlier in pairs[..at] { not pulls(grid, earlier, sign) }
    }

    proof sums_give_the_rise(grid, :group(pair.0))
    proof sums_give_the_rise(grid, :group(pair.1))
    pull = pull_of(sums_of(grid, :group(pair.0)), sums_of(grid, :group(pair.1)), sign)
    if pull.is_harder_than(hardest) { (best, hardest) = (pair, pull) }
  }

  best
}

// An exact fraction. If either group is empty it's 0 over 0, and is never the harder of two.
data Pull { top: Int, bottom: Int }

// Each gap has both sizes in it already, so one lot is divided out again.
fn pull_of(one: Sums, other: Sums, sign: Int) -> Pull {
  claim result.top == sign * pull_between(one, other)
  claim if are_real(one) and are_real(other) {
    result.bottom > 0 or result == Pull { top: 0, bottom: 0 }
  }

  Pull {
    top: sign * gap_across(one, other) * gap_up(one, other),
    bottom: one.people * other.people,
  }
}

fn Pull.is_harder_than(self, other: Pull) -> Bool {
  i128(@top) * other.bottom > i128(other.top) * @bottom
}

// How far the second average is beyond the first, times both sizes to keep it whole.
fn gap_across(from: Sums, to: Sums) -> Int { from.people * to.x - to.people * from.x }
fn gap_up(from: Sums, to: Sums) -> Int { from.people * to.y - to.people * from.y }

spec fn rise_in(grid: Grid, who: Who) -> Int { rise_of(points_of(grid, who)) }

// Some group is reversed, and no group's trend goes everyone's way.
pub spec fn is_down_to_grouping(grid: Grid) -> Bool {
  whole = rise_in(grid, :everyone)
  Group.all.any(group => is_reversed(grid, :group(group))) and not Group.all.any(group => {
    part = rise_in(grid, :group(group))
    (whole > 0 and part > 0) or (whole < 0 and part < 0)
  })
}

// Both groups have people, and the right one's average is further across. It's further up if
// everyone's trend rises, and further down if that falls.
pub spec fn differ_everyones_way(grid: Grid, left: Group, right: Group) -> Bool {
  (a, b) = (sums_of(grid, :group(left)), sums_of(grid, :group(right)))
  a.people > 0
    and b.people > 0
    and b.x * a.people > a.x * b.people
    and if rise_in(grid, :everyone) > 0 {
      b.y * a.people > a.y * b.people
    } else {
      b.y * a.people < a.y * b.people
    }
}

spec fn pulls(grid: Grid, pair: (Group, Group), sign: Int) -> Bool {
  sign * pull_between(sums_of(grid, :group(pair.0)), sums_of(grid, :group(pair.1))) > 0
}

// This has the sign of the pair's pull.
spec fn pull_between(a: Sums, b: Sums) -> Int {
  (a.people * b.x - b.people * a.x) * (a.people * b.y - b.people * a.y)
}

// Everyone's rise is made of each group's own, and of what each two groups add between them.
spec fn rise_within(a: Sums) -> Int { a.people * a.xy - a.x * a.y }

spec fn rise_between(a: Sums, b: Sums) -> Int {
  a.people * b.xy + b.people * a.xy - a.x * b.y - b.x * a.y
}

spec fn are_real(a: Sums) -> Bool {
  a.people > 0 or (a.people == 0 and a.x == 0 and a.y == 0 and a.xy == 0)
}

// If no group goes everyone's way, then the differences between two of them must.
proof fn some_pair_pulls_everyones_way(grid: Grid, sign: Int) {
  require sign == 1 or sign == -1
  require sign * rise_in(grid, :everyone) > 0
  require every group: Group { sign * rise_in(grid, :group(group)) <= 0 }
  claim any pair in pairs { pulls(grid, pair, sign) }

  spec a = sums_of(grid, :group(:first))
  spec b = sums_of(grid, :group(:second))
  spec c = sums_of(grid, :group(:third))
  spec d = sums_of(grid, :group(:fourth))
  sums_give_the_rise(grid, :everyone)
  groups_add_up(grid)

  // No group's own part of the rise goes this way, so the part between some two of them does.
  rise_splits(sums_of(grid, :everyone), a, b, c, d)
  only_a_pull_adds_rise(a, b, sign)
  only_a_pull_adds_rise(a, c, sign)
  only_a_pull_adds_rise(a, d, sign)
  only_a_pull_adds_rise(b, c, sign)
  only_a_pull_adds_rise(b, d, sign)
  only_a_pull_adds_rise(c, d, sign)
}

proof fn sums_give_the_rise(grid: Grid, who: Who) {
  claim rise_in(grid, who) == rise_within(sums_of(grid, who)) and are_real(sums_of(grid, who))

  sums_match_pairs(points_of(grid, who))
}

spec fn is_total(all: Sums, a: Sums, b: Sums, c: Sums, d: Sums) -> Bool {
  all.people == a.people + b.people + c.people + d.people
    and all.x == a.x + b.x + c.x + d.x
    and all.y == a.y + b.y + c.y + d.y
    and all.xy == a.xy + b.xy + c.xy + d.xy
}

proof fn groups_add_up(grid: Grid) {
  claim is_total(
    sums_of(grid, :everyone),
    sums_of(grid, :group(:first)),
    sums_of(grid, :group(:second)),
    sums_of(grid, :group(:third)),
    sums_of(grid, :group(:fourth)),
  )

  points_add_up(
    points_of(grid, :everyone),
    points_of(grid, :group(:first)),
    points_of(grid, :group(:second)),
    points_of(grid, :group(:third)),
    points_of(grid, :group(:fourth)),
  )
}

proof fn points_add_up(all: [Point], a: [Point], b: [Point], c: [Point], d: [Point]) {
  require a.size == all.size and b.size == all.size and c.size == all.size and d.size == all.size
  require every i, p in all {
    p.people == a[i].people + b[i].people + c[i].people + d[i].people
      and a[i].x == p.x
      and b[i].x == p.x
      and c[i].x == p.x
      and d[i].x == p.x
      and a[i].y == p.y
      and b[i].y == p.y
      and c[i].y == p.y
      and d[i].y == p.y
  }

  claim all.sum(p => p.people)
    == a.sum(p => p.people) + b.sum(p => p.people) + c.sum(p => p.people) + d.sum(p => p.people)
  claim all.sum(p => p.people * p.x)
    == a.sum(p => p.people * p.x)
      + b.sum(p => p.people * p.x)
      + c.sum(p => p.people * p.x)
      + d.sum(p => p.people * p.x)
  claim all.sum(p => p.people * p.y)
    == a.sum(p => p.people * p.y)
      + b.sum(p => p.people * p.y)
      + c.sum(p => p.people * p.y)
      + d.sum(p => p.people * p.y)
  claim all.sum(p => p.people * p.x * p.y)
    == a.sum(p => p.people * p.x * p.y)
      + b.sum(p => p.people * p.x * p.y)
      + c.sum(p => p.people * p.x * p.y)
      + d.sum(p => p.people * p.x * p.y)

  rest = all.size - 1
  if rest >= 0 {
    points_add_up(all[..rest], a[..rest], b[..rest], c[..rest], d[..rest])
  }
}

proof fn rise_splits(all: Sums, a: Sums, b: Sums, c: Sums, d: Sums) {
  require is_total(all, a, b, c, d)
  claim rise_within(all)
    == rise_within(a)
      + rise_within(b)
      + rise_within(c)
      + rise_within(d)
      + rise_between(a, b)
      + rise_between(a, c)
      + rise_between(a, d)
      + rise_between(b, c)
      + rise_between(b, d)
      + rise_between(c, d)
}

proof fn only_a_pull_adds_rise(a: Sums, b: Sums, sign: Int) {
  require (sign == 1 or sign == -1) and are_real(a) and are_real(b)
  require sign * rise_within(a) <= 0 and sign * rise_within(b) <= 0
  claim sign * rise_between(a, b) <= 0 or sign * pull_between(a, b) > 0

  prove a.people * b.people * rise_between(a, b)
    == b.people * b.people * rise_within(a)
      + a.people * a.people * rise_within(b)
      + pull_between(a, b)
}

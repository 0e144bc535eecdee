// Least-squares trends, worked out in whole numbers so that rounding can never decide a sign.
import ./grid { Grid, Index, Spot, Who, all_spots, cell_count, most_per_group, side }

const most_in_a_cell = 4 * most_per_group

// chance.stet counts quarters of a person.
const most_at_a_point = 4 * most_in_a_cell

// Some people who have the same two measures.
pub data Point { x: Index, y: Index, people: Int } where 0 <= people <= most_at_a_point

pub fn points_of(grid: Grid, who: Who) -> List<Point> {
  claim result.size == cell_count
  claim every spot: Spot {
    result[spot.position()] == Point { x: spot.column, y: spot.row, people: grid.count(spot, who) }
  }

  all_spots.map(spot => Point { x: spot.column, y: spot.row, people: grid.count(spot, who) })
}

// All that a trend needs to know about its people. Each field is added up over them.
pub data Sums { people: Int = 0, x: Int = 0, y: Int = 0, xx: Int = 0, xy: Int = 0, yy: Int = 0 }

const most_people = cell_count * most_at_a_point

// No rise or run over a grid is larger than this, so an i128 has room for three of them multiplied.
const largest_product = most_people * most_people * side * side

spec fn Sums.fit_a_grid(self) -> Bool {
  0 <= @people <= most_people
    and 0 <= @x <= most_people * side
    and 0 <= @y <= most_people * side
    and 0 <= @xx <= most_people * side * side
    and 0 <= @xy <= most_people * side * side
    and 0 <= @yy <= most_people * side * side
}

pub fn Sums.of(points: [Point]) -> Sums {
  claim if points.size <= cell_count { result.fit_a_grid() }

  Sums {
    people: points.sum(p => p.people),
    x: points.sum(p => p.people * p.x),
    y: points.sum(p => p.people * p.y),
    xx: points.sum(p => p.people * p.x * p.x),
    xy: points.sum(p => p.people * p.x * p.y),
    yy: points.sum(p => p.people * p.y * p.y),
  }
}

// The line climbs `rise` rows in every `run` columns, and goes through the average person.
pub type Trend { pub readonly rise: Int, pub readonly run: Int, sums: Sums } where run > 0

pub spec fn Trend.fits_a_grid(self) -> Bool {
  @sums.fit_a_grid() and -largest_product <= @rise <= largest_product and @run <= largest_product
}

// There's no trend unless the people differ in the first measure.
pub fn Sums.trend(self) -> Trend? {
  claim if @fit_a_grid() and result is some(trend) { trend.fits_a_grid() }

  prove if @fit_a_grid() {
    0 <= @people * @xy <= largest_product and 0 <= @x * @y <= largest_product
  }

  run = @people * @xx - @x * @x
  if run <= 0 { return none }
  Trend { rise: @people * @xy - @x * @y, run, sums: self }
}

pub fn fit(points: [Point]) -> Trend? {
  claim (result is not none) == has_variation(points)
  claim if result is some(trend) { trend.is_fitted_to(points) }

  proof sums_match_pairs(points)
  proof run_needs_variation(points)
  sums = Sums.of(points)
  prove if points.size <= cell_count { sums.fit_a_grid() }
  sums.trend()
}

pub type Direction = rising | falling | flat

pub fn Trend.direction(self) -> Direction {
  if @rise > 0 { :rising } else if @rise < 0 { :falling } else { :flat }
}

// In rows per column.
pub fn Trend.slope(self) -> F64 { F64(@rise) / F64(@run) }

// Whether this slope is nearer to the first than to the second. It isn't if it's just midway.
pub fn Trend.is_nearer(self, first: Trend, second: Trend) -> Bool {
  proved require @fits_a_grid() and first.fits_a_grid() and second.fits_a_grid()
  claim never panics

  @distance_to(first) * second.run < @distance_to(second) * first.run
}

// How far apart two slopes are, times both runs to keep it whole.
fn Trend.distance_to(self, other: Trend) -> i128 {
  claim if @fits_a_grid() and other.fits_a_grid() {
    result <= 2 * largest_product * largest_product
  }

  (i128(@rise) * other.run - i128(other.rise) * @run).abs()
}

// The row that the line has reached at this column.
pub fn Trend.row_at(self, column: F64) -> F64 {
  people = F64(@sums.people)
  F64(@sums.y) / people + @slope() * (column - F64(@sums.x) / people)
}

// The trend with this many more people in a cell, or fewer if the number is negative.
pub fn Trend.adding(self, people: Int, spot: Spot) -> Trend? {
  proved require @fits_a_grid() and -most_in_a_cell <= people <= most_in_a_cell
  claim never panics

  (x, y) = (spot.column, spot.row)
  sums = Sums {
    people: @sums.people + people,
    x: @sums.x + people * x,
    y: @sums.y + people * y,
    xx: @sums.xx + people * x * x,
    xy: @sums.xy + people * x * y,
    yy: @sums.yy + people * y * y,
  }

  sums.trend()
}

// Whether the correlation is under 0.1 either way, which a reader would hardly see.
pub fn Trend.is_faint(self) -> Bool {
  spread_of_rows = @sums.people * @sums.yy - @sums.y * @sums.y
  100 * i128(@rise) * @rise < i128(@run) * spread_of_rows
}

// The rest of this file says what a slope is without the shortcut of `Sums`, and proves that the
// two agree. Take every pair of people, and multiply how far apart they are in the first measure by
// how far apart they are in the second. The slope has the sign of the total.

pub spec fn has_variation(points: [Point]) -> Bool {
  any a in points {
    any b in points { a.people > 0 and b.people > 0 and a.x != b.x }
  }
}

// The slope is the points' own, and so are the totals that place the line.
pub spec fn Trend.is_fitted_to(self, points: [Point]) -> Bool {
  @rise == rise_of(points)
    and @run == run_of(points)
    and @sums.people == points.sum(p => p.people)
    and @sums.x == points.sum(p => p.people * p.x)
    and @sums.y == points.sum(p => p.people * p.y)
    and @sums.xx == points.sum(p => p.people * p.x * p.x)
    and @sums.xy == points.sum(p => p.people * p.x * p.y)
    and @sums.yy == points.sum(p => p.people * p.y * p.y)
    and (points.size > cell_count or @fits_a_grid())
}

pub spec fn rise_of(points: [Point]) -> Int {
  last = points.last() else return 0
  others = points[..points.size - 1]
  rise_of(others) + last.people * others.sum(p => p.people * (p.x - last.x) * (p.y - last.y))
}

pub spec fn run_of(points: [Point]) -> Int {
  last = points.last() else return 0
  others = points[..points.size - 1]
  run_of(others) + last.people * others.sum(p => p.people * (p.x - last.x) * (p.x - last.x))
}

// What `run_of` is for the columns, this is for the rows.
pub spec fn height_of(points: [Point]) -> Int {
  last = points.last() else return 0
  others = points[..points.size - 1]
  height_of(others) + last.people * others.sum(p => p.people * (p.y - last.y) * (p.y - last.y))
}

// The correlation's square is rise² / (run * height), and that of 0.1 is 1 / 100.
pub spec fn is_under_a_tenth(points: [Point]) -> Bool {
  100 * rise_of(points) * rise_of(points) < run_of(points) * height_of(points)
}

pub proof fn faint_means_under_a_tenth(trend: Trend, points: [Point]) {
  require trend.is_fitted_to(points)
  claim trend.is_faint() == is_under_a_tenth(points)

  // With no more points than a grid has, it can't overflow.
  claim if points.size <= cell_count { trend.is_faint() returns _ }

  sums_match_pairs(points)
}

pub proof fn sums_match_pairs(points: [Point]) {
  spec people = points.sum(p => p.people)
  spec x = points.sum(p => p.people * p.x)
  spec y = points.sum(p => p.people * p.y)

  claim rise_of(points) == people * points.sum(p => p.people * p.x * p.y) - x * y
  claim run_of(points) == people * points.sum(p => p.people * p.x * p.x) - x * x
  claim height_of(points) == people * points.sum(p => p.people * p.y * p.y) - y * y

  last = points.last() else return
  others = points[..points.size - 1]
  sums_match_pairs(others)
  pairs_with(others, last.x, last.y)
}

// Multiplies out the pairs that one more person at (x, y) would make.
proof fn pairs_with(points: [Point], x: Index, y: Index) {
  spec people = points.sum(p => p.people)
  spec sum_x = points.sum(p => p.people * p.x)
  spec sum_y = points.sum(p => p.people * p.y)

  claim points.sum(p => p.people * (p.x - x) * (p.y - y))
    == points.sum(p => p.people * p.x * p.y) - x * sum_y - y * sum_x + x * y * people
  claim points.sum(p => p.people * (p.x - x) * (p.x - x))
    == points.sum(p => p.people * p.x * p.x) - 2 * x * sum_x + x * x * people
  claim points.sum(p => p.people * (p.y - y) * (p.y - y))
    == points.sum(p => p.people * p.y * p.y) - 2 * y * sum_y + y * y * people

  if points.size > 0 { pairs_with(points[..points.size - 1], x, y) }
}

pub proof fn run_needs_variation(points: [Point]) {
  claim if has_variation(points) { run_of(points) > 0 } else { run_of(points) == 0 }
  claim if not has_variation(points) { rise_of(points) == 0 }

  last = points.last() else return
  others = points[..points.size - 1]
  run_needs_variation(others)
  spec apart = others.sum(p => p.people * (p.x - last.x) * (p.x - last.x))
  prove apart >= 0 and (apart > 0) == others.any(p => p.people > 0 and p.x != last.x)
  prove has_variation(points) == (has_variation(others) or (last.people > 0 and apart > 0))
}

// The same points, with `factor` times the people at each.
pub spec fn is_scaled(points: [Point], scaled: [Point], factor: Int) -> Bool {
  scaled.size == points.size and every i, p in points {
    scaled[i].x == p.x and scaled[i].y == p.y and scaled[i].people == factor * p.people
  }
}

pub proof fn scaling_keeps_the_slope(points: [Point], scaled: [Point], factor: Int) {
  require is_scaled(points, scaled, factor)
  claim rise_of(scaled) == factor * factor * rise_of(points)
  claim run_of(scaled) == factor * factor * run_of(points)

  last = points.last() else return
  (others, scaled_others) = (points[..points.size - 1], scaled[..scaled.size - 1])
  scaling_keeps_the_slope(others, scaled_others, factor)
  scaling_scales_the_pairs(others, scaled_others, factor, last.x, last.y)
}

proof fn scaling_scales_the_pairs(
  points: [Point],
  scaled: [Point],
  factor: Int,
  x: Index,
  y: Index,
) {
  require is_scaled(points, scaled, factor)
  claim scaled.sum(p => p.people * (p.x - x) * (p.y - y))
    == factor * points.sum(p => p.people * (p.x - x) * (p.y - y))
  claim scaled.sum(p => p.people * (p.x - x) * (p.x - x))
    == factor * points.sum(p => p.people * (p.x - x) * (p.x - x))

  if points.size > 0 {
    scaling_scales_the_pairs(points[..points.size - 1], scaled[..scaled.size - 1], factor, x, y)
  }
}

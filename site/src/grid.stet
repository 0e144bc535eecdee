// The population: a square of cells, each with its people and the share of them that the survey
// reaches. The first measure runs along the columns, and the second runs up the rows.

pub const side = 12
pub const cell_count = side * side

// Each person is drawn as a mark, and a cell has room for this many from each group.
pub const most_per_group = 25

pub type Index = Int where 0 <= it < side
pub type Count = Int where 0 <= it <= most_per_group

pub data Spot { column: Index, row: Index }

pub const all_spots: List<Spot> =
  List.filled_by(cell_count, i => Spot { column: i % side, row: i / side })

// The spot's place in `all_spots`.
pub fn Spot.position(self) -> Int { @row * side + @column }

pub type Group = first | second | third | fourth

// The people that a count or a trend is about.
pub type Who = everyone | group(Group) | surveyed | missed

pub table Reach  | quarters: Int | label: Str {
  full           | 4             | "All of them"
  three_quarters | 3             | "Three in four"
  half           | 2             | "Half"
  quarter        | 1             | "One in four"
  nobody         | 0             | "None of them"
}

pub data Cell { people: [Count; 4] = [0; 4], reach: Reach = :nobody }

pub fn Cell.size_of(self, group: Group) -> Count { @people[Int(group)] }

pub fn Cell.size(self) -> Int { @people[0] + @people[1] + @people[2] + @people[3] }

// How many of a group the survey reaches. The cell's people are lined up by group and the share is
// rounded along that line, so the rounding of four groups can't add up to more than one person.
pub fn Cell.surveyed(self, spot: Spot, group: Group) -> Count {
  claim result <= @size_of(group)
  claim (4 * result - @reach.quarters * @size_of(group)).abs() < 4

  ahead = match group {
    :first => 0
    :second => @people[0]
    :third => @people[0] + @people[1]
    :fourth => @people[0] + @people[1] + @people[2]
  }

  @reach.share_of(ahead + @size_of(group), spot) - @reach.share_of(ahead, spot)
}

pub fn Cell.missed(self, spot: Spot, group: Group) -> Count {
  @size_of(group) - @surveyed(spot, group)
}

// A share that isn't whole is rounded up in some cells and down in others. If it always went one
// way, a survey of "half" would reach every person who is alone in a cell, or none.
fn Reach.share_of(self, people: Int, spot: Spot) -> Int {
  nudge = (spot.column + 2 * spot.row) % 4
  (people * @quarters + nudge) / 4
}

pub fn Cell.count(self, spot: Spot, who: Who) -> Int {
  claim 0 <= result <= 4 * most_per_group

  match who {
    :everyone => @size()
    :group(group) => @size_of(group)
    :surveyed => @reach.share_of(@size(), spot)
    :missed => @size() - @reach.share_of(@size(), spot)
  }
}

// Every figure and mark on the page comes from these counts, and they agree with each other.
pub proof fn nobody_is_lost_or_counted_twice(cell: Cell, spot: Spot, group: Group) {
  spec everyone = cell.count(spot, :everyone)
  spec surveyed = cell.count(spot, :surveyed)

  claim surveyed + cell.count(spot, :missed) == everyone
  claim cell.surveyed(spot, group) + cell.missed(spot, group) == cell.count(spot, :group(group))
  claim Group.all.sum(each => cell.count(spot, :group(each))) == everyone
  claim Group.all.sum(each => cell.surveyed(spot, each)) == surveyed

  // The survey reaches the share that was painted, to within less than one person.
  claim (4 * surveyed - cell.reach.quarters * everyone).abs() < 4
  claim if cell.reach == :full { surveyed == everyone }
  claim if cell.reach == :nobody { surveyed == 0 }
}

// This is as far as the rounding evens out. It doesn't for cells that differ or lie apart.
pub proof fn four_alike_in_a_row_are_exact(cell: Cell, column: Index, row: Index) {
  require column + 3 < side

  spec surveyed = cell.count(Spot { column, row }, :surveyed)
    + cell.count(Spot { column: column + 1, row }, :surveyed)
    + cell.count(Spot { column: column + 2, row }, :surveyed)
    + cell.count(Spot { column: column + 3, row }, :surveyed)

  claim surveyed == cell.reach.quarters * cell.size()
}

pub data Grid { cells: List<Cell> } where cells.size == cell_count

pub fn Grid.empty() -> Grid { Grid { cells: List.filled(cell_count, Cell {}) } }

pub fn Grid.at(self, spot: Spot) -> Cell { @cells[spot.position()] }

pub fn Grid.count(self, spot: Spot, who: Who) -> Int { @at(spot).count(spot, who) }

pub fn Grid.total(self, who: Who) -> Int { all_spots.sum(spot => @count(spot, who)) }

// The table's totals add up, as each cell does.
pub proof fn totals_add_up(grid: Grid) {
  claim grid.total(:surveyed) + grid.total(:missed) == grid.total(:everyone)
  claim grid.total(:everyone)
    == grid.total(:group(:first))
      + grid.total(:group(:second))
      + grid.total(:group(:third))
      + grid.total(:group(:fourth))
}

pub proof fn nobody_is_anywhere(grid: Grid, who: Who) {
  require grid.total(who) == 0
  claim every i in 0..all_spots.size { grid.count(all_spots[i], who) == 0 }

  prove every i in 0..all_spots.size { grid.count(all_spots[i], who) == 0 } by {
    sum_without(all_spots, i, spot => grid.count(spot, who))
  }
}

// Whatever adds up `all_spots` meets each cell just once.
pub proof fn each_spot_has_one_cell(spot: Spot, position: Int) {
  claim all_spots.size == cell_count and all_spots[spot.position()] == spot
  claim if 0 <= position < cell_count { all_spots[position].position() == position }

  prove all_spots[spot.position()].position() == spot.position()
}

pub fn Grid.put(edit self, spot: Spot, cell: Cell) {
  claim every other: Spot {
    @at(other) == if other == spot { cell } else { (old self).at(other) }
  }

  @cells[spot.position()] = cell
}

// Adds one person, unless the cell has no more room for that group.
pub fn Grid.add_person(edit self, spot: Spot, group: Group) {
  var cell = @at(spot)
  cell.people[Int(group)] = Count.of(cell.size_of(group) + 1) else return
  @put(spot, cell)
}

pub fn Grid.remove_people(edit self, spot: Spot) { @put(spot, Cell { reach: @at(spot).reach }) }

pub fn Grid.set_reach(edit self, spot: Spot, reach: Reach) {
  // Painting the survey never changes who lives on the grid.
  claim every other: Spot { @at(other).people == (old self).at(other).people }

  @put(spot, Cell { ..@at(spot), reach })
}

// What each tool does to the grid.
import random
import ./grid { Grid, Group, Index, Reach, Spot, all_spots }

pub type Tool = spray(Group) | erase | survey(Reach) | inspect

// A brush covers the cells whose squared distance from its middle is at most `extent`.
pub table Width | label: Str | extent: Int | people_per_dab: Int {
  fine          | "Fine"     | 0           | 1
  medium        | "Medium"   | 2           | 5
  broad         | "Broad"    | 5           | 12
}

pub data Brush { tool: Tool, width: Width }

pub fn Brush.covers(self, middle: Spot) -> List<Spot> {
  if @tool == :inspect { return [middle] }
  all_spots.filter(spot => squared_distance(spot, middle) <= @width.extent)
}

pub fn Brush.dab(self, edit grid: Grid, middle: Spot, edit rng: random.Rng) {
  spots = @covers(middle)
  match @tool {
    :spray(group) => {
      // Like paint from a can, people land most thickly in the middle.
      weights = spots.map(spot => 1.0 / F64(1 + squared_distance(spot, middle)))
      for _ in 0..@width.people_per_dab {
        landing = rng.weighted(weights) else panic("a brush covers no cells")
        grid.add_person(spots[landing], group)
      }
    }
    :erase => for spot in spots { grid.remove_people(spot) }
    :survey(reach) => for spot in spots { grid.set_reach(spot, reach) }
    :inspect => {}
  }
}

fn squared_distance(a: Spot, b: Spot) -> Int {
  (across, up) = (Int(a.column) - b.column, Int(a.row) - b.row)
  across * across + up * up
}

// The cells on the way from one to another, without the first. A quick drag skips cells, and these
// fill the gap.
pub fn route(from: Spot, to: Spot) -> List<Spot> {
  steps = max((Int(to.column) - from.column).abs(), (Int(to.row) - from.row).abs())
  List.filled_by(steps, i => Spot {
    column: part_way(from.column, to.column, i + 1, steps),
    row: part_way(from.row, to.row, i + 1, steps),
  })
}

fn part_way(from: Index, to: Index, step: Int, steps: Int) -> Index {
  (from * (steps - step) + to * step + steps / 2) / steps
}

import ./grid { Cell }
import ./helpers { middles_of }

const small = Frame { left: 100.0, top: 20.0, cell: 30.0 }

test "each person has one mark, in their own cell" (spot: Spot, cell: Cell) {
  var grid = Grid.empty()
  grid.put(spot, cell)
  shapes = counted_and_missed(grid, small)
  middles = shapes.flat_map(shape => middles_of(shape.outline))
  expect middles.size == cell.size()
    and Set.of(middles.map(((x, y)) => point(x, y))).size == cell.size()
  expect middles.all(((x, y)) => small.spot_at(x, y) == spot)

  solid = shapes.filter(shape => shape.fill != :paper)
  expect solid.sum(shape => middles_of(shape.outline).size) == cell.count(spot, :surveyed)
}

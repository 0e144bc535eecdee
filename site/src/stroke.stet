// The stroke that's under way. It's painted on a copy of the grid, so that it's kept or dropped as
// a whole.
import random
import ./brush { Brush, route }
import ./grid { Grid, Spot }

// `spot` is none while the pointer is off the grid.
pub data Stroke { pointer: Int, brush: Brush, grid: Grid, spot: Spot? = none }

pub var current: Stroke? = none
pub live is_under_way = @current is not none

var rng = random.new(Random.below(1_000_000_000))

// A second finger is ignored until the first has lifted.
pub fn begin(pointer: Int, brush: Brush, grid: Grid) {
  if @is_under_way { return }
  @current = Stroke { pointer, brush, grid }
}

pub fn paint_to(pointer: Int, to: Spot) {
  if edit @current is some(stroke) and stroke.pointer == pointer {
    spots = if stroke.spot is some(from) { route(from, to) } else { [to] }
    for spot in spots { stroke.brush.dab(edit stroke.grid, spot, edit @rng) }

    stroke.spot = to
  }
}

// Paints as far as the edge at which the pointer left the grid, and then lifts the brush.
pub fn paint_off_edge(pointer: Int, edge: Spot) {
  if @current?.pointer != pointer or @current?.spot is none { return }
  paint_to(pointer, edge)
  if edit @current is some(stroke) { stroke.spot = none }
}

pub fn drop() { @current = none }

// The grid after a whole stroke that's just one touch of the brush.
pub fn dabbed(take grid: Grid, brush: Brush, spot: Spot) -> Grid {
  brush.dab(edit grid, spot, edit @rng)
  grid
}

// A spray that's held still goes on spraying. The first wait keeps a click to one dab.
task keep_spraying {
  run while @current?.brush.tool is some(:spray(_))
  restart on @current?.spot

  await sleep(300ms)
  loop {
    if edit @current is some(stroke) and stroke.spot is some(spot) {
      stroke.brush.dab(edit stroke.grid, spot, edit @rng)
    }

    await sleep(100ms)
  }
}

// Draws the people, one mark each, and the survey's paint under them.
import ./frame { Frame }
import ./grid { Grid, Group, Reach, Spot, Who, all_spots }
import ./shapes { Color, Shape, point }

pub const survey_color = Color.highlighter
pub const round_symbol = "m-3.3 0a3.3 3.3 0 1 0 6.6 0a3.3 3.3 0 1 0 -6.6 0z"

// A ring with a cross in it, which marks a group's average.
pub const average_radius = 8.0
pub const average_symbol = "m-7 0a7 7 0 1 0 14 0a7 7 0 1 0 -14 0h14m-7 -7v14"

pub table color_of(who: Who) -> Color {
  :everyone       => :ink
  :group(:first)  => :blue
  :group(:second) => :orange
  :group(:third)  => :green
  :group(:fourth) => :purple
  :surveyed       => :bronze
  :missed         => :gray
}

// Each group has its own symbol too, for readers who can't tell the colors apart. The outline goes
// on from the symbol's middle.
pub table symbol_of(group: Group) -> Str {
  :first  => round_symbol
  :second => "m-2.9 -2.9h5.8v5.8h-5.8z"
  :third  => "m0 -4l4 7h-8z"
  :fourth => "m0 -4l4 4l-4 4l-4 -4z"
}

pub fn survey_paint(grid: Grid, frame: Frame) -> List<Shape> {
  Reach.all.filter(reach => reach != :nobody).map(reach => {
    outline = frame.outline_of(all_spots.filter(spot => grid.at(spot).reach == reach))
    Shape { name: "reach {reach.name}", outline, fill: survey_color, opacity: paint_opacity(reach) }
  })
}

pub fn paint_opacity(reach: Reach) -> F64 { 0.2 * F64(reach.quarters) }

// The outlines of a group's marks.
pub data Crowd { surveyed: Text = "", missed: Text = "" }

pub fn crowd_of(grid: Grid, frame: Frame, group: Group, symbol: Str) -> Crowd {
  var crowd = Crowd {}
  for spot in all_spots {
    cell = grid.at(spot)
    surveyed = cell.surveyed(spot, group)
    for number in 0..surveyed {
      crowd.surveyed.add(move_to_mark(frame, spot, group, number) + symbol)
    }

    for number in 0..cell.missed(spot, group) {
      crowd.missed.add(move_to_mark(frame, spot, group, surveyed + number) + symbol)
    }
  }

  crowd
}

// Those who were surveyed are solid, and those who were missed are hollow.
pub fn counted_and_missed(grid: Grid, frame: Frame) -> List<Shape> {
  Group.all.flat_map(group => {
    (crowd, color) = (crowd_of(grid, frame, group, symbol_of(group)), color_of(:group(group)))
    [
      Shape {
        name: "missed {group.name}",
        outline: crowd.missed,
        fill: :paper,
        stroke: color,
        opacity: 0.7,
      },
      Shape { name: "surveyed {group.name}", outline: crowd.surveyed, fill: color, opacity: 0.85 },
    ]
  })
}

// Steps of these sizes, wrapped around a square, cover it evenly however many are taken. So marks
// seldom overlap, and those that are there stay put when more are added.
const step_across = 0.754_877_666
const step_up = 0.569_840_291

fn move_to_mark(frame: Frame, spot: Spot, group: Group, number: Int) -> Text {
  step = F64(number + 31 * Int(group) + 127 * spot.position())
  x = frame.x_of(F64(spot.column) + offset(step * step_across))
  y = frame.y_of(F64(spot.row) + offset(step * step_up))
  "M{point(x, y)}"
}

// How far a mark is from the middle of its cell. It stays clear of the cell's edges.
fn offset(distance: F64) -> F64 { 0.88 * (distance - distance.floor() - 0.5) }

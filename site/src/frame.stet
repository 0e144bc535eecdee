// Where a chart's grid lies in a picture, and its ruling and axes.
import ./formatting { axis_texts }
import ./grid { Spot, side }
import ./names { Name }
import ./shapes { Area, Label, Picture, Shape, point }
import ./study { Labels, Measure }
import ./widths { fitted, likely_width }

// The room that the axes need, to the left of the grid and below it.
pub const left_margin = 68.0
pub const bottom_margin = 50.0

const numbered_edges: List<Int> = List.filled_by(side / 2 + 1, i => 2 * i)

// `cell` is the length of a cell's side.
pub data Frame { left: F64, top: F64, cell: F64 }

pub fn Frame.length(self) -> F64 { @cell * F64(side) }

pub fn Frame.area(self) -> Area {
  Area { x: @left, y: @top, width: @length(), height: @length() }
}

// A whole column or row is at the middle of its cells.
pub fn Frame.x_of(self, column: F64) -> F64 { @left + (column + 0.5) * @cell }
pub fn Frame.y_of(self, row: F64) -> F64 { @top + @length() - (row + 0.5) * @cell }

pub fn Frame.area_of(self, spot: Spot) -> Area {
  (x, y) = (@x_of(F64(spot.column) - 0.5), @y_of(F64(spot.row) + 0.5))
  Area { x, y, width: @cell, height: @cell }
}

pub fn Frame.outline_of(self, spots: [Spot]) -> Text {
  spots.map(spot => @area_of(spot).outline()).join("")
}

pub fn Frame.nearest_spot(self, x: F64, y: F64) -> Spot {
  Spot {
    column: ((x - @left) / @cell).floor().to_int_clamped(0, side - 1),
    row: ((@top + @length() - y) / @cell).floor().to_int_clamped(0, side - 1),
  }
}

pub fn Frame.spot_at(self, x: F64, y: F64) -> Spot? {
  is_inside = @left <= x <= @left + @length() and @top <= y <= @top + @length()
  if is_inside { @nearest_spot(x, y) } else { none }
}

pub fn Frame.axes(self, labels: Labels) -> Picture {
  var picture = Picture { shapes: [@ruling()] }
  (middle_x, middle_y) = (@left + @length() / 2.0, @top + @length() / 2.0)
  bottom = @top + @length()
  (across, up) = (numbers_of(labels.across), numbers_of(labels.up))
  for i, edge in numbered_edges {
    place = F64(edge) - 0.5
    picture.labels.extend([
      Label { ..across[i], x: @x_of(place), y: bottom + 19.0 },
      Label { ..up[i], x: @left - 7.0, y: @y_of(place) + 4.0, anchor: :end },
    ])
  }

  across_title = axis_title(labels.across.name, middle_x, bottom + 42.0)
  up_title = Label { ..axis_title(labels.up.name, @left - 53.0, middle_y), is_sideways: true }
  picture.labels.extend([fitted(across_title, @length()), fitted(up_title, @length())])
  picture
}

// An axis's numbers, yet to be placed. They all have the size at which the widest fits.
fn numbers_of(measure: Measure) -> List<Label> {
  texts = axis_texts(numbered_edges.map(edge => measure.edge(edge)))
  widest = texts.max_by(text => likely_width(text, 1.0)) else panic("an axis has no numbers")
  sized = fitted(Label { text: widest, x: 0.0, y: 0.0 }, 40.0)
  texts.map(text => Label { ..sized, text })
}

fn axis_title(name: Name, x: F64, y: F64) -> Label {
  Label { text: name.capitalized(), x, y, size: 15.0, color: :ink, face: :bold }
}

fn Frame.ruling(self) -> Shape {
  var outline = ""
  for edge in 0..=side {
    along = @cell * F64(edge)
    outline.add(
      "M{point(@left + along, @top)}v{@length()}M{point(@left, @top + along)}h{@length()}"
    )
  }

  Shape { name: "ruling", outline, stroke: :ink, opacity: 0.12 }
}

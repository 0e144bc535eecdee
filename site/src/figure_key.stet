// The key below the figure's second chart.
import ./frame { Frame, bottom_margin }
import ./layout { Layout }
import ./lines { line_count }
import ./shapes { Label, Picture, Shape, point }
import ./widths { fitted, most_width }

const symbol_room = 20.0
const gap = 16.0
const row_height = 22.0

// A name that's wider than this shrinks.
const name_room = 214.0

// The sample's outline goes on from its middle. An entry that has none is a heading, and begins a
// row.
pub data Entry { name: Text, sample: Shape? = none }

// Rows of symbols and their names. Side by side, they end under the second chart.
pub fn key(entries: [Entry], frame: Frame, layout: Layout) -> Picture {
  claim line_count(result) == 0

  var picture = Picture {}, y = frame.top + frame.length() + bottom_margin + 24.0
  for row in rows_of(entries, layout) {
    invariant line_count(picture) == 0

    var x = layout.margin
    if layout == :side_by_side { x += layout.text_room() - row_width(row, layout) }
    for entry in row {
      if entry.sample is some(sample) {
        outline = "M{point(x + 8.0, y - 5.0)}{sample.outline}"
        picture.shapes.push(Shape { ..sample, name: "key", outline })
      }

      picture.labels.push(Label { ..entry.label(layout), x: x + entry.indent(), y })
      x += entry.width(layout) + gap
    }

    y += row_height
  }

  picture
}

fn rows_of(entries: [Entry], layout: Layout) -> List<List<Entry>> {
  var rows = List<List<Entry>>()
  for entry in entries {
    if entry.sample is not none
        and rows.last() is some(row)
        and row_width(row + [entry], layout) <= layout.text_room() {
      rows[rows.size - 1].push(entry)
    } else {
      rows.push([entry])
    }
  }

  rows
}

fn row_width(row: [Entry], layout: Layout) -> F64 {
  var width = -gap
  for entry in row { width += entry.width(layout) + gap }

  width
}

fn Entry.indent(self) -> F64 {
  if @sample is none { 0.0 } else { symbol_room }
}

fn Entry.width(self, layout: Layout) -> F64 { @indent() + most_width(@name, @label(layout).size) }

// The label is yet to be placed. Like any label, it shrinks by its likely width.
fn Entry.label(self, layout: Layout) -> Label {
  label = fitted(Label { text: @name, x: 0.0, y: 0.0, size: 14.0, anchor: :start }, name_room)

  // Rows are laid out by `most_width`, so a name of very wide signs shrinks further, until it fits
  // a row of its own by that measure too.
  largest = (layout.text_room() - symbol_room) / most_width(@name, 1.0)
  Label { ..label, size: min(label.size, largest) }
}

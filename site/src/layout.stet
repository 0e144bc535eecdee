// The two ways to arrange the figure.
import ./frame { Frame, bottom_margin, left_margin }

// The stacked figure is narrow enough that its smallest text, a line's tag, can be read on a phone.
pub table Layout | label: Str     | file_suffix: Str | width: F64 | margin: F64 | headline_size: F64 {
  side_by_side   | "Side by side" | ""               | 1080.0     | 40.0        | 32.0
  stacked        | "Stacked"      | "-stacked"       | 460.0      | 16.0        | 26.0
}

pub fn Layout.text_room(self) -> F64 { @width - 2.0 * @margin }

// Where everyone's grid goes, and the second chart's.
pub fn Layout.frames_at(self, top: F64) -> (Frame, Frame) {
  match self {
    :side_by_side => {
      first = Frame { left: @margin + left_margin - 10.0, top, cell: 35.0 }
      (first, Frame { ..first, left: @width - @margin - first.length() })
    }
    :stacked => {
      first = Frame { left: @margin + left_margin - 6.0, top, cell: 30.0 }
      (first, Frame { ..first, top: top + first.length() + bottom_margin + 52.0 })
    }
  }
}

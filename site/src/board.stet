// The big grid, on which the population and the survey are painted.
import ./culprit_list { CulpritMarks }
import ./drawing { Drawing, Shapes }
import ./frame { Frame, bottom_margin, left_margin }
import ./grid { Spot, side }
import ./lines { trend_lines }
import ./marks
import ./painting
import ./readout { Readout }
import ./stroke
import ./viewing

const phone = "(max-width: 34rem)"

var is_narrow = Window.matches_media(phone)

// A phone gets smaller cells, where shrinking the whole board would leave its text unreadable.
live board = Frame { left: left_margin, top: 12.0, cell: if @is_narrow { 30.0 } else { 46.0 } }
live board_width = @board.left + @board.length() + 22.0
live board_height = @board.top + @board.length() + bottom_margin

task follow_window {
  loop {
    await Window.wait_for(["resize"])
    @is_narrow = Window.matches_media(phone)
  }
}

// The cell that the pointer is on, or that the arrow keys have reached.
var cursor: Spot? = none

fn press(event: PointerEvent) {
  if event.button != 0 { return }
  painting.begin_stroke(event.id)
  follow(event)
}

fn follow(event: PointerEvent) {
  scale = @board_width / event.width
  (x, y) = (event.x * scale, event.y * scale)
  @cursor = @board.spot_at(x, y)
  match @cursor {
    some(spot) => stroke.paint_to(event.id, spot)
    none => stroke.paint_off_edge(event.id, @board.nearest_spot(x, y))
  }
}

fn take_key(event: KeyEvent) {
  if event.ctrl or event.meta or event.alt { return }
  match event.key {
    "ArrowLeft" => move_cursor(-1, 0)
    "ArrowRight" => move_cursor(1, 0)
    "ArrowUp" => move_cursor(0, 1)
    "ArrowDown" => move_cursor(0, -1)
    "Enter" | " " => if @cursor is some(spot) { painting.dab(spot) } else { move_cursor(0, 0) }
    else => return
  }

  event.prevent_default()
}

// The first key only shows the cursor, in the middle of the grid.
fn move_cursor(across: Int, up: Int) {
  @cursor = match @cursor {
    some(Spot { column, row }) => Spot {
      column: (column + across).clamp(0, side - 1),
      row: (row + up).clamp(0, side - 1),
    }
    none => Spot { column: side / 2, row: side / 2 }
  }
}

pub view Board() {
  // These are kept apart from the markup, so that moving the cursor doesn't work them out again.
  live paint = marks.survey_paint(viewing.shown.grid, @board)
  live people = marks.counted_and_missed(viewing.shown.grid, @board)
  live trends = trend_lines(viewing.shown, [viewing.found.overall] + viewing.found.parts, @board)

  <svg
    id="board"
    viewBox="0 0 {@board_width} {@board_height}"
    role="application"
    aria-label="The grid. The arrow keys move the brush, and Enter paints."
    tabindex="0"
    on.keydown={take_key(event)}
    on.pointerdown={press(event)}
    on.pointermove={follow(event)}
    on.pointerup={painting.end_stroke(event.id)}
    on.pointercancel={stroke.drop()}
    on.pointerleave={if not event.touch { @cursor = none }}
  >
    <Shapes shapes={@paint}/>
    <Drawing picture={@board.axes(viewing.shown.labels)}/>
    <Shapes shapes={@people}/>
    <Drawing picture={@trends}/>
    if viewing.blamed is some(blame) { <CulpritMarks blame={blame} frame={@board}/> }
    if @cursor is some(spot) {
      <path class="footprint" d={@board.outline_of(painting.chosen_brush.covers(spot))}/>
      <path class="cursor" d={@board.outline_of([spot])}/>
    }
  </svg>
  <Readout study={viewing.shown} spot={@cursor}/>
}

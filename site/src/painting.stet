// The chosen brush, and the strokes that it makes on the open study.
import ./brush { Brush, Tool, Width }
import ./editor
import ./grid { Spot }
import ./saving
import ./stroke
import ./viewing

pub var chosen_brush = Brush { tool: :spray(:first), width: :medium }

pub fn choose_tool(tool: Tool) {
  @chosen_brush.tool = tool

  // Whoever paints the survey needs to see its line move.
  if tool is :survey(_) { viewing.choose_lens(:selection) }
}

pub fn choose_width(width: Width) { @chosen_brush.width = width }

// One touch of the brush, as from the keyboard.
pub fn dab(spot: Spot) {
  if stroke.is_under_way { return }
  editor.replace_grid(stroke.dabbed(saving.finished.grid, @chosen_brush, spot))
}

pub fn begin_stroke(pointer: Int) { stroke.begin(pointer, @chosen_brush, saving.finished.grid) }

pub fn end_stroke(pointer: Int) {
  if stroke.current is some(ended) and ended.pointer == pointer { editor.replace_grid(ended.grid) }
}

// A button that's let go in another window is never reported.
task end_stroke_on_leaving {
  loop {
    await Window.wait_for(["blur"])
    if stroke.current is some(left) { end_stroke(left.pointer) }
  }
}

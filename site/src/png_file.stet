// Paints a figure on a canvas, to make a PNG file.
import browser
import math { tau }
import ./figure { Figure }
import ./shapes { Label, Shape }

// This keeps the picture sharp on a dense screen, and in print.
const pixels_per_unit = 2.0

// Gives none if the browser can't make the picture.
pub fn png_of(figure: Figure) -> Blob? {
  canvas = OffscreenCanvas(figure.width * pixels_per_unit, figure.height * pixels_per_unit)
  pen = try canvas.get_context("2d")
  pen.scale(pixels_per_unit, pixels_per_unit)
  for shape in figure.picture.shapes { paint_shape(pen, shape) }

  for label in figure.picture.labels { paint_label(pen, label) }

  await canvas.convert_to_blob(type: "image/png") catch _ { return none }
}

fn paint_shape(pen: OffscreenCanvasRenderingContext2D, shape: Shape) {
  path = Path2D(shape.outline)
  pen.save()
  pen.global_alpha = shape.opacity
  if shape.fill is some(color) {
    pen.fill_style = color.hex
    pen.fill(path, :nonzero)
  }

  if shape.stroke is some(color) {
    pen.stroke_style = color.hex
    pen.line_width = shape.width
    pen.set_line_dash(shape.dashes())
    pen.stroke(path)
  }

  pen.restore()
}

fn paint_label(pen: OffscreenCanvasRenderingContext2D, label: Label) {
  pen.save()
  pen.translate(label.x, label.y)
  pen.rotate(F64(label.turn()) * tau / 360.0)
  pen.font = "{label.face.weight} {label.size}px {label.face.family}"
  pen.fill_style = label.color.hex
  pen.text_align = match label.anchor {
    :start => :left
    :middle => :center
    :end => :right
  }

  pen.fill_text(label.text, 0, 0)
  pen.restore()
}

// Writes a figure as an SVG file.
import markup
import ./figure { Figure }
import ./shapes { Label, Shape }

pub fn svg_text(figure: Figure) -> Text {
  shapes = figure.picture.shapes.filter(shape => not shape.outline.is_empty()).map(path_element)
  labels = figure.picture.labels.map(text_element)
  (width, height) = (figure.width, figure.height)
  file: Html = """
    <svg xmlns="http://www.w3.org/2000/svg" viewBox="0 0 {width} {height}" width="{width}" height="{height}" role="img">
    <title>{figure.story.title()}</title>
    <desc>{figure.story.description()}</desc>
    {shapes}{labels}</svg>
    """

  file.xml()
}

fn path_element(shape: Shape) -> Html {
  (fill, stroke) = (shape.fill?.hex else "none", shape.stroke?.hex else "none")
  """
    <path d="{shape.outline}" fill="{fill}" stroke="{stroke}" stroke-width="{shape.width}" stroke-dasharray="{shape.dash_text()}" opacity="{shape.opacity}"/>

    """
}

fn text_element(label: Label) -> Html {
  face = label.face
  """
    <text transform="translate({label.x} {label.y}) rotate({label.turn()})" font-family="{face.family}" font-weight="{face.weight}" font-size="{label.size}" text-anchor="{label.anchor.name}" fill="{label.color.hex}">{label.text}</text>

    """
}

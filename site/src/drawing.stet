// Shows a picture's shapes and labels inside an <svg>.
import ./shapes { Picture, Shape }

pub view Drawing(picture: Picture) {
  <Shapes shapes={picture.shapes}/>
  for i, label in picture.labels key i {
    <text
      transform="translate({label.x} {label.y}) rotate({label.turn()})"
      font-family={label.face.family}
      font-weight={label.face.weight}
      font-size={label.size}
      text-anchor={label.anchor.name}
      fill={label.color.hex}
    >
      {label.text}
    </text>
  }
}

pub view Shapes(shapes: [Shape]) {
  for i, shape in shapes key i {
    <path
      data-shape={shape.name}
      d={shape.outline}
      fill={shape.fill?.hex else "none"}
      stroke={shape.stroke?.hex}
      stroke-width={shape.width}
      stroke-dasharray={shape.dash_text()}
      opacity={shape.opacity}
    />
  }
}

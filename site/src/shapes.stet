// A picture as plain data, so that the screen and the exported files all draw the same thing.

pub table Color | hex: Literal {
  paper         | "#ffffff"
  ink           | "#1f1d2b"
  soft_ink      | "#625f6e"
  gray          | "#8b8896"
  blue          | "#1668b8"
  orange        | "#cf4a16"
  green         | "#0e8561"
  purple        | "#a63f97"
  highlighter   | "#ffe07a"
  bronze        | "#8a5a00"
  alarm         | "#c8102e"
}

// `outline` is in the notation of an SVG path, and `name` says what the shape stands for.
pub data Shape {
  name: Text,
  outline: Text,
  fill: Color? = none,
  stroke: Color? = none,
  width: F64 = 1.0,
  opacity: F64 = 1.0,
  is_dashed: Bool = false,
}

pub type Anchor = start | middle | end

pub table Face | family: Literal                | weight: Int {
  plain        | "Helvetica, Arial, sans-serif" | 400
  bold         | "Helvetica, Arial, sans-serif" | 700
  headline     | "Georgia, serif"               | 700
}

// `y` is the baseline. A sideways label reads from the bottom to the top.
pub data Label {
  text: Text,
  x: F64,
  y: F64,
  size: F64 = 13.0,
  color: Color = :soft_ink,
  anchor: Anchor = :middle,
  face: Face = :plain,
  is_sideways: Bool = false,
}

// The shapes are drawn in order, and then the labels on top of them.
pub data Picture { shapes: List<Shape> = [], labels: List<Label> = [] }

pub fn Picture.add(edit self, take other: Picture) {
  @shapes.extend(other.shapes)
  @labels.extend(other.labels)
}

pub fn Shape.dashes(self) -> List<F64> {
  if @is_dashed { [2.5 * @width, 1.5 * @width] } else { [] }
}

pub fn Shape.dash_text(self) -> Text {
  if @is_dashed { @dashes().map(length => "{length}").join(" ") } else { "none" }
}

// In degrees, clockwise.
pub fn Label.turn(self) -> Int {
  if @is_sideways { -90 } else { 0 }
}

pub fn point(x: F64, y: F64) -> Text { "{x.to_fixed(1)} {y.to_fixed(1)}" }

pub data Area { x: F64, y: F64, width: F64, height: F64 }

pub fn Area.outline(self) -> Text { "M{point(@x, @y)}h{@width}v{@height}h{-@width}z" }

pub fn Area.overlaps(self, other: Area) -> Bool {
  @x < other.x + other.width
    and other.x < @x + @width
    and @y < other.y + other.height
    and other.y < @y + @height
}

// The outline of the area with its ends rounded off, which has to be at least as wide as it's high.
pub fn Area.pill(self) -> Text {
  (radius, straight) = (@height / 2.0, @width - @height)
  arc = "a{radius} {radius} 0 0 1 0"
  "M{point(@x + radius, @y)}h{straight}{arc} {@height}h{-straight}{arc} {-@height}z"
}

import ./figure { figure_of }
import ./helpers { two_rising_groups, uneven_step_study }
import ./shapes { Picture }
import ./story { Story }

test "the file has the figure's lines and words, with a name's markup made harmless" {
  var study = uneven_step_study(two_rising_groups())
  study.labels.groups[0] = "R&D <script>"
  text = svg_text(figure_of(study, :grouping))
  expect text.starts_with(`<svg xmlns="http://www.w3.org/2000/svg" viewBox="0 0 1080 `)
  expect text.contains("<title>Every group runs against the overall trend</title>")
  expect text.contains(`<path d="M798.5 408.5L861.5 345.5" fill="none" stroke="#cf4a16"`)
  expect text.contains(">R&amp;D &lt;script&gt;</text>") and not text.contains("<script>")
}

test "a shape and a label are written with all of their looks" {
  shape = Shape {
    name: "line",
    outline: "M1 2L3 4",
    fill: :blue,
    stroke: :bronze,
    width: 2.0,
    opacity: 0.5,
    is_dashed: true,
  }

  label = Label {
    text: "Grades",
    x: 7.0,
    y: 9.0,
    size: 15.0,
    color: :ink,
    anchor: :end,
    face: :bold,
    is_sideways: true,
  }

  picture = Picture { shapes: [shape], labels: [label] }
  story = Story { headline: "Title", caption: "Words." }
  expect svg_text(Figure { story, width: 1080.0, height: 700.0, picture }).lines() == [
    `<svg xmlns="http://www.w3.org/2000/svg" viewBox="0 0 1080 700" width="1080" height="700" role="img">`,
    `<title>Title</title>`,
    `<desc>Words.</desc>`,
    `<path d="M1 2L3 4" fill="#1668b8" stroke="#8a5a00" stroke-width="2" stroke-dasharray="5 3" opacity="0.5"/>`,
    `<text transform="translate(7 9) rotate(-90)" font-family="Helvetica, Arial, sans-serif" font-weight="700" font-size="15" text-anchor="end" fill="#1f1d2b">Grades</text>`,
    `</svg>`,
  ]
}

import ./figure { figure_of }
import ./helpers { study_of, two_rising_groups }

test "the file has the figure's lines and words, with a name's markup made harmless" {
  var study = study_of(two_rising_groups())
  study.labels.groups[0] = "R&D <script>"
  text = svg_text(figure_of(study, :grouping))
  expect text.starts_with(`<svg xmlns="http://www.w3.org/2000/svg" viewBox="0 0 1080 `)
  expect text.contains("<title>Every group runs against the overall trend</title>")
  expect text.contains(`<path d="M798.5 408.5L861.5 345.5" fill="none" stroke="#cf4a16"`)
  expect text.contains(">R&amp;D &lt;script&gt;</text>") and not text.contains("<script>")
}

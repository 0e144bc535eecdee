// Draws trend lines, each with a tag that names it.
import ./comparison { Summary, trend_count }
import ./frame { Frame }
import ./grid { Grid, Who, all_spots, side }
import ./marks { color_of }
import ./names { Name }
import ./shapes { Area, Color, Label, Picture, Shape, point }
import ./study { Study }
import ./trend { Trend }
import ./widths { fitted, likely_width }

const line_width = 3.5
const tag_height = 19.0
const tag_text_size = 12.0

// The places to try for a tag, nearest first: 0, -1, 1, -2, 2 and so on, over the whole grid.
const tag_steps: List<Int> = List.filled_by(53, i => if i % 2 == 0 { i / 2 } else { -(i + 1) / 2 })

// A line's ends, in the picture.
data Line { left: F64, left_y: F64, right: F64, right_y: F64 }

pub spec fn line_count(picture: Picture) -> Int {
  picture.shapes.count(shape => shape.name.starts_with("trend"))
}

spec fn has_line(picture: Picture, name: Name) -> Bool {
  any shape in picture.shapes { shape.name == "trend {Str(name)}" }
}

// A summary that has no trend gets neither a line nor a tag. The tags stay off `keep_clear`, and
// the line of `faint` is only there to compare the others with.
pub fn trend_lines(
  study: Study,
  summaries: [Summary],
  frame: Frame,
  keep_clear: [Area] = [],
  faint: Who? = none,
) -> Picture {
  claim line_count(result) == trend_count(summaries)
  claim every summary in summaries {
    summary.trend is none or has_line(result, study.labels.name_of(summary.who))
  }

  // Each trend has its line, a halo and a tag, and nothing else is drawn.
  claim result.shapes.size == 3 * trend_count(summaries)
    and result.labels.size == trend_count(summaries)

  all_lines = summaries.filter_map(
    summary => summary.trend.map(trend => line_of(trend, study.grid, summary.who, frame))
  )
  var picture = Picture {}, tags = Picture {}, taken = List<Area>()
  for at, summary in summaries {
    invariant line_count(picture) == trend_count(summaries[..at]) and line_count(tags) == 0
    invariant picture.shapes.size == 2 * trend_count(summaries[..at]) and picture.labels.is_empty()
    invariant tags.shapes.size == trend_count(summaries[..at])
      and tags.labels.size == trend_count(summaries[..at])
    invariant every earlier in summaries[..at] {
      earlier.trend is none or has_line(picture, study.labels.name_of(earlier.who))
    }

    trend = summary.trend else continue
    (who, name) = (summary.who, study.labels.name_of(summary.who))
    line = line_of(trend, study.grid, who, frame)
    outline = "M{point(line.left, line.left_y)}L{point(line.right, line.right_y)}"
    picture.shapes.extend([
      Shape { name: "halo", outline, stroke: :paper, width: 7.0, opacity: 0.8 },
      Shape {
        name: "trend {Str(name)}",
        outline,
        stroke: color_of(who),
        width: line_width,
        opacity: if who == faint { 0.35 } else { 1.0 },
        is_dashed: who == :surveyed,
      },
    ])

    area = place_tag(name, line, frame.area(), taken, keep_clear, all_lines)
    tags.add(tag(name, area, if who == faint { :soft_ink } else { color_of(who) }))
    taken.push(area)
  }

  picture.add(tags)
  picture
}

fn line_of(trend: Trend, grid: Grid, who: Who, frame: Frame) -> Line {
  (from, to) = span(trend, grid, who)
  Line {
    left: frame.x_of(from),
    left_y: frame.y_of(trend.row_at(from)),
    right: frame.x_of(to),
    right_y: frame.y_of(trend.row_at(to)),
  }
}

// The columns between which a line is drawn. It goes no further than its people do, and stops at
// the top or the bottom of the grid.
fn span(trend: Trend, grid: Grid, who: Who) -> (F64, F64) {
  columns = all_spots.filter(spot => grid.count(spot, who) > 0).map(spot => F64(spot.column))
  (some(first), some(last)) = (columns.min(), columns.max()) else panic("a trend has no people")
  if trend.direction() == :flat { return (first - 0.4, last + 0.4) }

  at_bottom = (-0.5 - trend.row_at(0.0)) / trend.slope()
  at_top = (F64(side) - 0.5 - trend.row_at(0.0)) / trend.slope()
  (max(first - 0.4, min(at_bottom, at_top)), min(last + 0.4, max(at_bottom, at_top)))
}

// Finds room for a tag near the end of its line, inside the grid and clear of the other tags. It
// moves up or down, by whole tags, until most of every line still shows.
fn place_tag(
  name: Name,
  line: Line,
  bounds: Area,
  taken: [Area],
  keep_clear: [Area],
  all_lines: [Line],
) -> Area {
  width = min(likely_width(Str(name), tag_text_size, face: :bold).ceil() + 14.0, bounds.width)
  left = (line.right - 6.0).clamp(bounds.x, bounds.x + bounds.width - width)
  choices = tag_steps.map(steps => {
    top = line.right_y - tag_height / 2.0 + F64(steps) * (tag_height + 2.0)
    Area {
      x: left,
      y: top.clamp(bounds.y, bounds.y + bounds.height - tag_height),
      width,
      height: tag_height,
    }
  })

  free = choices.filter(area => not (taken + keep_clear).any(other => other.overlaps(area)))
  free.first_where(area => all_lines.all(each => each.shows_past(taken + [area])))
    else free.first()
    else choices[0]
}

// Whether over half of the line is clear of these tags, with a little to spare for the sampling.
fn Line.shows_past(self, tags: [Area]) -> Bool {
  clear = List.filled_by(50, i => F64(i) / 49.0).count(along => {
    (x, y) = (@left + along * (@right - @left), @left_y + along * (@right_y - @left_y))
    ink = Area {
      x: x - line_width / 2.0,
      y: y - line_width / 2.0,
      width: line_width,
      height: line_width,
    }

    not tags.any(area => area.overlaps(ink))
  })

  clear >= 27
}

fn tag(name: Name, area: Area, color: Color) -> Picture {
  (x, y) = (area.x + area.width / 2.0, area.y + 13.7)
  label = Label { text: "{name}", x, y, size: tag_text_size, color: :paper, face: :bold }
  Picture {
    shapes: [Shape { name: "tag", outline: area.pill(), fill: color, stroke: :paper }],
    labels: [fitted(label, area.width - 14.0)],
  }
}

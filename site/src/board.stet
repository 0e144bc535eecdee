// The big grid, on which the population and the survey are painted.
import ./comparison { compare }
import ./drawing { Drawing, Shapes }
import ./frame { Frame, bottom_margin, left_margin }
import ./lines { trend_lines }
import ./marks
import ./study { Study }

const board = Frame { left: left_margin, top: 12.0, cell: 46.0 }
const board_width = board.left + board.length() + 20.0
const board_height = board.top + board.length() + bottom_margin

pub view Board(study: Study) {
  live found = compare(study.grid, :grouping)

  <svg id="board" viewBox="0 0 {board_width} {board_height}" role="img" aria-label="The population">
    <Shapes shapes={marks.survey_paint(study.grid, board)}/>
    <Drawing picture={board.axes(study.labels)}/>
    <Shapes shapes={marks.counted_and_missed(study.grid, board)}/>
    <Drawing picture={trend_lines(study, [@found.overall] + @found.parts, board)}/>
  </svg>
}

// The cells behind a reversal, as a table and as numbers on the board.
import fields
import extra/data_table
import ./comparison { Lens }
import ./culprits { Blame, Culprit }
import ./editor
import ./formatting { band_text, slope_text }
import ./frame { Frame }
import ./study { Labels }

const most_listed = 5

data Row { rank: Int, across: Text, up: Text, people: Int, slope: Text }
Row is fields.Fields

fn listed(blame: Blame) -> List<Culprit> { blame.culprits[..min(blame.culprits.size, most_listed)] }

fn rows_of(blame: Blame, labels: Labels) -> List<Row> {
  var rows = List<Row>()
  for i, culprit in listed(blame) {
    after = culprit.after
    trend = if after.lens == :grouping { after.overall.trend } else { after.parts[0].trend }
    rows.push(Row {
      rank: i + 1,
      across: band_text(labels.across, culprit.spot.column),
      up: band_text(labels.up, culprit.spot.row),
      people: culprit.people,
      slope: trend.map(it => slope_text(it, labels)) else "No trend",
    })
  }

  rows
}

table introduction(lens: Lens) -> Str {
  :grouping  => "These pull the trends furthest apart. Each slope is everyone’s, with that cell and those above it left out."
  :selection => "Those who were missed here matter most. Each slope is the survey’s, with that cell and those above it fully surveyed."
}

fn what_it_takes(count: Int) -> Text {
  if count <= most_listed { return "That is enough to end the reversal." }
  "With {count - most_listed} more after these, the reversal ends."
}

fn button_label(count: Int, lens: Lens) -> Text {
  cells = match count {
    1 => "this cell"
    2 => "both cells"
    else => "all {count} cells"
  }

  if lens == :grouping { "Leave out {cells}" } else { "Survey {cells}" }
}

pub view CulpritList(blame: Blame, lens: Lens, labels: Labels) {
  live count = blame.culprits.size
  live columns = [
    data_table.column("rank", "Cell", sortable: false),
    data_table.column("across", labels.across.name.capitalized(), sortable: false),
    data_table.column("up", labels.up.name.capitalized(), sortable: false),
    data_table.column(
      "people",
      if lens == :grouping { "People" } else { "Missed" },
      sortable: false,
      numeric: true,
    ),
    data_table.column("slope", "Slope", sortable: false, numeric: true),
  ]
  live table = data_table.table(rows_of(blame, labels), row => "{row.rank}", @columns)

  <section class="culprits">
    <h3>"The cells most responsible"</h3>
    <p class="muted">{introduction(lens)}</p>
    <data_table.Table table={@table} label="Cells most responsible" cards={false} class="compact">
      view cell(row, field) {
        if field == "rank" {
          <span class="rank">"{row.rank}"</span>
        } else {
          "{@table.cell_text(row, field)}"
        }
      }
    </data_table.Table>
    <footer>
      <span id="remedy">{what_it_takes(@count)}</span>
      <button class="small" on.click={editor.replace_grid(blame.corrected)}>
        {button_label(@count, lens)}
      </button>
    </footer>
  </section>
}

// Outlines the listed cells, and puts a number in the corner of each.
pub view CulpritMarks(blame: Blame, frame: Frame) {
  <path class="blamed" d={frame.outline_of(listed(blame).map(culprit => culprit.spot))}/>
  for i, culprit in listed(blame) key i {
    area = frame.area_of(culprit.spot)
    <g class="number" transform="translate({area.x + 8.0} {area.y + 8.0})">
      <circle r="9"/>
      <text y="4">"{i + 1}"</text>
    </g>
  }
}

// The count and the slope for everyone, for each group, and for those surveyed and missed.
import icons { Icon }
import extra/data_table
import ./study { Study }
import ./swatches { WhoSwatch }
import ./table_rows { Row, everybody, rows_of }

pub view TrendTable(study: Study) {
  live columns = [
    data_table.column("name", "Who", sortable: false),
    data_table.column("people", "People", sortable: false, numeric: true),
    data_table.column("slope", "Slope", sortable: false, numeric: true),
  ]
  live table = data_table.table(rows_of(study), row => "{row.place}", @columns)

  <data_table.Table table={@table} label="Trends" cards={false} class="trends compact">
    view cell(row, field) {
      match field {
        "name" => <span class="who">
          <WhoSwatch who={everybody[row.place]}/>{row.name}
        </span>
        "people" => "{row.people.with_commas()}"
        else => <Slope row={row}/>
      }
    }
  </data_table.Table>
  <p class="unit">"Slopes are in {study.labels.slope_unit}."</p>
}

view Slope(row: Row) {
  <span class="slope" class.reversed={row.is_reversed} class.muted={row.direction is none}>
    if row.is_reversed { <small>"reversed "</small> }
    {row.slope}
    match row.direction {
      some(:rising) => <Icon name={icons.arrow_up_right}/>
      some(:falling) => <Icon name={icons.arrow_down_right}/>
      some(:flat) => <Icon name={icons.arrow_right}/>
      none => {}
    }
  </span>
}

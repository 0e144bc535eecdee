// What the table of trends says, a row at a time.
import fields
import ./comparison { are_opposite, has_trend, is_reversed, summarize }
import ./formatting { slope_text }
import ./grid { Who }
import ./names { Name }
import ./study { Study }
import ./trend { Direction, points_of, rise_of }

// `place` is the row's index in `everybody`.
pub data Row {
  place: Int,
  name: Name,
  people: Int,
  slope: Text,
  direction: Direction?,
  is_reversed: Bool,
}

pub Row is fields.Fields

pub const everybody: List<Who> = [
  :everyone, :group(:first), :group(:second), :group(:third), :group(:fourth), :surveyed, :missed,
]

pub proof fn the_table_has_a_place_for(who: Who) { claim everybody.count_of(who) == 1 }

pub fn rows_of(study: Study) -> List<Row> {
  claim every row in result { row.is_true_of(study) }

  // A slope is written here as it is in the caption.
  claim every row in result {
    if summarize(study.grid, everybody[row.place]).trend is some(trend) {
      row.slope == slope_text(trend, study.labels)
    }
  }

  // Only a group that has nobody in it is left out.
  claim every place, who in everybody {
    result.any(row => row.place == place) == (who is not :group(_) or study.grid.total(who) != 0)
  }

  overall = summarize(study.grid, :everyone)
  var rows = List<Row>()
  for place, who in everybody {
    summary = summarize(study.grid, who)
    if who is :group(_) and summary.people == 0 { continue }
    rows.push(Row {
      place,
      name: study.labels.name_of(who),
      people: summary.people,
      slope: summary.trend.map(trend => slope_text(trend, study.labels)) else "No trend",
      direction: summary.trend?.direction(),
      is_reversed: who != :missed and are_opposite(overall.trend, summary.trend),
    })
  }

  rows
}

spec fn Row.is_true_of(self, study: Study) -> Bool {
  who = everybody.get(@place) else return false
  rise = rise_of(points_of(study.grid, who))
  @name == study.labels.name_of(who)
    and @people == study.grid.total(who)
    and @is_reversed == (who != :missed and is_reversed(study.grid, who))
    and (@direction is not none) == has_trend(study.grid, who)
    and match @direction {
      some(:rising) => rise > 0 and @slope.starts_with("+")
      some(:falling) => rise < 0 and @slope.starts_with("−")
      some(:flat) => rise == 0 and @slope == "0"
      none => @slope == "No trend"
    }
}

// The studies that the page comes with. Their people are drawn from a fixed seed, so an example is
// the same on every visit.
import random
import ./grid { Grid, Group, Index, Reach, Spot, all_spots }
import ./study { Labels, Measure, Study }

pub table Example | title: Str                         | hint: Str {
  grades          | "Does studying hurt grades?"       | "Grouping reverses the trend"
  hiring          | "Are good coders bad talkers?"     | "Selection reverses the trend"
  exercise        | "Does exercise raise cholesterol?" | "Four age groups, all reversed"
  sleep           | "Can you flip this one?"           | "A fair survey to tamper with"
}

pub fn Example.study(self) -> Study {
  match self {
    :grades => grades()
    :hiring => hiring()
    :exercise => exercise()
    :sleep => sleep_and_screens()
  }
}

// Students on harder courses study longer and still get lower grades.
fn grades() -> Study {
  labels = Labels {
    people: "students",
    across: Measure { name: "study hours", start: 0, step: 1 },
    up: Measure { name: "grades", start: 40, step: 5 },
    slope_unit: "points per hour",
    groups: ["Easy course", "Medium course", "Hard course", "Evening course"],
  }

  clouds = [
    Cloud { group: :first, people: 150, column: 2.2, row: 8.4, slope: 0.7 },
    Cloud { group: :second, people: 150, column: 5.5, row: 5.6, slope: 0.7 },
    Cloud { group: :third, people: 150, column: 8.8, row: 2.8, slope: 0.7 },
  ]

  Study { labels, grid: painted(clouds, spot => willingness_to_answer(spot.row)) }
}

// Students with low grades would rather not say.
table willingness_to_answer(row: Index) -> Reach {
  0..=3 => :nobody
  4..=5 => :half
  else  => :full
}

// Only those whose two scores add up to enough are hired, and only staff are surveyed.
fn hiring() -> Study {
  labels = Labels {
    people: "applicants",
    across: Measure { name: "coding scores", start: 40, step: 5 },
    up: Measure { name: "interview scores", start: 40, step: 5 },
    slope_unit: "points per coding point",
    groups: ["Graduates", "Self-taught", "Apprentices", "Returners"],
  }

  clouds = [
    Cloud {
      group: :first,
      people: 330,
      column: 5.7,
      row: 5.6,
      slope: 0.3,
      width: 2.3,
      scatter: 2.1,
    },
    Cloud {
      group: :second,
      people: 270,
      column: 5.3,
      row: 5.3,
      slope: 0.3,
      width: 2.3,
      scatter: 2.1,
    },
  ]

  Study {
    labels,
    grid: painted(clouds, spot => if spot.column + spot.row >= 14 { :full } else { :nobody }),
  }
}

// Older people exercise more here, and have more cholesterol.
fn exercise() -> Study {
  labels = Labels {
    people: "adults",
    across: Measure { name: "exercise hours", start: 0, step: 0.5 },
    up: Measure { name: "cholesterol levels", start: 140, step: 10 },
    slope_unit: "mg/dL per hour",
    groups: ["Under 30", "30 to 44", "45 to 59", "60 and over"],
  }

  clouds = [
    Cloud { group: :first, people: 110, column: 2.2, row: 2.2, slope: -0.7, scatter: 0.6 },
    Cloud { group: :second, people: 110, column: 4.4, row: 4.4, slope: -0.7, scatter: 0.6 },
    Cloud { group: :third, people: 110, column: 6.6, row: 6.6, slope: -0.7, scatter: 0.6 },
    Cloud { group: :fourth, people: 110, column: 8.8, row: 8.8, slope: -0.7, scatter: 0.6 },
  ]

  Study { labels, grid: painted(clouds, _ => :half) }
}

fn sleep_and_screens() -> Study {
  labels = Labels {
    people: "teenagers",
    across: Measure { name: "screen hours", start: 0, step: 0.5 },
    up: Measure { name: "sleep hours", start: 5, step: 0.5 },
    slope_unit: "hours per screen hour",
    groups: ["City", "Suburbs", "Small towns", "Countryside"],
  }

  clouds = [
    Cloud {
      group: :first,
      people: 240,
      column: 6.0,
      row: 5.2,
      slope: -0.3,
      width: 2.3,
      scatter: 1.8,
    },
    Cloud {
      group: :second,
      people: 240,
      column: 5.0,
      row: 5.8,
      slope: -0.3,
      width: 2.3,
      scatter: 1.8,
    },
  ]

  Study { labels, grid: painted(clouds, _ => :half) }
}

// People scattered along a line through a middle point. All the distances are in cells.
data Cloud {
  group: Group,
  people: Int,
  column: F64,
  row: F64,
  slope: F64,
  width: F64 = 1.25,
  scatter: F64 = 0.8,
}

fn painted(clouds: [Cloud], reach_at: fn(Spot) -> Reach) -> Grid {
  var grid = Grid.empty(), rng = random.new(7)
  for cloud in clouds {
    // Anyone who lands outside the grid is drawn again.
    var placed = 0
    while placed < cloud.people {
      along = cloud.width * rng.normal()
      column = nearest_index(cloud.column + along) else continue
      row = nearest_index(cloud.row + cloud.slope * along + cloud.scatter * rng.normal())
        else continue
      grid.add_person(Spot { column, row }, cloud.group)
      placed += 1
    }
  }

  for spot in all_spots { grid.set_reach(spot, reach_at(spot)) }

  grid
}

fn nearest_index(place: F64) -> Index? { Index.of(try place.round().to_int()) }

// Says in plain words why a trend is reversed.
import ./averages { average_of, contrast_text }
import ./comparison { summarize }
import ./culprits { Blame }
import ./formatting { people_text, slope_text }
import ./grid { Who }
import ./reasons { Reason, sums_of }
import ./study { Measure, Study }

pub fn explanation(study: Study, reason: Reason) -> Text {
  claim match reason {
    :groups(left, right) => {
      opening =
        "Compared with “{study.labels.group(left)}”, “{study.labels.group(right)}” averages "
      compares_truly(result, opening, study, :group(right), :group(left))
    }
    :missed(_) => {
      opening = "Compared with those surveyed, those missed average "
      compares_truly(result, opening, study, :missed, :surveyed)
    }
  }

  match reason {
    :groups(left, right) => {
      (first, second) = (study.labels.group(left), study.labels.group(right))
      "Compared with “{first}”, “{second}” averages {differences(study, :group(right), :group(left))}."
    }
    :missed(blame) => "Compared with those surveyed, those missed average {differences(study, :missed, :surveyed)}. {remedy(study, blame)}"
  }
}

// Such as "higher hours (6.0 against 2.0) and lower grades (5.0 against 9.0)".
fn differences(study: Study, who: Who, baseline: Who) -> Text {
  claim compares_truly(result, "", study, who, baseline)

  (one, other) = (sums_of(study.grid, who), sums_of(study.grid, baseline))
  across = difference(study.labels.across, one.x, one.people, other.x, other.people)
  up = difference(study.labels.up, one.y, one.people, other.y, other.people)
  proof joining_keeps_a_start(
    across,
    up,
    "{true_word(one.y, one.people, other.y, other.people)} {study.labels.up.name} (",
  )
  "{across} and {up}"
}

// `a` and `b` add up the columns or the rows of two sets of people.
fn difference(measure: Measure, a: Int, a_people: Int, b: Int, b_people: Int) -> Text {
  require a_people > 0 and b_people > 0
  claim result.starts_with("{true_word(a, a_people, b, b_people)} {measure.name} (")

  contrast_text(average_of(measure, a, a_people), average_of(measure, b, b_people), measure)
}

fn remedy(study: Study, blame: Blame) -> Text {
  missed = people_text(blame.culprits.sum(culprit => culprit.people), study.labels)
  cells = if blame.culprits.size == 1 {
    "outlined cell"
  } else {
    "{blame.culprits.size} outlined cells"
  }

  trend = summarize(blame.corrected, :surveyed).trend
    else panic("a survey lost its trend by reaching more people")
  "Reaching the {missed} missed in the {cells} would make the survey’s slope {slope_text(trend, study.labels)}."
}

spec fn true_word(a: Int, a_people: Int, b: Int, b_people: Int) -> Str {
  gap = a * b_people - b * a_people
  if gap > 0 { "higher" } else if gap < 0 { "lower" } else { "the same" }
}

// After its opening, the text has the right word for each measure.
spec fn compares_truly(text: Str, opening: Str, study: Study, who: Who, baseline: Who) -> Bool {
  (a, b) = (sums_of(study.grid, who), sums_of(study.grid, baseline))
  text.starts_with(
    "{opening}{true_word(a.x, a.people, b.x, b.people)} {study.labels.across.name} ("
  ) and text.contains(" and {true_word(a.y, a.people, b.y, b.people)} {study.labels.up.name} (")
}

proof fn joining_keeps_a_start(first: Str, second: Str, start: Str) {
  require second.starts_with(start)
  claim "{first} and {second}".contains(" and {start}")
}

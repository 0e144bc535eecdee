// Says in plain words why a trend is reversed.
import ./averages { average_of, contrast_text }
import ./comparison { summarize }
import ./culprits { Blame }
import ./grid { Who }
import ./reasons { Reason, sums_of }
import ./study { Study }
import ./wording { people_text, slope_text }

pub fn explanation(study: Study, reason: Reason) -> Text {
  match reason {
    :groups(left, right) => {
      (first, second) = (study.labels.group(left), study.labels.group(right))
      "Compared with “{first}”, “{second}” averages {differences(study, :group(right), :group(left))}."
    }
    :missed(blame) => "Compared with those surveyed, those missed average {differences(study, :missed, :surveyed)}. {remedy(study, blame)}"
  }
}

// Such as "higher hours (6.0 against 2.0) and lower grades (5.0 against 9.0)".
fn differences(study: Study, who: Who, baseline: Who) -> Text {
  (one, other) = (sums_of(study.grid, who), sums_of(study.grid, baseline))
  (across, up) = (study.labels.across, study.labels.up)
  first = contrast_text(
    average_of(across, one.x, one.people),
    average_of(across, other.x, other.people),
    across,
  )
  second =
    contrast_text(average_of(up, one.y, one.people), average_of(up, other.y, other.people), up)
  "{first} and {second}"
}

fn remedy(study: Study, blame: Blame) -> Text {
  missed = people_text(blame.culprits.sum(culprit => culprit.people), study.labels)
  cells = if blame.culprits.size == 1 {
    "outlined cell"
  } else {
    "{blame.culprits.size} outlined cells"
  }

  trend = summarize(blame.corrected, :surveyed).trend
    else panic("a survey lost its trend by reaching more people")
  "Reaching the {missed} missed in the {cells} would make the survey’s slope {slope_text(trend, study.labels)}."
}

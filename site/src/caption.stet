// Says in plain words what a comparison found.
import ./comparison { Comparison, Summary }
import ./study { Labels }
import ./trend { Direction, Trend }
import ./wording { list_text, people_text, slope_text }

pub fn headline(found: Comparison) -> Text {
  match (found.verdict(), found.lens) {
    (:nothing_to_compare, _) => "There are no trends to compare"
    (:not_reversed, :grouping) => "No group reverses the trend"
    (:not_reversed, :selection) => "The survey doesn’t reverse the trend"
    (_, :selection) => "The survey gets the trend backwards"
    (:reversed, :grouping) => "Every group runs against the overall trend"
    (:partly_reversed, :grouping) => {
      count = found.reversed_parts().size
      verb = if count == 1 { "runs" } else { "run" }
      "{count} of the {found.parts.size} groups {verb} against the overall trend"
    }
  }
}

pub fn caption(found: Comparison, labels: Labels) -> Text {
  trend = found.overall.trend else return why_no_trend(found.overall.people, labels)
  everyone = people_text(found.overall.people, labels)
  rest = match found.lens {
    :grouping => about_groups(found, labels)
    :selection => about_survey(found, labels)
  }

  "Among all {everyone}, {tendency(trend, labels)}. {rest.join(" ")}"
}

fn why_no_trend(people: Int, labels: Labels) -> Text {
  match people {
    0 => "There is nobody on the grid yet."
    1 => "One person is too few to fit a trend."
    else =>
      "The {people_text(people, labels)} differ too little in {labels.across.name} to fit a trend."
  }
}

fn tendency(trend: Trend, labels: Labels) -> Text {
  (across, up) = (labels.across.name, labels.up.name)
  way = match trend.direction() {
    :rising => "higher"
    :falling => "lower"
    :flat => return "the trend between {across} and {up} is flat"
  }

  degree = if trend.is_faint() { "very slightly " } else { "" }
  "those with higher {across} tend to have {degree}{way} {up} ({slope_text(trend, labels)} {labels.slope_unit})"
}

fn about_survey(found: Comparison, labels: Labels) -> List<Text> {
  surveyed = found.parts.first() else return ["The survey reached none of them."]
  missed = found.overall.people - surveyed.people
  if missed == 0 {
    return ["The survey reached all of them, so it shows the same."]
  }

  reached =
    "The survey reached {surveyed.people.with_commas()} of them and missed {missed.with_commas()}."
  trend = surveyed.trend
    else return [reached, "There is too little variation among the surveyed to fit a trend."]
  if not found.reverses(surveyed) {
    return [reached, "Among the surveyed, {tendency(trend, labels)}."]
  }

  [
    reached,
    "Yet among the surveyed, {tendency(trend, labels)}.",
    "Both are true. The difference is who got counted.",
  ]
}

fn about_groups(found: Comparison, labels: Labels) -> List<Text> {
  var sentences = List<Text>()
  for direction in Direction.all {
    groups = found.parts.filter(part => part.trend?.direction() == direction)
    first = groups.first() else continue
    opening = if found.reverses(first) { "Yet the trend" } else { "The trend" }
    names = groups.filter_map(group => name_and_slope(group, labels))
    sentences.push("{opening} {verb_for(direction)} within {list_text(names)}.")
  }

  unfitted = found.parts.filter(part => part.trend is none).map(part => quoted_name(part, labels))
  if not unfitted.is_empty() {
    sentences.push("There is too little variation within {list_text(unfitted)} to fit a trend.")
  }

  if found.verdict() == :reversed {
    sentences.push(
      "Both are true. The overall trend comes from the differences between the groups."
    )
  }

  sentences
}

fn name_and_slope(group: Summary, labels: Labels) -> Text? {
  trend = try group.trend
  degree = if trend.direction() != :flat and trend.is_faint() { "very slightly, " } else { "" }
  "{quoted_name(group, labels)} ({degree}{slope_text(trend, labels)})"
}

fn quoted_name(group: Summary, labels: Labels) -> Text { "“{labels.name_of(group.who)}”" }

table verb_for(direction: Direction) -> Str {
  :rising  => "rises"
  :falling => "falls"
  :flat    => "is flat"
}

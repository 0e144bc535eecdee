// Says in plain words what a comparison found.
import ./chance {
  Diagnosis, a_mostly_painted_reversal_is_biased, an_even_survey_is_not_biased, diagnose, is_biased,
  is_mostly_painted,
}
import ./comparison {
  Comparison, Lens, Summary, compare, each_verdict_has_its_case, is_reversed,
  missing_nobody_reverses_nothing,
}
import ./formatting { list_text, people_text, slope_text }
import ./grid { Grid, Reach }
import ./study { Labels }
import ./trend { Direction, Trend }

part caption_chance

pub fn headline(diagnosis: Diagnosis) -> Text {
  spec verdict = diagnosis.comparison.verdict()
  claim result.starts_with("By chance") == diagnosis.is_by_chance
  claim headlines_a_reversal(result) == verdict.is_reversal
  claim result.starts_with("Every group")
    == (diagnosis.comparison.lens == :grouping and verdict == :reversed)
  claim result.ends_with("no trends to compare") == (verdict == :nothing_to_compare)

  found = diagnosis.comparison
  match (found.verdict(), found.lens) {
    (:nothing_to_compare, _) => "There are no trends to compare"
    (:not_reversed, :grouping) => "No group reverses the trend"
    (:not_reversed, :selection) => "The survey doesn’t reverse the trend"
    (_, :selection) if diagnosis.is_by_chance => "By chance, the survey gets the trend backwards"
    (_, :selection) => "The survey gets the trend backwards"
    (:reversed, :grouping) => "Every group runs against the overall trend"
    (:partly_reversed, :grouping) => {
      count = found.reversed_parts().size
      verb = if count == 1 { "runs" } else { "run" }
      "{count} of the {found.parts.size} groups {verb} against the overall trend"
    }
  }
}

pub fn caption(diagnosis: Diagnosis, labels: Labels) -> Text {
  // This repeats the code, so that the claims on the sentences go on covering the whole caption.
  claim result == sentences_of(diagnosis, labels).join(" ")

  sentences_of(diagnosis, labels).join(" ")
}

fn sentences_of(diagnosis: Diagnosis, labels: Labels) -> List<Text> {
  spec verdict = diagnosis.comparison.verdict()
  spec is_grouping = diagnosis.comparison.lens == :grouping
  spec is_backwards = not is_grouping and is_survey_reversed(diagnosis.comparison)
  claim says_yet(result) == if is_grouping { verdict.is_reversal } else { is_backwards }
  claim says_both_are_true(result) == if is_grouping { verdict == :reversed } else { is_backwards }
  claim blames_chance(result) == (is_backwards and diagnosis.is_by_chance)
  claim blames_who_got_counted(result) == (is_backwards and not diagnosis.is_by_chance)

  found = diagnosis.comparison
  trend = found.overall.trend else return [why_no_trend(found.overall.people, labels)]
  everyone = people_text(found.overall.people, labels)
  rest = match found.lens {
    :grouping => about_groups(found, labels)
    :selection => about_survey(found, diagnosis.is_by_chance, labels)
  }

  ["Among all {everyone}, {tendency(trend, labels)}."] + rest
}

fn why_no_trend(people: Int, labels: Labels) -> Text {
  claim not says_yet([result]) and not says_both_are_true([result])

  match people {
    0 => "There is nobody on the grid yet."
    1 => "One person is too few to fit a trend."
    else =>
      "The {people_text(people, labels)} differ too little in {labels.across.name} to fit a trend."
  }
}

fn tendency(trend: Trend, labels: Labels) -> Text {
  spec ending = "{labels.up.name} ({slope_text(trend, labels)} {labels.slope_unit})"
  claim if trend.rise > 0 { result.ends_with(" higher {ending}") }
  claim if trend.rise < 0 { result.ends_with(" lower {ending}") }
  claim if trend.rise == 0 { result.ends_with(" is flat") }

  (across, up) = (labels.across.name, labels.up.name)
  way = match trend.direction() {
    :rising => "higher"
    :falling => "lower"
    :flat => return "the trend between {across} and {up} is flat"
  }

  degree = if trend.is_faint() { "very slightly " } else { "" }
  "those with higher {across} tend to have {degree}{way} {up} ({slope_text(trend, labels)} {labels.slope_unit})"
}

fn about_survey(found: Comparison, is_by_chance: Bool, labels: Labels) -> List<Text> {
  claim says_yet(result) == is_survey_reversed(found)
  claim says_both_are_true(result) == is_survey_reversed(found)
  claim blames_chance(result) == (is_survey_reversed(found) and is_by_chance)
  claim blames_who_got_counted(result) == (is_survey_reversed(found) and not is_by_chance)

  surveyed = found.parts.first() else return ["The survey reached none of them."]
  missed = found.overall.people - surveyed.people
  if missed == 0 {
    return ["The survey reached all of them, so it shows the same."]
  }

  reached =
    "The survey reached {surveyed.people.with_commas()} of them and missed {missed.with_commas()}."
  trend = surveyed.trend
    else return [reached, "There is too little variation among the surveyed to fit a trend."]
  if not found.reverses(surveyed) {
    return [reached, "Among the surveyed, {tendency(trend, labels)}."]
  }

  [
    reached,
    "Yet among the surveyed, {tendency(trend, labels)}.",
    if is_by_chance {
      "Both are true, but the difference is down to chance."
    } else {
      "Both are true. The difference is who got counted."
    },
  ]
}

fn about_groups(found: Comparison, labels: Labels) -> List<Text> {
  claim says_yet(result) == found.parts.any(part => found.reverses(part))
  claim says_both_are_true(result) == (found.verdict() == :reversed)
  claim not blames_chance(result) and not blames_who_got_counted(result)

  var sentences = List<Text>()
  for direction in Direction.all {
    if about_direction(found, direction, labels) is some(sentence) { sentences.push(sentence) }
  }

  unfitted = found.parts.filter(part => part.trend is none).map(part => quoted_name(part, labels))
  if not unfitted.is_empty() {
    sentences.push("There is too little variation within {list_text(unfitted)} to fit a trend.")
  }

  if found.verdict() == :reversed {
    sentences.push(
      "Both are true. The overall trend comes from the differences between the groups."
    )
  }

  sentences
}

// Lists the groups whose trends go this way, if there are any.
fn about_direction(found: Comparison, direction: Direction, labels: Labels) -> Text? {
  spec overall = found.overall.trend?.rise else 0
  spec is_against =
    (overall > 0 and direction == :falling) or (overall < 0 and direction == :rising)

  claim (result is not none) == found.parts.any(part => part.trend?.direction() == direction)
  claim if result is some(sentence) {
    sentence.starts_with(
      if not is_against {
        "The trend"
      } else if overall > 0 {
        "Yet the trend falls"
      } else {
        "Yet the trend rises"
      }
    )
  }

  groups = found.parts.filter(part => part.trend?.direction() == direction)
  first = try groups.first()
  opening = if found.reverses(first) { "Yet the trend" } else { "The trend" }
  names = groups.filter_map(group => name_and_slope(group, labels))
  "{opening} {verb_for(direction)} within {list_text(names)}."
}

fn name_and_slope(group: Summary, labels: Labels) -> Text? {
  trend = try group.trend
  degree = if trend.direction() != :flat and trend.is_faint() { "very slightly, " } else { "" }
  "{quoted_name(group, labels)} ({degree}{slope_text(trend, labels)})"
}

fn quoted_name(group: Summary, labels: Labels) -> Text { "“{labels.name_of(group.who)}”" }

table verb_for(direction: Direction) -> Str {
  :rising  => "rises"
  :falling => "falls"
  :flat    => "is flat"
}

// The words by which a reader learns of a reversal. A caption's are looked for where its sentences
// begin, since a name in the middle of one could be anything.

spec fn headlines_a_reversal(title: Str) -> Bool {
  title.ends_with("against the overall trend") or title.ends_with("backwards")
}

spec fn says_yet(sentences: [Text]) -> Bool {
  any sentence in sentences { sentence.starts_with("Yet") }
}

spec fn says_both_are_true(sentences: [Text]) -> Bool {
  any sentence in sentences { sentence.starts_with("Both are true") }
}

spec fn is_survey_reversed(found: Comparison) -> Bool {
  found.parts.first() is some(part) and part.people != found.overall.people and found.reverses(part)
}

pub proof fn words_announce_only_real_reversals(grid: Grid, lens: Lens, labels: Labels) {
  spec found = compare(grid, lens)
  spec is_one_reversed = lens.parts().any(who => is_reversed(grid, who))
  spec is_one_not = lens.parts().any(who => grid.total(who) != 0 and not is_reversed(grid, who))

  claim headlines_a_reversal(headline(diagnose(grid, lens))) == is_one_reversed
  claim if sentences_of(diagnose(grid, lens), labels) returns sentences {
    says_yet(sentences) == is_one_reversed
      and says_both_are_true(sentences) == (is_one_reversed and not is_one_not)
  }

  each_verdict_has_its_case(grid, lens)
  missing_nobody_reverses_nothing(grid)
  prove every part in found.parts { found.reverses(part) == is_reversed(grid, part.who) }
  prove is_one_reversed == found.parts.any(part => found.reverses(part))
}

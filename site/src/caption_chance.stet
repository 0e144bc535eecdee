// What the headline and the caption promise about chance. chance.stet has the rule.
part of caption

spec fn blames_chance(sentences: [Text]) -> Bool {
  sentences.has("Both are true, but the difference is down to chance.")
}

spec fn blames_who_got_counted(sentences: [Text]) -> Bool {
  sentences.has("Both are true. The difference is who got counted.")
}

pub proof fn words_tell_chance_from_bias(grid: Grid, lens: Lens, labels: Labels) {
  spec diagnosis = diagnose(grid, lens)
  spec is_backwards = lens == :selection and is_reversed(grid, :surveyed)

  claim headline(diagnosis).starts_with("By chance") == (is_backwards and not is_biased(grid))
  claim if sentences_of(diagnosis, labels) returns sentences {
    blames_chance(sentences) == (is_backwards and not is_biased(grid))
      and blames_who_got_counted(sentences) == (is_backwards and is_biased(grid))
  }

  words_announce_only_real_reversals(grid, lens, labels)
}

// The harm would be to tell readers of a bias that nobody painted. Empty cells may have any share.
pub proof fn an_even_survey_is_never_called_biased(grid: Grid, reach: Reach, labels: Labels) {
  require every cell in grid.cells { cell.size() == 0 or cell.reach == reach }

  spec diagnosis = diagnose(grid, :selection)

  claim headline(diagnosis) != "The survey gets the trend backwards"
  claim if sentences_of(diagnosis, labels) returns sentences {
    not blames_who_got_counted(sentences)
  }

  an_even_survey_is_not_biased(grid, reach)
}

// The opposite harm would be to pass off the painting's own work as chance.
pub proof fn painting_is_never_called_chance(grid: Grid, lens: Lens, labels: Labels) {
  require is_mostly_painted(grid)

  spec diagnosis = diagnose(grid, lens)

  claim not headline(diagnosis).starts_with("By chance")
  claim if sentences_of(diagnosis, labels) returns sentences { not blames_chance(sentences) }

  words_tell_chance_from_bias(grid, lens, labels)
  a_mostly_painted_reversal_is_biased(grid)
}

import ./comparison { Verdict, compare }

fn verdicts(example: Example) -> (Verdict, Verdict) {
  grid = example.study().grid
  (compare(grid, :grouping).verdict(), compare(grid, :selection).verdict())
}

// Each example shows what its hint says.
expect verdicts(:grades) == (:reversed, :not_reversed)
expect verdicts(:hiring) == (:not_reversed, :reversed)
expect verdicts(:exercise) == (:reversed, :not_reversed)
expect verdicts(:sleep) == (:not_reversed, :not_reversed)

expect Example.all.map(example => example.study().grid.total(:everyone)) == [450, 600, 440, 480]

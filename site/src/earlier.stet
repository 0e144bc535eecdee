// The rules for the list of studies that have been replaced, which has the newest first.
import ./examples { Example }
import ./study { Study }

const most_kept = 10

// An empty grid holds no work, and an example can always be opened again.
pub fn is_worth_keeping(study: Study) -> Bool {
  study.grid.total(:everyone) != 0 and Example.all.all(example => example.study() != study)
}

pub fn with_newest(studies: [Study], newest: Study) -> List<Study> {
  claim 1 <= result.size <= 10 and result[0] == newest
  claim every place in 1..result.size { result[place] != newest and studies.has(result[place]) }

  // A study falls by one place at most, and not at all if the newest was above it already. So it
  // takes ten others to push one off the list.
  claim every place, study in studies {
    is_no_lower(result, study, lowest_place(studies, place, newest))
  }

  var kept = [newest].list()
  for at, study in studies {
    // The next study would go no lower than it may.
    invariant kept.size <= lowest_place(studies, at, newest)

    if study != newest and kept.size < most_kept { kept.push(study) }
  }

  kept
}

spec fn lowest_place(studies: [Study], place: Int, newest: Study) -> Int {
  is_above = any above in 0..studies.size { above < place and studies[above] == newest }
  if is_above { place } else { place + 1 }
}

// Places count from 0, so place 10 is off the list.
spec fn is_no_lower(studies: [Study], study: Study, lowest: Int) -> Bool {
  lowest >= 10 or any place in 0..studies.size { place <= lowest and studies[place] == study }
}

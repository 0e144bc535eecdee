import ./helpers { uneven_step_study }

fn clash_among(groups: [Name; 4]) -> (Group, Who)? {
  Labels { ..uneven_step_study([]).labels, groups: groups.list() }.name_clash()
}

expect clash_among(["North", "North East", "Northeast", "Not surveyed"]) is none
expect clash_among(["Élan", "b", "c", "\u{A0}éLAN "]) == (:fourth, :group(:first))
expect clash_among(["a", "b", " everyone", "d"]) == (:third, :everyone)
expect clash_among(["MISSED", "b", "c", "d"]) == (:first, :missed)

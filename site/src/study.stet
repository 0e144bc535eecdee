// A study is a painted grid, with the words and scales that say what it's about.
import json { Json }
import unicode
import ./grid { Grid, Group, Who }
import ./names { Name }
import ./words { Words }

pub type Amount = Decimal(2)
pub type Start = Amount where -1_000_000 <= it <= 1_000_000, "Enter a number up to a million."

// A step is positive, so a slope has the same sign in the measures' units as it has in cells.
pub type Step = Amount where 0 < it <= 1_000_000, "Enter a number above 0, up to a million."

// The first cell begins at `start`, and each cell is `step` wide.
pub data Measure { name: Name, start: Start, step: Step }

// The value at the lower edge of a column or a row.
pub fn Measure.edge(self, index: Int) -> Amount { @start + @step * index }

pub const most_decimals = 3

pub type Decimals = Int where 0 <= it <= most_decimals

// The names are written as they would be in the middle of a sentence.
pub data Labels {
  people: Name,
  across: Measure,
  up: Measure,
  slope_unit: Name,
  slope_decimals: Decimals? = none,  // None is Automatic, which older studies open with.
  groups: List<Name>,
} where groups.size == 4

pub fn Labels.trimmed(self) -> Labels {
  var labels = self
  (labels.people, labels.slope_unit) = (@people.trimmed(), @slope_unit.trimmed())
  (labels.across.name, labels.up.name) = (@across.name.trimmed(), @up.name.trimmed())
  for i, name in @groups { labels.groups[i] = name.trimmed() }

  labels
}

pub fn Labels.group(self, group: Group) -> Name { @groups[Int(group)] }

pub fn Labels.name_of(self, who: Who) -> Name {
  match who {
    :everyone => "Everyone"
    :group(group) => @group(group)
    :surveyed => "Surveyed"
    :missed => "Missed"
  }
}

// A reader can tell each group by its name, whatever its capitals and outer spaces. The type
// doesn't ask for this, since studies have been saved without it.
pub spec fn Labels.tell_groups_apart(self) -> Bool {
  every group: Group {
    every other: Who {
      other == :group(group)
        or unicode.name_key(Str(@name_of(other))) != unicode.name_key(Str(@group(group)))
    }
  }
}

// Finds a group whose name is taken, and who has it. Of two groups, it's the later that's at fault.
pub fn Labels.name_clash(self) -> (Group, Who)? {
  claim (result is none) == @tell_groups_apart()
  claim if result is some((group, other)) {
    other != :group(group)
      and unicode.name_key(Str(@name_of(other))) == unicode.name_key(Str(@group(group)))
  }

  var named: List<Who> = [:everyone, :surveyed, :missed]
  for group in Group.all {
    key = unicode.name_key(Str(@group(group)))
    if named.first_where(who => unicode.name_key(Str(@name_of(who))) == key) is some(other) {
      return (group, other)
    }

    named.push(:group(group))
  }

  none
}

// Studies were saved before they had `words`, and those open with none.
pub data Study { labels: Labels, grid: Grid, words: Words = Words {} }
pub Study is Json

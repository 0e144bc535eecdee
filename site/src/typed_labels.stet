// The names and scales as the form edits them, since a field can't be tied to a Name.
import ./names { Name, TypedName }
import ./study { Decimals, Labels, Measure, Start, Step }

pub data TypedMeasure { name: TypedName, start: Start, step: Step }

pub fn TypedMeasure.of(measure: Measure) -> TypedMeasure {
  TypedMeasure { name: Text(measure.name), start: measure.start, step: measure.step }
}

pub fn TypedMeasure.to_measure(self) -> Measure {
  Measure { name: Name(@name), start: @start, step: @step }
}

pub data TypedLabels {
  people: TypedName,
  across: TypedMeasure,
  up: TypedMeasure,
  slope_unit: TypedName,
  slope_decimals: Decimals? = none,
  groups: List<TypedName>,
} where groups.size == 4

pub fn TypedLabels.of(labels: Labels) -> TypedLabels {
  TypedLabels {
    people: Text(labels.people),
    across: TypedMeasure.of(labels.across),
    up: TypedMeasure.of(labels.up),
    slope_unit: Text(labels.slope_unit),
    slope_decimals: labels.slope_decimals,
    groups: labels.groups.map(name => Text(name)),
  }
}

pub fn TypedLabels.to_labels(self) -> Labels {
  Labels {
    people: Name(@people),
    across: @across.to_measure(),
    up: @up.to_measure(),
    slope_unit: Name(@slope_unit),
    slope_decimals: @slope_decimals,
    groups: @groups.map(name => Name(name)),
  }
}

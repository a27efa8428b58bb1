// The five assemblies of the school week.

pub table Day | label: Str {
  monday      | "Monday"
  tuesday     | "Tuesday"
  wednesday   | "Wednesday"
  thursday    | "Thursday"
  friday      | "Friday"
}

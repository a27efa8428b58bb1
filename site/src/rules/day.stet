// The five assemblies of the school week.

pub table Day | label: Str {
  monday      | "Monday"
  tuesday     | "Tuesday"
  wednesday   | "Wednesday"
  thursday    | "Thursday"
  friday      | "Friday"
}

pub fn Day.next(self) -> Day? { Day.all.get(Int(self) + 1) }

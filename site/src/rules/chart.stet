// The most stars with which he has been home on each day of the week.
import json { Json }
import ./day { Day }
import ./piano { Piano }

// Getting home earns a star, so 0 means that he hasn't been home.
pub type Stars = Int where 0 <= it <= 6

// The stars are in the order of the days.
pub type Chart { stars: [Stars; 5] = [0; 5] }

pub Chart is Json

pub fn Chart.new() -> Chart { Chart {} }

pub fn Chart.stars_on(self, day: Day) -> Stars { @stars[Int(day)] }

pub fn Chart.record(edit self, piano: Piano) {
  claim if piano.hamster.is_home() {
    @stars_on(piano.day) == max(old @stars_on(piano.day), piano.tally.star_count())
  }

  // No day's stars go down, and only a game that got him home on that day raises them.
  claim every day: Day { @stars_on(day) >= old @stars_on(day) }
  claim every day: Day {
    if @stars_on(day) != old @stars_on(day) { day == piano.day and piano.hamster.is_home() }
  }

  if piano.hamster.is_home() { @raise(piano.day, piano.tally.star_count()) }
}

// Takes in what another tab or an earlier visit has earned.
pub fn Chart.merge(edit self, other: Chart) {
  claim every day: Day {
    @stars_on(day) == max(old @stars_on(day), other.stars_on(day))
  }

  for day in Day.all { @raise(day, other.stars_on(day)) }
}

fn Chart.raise(edit self, day: Day, stars: Stars) { @stars[Int(day)] = max(@stars_on(day), stars) }

// The first day that he hasn't been home on, or Monday if there's none.
pub fn Chart.opening_day(self) -> Day {
  claim every day: Day {
    if @stars_on(day) == 0 { @stars_on(result) == 0 and Int(result) <= Int(day) }
  }

  claim if @stars_on(result) > 0 { result == :monday }

  Day.all.first_where(day => @stars_on(day) == 0) else :monday
}

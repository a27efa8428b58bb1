// The states that the hamster can be in, and how long each mishap can last.

pub const longest_flight = 80
pub const longest_struggle = 130

// A hammer may fling him at the very end of a struggle.
pub const longest_mishap: Int = longest_struggle + longest_flight

const hamster_gravity = 0.036

pub type FlightTicks = Int where 1 <= it <= longest_flight
pub type StruggleTicks = Int where 1 <= it <= longest_struggle

// A flight's length is fixed at takeoff, so nothing that happens on the way can stop him landing.
pub data Flight { ticks: FlightTicks, ticks_left: FlightTicks, dx: F64 }

pub fn Flight.height(self) -> F64 {
  hamster_gravity * F64(@ticks_left * (@ticks - @ticks_left)) / 2.0
}

// From 0 at takeoff to 1 on landing.
pub fn Flight.progress(self) -> F64 { 1.0 - F64(@ticks_left) / F64(@ticks) }

pub type Trap = honey | doorway

pub type Posture = asleep | afoot | flung(Flight) | stuck(Trap, StruggleTicks) | home(ticks: Size)

// The most ticks that can pass before he's free again, whatever is done to him. It's 0 if he's
// free.
pub fn Posture.ticks_to_freedom(self) -> Int {
  claim 0 <= result <= longest_mishap
  claim (result == 0) == (self is :asleep | :afoot | :home(_))

  match self {
    :flung(flight) => flight.ticks_left
    :stuck(_, ticks_left) => ticks_left + longest_flight
    :asleep | :afoot | :home(_) => 0
  }
}

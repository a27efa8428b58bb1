import ./day { Day }
import ./heaps { Stuff }
import ./helpers { drop, fed }
import ./layout { Point, middle_of, nearest_key }

fn comes_to_say(edit piano: Piano, words: Str) -> Bool {
  for _ in 0..1000 {
    if commentary_on(piano).contains(words) { return true }
    _ = piano.advance(4)
  }

  false
}

test "its advice gets an overfed hamster home" {
  var piano = Piano(1)
  expect comes_to_say(edit piano, "asleep")
  drop(edit piano, 120, :seed, 7.0)
  expect comes_to_say(edit piano, "fresh seeds just ahead")
  expect comes_to_say(edit piano, "so heavy")
  expect piano.hamster.cheeks == 100

  for x in [37.0, 62.0, 82.0, 102.0, 120.0, 136.0] { drop(edit piano, 1, :seed, x) }
  expect comes_to_say(edit piano, "Try a pinch of chalk")
  drop(edit piano, 1, :chalk, piano.hamster.x)
  expect comes_to_say(edit piano, "up his nose")
  expect comes_to_say(edit piano, "the whole load")
  expect comes_to_say(edit piano, "is home")
}

test "it asks for fresh seeds while he's busy with stale ones, until he can smell some" {
  var piano = Piano(1)
  drop(edit piano, 80, :seed, 70.0)
  for _ in 0..150 { _ = piano.advance(4) }
  drop(edit piano, 1, :seed, 40.0)
  expect comes_to_say(edit piano, "stale seeds. Pour fresh ones")
  drop(edit piano, 1, :seed, 130.0)
  expect commentary_on(piano).contains("stale seeds")
  drop(edit piano, 1, :seed, piano.hamster.x - 20.0)
  expect commentary_on(piano).contains("follows his nose")
}

test "it says when the jar is empty, until that's been put right" {
  var piano = Piano(1)
  drop(edit piano, 500, :seed, 120.0)
  expect commentary_on(piano).contains("jar is empty")
  piano.sweep()
  expect commentary_on(piano).contains("asleep")
}

test "it says when he's in the honey, and when he's out again" {
  var piano = Piano(1)
  drop(edit piano, 3, :honey, 9.5)
  drop(edit piano, 1, :seed, 35.0)
  expect comes_to_say(edit piano, "in the honey")
  expect comes_to_say(edit piano, "follows his nose")
}

// Does just what the line says, for a second.
fn obey(edit piano: Piano) {
  (line, x) = (Text(commentary_on(piano)), piano.hamster.x)
  if line.contains("Sweep up") {
    piano.sweep()
  } else if line.contains("Spread honey") {
    for key in 20..24 { drop(edit piano, 4, :honey, middle_of(key)) }
  } else if line.contains("Spread chalk") {
    for key in 0..24 { drop(edit piano, 1, :chalk, middle_of(key)) }
  } else if line.contains("chalk") {
    drop(edit piano, 2, :chalk, x)
  } else if line.contains("until he has 100") {
    drop(edit piano, 12, :seed, x)
  } else if piano.job.is_latched() and piano.day is :thursday | :friday {
    mark = if piano.day == :thursday { 87.5 } else { 122.5 }
    drop(edit piano, 1, :seed, mark.clamp(x - 15.0, x + 15.0))
  } else {
    drop(edit piano, 1, :seed, x + 15.0)
  }

  for _ in 0..15 { _ = piano.advance(4) }
}

test "its advice gets each day's job done and him home, from a clean piano or a buried one" {
  set_time_limit(2m)
  var piano = Piano(each(1, 2), day: each(Day.tuesday, :wednesday, :thursday, :friday))
  if each(false, true) {
    drop(edit piano, 500, :seed, 130.0)
    for key in 0..24 { drop(edit piano, 4, :chalk, middle_of(key)) }
  }

  for _ in 0..120 {
    if not piano.hamster.is_home() { obey(edit piano) }
  }

  expect piano.hamster.is_home()
}

test "it says what to do with a heavy hamster who's beside a latched door" {
  (day, words) = each(
    (Day.tuesday, "Lure him off"),
    (:wednesday, "Spread chalk"),
    (:thursday, "Lead him to the marked hammer"),
    (:friday, "pinch of chalk"),
  )

  var piano = fed(100, day: day)
  for _ in 0..1000 {
    x = piano.hamster.x
    if x > 130.0 { break }
    if piano.mess.loose_seeds() == 0 { drop(edit piano, 1, :seed, x + 30.0) }

    _ = piano.advance(4)
  }

  expect piano.hamster.x > 130.0 and commentary_on(piano).contains(words)
}

test "it doesn't ask for seeds or a sweep when he has them all" {
  piano = fed(500, day: each(Day.thursday, :friday))
  expect commentary_on(piano).contains("He has every seed")
}

// The lines that the status has shown, each with the tick on which it came.
data Watch { piano: Piano, ticks: Int = 0, lines: List<(Int, Text)> = [] }

// Holds a jar still as the page would, and reads the line on every tick.
fn Watch.hold(edit self, stuff: Stuff?, place: Point, ticks: Int) {
  for tick in 0..ticks {
    if stuff is some(poured) and tick % (if poured == :chalk { 2 } else { 3 }) == 0 {
      @piano.pour(poured, place)
    }

    _ = @piano.advance(1)
    @ticks += 1
    line = Text(commentary_on(@piano))
    if @lines.last()?.1 != line { @lines.push((@ticks, line)) }
  }
}

fn Watch.times_said(self, words: Str) -> Int { @lines.count(((_, line)) => line.contains(words)) }

// Whether advice to sweep has ever swapped with another line three times in a second.
fn Watch.has_flickered(self) -> Bool {
  for at in 3..@lines.size {
    [(began, first), (_, second), (_, third), (ended, fourth)] = @lines[at - 3..=at] else continue
    is_swapping = first == third and second == fourth and ended - began < 60
    if is_swapping and (first + second).contains("Sweep up") { return true }
  }

  false
}

// These are over the marked hammers, or near enough to spill onto them.
type NearMarks = Int where 112 <= it < 138
type JarHeight = Int where 8 <= it <= 52

// The jar is held for up to 8 seconds, and then a key may fling what it has poured.
data Hold { stuff: Stuff, column: NearMarks, height: JarHeight, time: u8, is_flung: Bool }

fn Watch.play(edit self, hold: Hold) {
  place = Point { x: F64(hold.column) + 0.5, y: F64(hold.height) + 0.3 }
  @hold(hold.stuff, place, 2 * Int(hold.time))
  if hold.is_flung { @piano.press(nearest_key(hold.column)) }
}

test "no advice to sweep flickers, whatever is heaped up or flung" (seed: u16, holds: [Hold; 8]) {
  set_time_limit(5m)
  var watch = Watch { piano: Piano(seed, day: each(Day.tuesday, :thursday)) }
  for hold in holds { watch.play(hold) }
  expect not watch.has_flickered()
}

test "honey alone never brings advice to sweep" (seed: u16, holds: [Hold; 4]) {
  set_time_limit(5m)
  var watch = Watch { piano: Piano(seed, day: each(Day.tuesday, :thursday)) }
  for hold in holds { watch.play(Hold { ..hold, stuff: :honey }) }
  expect watch.times_said("Sweep") == 0
}

test "chalk or seeds that are heaped on a marked hammer bring advice to sweep once, and it stays" {
  set_time_limit(5m)
  var watch = Watch { piano: Piano(1, day: :tuesday) }
  place = Point { x: each(120.5, 127.5, 130.0, 134.5), y: each(8.0, 15.0, 52.0) }

  // Honey sinks to the bottom of a heap, and still leaves it too high for more.
  if each(false, true) { watch.hold(:honey, Point { x: 132.5, y: 8.0 }, 45) }
  watch.hold(each(Stuff.chalk, :seed), place, 720)
  watch.hold(none, place, 240)
  expect watch.lines.size == 2 and watch.lines[1].1.contains("Sweep up first")
}

test "on Thursday, chalk that spills off a heap of seeds doesn't make the line flicker" {
  var watch = Watch { piano: Piano(1, day: :thursday) }
  watch.hold(:seed, Point { x: 132.5, y: 8.0 }, 900)
  watch.hold(none, Point { x: 132.5, y: 8.0 }, 120)

  // From just above the top, each tile is in the air for only a tick.
  top = F64(watch.piano.mess.heaps.height(132))
  watch.hold(:chalk, Point { x: 132.5, y: top + 0.3 }, 120)
  expect watch.times_said("white dust") == 1
}

test "a few tiles of chalk or seeds in a heap of honey bring no advice to sweep" {
  var watch = Watch { piano: Piano(1, day: :tuesday) }
  place = Point { x: 132.5, y: 20.0 }
  for stuff in [Stuff.chalk, :seed] {
    watch.hold(stuff, place, 15)
    watch.hold(:honey, place, 240)
  }

  expect watch.piano.mess.heaps.height(132) >= 13 and watch.times_said("Sweep") == 0
}

test "the advice to sweep goes once the keys have scattered the heap" {
  var watch = Watch { piano: Piano(1, day: :tuesday) }
  place = Point { x: 127.5, y: 8.0 }
  watch.hold(:chalk, place, 300)
  for _ in 0..12 {
    for key in top_three {
      watch.piano.press(key)
      watch.hold(none, place, 40)
    }
  }

  expect watch.times_said("Sweep") == 1 and commentary_on(watch.piano).contains("Spread honey")
}

// Each day's assembly tune, with an oom-pah left hand.
import ./day { Day }
import ./layout { Key }

// The left hand plays the root on the first beat of a bar, and the other two keys after that.
table Chord | root: Key | lower: Key | upper: Key {
  c_major   | 0         | 9          | 11
  d_minor   | 1         | 10         | 12
  d_fifth   | 1         | 8          | 12
  e_minor   | 2         | 11         | 13
  f_major   | 3         | 7          | 10
  g_major   | 4         | 6          | 8
  a_minor   | 5         | 7          | 9
}

// What the right hand does on a beat.
table Melody | key: Key? {
  hold       | none
  c          | 14
  d          | 15
  e          | 16
  f          | 17
  g          | 18
  a          | 19
  b          | 20
  high_c     | 21
  high_d     | 22
}

type Bar = (Chord, List<Melody>)

const morning_has_broken: List<Bar> = [
  (:c_major, [:c, :e, :g]),
  (:c_major, [:high_c, :hold, :hold]),
  (:d_minor, [:high_d, :hold, :hold]),
  (:g_major, [:b, :a, :g]),
  (:f_major, [:a, :hold, :hold]),
  (:c_major, [:g, :hold, :hold]),
  (:c_major, [:c, :d, :e]),
  (:e_minor, [:g, :hold, :hold]),
  (:a_minor, [:a, :hold, :hold]),
  (:c_major, [:g, :e, :c]),
  (:g_major, [:d, :hold, :hold]),
  (:g_major, [:hold, :hold, :hold]),
  (:c_major, [:g, :e, :g]),
  (:a_minor, [:high_c, :hold, :hold]),
  (:f_major, [:a, :hold, :hold]),
  (:c_major, [:g, :e, :c]),
  (:a_minor, [:c, :hold, :hold]),
  (:g_major, [:d, :hold, :hold]),
  (:c_major, [:e, :d, :e]),
  (:e_minor, [:g, :hold, :hold]),
  (:f_major, [:a, :hold, :hold]),
  (:g_major, [:d, :e, :d]),
  (:c_major, [:c, :hold, :hold]),
  (:c_major, [:hold, :hold, :hold]),
]

// It stays off the top three hammers, which are Tuesday's job, but often plays the one below them.
const old_macdonald: List<Bar> = [
  (:g_major, [:g, :g]),
  (:g_major, [:g, :d]),
  (:c_major, [:e, :e]),
  (:g_major, [:d, :hold]),
  (:e_minor, [:b, :b]),
  (:d_fifth, [:a, :a]),
  (:g_major, [:g, :hold]),
  (:g_major, [:hold, :d]),
  (:g_major, [:g, :g]),
  (:g_major, [:g, :d]),
  (:a_minor, [:e, :e]),
  (:g_major, [:d, :hold]),
  (:e_minor, [:b, :b]),
  (:d_fifth, [:a, :a]),
  (:g_major, [:g, :hold]),
  (:g_major, [:hold, :d]),
  (:g_major, [:g, :g]),
  (:g_major, [:g, :d]),
  (:c_major, [:g, :g]),
  (:c_major, [:g, :hold]),
  (:e_minor, [:g, :g]),
  (:e_minor, [:g, :g]),
  (:c_major, [:g, :g]),
  (:c_major, [:g, :g]),
  (:g_major, [:g, :g]),
  (:g_major, [:g, :d]),
  (:a_minor, [:e, :e]),
  (:g_major, [:d, :hold]),
  (:e_minor, [:b, :b]),
  (:d_fifth, [:a, :a]),
  (:g_major, [:g, :hold]),
  (:g_major, [:hold, :hold]),
]

// Its chords keep changing, so that no hammer is busy enough to shake off all its chalk.
const scarborough_fair: List<Bar> = [
  (:d_minor, [:d, :hold, :d]),
  (:f_major, [:a, :a, :a]),
  (:a_minor, [:e, :f, :e]),
  (:d_minor, [:d, :hold, :hold]),
  (:f_major, [:hold, :a, :high_c]),
  (:d_minor, [:high_d, :hold, :high_c]),
  (:g_major, [:a, :b, :g]),
  (:a_minor, [:a, :hold, :hold]),
  (:a_minor, [:hold, :hold, :high_d]),
  (:g_major, [:high_d, :hold, :high_d]),
  (:f_major, [:high_c, :hold, :a]),
  (:d_minor, [:a, :g, :f]),
  (:c_major, [:e, :c, :hold]),
  (:d_minor, [:d, :hold, :a]),
  (:e_minor, [:g, :hold, :f]),
  (:a_minor, [:e, :d, :c]),
  (:g_major, [:d, :hold, :hold]),
  (:d_minor, [:hold, :hold, :hold]),
]

const twinkle_twinkle: List<Bar> = [
  (:c_major, [:c, :c]),
  (:e_minor, [:g, :g]),
  (:f_major, [:a, :a]),
  (:c_major, [:g, :hold]),
  (:d_minor, [:f, :f]),
  (:a_minor, [:e, :e]),
  (:g_major, [:d, :d]),
  (:c_major, [:c, :hold]),
  (:e_minor, [:g, :g]),
  (:f_major, [:f, :f]),
  (:c_major, [:e, :e]),
  (:g_major, [:d, :hold]),
  (:e_minor, [:g, :g]),
  (:d_minor, [:f, :f]),
  (:a_minor, [:e, :e]),
  (:g_major, [:d, :hold]),
  (:c_major, [:c, :c]),
  (:e_minor, [:g, :g]),
  (:f_major, [:a, :a]),
  (:c_major, [:g, :hold]),
  (:d_minor, [:f, :f]),
  (:a_minor, [:e, :e]),
  (:g_major, [:d, :d]),
  (:c_major, [:c, :hold]),
]

const drunken_sailor: List<Bar> = [
  (:d_minor, [:a, :a]),
  (:d_minor, [:a, :a]),
  (:d_minor, [:a, :d]),
  (:f_major, [:f, :a]),
  (:c_major, [:g, :g]),
  (:c_major, [:g, :g]),
  (:c_major, [:g, :c]),
  (:e_minor, [:e, :g]),
  (:d_minor, [:a, :a]),
  (:f_major, [:a, :a]),
  (:g_major, [:a, :b]),
  (:g_major, [:high_c, :high_d]),
  (:a_minor, [:high_c, :a]),
  (:e_minor, [:g, :e]),
  (:d_minor, [:d, :hold]),
  (:d_minor, [:d, :hold]),
  (:d_minor, [:a, :hold]),
  (:d_minor, [:a, :a]),
  (:d_minor, [:a, :d]),
  (:f_major, [:f, :a]),
  (:c_major, [:g, :hold]),
  (:c_major, [:g, :g]),
  (:c_major, [:g, :c]),
  (:e_minor, [:e, :g]),
  (:d_minor, [:a, :hold]),
  (:f_major, [:a, :a]),
  (:g_major, [:a, :b]),
  (:g_major, [:high_c, :high_d]),
  (:a_minor, [:high_c, :a]),
  (:e_minor, [:g, :e]),
  (:d_minor, [:d, :hold]),
  (:d_minor, [:d, :hold]),
]

table bars_of(day: Day) -> [Bar] {
  :monday    => morning_has_broken
  :tuesday   => old_macdonald
  :wednesday => scarborough_fair
  :thursday  => twinkle_twinkle
  :friday    => drunken_sailor
}

pub table ticks_per_beat(day: Day) -> Int {
  :monday    => 32
  :tuesday   => 28
  :wednesday => 42
  :thursday  => 36
  :friday    => 24
}

fn beats_per_bar(day: Day) -> Int { bars_of(day)[0].1.size }

// How long one round of the tune lasts.
pub fn tune_ticks(day: Day) -> Int { bars_of(day).size * beats_per_bar(day) * ticks_per_beat(day) }

// The keys that the pianist presses on this tick, from the lowest. The tune goes round and round.
pub fn keys_at(day: Day, tick: Size) -> List<Key> {
  if tick % ticks_per_beat(day) != 0 { return [] }

  beats = tick % tune_ticks(day) / ticks_per_beat(day)
  beat = beats % beats_per_bar(day)
  (chord, melody) = bars_of(day)[beats / beats_per_bar(day)]
  var keys: List<Key> = if beat == 0 { [chord.root] } else { [chord.lower, chord.upper] }
  if melody[beat].key is some(key) { keys.push(key) }
  keys
}

// The key's pitch in semitones, numbered as in MIDI, where middle C is 60.
pub fn pitch_of(key: Key) -> Int { 48 + key / 7 * 12 + [0, 2, 4, 5, 7, 9, 11][key % 7] }

pub fn frequency_of(key: Key) -> F64 { 440.0 * 2.0.pow(F64(pitch_of(key) - 69) / 12.0) }

pub fn letter_of(key: Key) -> Str { ["C", "D", "E", "F", "G", "A", "B"][key % 7] }

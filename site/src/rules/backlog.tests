// Plays keys with these gaps between them, and returns the ticks on which they reach the piano. The
// sound starts after `wait` ticks, and until then they're held.
fn ticks_passed_on(gaps: [Int], wait: Int, frame: Size = 1) -> List<Int> {
  var backlog = Backlog(), passed = List<Int>(), played = 0
  for now in 0..gaps.sum() + wait + 100 by frame {
    while played <= gaps.size and gaps[..played].sum() <= now {
      backlog.add(played % 24, now < wait)
      played += 1
    }

    if now < wait {
      backlog.hold(frame)
    } else {
      for press in backlog.advance(frame) {
        expect press.key == passed.size % 24
        passed.push(now)
      }
    }
  }

  passed
}

test "with no wait for the sound, each key is passed on at once" {
  expect ticks_passed_on([1, 0, 9, 70], 0) == [0, 1, 1, 10, 80]
}

test "keys that are played during the wait keep their spacing, and a chord stays a chord" {
  expect ticks_passed_on([9, 1, 0, 0, 15], 30) == [30, 39, 40, 40, 40, 55]
}

test "a key that's played just after the wait doesn't run into the one that waited" {
  expect ticks_passed_on([each(30, 31)], 30)[1] is 57 | 58
}

test "the lag is gone after a second's rest, or a few seconds of playing along" {
  expect ticks_passed_on([60], 30) == [30, 60]
  expect ticks_passed_on(List.filled(12, Int(28)), 30).last() == 12 * 28
}

type Gap = Int where 0 <= it <= 70
type Wait = Int where 0 <= it <= 32

test "on any screen, keys are passed on together just if they were played together" (
  gaps: [Gap; 10],
  wait: Wait,
) {
  frame = each(1..=4)
  passed = ticks_passed_on(gaps.map(gap => gap * frame), wait, frame: frame)
  expect passed.size == 11
  for at, gap in gaps { expect (passed[at + 1] == passed[at]) == (gap == 0) }
}

test "a slow frame passes on only one of the keys that are due, and an empty one passes on none" {
  var backlog = Backlog()
  for key in [Key(21), 22, 23] {
    backlog.add(key, true)
    backlog.hold(1)
  }

  for (ticks, keys) in [(4, List.filled(1, Int(21))), (0, []), (4, [22]), (4, [23])] {
    expect backlog.advance(ticks).map(press => Int(press.key)) == keys
  }
}

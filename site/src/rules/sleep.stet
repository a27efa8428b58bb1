// His wait for sleep. He dozes off after 12 seconds of standing idle with no seed to smell.
part of hamster

const ticks_to_doze: Int = 12 * ticks_per_second

// The fewest ticks that can pass before he's asleep.
pub spec fn Hamster.ticks_to_sleep(self) -> Int {
  if @posture is :asleep { return 0 }
  if @errand == :waiting { max(ticks_to_doze - @idle_ticks, 0) } else { ticks_to_doze }
}

// Over one tick, he gets at most a tick nearer to sleep. A landing or the smell of a seed starts
// his wait again.
pub spec fn Hamster.keeps_awake_from(self, before: Hamster) -> Bool {
  if before.posture is :flung(_) and @posture is not :flung(_) {
    @posture is :afoot and @is_sulking() and @ticks_to_sleep() == ticks_to_doze
  } else if @smells_seed() {
    @ticks_to_sleep() == ticks_to_doze
  } else {
    @ticks_to_sleep() >= before.ticks_to_sleep() - 1
  }
}

// Counts the tick that he has just had. Nothing else starts his wait again, or ends it in sleep.
fn Hamster.wait_for_sleep(edit self, before: Hamster) {
  has_landed = before.posture is :flung(_) and @posture is :afoot
  was_busy = before.errand != :waiting or @errand != :waiting

  // The wait stands still while he's stuck, in the air or about to sneeze.
  was_standing = before.posture is :afoot and @posture is :afoot and not @nose.is_winding_up()

  if @smells_seed() or has_landed or was_busy {
    @idle_ticks = 0
  } else if was_standing {
    @idle_ticks += 1
    if @idle_ticks >= ticks_to_doze { @posture = :asleep }
  }
}

// Which mice, pens and fingers are down, anywhere in the window.
import browser

var down = Set<Int>()
pub live is_any_down = not @down.is_empty()

// A task can miss a quick press and release, but it can't miss this going up.
pub var presses = 0

pub fn watch() {
  window.on_pointerdown(event => press(event.pointer_id))
  window.on_pointerup(event => lift(event.pointer_id))
  window.on_pointercancel(event => lift(event.pointer_id))

  // A button that's let go over the browser's own menu is never reported.
  window.on_pointermove(event => if event.buttons == 0 { lift(event.pointer_id) })
}

fn press(id: Int) {
  _ = @down.add(id)
  @presses += 1
}

fn lift(id: Int) { _ = @down.swap_remove(id) }

// A finger that's lifted in another window would otherwise count as down for good.
task lift_all_on_leaving {
  loop {
    await Window.wait_for(["blur", "visibilitychange"])
    @down = Set<Int>()
  }
}

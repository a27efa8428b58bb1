// A button that can take a tap while other fingers are down. A browser sends no click for that, so
// this follows the fingers that come down on it, and leaves all else to clicks.
import browser

fn is_inside(event: PointerEvent) -> Bool {
  0.0 <= event.x <= event.width and 0.0 <= event.y <= event.height
}

// The browser's own event, measured as it would be for a handler of this element.
fn as_seen_by(element: HTMLElement, event: browser.PointerEvent) -> PointerEvent {
  box = element.get_bounding_client_rect()
  (x, y) = (event.client_x - box.left, event.client_y - box.top)
  PointerEvent { id: event.pointer_id, x, y, width: box.width, height: box.height }
}

pub view TapButton(takes_any_finger: Bool, children: view(), on.press, ...button) {
  // A finger leaves this when it slides off the button, even if it then slides back.
  var tapping = Set<Int>()

  // A lone finger's tap is followed by a click, which mustn't press the button again.
  var is_click_spare = false

  // A browser may count a near miss as a tap, and that's left to its click.
  fn start_tap(event: PointerEvent) {
    @is_click_spare = takes_any_finger and event.touch and is_inside(event)
    if @is_click_spare { _ = @tapping.add(event.id) }
  }

  fn slide(event: PointerEvent) {
    if not is_inside(event) { drop_tap(event) }
  }

  fn drop_tap(event: PointerEvent) { _ = @tapping.swap_remove(event.id) }

  fn finish_tap(event: PointerEvent) {
    if @tapping.swap_remove(event.id) and takes_any_finger and is_inside(event) { on.press() }
  }

  // A click that's made with a key has no count.
  fn click(event: PointerEvent) {
    if not @is_click_spare or event.click_count == 0 { on.press() }
    @is_click_spare = false
  }

  // With an `on.pointermove`, the button would capture the mouse, which then couldn't slide off.
  fn watch_slides(element: HTMLElement) {
    element.on_pointermove(move => slide(as_seen_by(element, move)))
  }

  <button
    type="button"
    on.pointerdown={start_tap(event)}
    on.pointerup={finish_tap(event)}
    on.pointercancel={drop_tap(event)}
    on.click={click(event)}
    on.mount={watch_slides(element)}
    ...
  >
    children()
  </button>
}

// Steps that the page tests share. Places are in the rules' tiles, with y up from the hammers, and
// keys are counted from 0.
import test_tabs { BrowserTab, TestColor, becomes_true, css, open_tab, wait }
import ./rules/layout { Key }
import ./speaker { Speaker }

// The middle of a key, and of its hammer. These figures are the tests' own, and not the layout's.
pub fn x_of(key: Int) -> F64 { 17.5 + 5.0 * F64(key) }

pub const top_c = x_of(21)
pub const top_d = x_of(22)
pub const top_e = x_of(23)

// A height that's on the white keys, and below the black ones.
pub const on_keys = -21.0

// A speaker that starts at once. `keys_heard` has what it has been told to play.
pub data Silence {}

pub Silence is Speaker {
  fn switch_on(self) {}
  fn is_starting(self) -> Bool { false }
  fn strike(self, _key: Key, _clearness: F64) {}
  fn damp(self) {}
}

pub fn keys_heard() -> List<Int> { Speaker.strike.calls.map(call => Int(call.args.key)) }

pub fn top_keys_heard() -> List<Int> { keys_heard().filter(key => key >= 21) }

// Twenty frames a second is enough for the piano to keep time, and is quicker to test.
pub fn open_piano() -> BrowserTab {
  tab = open_tab("/")
  tab.set_frame_rate(20)
  tab
}

// Tuesday's tune leaves the top three keys alone, so all that they do is the player's doing.
pub fn open_tuesday() -> BrowserTab {
  tab = open_piano()
  choose_day(tab, "Tuesday")
  tab
}

fn pixel_of(tab: BrowserTab, x: F64, y: F64) -> (F64, F64) {
  scale = tab.bounding_box(css("canvas")).width / 168.0
  ((x + 2.0) * scale, (58.0 - y) * scale)
}

pub fn color_at(tab: BrowserTab, x: F64, y: F64) -> TestColor {
  (left, top) = pixel_of(tab, x, y)
  tab.color_at(css("canvas"), left, top)
}

// The colors of the six tiles down the middle of a hammer's head, from its felt.
pub data Head { tiles: List<TestColor> }

// How far the middle of each of those tiles is below the top of the head.
const tile_depths = [0.44, 1.31, 2.19, 3.19, 4.06, 4.94]

fn head_color(tab: BrowserTab, key: Int, lift: F64, tile: Int) -> TestColor {
  color_at(tab, x_of(key) + 0.06, lift - tile_depths[tile])
}

// How each hammer looks at rest, in a new piano that has nothing in it.
pub fn resting_heads() -> List<Head> {
  tab = open_piano()
  wait(1s)
  heads = List.filled_by(24, key => Head {
    tiles: List.filled_by(6, tile => head_color(tab, key, 0.0, tile)),
  })

  tab.close()
  expect heads.all(head => head.tiles[0].r > 215 and head.tiles[0].b > 160)
  heads
}

// The keys whose heads can be seen against their strings. His cheeks are as pale as felt, and his
// fur is the orange of a D, so every tile has to match exactly.
pub fn striking_keys(tab: BrowserTab, heads: [Head]) -> List<Int> {
  List.filled_by(24, key => Int(key)).filter(key => {
    [0, 1, 2, 3, 4, 5].all(tile => head_color(tab, key, 5.0, tile) == heads[key].tiles[tile])
  })
}

pub fn point_at(tab: BrowserTab, x: F64, y: F64) {
  (left, top) = pixel_of(tab, x, y)
  tab.point_at(css("canvas"), left, top)
}

pub fn press_at(tab: BrowserTab, x: F64, y: F64) {
  point_at(tab, x, y)
  tab.pointer_down()
}

pub fn touch(tab: BrowserTab, finger: Int, x: F64, y: F64) {
  (left, top) = pixel_of(tab, x, y)
  tab.finger_down(css("canvas"), left, top, finger: finger)
}

pub fn slide_finger(tab: BrowserTab, finger: Int, x: F64, y: F64) {
  (left, top) = pixel_of(tab, x, y)
  tab.finger_move(css("canvas"), left, top, finger: finger)
}

// Whether a key is drawn in its color, and not in ivory.
pub fn is_key_down(tab: BrowserTab, key: Int) -> Bool {
  color = color_at(tab, x_of(key), -17.5)
  min(color.r, min(color.g, color.b)) < 170
}

// This waits for the next frame to be drawn.
pub fn top_keys_down(tab: BrowserTab) -> List<Int> {
  wait(50ms)
  [21, 22, 23].filter(key => is_key_down(tab, key))
}

// This looks for its red rim.
pub fn shows_tipped_jar(tab: BrowserTab, x: F64, y: F64) -> Bool {
  color = color_at(tab, x - 0.37, y + 0.33)
  color.r > color.g + 100
}

pub fn pour(tab: BrowserTab, jar: Str, x: F64, time: Duration) {
  tab.click(jar)
  point_at(tab, x, 8.0)
  tab.pointer_down()
  wait(time)
  tab.pointer_up()
  point_at(tab, x, 50.0)
}

pub data Ledger { jar: Int, loose: Int, cheeks: Int, bowl: Int }

// Each reading also checks that the page accounts for every seed.
pub fn ledger(tab: BrowserTab) -> Ledger {
  counts = tab.texts(css(".ledger dd")).filter_map(text => text.to_int())
  expect counts.sum() == 500
  Ledger { jar: counts[0], loose: counts[1], cheeks: counts[2], bowl: counts[3] }
}

// This watches the seed jar for a moment.
pub fn is_pouring(tab: BrowserTab) -> Bool {
  before = ledger(tab).jar
  wait(300ms)
  ledger(tab).jar < before
}

// Lays a trail of five seeds to the cage, and waits for him to follow it.
pub fn lure_home(tab: BrowserTab) {
  for x in [37.0, 62.0, 82.0, 102.0, 133.0] { pour(tab, "Seeds", x, 0s) }
  expect becomes_true(60s, () => ledger(tab).bowl > 0)
}

pub fn choose_day(tab: BrowserTab, day: Str) { tab.click(css(".week [aria-label^={day}]")) }

pub fn chosen_jar(tab: BrowserTab) -> Text { tab.name_of(css("[role=group] [aria-pressed=true]")) }

pub fn is_pressed(tab: BrowserTab, button: Str) -> Bool {
  state = tab.attribute(button, "aria-pressed")
  expect state is some("true" | "false")
  state == "true"
}

pub fn job_of(tab: BrowserTab) -> Text { tab.texts(css(".job p")).join(". ") }

// Moves the tipped jar to and fro, a hammer at a time, until the time is up or `is_enough` says so.
pub fn spread(
  tab: BrowserTab,
  jar: Str,
  from: Int,
  to: Int,
  time: Duration,
  is_enough: fn() -> Bool,
) {
  tab.click(jar)
  point_at(tab, F64(from), 12.0)
  tab.pointer_down()
  for step in 0..time.ms() / 100 {
    if is_enough() { break }
    span = to - from
    point_at(tab, F64(to - (5 * step % (2 * span) - span).abs()), 12.0)
    wait(100ms)
  }

  tab.pointer_up()
  point_at(tab, 70.0, 50.0)
}

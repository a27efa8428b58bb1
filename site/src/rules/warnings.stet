// What the status line asks the player to sweep up. Tiles slump, spill and fly from one tick to the
// next, so a warning outlasts its cause, or the line would flicker.
import ./heaps { Heaps, spilling_height }
import ./job { top_three }
import ./layout { Column, first_column, key_width, ticks_per_second }
import ./mess { Mess }

// This is long enough for a heap that has been flung to come down again.
const lingering_ticks: Int = 2 * ticks_per_second

const marked_columns: List<Column> =
  top_three.flat_map(key => List.filled_by(key_width, at => Column(first_column(key) + at)))

// How much longer each has to run. The heap is one that would shed honey from a marked hammer.
pub data Warnings { heap_ticks: Size = 0, chalk_ticks: Size = 0 }

pub spec fn Warnings.is_any_on(self) -> Bool { @heap_ticks > 0 or @chalk_ticks > 0 }

// Over one tick, there's no warning without chalk or seeds. With them, a warning begins with 2
// seconds to run, and loses a tick at most.
pub spec fn Warnings.follow_on_from(self, before: Warnings, mess: Mess) -> Bool {
  if not (mess.has(:chalk) or mess.has(:seed)) { return not @is_any_on() }
  two_seconds = 2 * 60
  (@heap_ticks == two_seconds or @heap_ticks == max(before.heap_ticks - 1, 0))
    and (@chalk_ticks == two_seconds or @chalk_ticks == max(before.chalk_ticks - 1, 0))
}

pub fn Warnings.step(edit self, mess: Mess) {
  claim @follow_on_from(old self, mess)

  // A heap of chalk or seeds that would shed honey from the top three hammers is always warned of.
  spec first_marked_column = 120
  spec two_seconds = 2 * 60
  claim every column in first_marked_column..first_marked_column + 3 * 5 {
    if mess.heaps.height(column) >= 14 and not mess.heaps.has(column, :honey) {
      @heap_ticks == two_seconds
    }
  }

  if not (mess.has(:chalk) or mess.has(:seed)) {
    self = Warnings {}
    return
  }

  is_in_way = marked_columns.any(column => @minds_heap(mess.heaps, column))
  @heap_ticks = if is_in_way { lingering_ticks } else { max(@heap_ticks - 1, 0) }
  @chalk_ticks = if mess.has(:chalk) { lingering_ticks } else { max(@chalk_ticks - 1, 0) }
}

// A heap has to be full, and chalk or seeds have to fill over half of it. Once it has been
// warned of, it needn't stay full, since it settles a little when the pour stops.
fn Warnings.minds_heap(self, heaps: Heaps, column: Column) -> Bool {
  is_tall = 2 * (heaps.height(column) - heaps.count(column, :honey)) > spilling_height
  is_tall and (@heap_ticks > 0 or heaps.height(column) >= spilling_height)
}

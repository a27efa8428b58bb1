// The week's chart, which is all that the browser remembers.
import storage
import ./rules/chart { Chart }
import ./rules/piano { Piano }

live slot = storage.slot("chart", Chart(), shows_notice: false, on.outside_change: take_in_saved())

// This visit has its own copy, so its stars stay up whatever becomes of the saved one.
pub var best: Chart = @slot.value

fn take_in_saved() { @best.merge(@slot.value) }

pub fn record(piano: Piano) {
  before = @best
  @best.record(piano)
  if @best == before { return }

  earned = @best
  @slot.change(saved => saved.merge(earned))
  take_in_saved()
}

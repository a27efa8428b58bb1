// The school report that Gerald gets when he's home.
import widgets/dialog
import ./game
import ./pointers
import ./rules/layout { ticks_per_second }
import ./rules/tally { Star, Tally }

table dignity_after(flings: Int) -> Str {
  0      => "Intact, somehow"
  1..=4  => "Ruffled"
  5..=19 => "Wounded"
  else   => "Will be writing to the governors"
}

fn subjects_of(tally: Tally) -> List<(Text, Text)> {
  seconds = tally.ticks_at_large / ticks_per_second
  muffled = tally.muffled_notes.with_noun("note", "notes")
  [
    ("Punctuality", "{seconds.with_noun("second", "seconds")} late"),
    ("Gymnastics", "Catapulted {tally.flings.with_noun("time", "times")}"),
    ("Music", tally.terrible_chords.with_noun("terrible chord", "terrible chords")),
    ("Quiet work", "{muffled} muffled, {tally.silenced_notes} sat on"),
    ("Sharing", "{tally.biggest_sneeze.with_noun("seed", "seeds")} in one sneeze"),
    ("Dignity", dignity_after(tally.flings)),
  ]
}

pub view Report(tally: Tally) {
  var is_ready = false

  task wait_for_rest {
    run while not pointers.is_any_down
    restart on pointers.presses

    await sleep(1s)
    @is_ready = true
  }

  // A click that's made with a key has no count.
  fn is_meant(click: PointerEvent) -> Bool { @is_ready or click.click_count == 0 }

  // The player may still be clicking or holding the space bar when this opens. So a click outside
  // doesn't close it, the focus doesn't start on a button, and no pointer can press or focus one
  // until they've all had a rest. The buttons aren't `disabled`, since that would stop keys too.
  <dialog.AlertDialog
    class="report light"
    aria-labelledby="report-title"
    on.close={game.close_report()}
    on.mousedown={if not @is_ready { event.prevent_default() }}
  >
    <h2 id="report-title" tabindex="-1" autofocus>"Gerald's school report"</h2>
    <p>"Home, unhurt, with {tally.star_count()} of {Star.all.size} gold stars."</p>
    <dl>
      for (subject, remark) in subjects_of(tally) key subject {
        <div><dt>{subject}</dt><dd>{remark}</dd></div>
      }
    </dl>
    <div class="row">
      <button
        type="button"
        class="primary"
        aria-disabled={not @is_ready}
        on.click={if is_meant(event) { game.start_over() }}
      >
        "Let him escape again"
      </button>
      <button
        type="button"
        aria-disabled={not @is_ready}
        on.click={if is_meant(event) { game.close_report() }}
      >
        "Keep pouring"
      </button>
    </div>
  </dialog.AlertDialog>
}

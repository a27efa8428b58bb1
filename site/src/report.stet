// The school report that Gerald gets when he's home.
import widgets/dialog
import ./fingers
import ./game
import ./rules/day { Day }
import ./rules/layout { ticks_per_second }
import ./rules/tally { Star, Tally }

table dignity_after(flings: Int) -> Str {
  0      => "Intact, somehow"
  1..=4  => "Ruffled"
  5..=19 => "Wounded"
  else   => "Will be writing to the governors"
}

fn quiet_work_of(tally: Tally) -> Text {
  muffled = tally.muffled_notes.with_noun("note", "notes")
  match (tally.muffled_notes, tally.silenced_notes) {
    (0, 0) => "Can be heard in the corridor"
    (0, sat_on) => "Never mumbles, {sat_on} sat on"
    (_, 0) => "{muffled} muffled, but fidgets"
    (_, sat_on) => "{muffled} muffled, {sat_on} sat on"
  }
}

// A mark of zero gets a teacher's remark in place of its figure.
fn mark_of(count: Int, figure: Str, remark: Str) -> Text {
  if count == 0 { remark } else { figure }
}

fn subjects_of(tally: Tally) -> List<(Text, Text)> {
  seconds = tally.ticks_at_large / ticks_per_second
  late = "{seconds.with_noun("second", "seconds")} late"
  flung = "Catapulted {tally.flings.with_noun("time", "times")}"
  chords = tally.terrible_chords.with_noun("terrible chord", "terrible chords")
  sneezed = "{tally.biggest_sneeze.with_noun("seed", "seeds")} in one sneeze"
  [
    ("Punctuality", mark_of(seconds, late, "On time, for once")),
    ("Gymnastics", mark_of(tally.flings, flung, "Forgot his kit again")),
    ("Music", mark_of(tally.terrible_chords, chords, "Far too tuneful")),
    ("Quiet work", quiet_work_of(tally)),
    ("Sharing", mark_of(tally.biggest_sneeze, sneezed, "Must learn to share")),
    ("Dignity", dignity_after(tally.flings)),
  ]
}

pub view Report(day: Day, tally: Tally) {
  var is_ready = false

  task wait_for_rest {
    run while not fingers.is_any_pointer_down
    restart on fingers.pointer_presses

    await sleep(1s)
    @is_ready = true
  }

  // A click that's made with a key has no count.
  fn is_meant(click: PointerEvent) -> Bool { @is_ready or click.click_count == 0 }

  // The player may still be clicking or holding the space bar when this opens. So a click outside
  // doesn't close it, the focus doesn't start on a button, and no pointer can press or focus one
  // until they've all had a rest. The buttons aren't `disabled`, since that would stop keys too.
  <dialog.AlertDialog
    class="report light"
    aria-labelledby="report-title"
    on.close={game.close_report()}
    on.mousedown={if not @is_ready { event.prevent_default() }}
  >
    <h2 id="report-title" tabindex="-1" autofocus>"{day.label}'s report"</h2>
    <p>"Home, unhurt, with {tally.star_count()} of {Star.all.size} gold stars."</p>
    <dl>
      for (subject, remark) in subjects_of(tally) key subject {
        <div><dt>{subject}</dt><dd>{remark}</dd></div>
      }
    </dl>
    <div class="row">
      <button
        type="button"
        class="primary"
        aria-disabled={not @is_ready}
        on.click={if is_meant(event) { game.start_over() }}
      >
        "Let him escape again"
      </button>
      <button
        type="button"
        aria-disabled={not @is_ready}
        on.click={if is_meant(event) { game.close_report() }}
      >
        "Keep pouring"
      </button>
      if day.next() is some(next) {
        <button
          type="button"
          aria-disabled={not @is_ready}
          on.click={if is_meant(event) { game.start(next) }}
        >
          "On to {next.label}"
        </button>
      }
    </div>
  </dialog.AlertDialog>
}

// The school report that Gerald gets when he's home.
import widgets/dialog
import ./game
import ./rules/layout { ticks_per_second }
import ./rules/tally { Star, Tally }

table dignity_after(flings: Int) -> Str {
  0      => "Intact, somehow"
  1..=4  => "Ruffled"
  5..=19 => "Wounded"
  else   => "Will be writing to the governors"
}

fn subjects_of(tally: Tally) -> List<(Text, Text)> {
  seconds = tally.ticks_at_large / ticks_per_second
  muffled = tally.muffled_notes.with_noun("note", "notes")
  [
    ("Punctuality", "{seconds.with_noun("second", "seconds")} late"),
    ("Gymnastics", "Catapulted {tally.flings.with_noun("time", "times")}"),
    ("Music", tally.terrible_chords.with_noun("terrible chord", "terrible chords")),
    ("Quiet work", "{muffled} muffled, {tally.silenced_notes} sat on"),
    ("Sharing", "{tally.biggest_sneeze.with_noun("seed", "seeds")} in one sneeze"),
    ("Dignity", dignity_after(tally.flings)),
  ]
}

pub view Report(tally: Tally) {
  live stars = Star.all.count(star => tally.has_earned(star))

  // The player may still be clicking or holding the space bar when this opens. So a click outside
  // doesn't close it, and the focus doesn't start on a button.
  <dialog.AlertDialog
    class="report light"
    aria-labelledby="report-title"
    on.close={game.close_report()}
  >
    <h2 id="report-title" tabindex="-1" autofocus>"Gerald's school report"</h2>
    <p>"Home, unhurt, with {@stars} of {Star.all.size} gold stars."</p>
    <dl>
      for (subject, remark) in subjects_of(tally) key subject {
        <div><dt>{subject}</dt><dd>{remark}</dd></div>
      }
    </dl>
    <div class="row">
      <button type="button" class="primary" on.click={game.start_over()}>
        "Let him escape again"
      </button>
      <button type="button" on.click={game.close_report()}>"Keep pouring"</button>
    </div>
  </dialog.AlertDialog>
}

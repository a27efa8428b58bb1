import ./controls { Controls }
import ./fingers
import ./game
import ./job_card { JobCard }
import ./keyboard_hint
import ./piano_view { PianoView }
import ./report { Report }
import ./rules/backlog { Backlog }
import ./rules/commentary { commentary_on }
import ./rules/piano { Piano }
import ./sound
import ./speaker { Speaker, WebAudio }
import ./star_chart { StarChart }
import ./week { Week }
import ./saved_chart

with Speaker = WebAudio {}

// The only way to sound a string is for a frame to play a Note, and only a hammer that strikes can
// make one.
claim never uses Speaker.strike except [sound.play]
claim never uses Speaker.strike except [game.run_frame]

// Only a pour, a key, or a button or its shortcut starts the sound.
claim never uses sound.turn_on except [game.start_pouring, game.play_key, controls.run]

// Only a finger of the hand can play a key, and a frame takes it from the backlog to the piano.
claim never uses Backlog.add except [game.press_key, game.slide_finger]
claim never uses Piano.press except [game.run_frame]

// Nothing is saved but the chart, and that only by a frame of play.
claim never uses Storage.set except [saved_chart.record]

live commentary = Text(status_line())

fn status_line() -> Str {
  if game.is_paused { return "Assembly is paused." }
  if keyboard_hint.is_showing { keyboard_hint.words } else { commentary_on(game.piano) }
}

view Page() {
  <main class="dark" on.keydown={controls.hear_shortcut(event)} on.mount={fingers.watch_pointers()}>
    <h1>"Hamster in the School Piano"</h1>
    <header>
      <JobCard
        day={game.piano.day}
        progress={game.piano.job.progress}
        is_latched={game.piano.job.is_latched()}
      />
      <p role="status">{@commentary}</p>
    </header>
    <PianoView/>
    <Controls/>
    <Week/>
    <StarChart/>
    <p class="turn-hint">"Turn your phone sideways for a bigger piano."</p>
    if game.shows_report { <Report day={game.piano.day} tally={game.piano.tally}/> }
  </main>
}

import widgets/shortcuts
import ./controls { Controls }
import ./piano_view { PianoView }
import ./sound
import ./speaker { Speaker, WebAudio }

with Speaker = WebAudio {}

// The only way to sound a string is to play a Note, and only a hammer that strikes can make one.
claim never uses Speaker.strike except [sound.play]

var listener = shortcuts.Listener()

view Page() {
  <main
    class="dark"
    on.keydown={
      if @listener.press(event, controls.commands) is some(command) { controls.run(command) }
    }
  >
    <header><h1>"Hamster in the School Piano"</h1></header>
    <PianoView/>
    <Controls/>
  </main>
}

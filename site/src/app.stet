import widgets/shortcuts
import ./controls { Controls }
import ./piano_view { PianoView }

var listener = shortcuts.Listener()

view Page() {
  <main
    class="dark"
    on.keydown={
      if @listener.press(event, controls.commands) is some(command) { controls.run(command) }
    }
  >
    <header><h1>"Hamster in the School Piano"</h1></header>
    <PianoView/>
    <Controls/>
  </main>
}

import ./piano_view { PianoView }

view Page() {
  <main class="dark">
    <header><h1>"Hamster in the School Piano"</h1></header>
    <PianoView/>
  </main>
}

// The buttons under the piano, and their shortcuts.
import icons { Icon }
import widgets/shortcuts { KeyCaps }
import widgets/tooltips
import ./game
import ./jar
import ./rules/heaps { Stuff }
import ./sound
import ./tap_button { TapButton }

table Command | label: Str   | keys: shortcuts.Keys {
  seeds       | "Seeds"      | "1"
  honey       | "Honey"      | "2"
  chalk       | "Chalk"      | "3"
  sweep       | "Sweep up"   | "s"
  pause       | "Pause"      | "p"
  sound       | "Sound"      | "m"
  start_over  | "Start over" | ""
}

const commands = Command.all.map(id => shortcuts.Command { id, label: id.label, keys: id.keys })

var listener = shortcuts.Listener()

// A key that's held down would otherwise switch Pause or Sound on and off many times a second.
pub fn hear_shortcut(event: KeyEvent) {
  if @listener.press(event, commands) is some(command) and not event.repeat { run(command) }
}

fn run(command: Command) {
  match command {
    :seeds => jar.choose(:seed)
    :honey => jar.choose(:honey)
    :chalk => jar.choose(:chalk)
    :sweep => game.sweep()
    :pause => game.toggle_pause()
    :sound => sound.toggle()
    :start_over => game.start_over()
  }
}

pub view Controls() {
  <div class="controls">
    <div class="row" role="group" aria-label="What to pour">
      <JarButton command={:seeds} stuff={:seed}/>
      <JarButton command={:honey} stuff={:honey}/>
      <JarButton command={:chalk} stuff={:chalk}/>
    </div>
    <SeedLedger/>
    <div class="row">
      <CommandButton command={:sweep} class="ghost">
        <Icon name={icons.brush_cleaning}/>
      </CommandButton>
      <CommandButton command={:pause} class="ghost" aria-pressed={game.is_paused}>
        <Icon name={icons.pause}/>
      </CommandButton>
      <CommandButton command={:sound} class="ghost" aria-pressed={sound.is_on}>
        <Icon name={if sound.is_on { icons.volume_2 } else { icons.volume_x }}/>
      </CommandButton>
      <CommandButton command={:start_over} class="ghost">
        <Icon name={icons.rotate_ccw}/>
      </CommandButton>
    </div>
  </div>
  <tooltips.Tooltips/>
}

view JarButton(command: Command, stuff: Stuff) {
  <CommandButton command={command} aria-pressed={jar.stuff == stuff}>
    <span class="swatch {stuff.name}"></span>
  </CommandButton>
}

view CommandButton(command: Command, children: view(), ...button) {
  // A stray finger mustn't be able to drop the game, or to press a button behind the report.
  <TapButton
    takes_any_finger={command != :start_over and not game.shows_report}
    aria-label={command.label}
    data-tip={command.label}
    data-tip-keys={command.keys.upper_ascii()}
    aria-keyshortcuts={command.keys}
    on.press={run(command)}
    ...
  >
    children()
    <span class="label">{command.label}</span>
    if not command.keys.is_empty() { <KeyCaps keys={command.keys}/> }
  </TapButton>
}

// These four always add up to all the seeds there are.
view SeedLedger() {
  <dl class="ledger" aria-label="Where the seeds are">
    <div><dt>"in the jar"</dt><dd>{game.piano.seeds_in_jar}</dd></div>
    <div><dt>"in the piano"</dt><dd>{game.piano.mess.loose_seeds()}</dd></div>
    <div><dt>"in his cheeks"</dt><dd>{game.piano.hamster.cheeks}</dd></div>
    <div><dt>"in his bowl"</dt><dd>{game.piano.hamster.bowl}</dd></div>
  </dl>
}

// The longer claims of `Piano.tick`, each under a name. They keep their own figures, and no code
// calls them. In each, `before` is the piano as the tick found it, and `notes` are the tick's.
part of piano

// With 100 seeds, he silences the notes that he sits on.
spec fn Piano.is_silenced(self, key: Key) -> Bool {
  @hamster.cheeks >= 100 and @hamster.sits_on(key)
}

// No hammer strikes while he silences it, and any other that he sits on flings him.
spec fn Piano.flings_him_unless_heavy(self, before: Piano, notes: [Note]) -> Bool {
  every note in notes {
    not before.is_silenced(note.key)
      and (if before.hamster.sits_on(note.key) { @hamster.posture is :flung(_) })
  }
}

// Nothing but his weight can stop a hammer on its way up.
spec fn Piano.keeps_hammers_rising(self, before: Piano) -> Bool {
  every key: Key {
    if before.hammers.row[key].swing < strike_tick and not before.is_silenced(key) {
      @hammers.row[key].swing == before.hammers.row[key].swing + 1
    }
  }
}

// A key that she's seen to press starts its hammer, unless that's rising, at its string or
// silenced.
spec fn Piano.starts_hammers_of_her_keys(self, before: Piano) -> Bool {
  every key: Key {
    if @pressed_keys().has(key)
        and not before.pressed_keys().has(key)
        and before.hammers.row[key].swing >= strike_tick + contact_ticks
        and not before.is_silenced(key) {
      @hammers.row[key].swing == 1
    }
  }
}

// Unless he silences it, a key that the player has pressed sounds, or gets nearer to sounding.
spec fn Piano.brings_presses_nearer(self, before: Piano, notes: [Note]) -> Bool {
  every key in before.awaited {
    before.is_silenced(key)
      or notes.any(note => note.key == key)
      or (@awaited.has(key)
        and @hammers.row[key].ticks_to_strike() < before.hammers.row[key].ticks_to_strike())
  }
}

// The sound of one string, made with Web Audio. A voice hums silently until it's struck, so even a
// chord of every key costs no more than a single note.
import browser
import ./rules/layout { Key, key_count }
import ./rules/tune { frequency_of }

// How strong each harmonic is. The list begins with the wave's offset.
const harmonics = [0.0, 1.0, 0.6, 0.32, 0.24, 0.14, 0.1, 0.03, 0.05, 0.03, 0.02]

const attack_seconds = 0.012

pub type Voice { frequency: F64, volume: AudioParam, brightness: AudioParam }

// The voices share this, since it's slow to make, and the page hears no finger in the meantime.
pub fn wave_of_wire(context: BaseAudioContext) -> PeriodicWave {
  PeriodicWave(context, imag: harmonics[..])
}

pub fn Voice.new(
  context: BaseAudioContext,
  wave: PeriodicWave,
  key: Key,
  output: AudioNode,
) -> Voice {
  frequency = frequency_of(key)
  felt = BiquadFilterNode(context, type: :lowpass, frequency: frequency, q: -3)
  volume = GainNode(context, gain: 0)
  place = StereoPannerNode(context, pan: F64(key) / F64(key_count) - 0.5)

  // Each note has two wires, and nobody has tuned them to each other for years.
  for (cents, share) in [(0, 0.68), (5 + key * 5 % 7, 0.32)] {
    wire = OscillatorNode(context, frequency: frequency, detune: cents, periodic_wave: wave)
    level = GainNode(context, gain: share)
    wire.connect(level)
    level.connect(felt)
    wire.start()
  }

  felt.connect(volume)
  volume.connect(place)
  place.connect(output)
  Voice { frequency, volume: volume.gain, brightness: felt.frequency }
}

// Chalk makes a note quieter, duller and shorter, until it's only a thud.
pub fn Voice.strike(self, now: F64, clearness: F64) {
  ring_seconds = 0.025 + clearness * 0.55 * (440.0 / @frequency).pow(0.15)
  @volume.cancel_scheduled_values(now)
  @volume.set_target_at_time(0.08 + 0.14 * clearness, now, attack_seconds / 5.0)
  @volume.set_target_at_time(0, now + attack_seconds, ring_seconds)

  @brightness.cancel_scheduled_values(now)
  @brightness.set_value_at_time(@frequency + 4500.0 * clearness * clearness, now)
  @brightness.set_target_at_time(@frequency * (1.0 + clearness), now, ring_seconds / 2.0)
}

pub fn Voice.damp(self, now: F64) {
  @volume.cancel_scheduled_values(now)
  @volume.set_target_at_time(0, now, 0.02)
}

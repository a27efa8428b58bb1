// All the page's sound goes through this port, so that a test can listen to it.
import browser
import ./rules/layout { Key, key_count }
import ./voice { Voice, wave_of_wire }

pub port Speaker {
  switch_on()
  is_starting() -> Bool
  strike(key: Key, clearness: F64)
  damp()
}

pub data WebAudio {}

var audio: AudioContext? = none
var voices: List<Voice> = []

pub WebAudio is Speaker {
  fn switch_on(self) {
    if speaker.audio is none and window.supports("AudioContext") { string_piano() }
    resume()
  }

  fn is_starting(self) -> Bool { speaker.audio is some(context) and context.state != :running }

  // A note that's sent to a suspended context would sound later, when its hammer had gone.
  fn strike(self, key: Key, clearness: F64) {
    context = speaker.audio else return
    if context.state == :running { speaker.voices[key].strike(context.current_time, clearness) }
  }

  fn damp(self) {
    context = speaker.audio else return
    for voice in speaker.voices { voice.damp(context.current_time) }
  }
}

// The limiter keeps the most terrible chords from being much louder than the tune.
fn string_piano() {
  context = AudioContext()
  limiter = DynamicsCompressorNode(context, threshold: -14, knee: 8, ratio: 12, attack: 0.002)
  master = GainNode(context, gain: 0.7)
  limiter.connect(master)
  master.connect(context.destination)
  wave = wave_of_wire(context)
  @voices = List.filled_by(key_count, key => Voice(context, wave, key, limiter))
  @audio = context
}

// If the browser refuses, the next press tries again.
action resume() {
  restart if running

  context = @audio else return
  await context.resume() catch _ {}
}

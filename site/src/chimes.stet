// Flipping birds ring like wind chimes, so a cascade can be heard as well as seen.
import browser
import ./rules/bearing { Bearing, from_radians, gap }
import ./world

// This is a pentatonic scale, in hertz, so any of its notes sound well together.
const notes = [293.7, 329.6, 392.0, 440.0, 493.9, 587.3, 659.3, 784.0, 880.0, 987.8]
const ring_seconds = 0.5

pub var is_on = false

// A browser allows sound only after a click, so this is made when the sound is first turned on.
var audio: AudioContext? = none

pub fn toggle() {
  if @audio is none and window.supports("AudioContext") { @audio = AudioContext() }
  @is_on = not @is_on
}

task listen {
  run while @is_on

  loop {
    // A hidden tab has no frames. Its birds freeze in mid-flip, and mustn't ring for ever.
    _ = await Window.next_frame()
    await sleep(Duration.from_ms(30 + Random.below(50)))
    flipping = world.top.birds.filter(bird => bird.is_flapping())
    if not flipping.is_empty() {
      soloist = flipping[Random.below(flipping.size)]
      ring(pitch(from_radians(soloist.heading)), loudness(flipping.size))
    }
  }
}

// The note rises as a bird turns from south to north.
fn pitch(bearing: Bearing) -> F64 { notes[gap(bearing, 180) * notes.size / 181] }

fn loudness(birds: Int) -> F64 { min(0.015 * F64(birds).sqrt(), 0.1) }

fn ring(hertz: F64, volume: F64) {
  context = @audio else return
  now = context.current_time
  tone = OscillatorNode(context, frequency: hertz, type: :sine)
  envelope = GainNode(context)
  envelope.gain.set_value_at_time(0.0, now)
  envelope.gain.linear_ramp_to_value_at_time(volume, now + 0.005)
  envelope.gain.exponential_ramp_to_value_at_time(0.0001, now + ring_seconds)
  tone.connect(envelope)
  envelope.connect(context.destination)
  tone.start(now)
  tone.stop(now + ring_seconds)
}

// The sculpture's noises, each made of a few tones that die away.
import browser
import ./grip { longest_pull }
import ./marble
import ./physics { Happening }

// Each marble has its own note for topping a loop, in semitones above middle C. They're from a
// pentatonic scale, so that any procession makes a tune.
const notes: [F64; marble.count] = [
  -5.0, 12.0, 16.0, 19.0, 21.0, 24.0, 14.0, 9.0, 0.0, 26.0, 28.0, 7.0,
]

// A heap of marbles can collide hundreds of times a second, which would only buzz.
const seconds_between_clacks = 0.03

// A browser allows sound only after a press, so this is made when it's first turned on.
var audio: AudioContext? = none
var last_clack = 0.0

pub var is_on = false

pub fn toggle() {
  if @audio is none and window.supports("AudioContext") { @audio = AudioContext() }
  @is_on = not @is_on
  twang(longest_pull / 2.0)
}

pub fn play(happening: Happening) {
  match happening {
    :clacked(speed) => clack(min(speed / 700.0, 1.0))
    :looped(id) => tone(261.63 * (notes[id] / 12.0).exp2(), 0.1, 0.9)
    :rang => {
      for overtone in [1.0, 2.0, 2.76, 5.4] {
        tone(784.0 * overtone, 0.14 / overtone, 2.5 / overtone)
      }
    }
  }
}

// The wire has been let go from this far out.
pub fn twang(pull: F64) {
  for overtone in [1.0, 2.01, 3.04, 4.1] {
    tone(98.0 * overtone, 0.25 * pull / longest_pull / overtone, 1.2 / overtone)
  }
}

fn clack(strength: F64) {
  now = @audio?.current_time else return
  if now - @last_clack < seconds_between_clacks { return }
  @last_clack = now
  tone(2100.0 + 900.0 * strength, 0.2 * strength, 0.04)
}

fn tone(frequency: F64, loudness: F64, seconds: F64) {
  if not @is_on or loudness < 0.005 { return }
  context = @audio else return
  now = context.current_time
  oscillator = OscillatorNode(context, frequency: frequency)
  volume = GainNode(context)
  volume.gain.set_value_at_time(loudness, now)
  volume.gain.exponential_ramp_to_value_at_time(0.0005, now + seconds)
  oscillator.connect(volume)
  volume.connect(context.destination)
  oscillator.start(now)
  oscillator.stop(now + seconds)
}

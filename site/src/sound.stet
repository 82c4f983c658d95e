// A few plucked notes. They're off until the player turns them on.
import browser
import storage

// The semitones of a pentatonic scale, in which any two notes sound well together.
const scale = [0, 2, 4, 7, 9]
const lowest_hertz = 196.0

// Sound takes a moment to start even when it's allowed, so a note may wait this long for it.
const longest_wait = 100ms

live setting = storage.slot("two-over-the-wall.sound", false)
pub live is_on = @setting.value

// A browser allows sound only after a click or a key press, so this is made for the first note.
var audio: AudioContext? = none

pub fn toggle() {
  @setting.set(not @is_on)
  footstep(5)
}

// The higher the rung, the higher the note.
pub fn footstep(rung: Int) { pluck(pitch(rung), volume: 0.07, seconds: 0.35) }

pub fn twang() {
  for hertz in [98.0, 104.0, 139.0] { pluck(hertz, volume: 0.2, seconds: 0.5) }
}

pub fn fanfare() {
  for i, rung in [5, 7, 8, 10, 12, 15] {
    pluck(pitch(rung), volume: 0.12, seconds: 1.2, delay: F64(i) * 0.11)
  }
}

fn pitch(rung: Int) -> F64 {
  semitones = rung.floor_div(scale.size) * 12 + scale[rung.floor_mod(scale.size)]
  lowest_hertz * (F64(semitones) / 12.0).exp2()
}

expect [-5, 0, 3, 5].map(rung => pitch(rung).round()) == [98.0, 196.0, 294.0, 392.0]

action pluck(hertz: F64, volume: F64, seconds: F64, delay: F64 = 0.0) {
  overlap if running

  claim if not old @is_on { start_note never called }

  if not @is_on { return }
  if @audio is none and window.supports("AudioContext") { @audio = AudioContext() }
  context = @audio else return

  // A context that isn't running would keep its notes, and let them all out once it is.
  if context.state != :running {
    asked = Clock.monotonic()
    await context.resume() catch _ { return }
    if Clock.monotonic() - asked > longest_wait { return }
  }

  start_note(context, hertz, volume, seconds, delay)
}

fn start_note(context: AudioContext, hertz: F64, volume: F64, seconds: F64, delay: F64) {
  begins = context.current_time + delay
  string = OscillatorNode(context, frequency: hertz, type: :triangle)
  fade = GainNode(context)
  fade.gain.set_value_at_time(volume, begins)
  fade.gain.exponential_ramp_to_value_at_time(0.001, begins + seconds)
  string.connect(fade)
  fade.connect(context.destination)
  string.start(begins)
  string.stop(begins + seconds)
}

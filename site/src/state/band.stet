// A little marching band, for the parade.
import browser

// Two beats make a step, and views/parade.css has the figures keep to that.
const beat_seconds = 0.25

// Notes are in semitones above middle C, and none is a rest.
const melody: List<Int?> = [
  12, none, 7, 9, 7, none, 4, none, 5, 7, 9, 11, 12, none, 7, none,
  14, none, 11, 12, 14, none, 7, none, 16, 14, 12, 11, 12, none, none, none,
]

const bass = [-12, -17, -12, -17, -7, -12, -12, -17, -10, -17, -10, -17, -17, -13, -12, -17]

// A browser allows sound only after a press, so this is made for the first parade.
var audio: AudioContext? = none

// Plays until its task is stopped. Each beat is booked a moment ahead, so that the time is steady.
pub fn play() {
  if @audio is none and window.supports("AudioContext") { @audio = AudioContext() }
  context = @audio else return
  var beat = 0, time = 0.0
  loop {
    time = max(time, context.current_time)
    if time < context.current_time + 0.15 and Window.is_visible() {
      if melody[beat] is some(note) { sound(context, note, time) }
      if beat % 2 == 0 { sound(context, bass[beat / 2], time) }
      beat = (beat + 1) % melody.size
      time += beat_seconds
    }

    await sleep(50ms)
  }
}

fn sound(context: AudioContext, note: Int, time: F64) {
  tone = OscillatorNode(context, frequency: 261.63 * (F64(note) / 12.0).exp2(), type: :triangle)
  volume = GainNode(context, gain: 0.0)
  volume.gain.set_value_at_time(0.0, time)
  volume.gain.linear_ramp_to_value_at_time(0.15, time + 0.01)
  volume.gain.exponential_ramp_to_value_at_time(0.001, time + 0.45)
  tone.connect(volume)
  volume.connect(context.destination)
  tone.start(time)
  tone.stop(time + 0.45)
}

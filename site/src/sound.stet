// The game's few sounds, which are made on the spot.
import browser
import icons { Icon }
import storage
import ./keys

live is_on = storage.slot(keys.sound, true)

// A browser allows sound only after a click or a key press, so this is made for the first note.
var audio: AudioContext? = none

// A wooden knock, which rises as the model gets smaller.
pub fn knock(cube_count: Int) { play_note(620.0 - 3.0 * F64(cube_count), 0.0, 0.09) }

pub fn clink() {
  play_note(1175.0, 0.0, 0.12)
  play_note(1568.0, 0.07, 0.3)
}

pub fn fanfare() {
  for i, frequency in [523.0, 659.0, 784.0, 1047.0] { play_note(frequency, F64(i) * 0.13, 0.9) }
}

fn play_note(frequency: F64, delay_seconds: F64, seconds: F64) {
  if not @is_on.value { return }
  if @audio is none and window.supports("AudioContext") { @audio = AudioContext() }
  context = @audio else return
  start = context.current_time + delay_seconds
  tone = OscillatorNode(context, frequency: frequency, type: :triangle)
  volume = GainNode(context)
  volume.gain.set_value_at_time(0.12, start)
  volume.gain.exponential_ramp_to_value_at_time(0.001, start + seconds)
  tone.connect(volume)
  volume.connect(context.destination)
  tone.start(start)
  tone.stop(start + seconds)
}

pub view Switch() {
  <button
    class="icon ghost"
    aria-label="Sound"
    data-tip="Sound"
    aria-pressed={@is_on.value}
    on.click={@is_on.set(not @is_on.value)}
  >
    <Icon name={if @is_on.value { icons.volume_2 } else { icons.volume_x }}/>
  </button>
}

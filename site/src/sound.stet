// The sugar rings like glass. Nothing is heard that would give a gap's size away before the
// verdict.
import browser
import icons { Icon }
import storage
import ./game

const through_notes = [784.0, 988.0, 1175.0, 1568.0]
const stuck_notes = [196.0, 165.0]

live is_on = storage.slot("sound", true)

// A browser allows sound only after a click or a key press, so this is made for the first note.
var audio: AudioContext? = none

fn ring(frequencies: [F64]) {
  if not @is_on.value { return }
  if @audio is none and window.supports("AudioContext") { @audio = AudioContext() }
  context = @audio else return
  for i, frequency in frequencies {
    start = context.current_time + F64(i) * 0.09
    tone = OscillatorNode(context, frequency: frequency, type: :triangle)
    volume = GainNode(context)
    volume.gain.set_value_at_time(0.1, start)
    volume.gain.exponential_ramp_to_value_at_time(0.001, start + 0.6)
    tone.connect(volume)
    volume.connect(context.destination)
    tone.start(start)
    tone.stop(start + 0.6)
  }
}

task ring_for_choice {
  restart on game.choice

  if game.choice is not none { ring([1319.0]) }
}

task ring_for_berry {
  run while game.has_met_sugar

  if game.current?.verdict?.passed == true { ring(through_notes) } else { ring(stuck_notes) }
}

pub view SoundSwitch() {
  <button
    class="icon ghost"
    aria-label={if @is_on.value { "Turn sound off" } else { "Turn sound on" }}
    on.click={@is_on.set(not @is_on.value)}
  >
    <Icon name={if @is_on.value { icons.volume_2 } else { icons.volume_x }}/>
  </button>
}

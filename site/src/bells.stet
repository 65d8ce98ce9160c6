// The drowned church rings when the past comes back.
import browser
import icons { Icon }
import storage
import ./game

// Six bells rung in rounds, in hertz.
const peal = [659.3, 587.3, 523.3, 493.9, 440.0, 392.0]

// A bell's tones, as multiples of its note, and how loud each one is.
const partials = [(0.5, 0.035), (1.0, 0.05), (1.2, 0.012), (2.0, 0.018), (3.0, 0.005)]

live sound = storage.slot("sound", true)

// A browser allows sound only after a click or a key press, so this is made for the first peal.
var audio: AudioContext? = none

// The fade starts again when the tin goes from one past to another, and so does the peal.
task ring_for_the_past {
  run while game.phase != :searching and game.past_share > 0.0

  for note in peal {
    if @sound.value { ring(note) }
    await sleep(480ms)
  }
}

fn ring(note: F64) {
  if @audio is none and window.supports("AudioContext") { @audio = AudioContext() }
  context = @audio else return
  now = context.current_time
  for (multiple, loudness) in partials {
    end = now + 4.0 / multiple.sqrt()
    tone = OscillatorNode(context, frequency: note * multiple)
    volume = GainNode(context)
    volume.gain.set_value_at_time(loudness, now)
    volume.gain.exponential_ramp_to_value_at_time(0.0001, end)
    tone.connect(volume)
    volume.connect(context.destination)
    tone.start(now)
    tone.stop(end)
  }
}

pub view SoundSwitch() {
  <button
    class="icon"
    aria-label="Bells"
    aria-pressed={@sound.value}
    on.click={@sound.set(not @sound.value)}
  >
    <Icon name={if @sound.value { icons.bell } else { icons.bell_off }}/>
  </button>
}

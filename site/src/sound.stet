// Small synthesized sounds, and the button that mutes them.
import browser
import icons { Icon }
import storage
import ./rules/cues { Cue }

live is_muted = storage.slot("muted", false)

var audio: AudioContext? = none

// A browser only lets sound start during a click or a key press, so call this from one.
pub fn wake() {
  if @audio is none and window.supports("AudioContext") { @audio = AudioContext() }
}

pub fn play(cue: Cue) {
  if @is_muted.value { return }
  match cue {
    :hoof => glide(520.0, 260.0, 0.05)
    :loading => glide(200.0, 90.0, 0.25)
    :splash => for i in 0..5 {
      glide(300.0 + F64(i % 3) * 170.0, 1300.0, 0.1, delay: F64(i) * 0.06)
    }
    :sale => for i, pitch in [784.0, 988.0, 1319.0] {
      glide(pitch, pitch, 0.5, delay: F64(i) * 0.09)
    }
    :bray => for delay in [0.0, 0.6] {
      glide(620.0, 800.0, 0.3, delay: delay, is_rough: true)
      glide(260.0, 170.0, 0.5, delay: delay + 0.22, is_rough: true)
    }
  }
}

// Plays a note that slides from one pitch to another as it fades.
fn glide(from: F64, to: F64, seconds: F64, delay: F64 = 0.0, is_rough: Bool = false) {
  context = @audio else return
  start = context.current_time + delay
  tone = OscillatorNode(context, type: if is_rough { :sawtooth } else { :triangle })
  tone.frequency.set_value_at_time(from, start)
  tone.frequency.exponential_ramp_to_value_at_time(to, start + seconds)
  volume = GainNode(context)
  volume.gain.set_value_at_time(0.1, start)
  volume.gain.exponential_ramp_to_value_at_time(0.003, start + seconds)
  tone.connect(volume)
  volume.connect(context.destination)
  tone.start(start)
  tone.stop(start + seconds)
}

pub view MuteButton() {
  <button
    class="ghost icon"
    aria-label="Mute"
    aria-pressed={@is_muted.value}
    on.click={@is_muted.set(not @is_muted.value)}
  >
    <Icon name={if @is_muted.value { icons.volume_x } else { icons.volume_2 }}/>
  </button>
}

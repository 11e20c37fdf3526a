// The circus band, which follows the game and makes all of its sounds.
import browser
import icons { Icon }
import storage
import ./game
import ./hand
import ./rules/verdict { Verdict }

live is_on = storage.slot("sound", true)
live phase = game.round.phase

// A browser only allows sound after a click or a key press, so this is made for the first note.
var audio: AudioContext? = none

// A link can open straight into a rehearsal, when it's too soon for a note.
var is_too_soon = game.opened_as_rehearsal

fn play(frequency: F64, seconds: F64, loudness: F64) {
  if not @is_on.value { return }
  if @audio is none and window.supports("AudioContext") { @audio = AudioContext() }
  context = @audio else return

  now = context.current_time
  tone = OscillatorNode(context, frequency: frequency, type: :triangle)
  volume = GainNode(context)
  volume.gain.set_value_at_time(loudness, now)
  volume.gain.exponential_ramp_to_value_at_time(0.001, now + seconds)
  tone.connect(volume)
  volume.connect(context.destination)
  tone.start(now)
  tone.stop(now + seconds)
}

task click_joints {
  run while @phase == :building
  restart on hand.shown_pose

  if replace(edit @is_too_soon, false) { return }
  play(1250.0, 0.03, 0.2)
  play(420.0, 0.06, 0.2)
}

task roll_drum {
  run while @phase == :revealed and not game.has_verdict

  for beat in 0..60 {
    play(if beat % 2 == 0 { 150.0 } else { 165.0 }, 0.08, 0.04 + F64(beat) * 0.003)
    await sleep(60ms)
  }
}

// Notes are in semitones above middle C. A mirror image gets the fanfare backward.
table tune(verdict: Verdict) -> List<Int> {
  :fits     => [7, 12, 16, 19, 24]
  :mirrored => [24, 19, 16, 12, 7]
  :jammed   => [-2, -3, -4, -5]
}

task announce_verdict {
  run while game.has_verdict

  for note in tune(game.round.verdict()) {
    play(261.63 * (F64(note) / 12.0).exp2(), 0.7, 0.18)
    await sleep(130ms)
  }
}

pub view SoundSwitch() {
  <button
    class="ghost icon"
    aria-label="Sound"
    data-tip="Sound"
    aria-pressed={@is_on.value}
    on.click={@is_on.set(not @is_on.value)}
  >
    <Icon name={if @is_on.value { icons.volume_2 } else { icons.volume_x }}/>
  </button>
}

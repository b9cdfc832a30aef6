// The game's sounds, each of which is a few notes made on the spot.
import browser
import storage
import ./notice
import ./rules/ride { Ending }

pub type Cue = coat(coats: Int) | tumble | tick | whistle | ride(Ending) | fanfare

// A note slides from one pitch to another, in hertz.
data Note { from: F64, to: F64, seconds: F64, delay: F64 = 0.0 }

live mute_setting = storage.slot("muted", false, shows_notice: false)
pub live is_muted = @mute_setting.value

// A browser allows sound only after a click or a key press, so this is made for the first cue.
var audio: AudioContext? = none

pub fn toggle() {
  @mute_setting.set(not @is_muted)
  notice.report(:sound, @mute_setting.has_failed)
}

pub fn play(cue: Cue) {
  claim if old @is_muted { sound never called }

  if @is_muted { return }
  if @audio is none and window.supports("AudioContext") { @audio = AudioContext() }
  context = @audio else return
  for note in notes_of(cue) { sound(context, note) }
}

fn notes_of(cue: Cue) -> List<Note> {
  match cue {
    // Each coat squeaks higher than the one before.
    :coat(coats) => [
      Note { from: 350.0 + 220.0 * F64(coats), to: 600.0 + 330.0 * F64(coats), seconds: 0.11 },
    ]
    :tumble => [Note { from: 170.0, to: 50.0, seconds: 0.3 }]
    :tick => tune([880.0], 0.05)
    :whistle => tune([2100.0, 2250.0, 2100.0, 2250.0, 2100.0, 2250.0, 2100.0, 2250.0], 0.05)
    :ride(:passed) => tune([784.0, 1175.0], 0.12)
    :ride(:stuck) => [Note { from: 300.0, to: 130.0, seconds: 0.6 }]
    :ride(:flew_off) => [Note { from: 400.0, to: 1600.0, seconds: 0.6 }]
    :ride(:too_fast) => tune([233.0, 220.0, 233.0, 220.0], 0.09)
    :fanfare => tune([523.0, 659.0, 784.0, 1047.0, 784.0, 1047.0], 0.13)
  }
}

fn tune(pitches: [F64], beat: F64) -> List<Note> {
  List.filled_by(pitches.size, i => {
    Note { from: pitches[i], to: pitches[i], seconds: beat * 2.5, delay: beat * F64(i) }
  })
}

fn sound(context: AudioContext, note: Note) {
  start = context.current_time + note.delay
  end = start + note.seconds
  tone = OscillatorNode(context, type: :triangle)
  tone.frequency.set_value_at_time(note.from, start)
  tone.frequency.exponential_ramp_to_value_at_time(note.to, end)
  volume = GainNode(context)
  volume.gain.set_value_at_time(0.14, start)
  volume.gain.exponential_ramp_to_value_at_time(0.002, end)
  tone.connect(volume)
  volume.connect(context.destination)
  tone.start(start)
  tone.stop(end)
}

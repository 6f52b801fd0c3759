// The game's few sounds, which are made from plain tones.
import browser
import storage

pub type Sound = key | dead_key | plug | bell | refusal | walkout | fanfare

// Times are in seconds, and the pitch is in hertz.
data Note { pitch: F64, start: F64 = 0.0, length: F64, volume: F64 }

live muted = storage.slot("nine-keys-muted", false)

pub live is_muted = @muted.value

// A browser allows sound only after a click or a key press, so this is made for the first note.
var audio: AudioContext? = none

pub fn toggle() { @muted.set(not @is_muted) }

pub fn play(sound: Sound) {
  if @is_muted or not window.supports("AudioContext") { return }
  if @audio is none { @audio = AudioContext() }
  context = @audio else return
  for note in notes(sound) { play_note(context, note) }
}

fn notes(sound: Sound) -> List<Note> {
  match sound {
    :key => [Note { pitch: 660.0, length: 0.05, volume: 0.05 }]
    :dead_key => [Note { pitch: 150.0, length: 0.06, volume: 0.1 }]
    :plug => run([110.0, 220.0], 0.07, 0.15)
    :bell => run([1568.0, 2093.0], 0.07, 0.9)
    :refusal => run([196.0, 185.0], 0.09, 0.14)
    :walkout => run([330.0, 294.0, 220.0], 0.18, 0.5)
    :fanfare => run([523.0, 659.0, 784.0, 1047.0], 0.13, 1.2)
  }
}

fn run(pitches: [F64], gap: F64, length: F64) -> List<Note> {
  List.filled_by(pitches.size, i => Note {
    pitch: pitches[i],
    start: F64(i) * gap,
    length,
    volume: 0.08,
  })
}

fn play_note(context: AudioContext, note: Note) {
  start = context.current_time + note.start
  tone = OscillatorNode(context, frequency: note.pitch, type: :triangle)
  volume = GainNode(context)
  volume.gain.set_value_at_time(note.volume, start)
  volume.gain.exponential_ramp_to_value_at_time(0.0005, start + note.length)
  tone.connect(volume)
  volume.connect(context.destination)
  tone.start(start)
  tone.stop(start + note.length)
}

// A note for each hop. Heavier travelers sound lower, and a word climbs the scale as it's walked.
import browser
import storage
import ./scene/motion { Splash }

// These are semitones, in a pentatonic scale, so that any two notes sound well together.
const scale = [0, 2, 4, 7, 9, 12, 14, 16]

live muting = storage.slot("melting-crossing-muted", false)
pub live is_muted = @muting.value

pub fn toggle() { @muting.set(not @is_muted) }

pub fn play(landing: Splash) {
  if @is_muted { return }
  root = 880.0 / F64(landing.hop.traveler.weight + 1)
  if landing.hop.slab is none {
    for i, step in [0, 4, 7, 12] {
      Speaker.chime(Note { frequency: pitch(root, step), delay: 0.09 * F64(i) })
    }

    return
  }

  Speaker.chime(Note { frequency: pitch(root, scale[landing.hop.letter]) })
  if landing.has_sunk {
    Speaker.chime(Note { frequency: 320.0, falls_to: 70.0, delay: 0.08 })
  }
}

fn pitch(root: F64, semitones: Int) -> F64 { root * (2.0).pow(F64(semitones) / 12.0) }

pub data Note { frequency: F64, falls_to: F64? = none, delay: F64 = 0.0 }

// A test listens in place of the browser.
pub port Speaker {
  chime(note: Note)
}

pub data BrowserSpeaker {}

pub BrowserSpeaker is Speaker {
  fn chime(self, note: Note) { ring(note) }
}

// A browser allows sound only after a click or a key press, so this is made for the first note.
var audio: AudioContext? = none

fn ring(note: Note) {
  if @audio is none and window.supports("AudioContext") { @audio = AudioContext() }
  context = @audio else return
  start = context.current_time + note.delay
  end = start + 0.5
  tone = OscillatorNode(context, frequency: note.frequency, type: :triangle)
  if note.falls_to is some(low) { tone.frequency.exponential_ramp_to_value_at_time(low, end) }
  volume = GainNode(context)
  volume.gain.set_value_at_time(0.14, start)
  volume.gain.exponential_ramp_to_value_at_time(0.001, end)
  tone.connect(volume)
  volume.connect(context.destination)
  tone.start(start)
  tone.stop(end)
}

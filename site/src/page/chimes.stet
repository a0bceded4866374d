// The sound of the post, which is off until it's asked for. A cascade climbs a scale.
import browser
import ../world/events { Event }

// A pentatonic scale, in semitones, so that no two notes clash.
const scale = [0, 2, 4, 7, 9]
const lowest_hertz = 220.0
const highest_step = 15

data Note { hertz: F64, loudness: F64, seconds: F64 }

pub var is_on = false

// A browser allows sound only after a click or a key press, so this is made when it's turned on.
var audio: AudioContext? = none

pub fn toggle() {
  @is_on = not @is_on
  if @audio is none and window.supports("AudioContext") { @audio = AudioContext() }
}

pub fn announce(event: Event) {
  if @is_on and @audio is some(context) and note_for(event) is some(note) { ring(context, note) }
}

fn note_for(event: Event) -> Note? {
  match event.what {
    :opened(opening) if opening.rank == 0 => Note {
      hertz: pitch(event.club),
      loudness: 0.02,
      seconds: 0.5,
    }
    :opened(opening) => Note {
      hertz: pitch(4 + climbed(opening.rank)),
      loudness: 0.08,
      seconds: 1.4,
    }
    :straggler(_, freed) if freed >= 3 => Note {
      hertz: lowest_hertz / 2,
      loudness: 0.2,
      seconds: 3,
    }
    :duplicate(_) => Note { hertz: lowest_hertz * 0.75, loudness: 0.12, seconds: 0.15 }
    else => none
  }
}

// A long cascade runs up the top two octaves again and again, so that it's never shrill.
fn climbed(rank: Int) -> Int { 1 + (rank - 1) % (highest_step - 4) }

fn pitch(step: Int) -> F64 {
  semitones = step / scale.size * 12 + scale[step % scale.size]
  lowest_hertz * (2.0).pow(F64(semitones) / 12)
}

fn ring(context: AudioContext, note: Note) {
  now = context.current_time
  (tone, volume) =
    (OscillatorNode(context, frequency: note.hertz, type: :triangle), GainNode(context))
  volume.gain.set_value_at_time(0, now)
  volume.gain.linear_ramp_to_value_at_time(note.loudness, now + 0.008)
  volume.gain.exponential_ramp_to_value_at_time(0.0001, now + note.seconds)
  tone.connect(volume)
  volume.connect(context.destination)
  tone.start(now)
  tone.stop(now + note.seconds)
}

// Plays notes through the browser's Web Audio.
import browser
import ./music { Note, Voice, notes_for }
import ./rules/events { Event }
import ./saved

// `glide` is what the pitch has been multiplied by when the note ends.
data Timbre { wave: OscillatorType, volume: F64, seconds: F64, glide: F64 }

table timbre_of(voice: Voice) -> Timbre {
  :drum    => Timbre { wave: :sine, volume: 0.5, seconds: 0.4, glide: 0.3 }
  :clapper => Timbre { wave: :square, volume: 0.07, seconds: 0.07, glide: 0.8 }
  :koto    => Timbre { wave: :triangle, volume: 0.16, seconds: 0.7, glide: 1.0 }
  :droplet => Timbre { wave: :sine, volume: 0.07, seconds: 0.11, glide: 1.7 }
}

var audio: AudioContext? = none

// A browser only starts sound in answer to a key or a finger, so their handlers call this.
pub action wake() {
  overlap if running

  if @audio is none and window.supports("AudioContext") { @audio = AudioContext() }
  context = @audio else return

  // If the browser refuses, the game goes on in silence.
  if context.state != :running {
    await context.resume() catch _ {}
  }
}

pub fn play_events(events: [Event]) {
  if saved.is_muted { return }
  for note in events.flat_map(notes_for) { play(note) }
}

fn play(note: Note) {
  context = @audio else return

  // Notes that were queued while it slept would all sound at once.
  if context.state != :running { return }

  timbre = timbre_of(note.voice)
  start = context.current_time + note.delay
  end = start + timbre.seconds
  tone = OscillatorNode(context, type: timbre.wave)
  tone.frequency.set_value_at_time(note.frequency(), start)
  tone.frequency.exponential_ramp_to_value_at_time(note.frequency() * timbre.glide, end)
  volume = GainNode(context)
  volume.gain.set_value_at_time(timbre.volume, start)
  volume.gain.exponential_ramp_to_value_at_time(0.001, end)
  tone.connect(volume)
  volume.connect(context.destination)
  tone.start(start)
  tone.stop(end)
}

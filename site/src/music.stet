// What each event sounds like. The tunes share a five-note scale, so they suit each other.
import ./rules/events { Event }

pub type Voice = drum | clapper | koto | droplet

// `step` counts notes of the scale from the D above middle C, and `delay` is in seconds.
pub data Note { voice: Voice, step: Int, delay: F64 = 0.0 }

const semitones = [0, 2, 5, 7, 9]

pub fn Note.frequency(self) -> F64 {
  semitone = 12 * @step.floor_div(5) + semitones[@step.floor_mod(5)]
  293.66 * (F64(semitone) / 12.0).exp2()
}

pub fn notes_for(event: Event) -> List<Note> {
  match event {
    :tossed(drop) => [Note { voice: :koto, step: drop.toss.power / 3 - 2 }]

    // The dish rings higher as it fills. A note for every drop would be a buzz.
    :caught(in_dish) if in_dish % 6 < 3 => [Note { voice: :droplet, step: 4 + in_dish / 8 }]
    :caught(_) => []
    :spilled => [Note { voice: :droplet, step: -4 }]
    :beat(beat) => [Note { voice: :clapper, step: 8 + beat }]
    :bowed(_) => [Note { voice: :drum, step: -4 }]
    :pleased(:mayor) => tune([5, 7, 8, 10, 8, 10, 12], 0.1)
    :pleased(_) => tune([5, 7, 10], 0.08)
    :slighted => tune([1, -2], 0.18)
    :got_goldfish => tune([10, 11, 12, 13, 15], 0.06)
    :dried_up => tune([5, 4, 2, 1, 0, -5], 0.2)
  }
}

fn tune(steps: [Int], gap: F64) -> List<Note> {
  List.filled_by(steps.size, i => Note { voice: :koto, step: steps[i], delay: gap * F64(i) })
}

expect Note { voice: :koto, step: 3 }.frequency().is_near(440.0, 0.1)
expect Note { voice: :koto, step: -2 }.frequency().is_near(220.0, 0.1)
expect notes_for(:slighted).map(note => note.delay) == [0.0, 0.18]

// What a ride sounds like.
import storage
import ./rules/happenings { Happening }
import ./speaker { Note, Speaker }

live muted = storage.slot("muted", false)
pub live is_muted = @muted.value

pub fn toggle() { @muted.set(not @is_muted) }

pub fn play(happening: Happening) {
  if @is_muted { return }
  for note in notes_for(happening) { Speaker.play(note) }
}

fn notes_for(happening: Happening) -> List<Note> {
  match happening {
    :bump(:cobbles) => [
      Note { from: 620.0, to: 380.0, seconds: 0.03, volume: 0.03, is_reedy: true },
    ]
    :bump(:planks) => [Note { from: 300.0, to: 230.0, seconds: 0.07, volume: 0.07, is_reedy: true }]
    :bump(_) => [Note { from: 170.0, to: 110.0, seconds: 0.09, volume: 0.09, is_reedy: true }]
    :slosh(strength) => bubbles(strength)
    :thump(strength) => [
      Note {
        from: 190.0,
        to: 45.0,
        seconds: 0.2,
        volume: 0.45 * min(strength, 1.0),
        is_reedy: true,
      },
    ]
    :new_stage(:butter) => chime([523.3, 659.3, 784.0, 1046.5])
    :new_stage(_) => chime([523.3, 659.3])
    :broken_egg => [
      Note { from: 3200.0, to: 1400.0, seconds: 0.03, volume: 0.25, is_reedy: true },
      Note { from: 2400.0, to: 900.0, seconds: 0.04, volume: 0.2, delay: 0.04, is_reedy: true },
      Note { from: 520.0, to: 180.0, seconds: 0.35, volume: 0.15, delay: 0.1 },
    ]
    :bell => [440.0, 528.0, 880.0, 1320.0].map(pitch => Note {
      from: pitch,
      to: pitch,
      seconds: 3.0,
      volume: 0.08,
    })
  }
}

// A bubble's pitch rises as it comes up.
fn bubbles(strength: F64) -> List<Note> {
  pitch = 220.0 + 260.0 * strength
  [
    Note { from: pitch, to: pitch * 2.2, seconds: 0.13, volume: 0.16 * strength },
    Note {
      from: pitch * 1.6,
      to: pitch * 3.0,
      seconds: 0.08,
      volume: 0.07 * strength,
      delay: 0.05,
    },
  ]
}

fn chime(pitches: [F64]) -> List<Note> {
  List.filled_by(pitches.size, index => {
    Note {
      from: pitches[index],
      to: pitches[index],
      seconds: 0.7,
      volume: 0.14,
      delay: 0.1 * F64(index),
    }
  })
}

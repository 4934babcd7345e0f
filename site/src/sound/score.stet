// Every sound in a show, as notes on the performance's own clock.
import ../rules/band { Musician }
import ../rules/show { Show, beat_seconds }
import ../rules/trip { Trip }

pub type Voice = instrument(Musician) | whistle | thud

// `pitch` is a MIDI number, and `slide` is how many semitones the note bends by as it sounds.
pub data Note { time: F64, seconds: F64, voice: Voice, pitch: Int, slide: Int = 0 }

// The opening of Fučík's "Entry of the Gladiators", with an ending added. There are two entries to
// a beat, and 0 is a rest.
const melody = [
  72, 0, 71, 0, 70, 71, 70, 69, 68, 0, 67, 0, 66, 0, 67, 0,
  69, 0, 68, 0, 67, 68, 67, 66, 67, 0, 71, 0, 72, 0, 0, 0,
]

const oom = [
  48, 0, 43, 0, 48, 0, 43, 0, 48, 0, 43, 0, 48, 0, 43, 0,
  48, 0, 43, 0, 48, 0, 43, 0, 43, 0, 47, 0, 48, 0, 0, 0,
]

const pah = [
  0, 64, 0, 64, 0, 64, 0, 64, 0, 64, 0, 64, 0, 64, 0, 64,
  0, 64, 0, 64, 0, 64, 0, 64, 0, 62, 0, 65, 64, 0, 0, 0,
]

// Each safe landing sounds the next note of a rising chord.
const fanfare = [48, 52, 55, 60, 64, 67]

// The notes that begin between two frames. A cut from one scene to another is silent.
pub fn between(before: Show, after: Show) -> List<Note> {
  if before.scene != after.scene { return [] }
  var notes = List<Note>(), seated = 0
  for trip in after.performance.trips.sorted_by(it => it.touched) {
    notes.append(sound_effects(trip, seated))
    if trip.is_seated() {
      notes.append(part(trip.musician, after.tune_start()))
      seated += 1
    }
  }

  notes.filter(note => before.time <= note.time < after.time)
}

fn sound_effects(trip: Trip, already_seated: Int) -> List<Note> {
  pitch = 84 - trip.musician.kilograms / 5
  whistle = Note { time: trip.flight.since, seconds: 0.5, voice: :whistle, pitch, slide: 12 }
  thud = Note { time: trip.touched, seconds: 0.3, voice: :thud, pitch: 50, slide: -20 }
  match trip.outcome {
    :seated(_) => [
      whistle,
      Note { ..played(trip.musician, fanfare[already_seated] + 12, trip.touched), seconds: 0.6 },
    ]
    :sawdust => [whistle, thud]
    :bumped(_) | :curtains => [whistle, thud, Note { ..thud, time: trip.landing_time() }]
  }
}

fn part(musician: Musician, start: F64) -> List<Note> {
  (pitches, transposition) = match musician {
    :piccolo => (melody, 12)
    :trumpet => (melody, 0)
    :fiddle => (melody, -12)
    :accordion => (pah, 0)
    :drum | :tuba => (oom, 0)
  }

  var notes = List<Note>()
  for step, pitch in pitches {
    if pitch == 0 { continue }
    notes.push(played(musician, pitch + transposition, start + F64(step) * beat_seconds / 2.0))
  }

  notes[notes.size - 1].seconds = 1.0
  notes
}

fn played(musician: Musician, pitch: Int, time: F64) -> Note {
  slide = if musician == :drum { -18 } else { 0 }
  Note { time, seconds: 0.22, voice: :instrument(musician), pitch, slide }
}

import ../rules/acts { Act, opening_plan }
import ../rules/plan { Plan }
import ../rules/samples { Shuffle, rehearsal_show, two_star_marks }

test "only those on cushions play the tune" {
  var before = rehearsal_show(opening_plan)
  before.skip_to_bandstand()
  var after = copy before
  after.advance(4.0)
  notes = between(before, after)
  players = Musician.all.filter(musician => notes.any(note => note.voice == :instrument(musician)))
  expect players == [:fiddle, :drum]
}

test "in any act, each sitter plays their whole part once, and nobody else plays" (
  shuffle: Shuffle,
  act: Act,
) {
  var show = Show(act, act.first_layout(), shuffle.accepted()), heard = List<Note>()
  show.skip_to_bandstand()
  while show.scene == :bandstand {
    before = copy show
    show.advance(0.25)
    heard.append(between(before, show))
  }

  for trip in show.performance.trips {
    // The melody has 19 notes, and the oom and the pah have 15 each.
    whole_part = if trip.musician is :piccolo | :trumpet | :fiddle { 19 } else { 15 }
    expect heard.count(note => note.voice == :instrument(trip.musician))
      == if trip.outcome is :seated(_) { whole_part } else { 0 }
  }
}

test "each departure whistles once" {
  var show = rehearsal_show(opening_plan), whistles = 0
  while show.scene == :flying {
    before = copy show
    show.advance(0.125)
    whistles += between(before, show).count(note => note.voice == :whistle)
  }

  expect whistles == 6
}

test "skipping the act doesn't play all of its sounds at once" {
  var skipped = rehearsal_show(opening_plan)
  skipped.skip_to_bandstand()
  expect between(rehearsal_show(opening_plan), skipped).is_empty()
}

// The pitches that the landings sound, in the order that they're heard.
fn landing_pitches(before: Show) -> List<Int> {
  var after = copy before
  after.advance(before.performance.last_landing() + 0.1)
  played = between(before, after).filter(note => note.voice is :instrument(_))
  played.sorted_by(note => note.time).map(note => note.pitch)
}

test "the landings rise through the chord, even if one flyer overtakes another" {
  show = rehearsal_show(Plan { ..opening_plan, marks: two_star_marks })
  expect landing_pitches(show) == [60, 64, 67, 72, 76, 79]
}

test "in any act, each safe landing sounds the chord's next note" (shuffle: Shuffle, act: Act) {
  show = Show(act, act.first_layout(), shuffle.accepted())
  seated = show.performance.trips.count(trip => trip.outcome is :seated(_))
  expect landing_pitches(show) == [60, 64, 67, 72, 76, 79][..seated]
}

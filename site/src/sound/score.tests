import ../rules/acts
import ../rules/balance

fn opening_show() -> Show {
  Show(:rehearsal, balance.approve(acts.opening_plan) else panic("it's balanced"))
}

test "only those on cushions play the tune" {
  var before = opening_show()
  before.skip_to_bandstand()
  var after = copy before
  after.advance(4.0)
  notes = between(before, after)
  players = Musician.all.filter(musician => notes.any(note => note.voice == :instrument(musician)))
  expect players == [:fiddle, :drum]
}

test "each departure whistles once" {
  var show = opening_show(), whistles = 0
  while show.scene == :flying {
    before = copy show
    show.advance(0.125)
    whistles += between(before, show).count(note => note.voice == :whistle)
  }

  expect whistles == 6
}

test "skipping the act doesn't play all of its sounds at once" {
  var skipped = opening_show()
  skipped.skip_to_bandstand()
  expect between(opening_show(), skipped).is_empty()
}

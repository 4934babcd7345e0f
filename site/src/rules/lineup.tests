fn by_weight() -> Lineup { Lineup.of(Musician.all) else panic("that's everyone") }

expect Lineup.of([:tuba]) is none
expect Lineup.of([:tuba, :tuba, :trumpet, :accordion, :drum, :fiddle]) is none

test "a move is the same as taking a musician out and putting them back" (
  moves: List<(Slot, Slot)>,
) {
  var lineup = by_weight()
  var model = copy lineup.musicians
  for (from, to) in moves {
    lineup.move(from, to)
    moved = model.remove(from)
    model.insert(to, moved)
    expect lineup.musicians == model
    expect lineup.slot_of(moved) == to
  }
}

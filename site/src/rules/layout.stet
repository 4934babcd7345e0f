// What an act asks of the band, and where its cushions may stand.
import json { Json }
import ./band { Musician, Slot, band_size }
import ./trip { Trip }
import ./vector { Vector }

// The middle of a cushion's top, in decimeters right of the middle of the ring and up from its
// floor. They're whole numbers, so that a place that's just on a limit is judged exactly.
pub data Spot { x: Int, y: Int }

pub Spot is Json

pub fn Spot.new(x: Int, y: Int) -> Spot { Spot { x, y } }

pub fn Spot.in_meters(self) -> Vector { Vector(F64(@x) / 10.0, F64(@y) / 10.0) }

// How much of each fall to the floor is sketched while the player plans, in percent.
pub type Chalk = Int where 50 <= it <= 100 and it % 10 == 0

// `spots` goes by the cushions' letters, which needn't run from left to right.
pub type Layout {
  pub readonly spots: [Spot; band_size],
  pub soloist: Musician,
  pub gold_cushion: Slot,
  pub chalk: Chalk,
}
  claim every cushion in 0..band_size { may_stand(@spots, cushion, @spots[cushion]) }

pub Layout is Json

spec fn may_stand(spots: [Spot; band_size], cushion: Int, spot: Spot) -> Bool {
  -110 <= spot.x <= 110
    and 10 <= spot.y <= 85
    and spot.x * spot.x + (spot.y - 80) * (spot.y - 80) >= 65 * 65
    and every other in 0..band_size {
      other == cushion or spots[other].x <= spot.x - 20 or spots[other].x >= spot.x + 20
    }
}

pub const farthest_out = 110
pub const lowest = 10
pub const highest = 85
pub const pole_clearance = 65
pub const cushion_gap = 20
const pole_height = 80

// A place where a cushion may not stand.
pub data Misplacement { cushion: Slot, spot: Spot, reason: Reason }

pub type Reason = too_far_out | too_low | too_high | near_pole | near_cushion(Slot)

fn find_reason(spots: [Spot; band_size], cushion: Slot, spot: Spot) -> Reason? {
  claim (result is none) == may_stand(spots, cushion, spot)
  claim match result {
    some(:too_far_out) => spot.x < -110 or spot.x > 110
    some(:too_low) => spot.y < 10
    some(:too_high) => spot.y > 85
    some(:near_pole) => spot.x * spot.x + (spot.y - 80) * (spot.y - 80) < 65 * 65
    some(:near_cushion(other)) => other != cushion and -20 < spots[other].x - spot.x < 20
    none => true
  }

  if not (-farthest_out <= spot.x <= farthest_out) { return :too_far_out }
  if spot.y < lowest { return :too_low }
  if spot.y > highest { return :too_high }
  rise = spot.y - pole_height
  if spot.x * spot.x + rise * rise < pole_clearance * pole_clearance { return :near_pole }
  for other in 0..band_size {
    is_near = spot.x - cushion_gap < spots[other].x < spot.x + cushion_gap
    if is_near and other != cushion { return :near_cushion(other) }
  }

  none
}

// Of two cushions that are too near each other, this names the earlier.
pub fn find_misplacement(spots: [Spot; band_size]) -> Misplacement? {
  for cushion, spot in spots {
    reason = find_reason(spots, cushion, spot) else continue
    return Misplacement { cushion, spot, reason }
  }

  none
}

// Returns none unless every cushion may stand where it is.
pub fn Layout.of(
  spots: [Spot; band_size],
  soloist: Musician,
  gold_cushion: Slot,
  chalk: Chalk,
) -> Layout? {
  claim (result is not none) == every i in 0..band_size { may_stand(spots, i, spots[i]) }

  if find_misplacement(spots) is not none { return none }
  Layout { spots, soloist, gold_cushion, chalk }
}

// Moves a cushion, or else leaves it where it was and says why.
pub fn Layout.place(edit self, cushion: Slot, spot: Spot) -> Misplacement? {
  claim (result is none) == may_stand(old @spots, cushion, spot)
  claim result?.reason == find_reason(old @spots, cushion, spot)
  claim if result is some(found) { found.cushion == cushion and found.spot == spot }
  claim if result is none { @spots[cushion] == spot } else { identical(self, old self) }
  claim every other in 0..band_size { other == cushion or @spots[other] == old @spots[other] }
  claim @soloist == old @soloist and @gold_cushion == old @gold_cushion and @chalk == old @chalk

  if find_reason(@spots, cushion, spot) is some(reason) {
    return Misplacement { cushion, spot, reason }
  }

  @spots[cushion] = spot
  none
}

// How far a touch-up may move a cushion, both sideways and up or down.
const touch_up_reach = 3

// Whether this is `before` with other chalk, or with one cushion moved a little.
pub fn Layout.is_touch_up_of(self, before: Layout) -> Bool {
  claim result
    == (@soloist == before.soloist
      and @gold_cushion == before.gold_cushion
      and if @chalk != before.chalk {
        @spots == before.spots
      } else {
        any cushion in 0..band_size { is_only_nudge(before.spots, @spots, cushion) }
      })

  if @soloist != before.soloist or @gold_cushion != before.gold_cushion { return false }
  if @spots == before.spots { return @chalk != before.chalk }
  var moved = 0
  for cushion, spot in @spots {
    was = before.spots[cushion]
    if max((spot.x - was.x).abs(), (spot.y - was.y).abs()) > touch_up_reach { return false }
    if spot != was { moved += 1 }
  }

  moved == 1 and @chalk == before.chalk
}

spec fn is_only_nudge(before: [Spot; band_size], after: [Spot; band_size], cushion: Int) -> Bool {
  after[cushion] != before[cushion]
    and -3 <= after[cushion].x - before[cushion].x <= 3
    and -3 <= after[cushion].y - before[cushion].y <= 3
    and every other in 0..band_size { other == cushion or after[other] == before[other] }
}

pub fn cushion_letter(cushion: Int) -> Str { ["A", "B", "C", "D", "E", "F"][cushion] }

pub fn Layout.cushions(self) -> List<Vector> {
  claim result.size == band_size

  @spots.map(spot => spot.in_meters())
}

pub type Stars = Int where 0 <= it <= 3

// One star is for seating four, two for all six, and three if the soloist also has the gold
// cushion.
pub fn Layout.stars(self, trips: [Trip]) -> Stars {
  proved require trips.size == band_size
  spec is_full = every trip in trips { trip.outcome is :seated(_) }
  claim (result >= 1) == (trips.count(trip => trip.outcome is :seated(_)) >= 4)
  claim (result >= 2) == is_full
  claim (result == 3)
    == (is_full and any trip in trips {
      trip.musician == @soloist and trip.outcome == :seated(@gold_cushion)
    })

  seated = trips.count(trip => trip.is_seated())
  has_solo = trips.any(trip => trip.musician == @soloist and trip.outcome == :seated(@gold_cushion))
  if seated < 4 { return 0 }
  if seated < band_size { return 1 }
  if has_solo { 3 } else { 2 }
}

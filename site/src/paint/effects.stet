// Trails, dust, notes and confetti. Each depends only on the time, so it can be shown at any speed.
import ./pen { Pen }
import ../rules/band { Musician, band_size }
import ../rules/trip { Trip }
import ../rules/vector { Vector }

pub fn paint_trail(pen: Pen, trip: Trip, time: F64) {
  if trip.place_at(time) == :on_pole { return }
  opacity = (0.6 - 0.5 * (time - trip.landing_time())).clamp(0.14, 0.6)
  path = trip.path(min(time, trip.landing_time()))
  pen.faded(opacity, () => pen.line(path, 0.08, trip.musician.color))
}

// A landing throws up stars from a cushion, and dust from the floor.
pub fn paint_impact(pen: Pen, trip: Trip, time: F64) {
  age = (time - trip.landing_time()) / 0.6
  if not (0.0 <= age < 1.0) { return }
  for speck in 0..7 {
    at = trip.position_at(time).plus(Vector.toward(F64(180 + speck * 30)).times(0.6 + age * 1.2))
    pen.faded(1.0 - age, () => {
      if trip.is_seated() {
        pen.at(at, () => pen.star(trip.musician.color), size: 0.22)
      } else {
        pen.disc(at.x, at.y * 0.4, 0.18 + age * 0.25, "#e2bb8a")
      }
    })
  }
}

pub fn paint_notes(pen: Pen, source: Vector, seconds: F64, color: Str) {
  for note in 0..3 {
    age = seconds * 0.8 - F64(note) / 3.0
    if age < 0.0 { continue }
    rise = age.floor_mod(1.0)
    at = source.plus(Vector((F64(note) - 1.0) * (0.3 + rise * 0.6), 1.6 + rise * 1.4))
    pen.faded(1.0 - rise * rise, () => pen.at(at, () => paint_note(pen, color)))
  }
}

fn paint_note(pen: Pen, color: Str) {
  pen.oval(0.0, 0.0, 0.13, 0.1, color)
  pen.stroke("M0.1 0 V0.42 l0.16 -0.12", 0.05, color)
}

pub fn paint_confetti(pen: Pen, seconds: F64) {
  for piece in 0..140 {
    x = scatter(piece, 1) * 25.0 - 12.5 + 0.4 * (seconds * 3.0 + F64(piece)).sin()
    y = 14.5 + scatter(piece, 2) * 8.0 - seconds * (5.0 + scatter(piece, 3) * 3.0)
    color = Musician.all[piece % band_size].color
    at = Vector(x, max(y, 0.2 - 0.7 * scatter(piece, 4)))
    pen.at(at, () => pen.box(-0.12, -0.05, 0.24, 0.1, color), tilt: at.y * 2.0)
  }
}

// A number from 0 to 1 that looks random, but is the same in every frame.
fn scatter(piece: Int, salt: Int) -> F64 {
  (F64(piece * 13 + salt * 78).sin() * 43758.5).floor_mod(1.0)
}

// The strongwoman. She stands on a slack wire, so she can follow the pole wherever its center goes.
import ./pen { Pen, cream, crimson, gold, ink }
import ../rules/band { band_size }
import ../rules/pole { Pole }
import ../rules/routine
import ../rules/vector { Vector }

const skin = "#f0b48c"
const hair = "#a5401f"

// `strain` runs from 0, when the pole is level, to 1 at her limit.
pub fn paint(pen: Pen, pole: Pole, strain: F64) {
  drift = pole.point(0.0).minus(routine.grip)
  chest = pole.point(0.0).minus(Vector(0.0, 1.55))
  feet = routine.grip.plus(drift.times(0.86)).minus(Vector(0.0, 3.95))
  paint_wire(pen, feet)
  for side in [-1.0, 1.0] {
    paint_leg(
      pen,
      chest.plus(Vector(side * 0.27, -1.05)),
      feet.plus(Vector(side * 0.45, 0.16)),
      side,
    )

    // She passes the pole from hand to hand, so her arms never cross.
    hand = pole.point(side * 0.42 * pole.degrees.to_radians().cos())
    paint_arm(pen, chest.plus(Vector(side * 0.52, 0.1)), hand, side)
  }

  pen.at(chest, () => paint_costume(pen))
  pen.at(chest.plus(Vector(0.0, 0.66)), () => paint_head(pen, strain))
  paint_pole(pen, pole)
}

fn paint_wire(pen: Pen, feet: Vector) {
  stance = Vector(0.6, 0.0)
  wire = [Vector(-13.0, 6.6), feet.minus(stance), feet.plus(stance), Vector(13.0, 6.6)]
  pen.line(wire, 0.05, "#8d7480")
}

fn paint_leg(pen: Pen, hip: Vector, foot: Vector, side: F64) {
  crouch = max(0.08, 1.3 - hip.distance_to(foot))
  knee = hip.plus(foot).times(0.5).plus(Vector(side * crouch, 0.0))
  pen.line([hip, knee], 0.44, skin)
  pen.line([knee, foot], 0.3, skin)
  pen.line([knee.plus(foot).times(0.5), foot, foot.plus(Vector(side * 0.17, 0.0))], 0.31, cream)
}

fn paint_arm(pen: Pen, shoulder: Vector, hand: Vector, side: F64) {
  elbow = shoulder.plus(Vector(side * 0.34, 0.66))
  biceps = shoulder.plus(Vector(side * 0.17, 0.24))
  pen.line([shoulder, elbow, hand], 0.28, skin)
  pen.disc(biceps.x, biceps.y, 0.28, skin)
  pen.disc(hand.x, hand.y, 0.19, skin)
}

fn paint_costume(pen: Pen) {
  pen.oval(0.0, 0.08, 0.64, 0.3, skin)
  pen.fill("M-0.6 0 Q-0.3 0.22 0 -0.06 Q0.3 0.22 0.6 0 L0.36 -0.8 H-0.36 Z", crimson)
  pen.fill("M-0.36 -0.75 L-0.74 -1.2 Q0 -1.5 0.74 -1.2 L0.36 -0.75 Z", crimson)
  pen.stroke("M-0.74 -1.2 Q0 -1.5 0.74 -1.2", 0.08, cream)
  pen.stroke("M-0.34 -0.76 H0.34", 0.15, gold)
  pen.at(Vector(0.0, -0.36), () => pen.star(gold), size: 0.2)
}

fn paint_head(pen: Pen, strain: F64) {
  pen.disc(0.0, 0.5, 0.19, hair)
  pen.disc(0.0, 0.07, 0.42, hair)
  pen.oval(0.0, -0.03, 0.34, 0.36, "#f7c5a0")
  pen.fill(
    "M-0.38 0.06 Q-0.1 0.12 0 0.28 Q0.1 0.12 0.38 0.06 Q0.3 0.44 0 0.42 Q-0.3 0.44 -0.38 0.06",
    hair,
  )
  for side in [-1.0, 1.0] {
    pen.disc(side * 0.13, 0.02, 0.04, ink)
    pen.disc(side * 0.22, -0.1, 0.06 + 0.04 * min(strain, 1.0), "#ee7a72")
  }

  if strain < 0.75 {
    pen.stroke("M-0.11 -0.17 Q0 -0.28 0.11 -0.17", 0.05, crimson)
  } else {
    pen.oval(0.0, -0.21, 0.11, 0.08, ink)
    pen.fill("M0.4 0.34 q0.2 -0.3 0 -0.3 q-0.2 0 0 0.3", "#aee6ff")
  }
}

fn paint_pole(pen: Pen, pole: Pole) {
  ends = [pole.point(-4.25), pole.point(4.25)]
  pen.line(ends, 0.15, "#d8d4e4")
  for end in ends {
    pen.disc(end.x, end.y, 0.38, "#6f6a88")
    pen.disc(end.x - 0.11, end.y + 0.12, 0.11, "#b9b4d0")
  }

  for seat in 0..band_size { pen.ring(pole.seat_position(seat), 0.1, 0.07, gold) }

  // This is the engineer's sign for a center of mass.
  pen.at(pole.center, () => {
    pen.disc(0.0, 0.0, 0.21, cream)
    pen.fill("M0 0 H0.17 A0.17 0.17 0 0 1 0 0.17 V-0.17 A0.17 0.17 0 0 0 -0.17 0 Z", ink)
  })
}

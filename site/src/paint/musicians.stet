// Draws a musician, with the chest at the origin.
import ./figure { Figure, Posture, arm_reach }
import ./instruments
import ./pen { Pen, cream, gold, ink }
import ../rules/band { Musician }
import ../rules/vector { Vector }

table skin(musician: Musician) -> Str {
  :piccolo or :accordion => "#f8d2b0"
  :fiddle or :tuba       => "#eeb48e"
  :trumpet               => "#c98a5a"
  :drum                  => "#96603e"
}

table hair(musician: Musician) -> Str {
  :piccolo   => "#e07b2e"
  :accordion => "#e8e2ea"
  :fiddle    => "#7a3f24"
  else       => "#3d2420"
}

pub fn paint(pen: Pen, figure: Figure) {
  chest = Vector(0.0, -figure.drop)
  pen.at(figure.anchor, () => pen.at(chest, () => paint_body(pen, figure)), tilt: figure.tilt)
}

fn paint_body(pen: Pen, figure: Figure) {
  musician = figure.musician
  girth = 0.14 + F64(musician.kilograms) / 400.0
  for side in [-1.0, 1.0] { paint_leg(pen, figure, side) }
  paint_free_arm(pen, figure, girth)
  pen.oval(0.0, -0.1, girth, 0.4, musician.color)
  pen.at(
    Vector(0.0, 0.47),
    () => paint_head(pen, musician, figure.posture),
    tilt: figure.beat * 0.1,
  )
  instruments.paint(pen, musician, if figure.posture == :playing { figure.beat } else { 0.0 })
  if figure.posture == :dazed {
    for x in [-0.36, 0.0, 0.36] {
      pen.at(Vector(x + figure.beat * 0.08, 1.15 - x * x), () => pen.star(gold), size: 0.13)
    }
  }
}

fn paint_leg(pen: Pen, figure: Figure, side: F64) {
  foot = match figure.posture {
    :hanging => Vector(side * 0.14, -0.85)
    :tumbling => Vector(side * 0.42, -0.76)
    :playing => Vector(side * 0.2, -0.72 + side * figure.beat * 0.06)
    :dazed => Vector(side * 0.62, -0.42)
  }

  pen.line([Vector(side * 0.1, -0.38), foot], 0.15, cream)
  pen.oval(foot.x + side * 0.04, foot.y - 0.03, 0.14, 0.09, "#5b3a4e")
}

fn paint_free_arm(pen: Pen, figure: Figure, girth: F64) {
  (elbow, hand) = match figure.posture {
    :hanging => (Vector(-0.4, 0.62), Vector(0.0, arm_reach))
    :tumbling => (Vector(-0.5, 0.3), Vector(-0.68, 0.62))
    :playing | :dazed => (Vector(-girth - 0.12, -0.12), Vector(-girth + 0.05, -0.28))
  }

  pen.line([Vector(0.1 - girth, 0.1), elbow, hand], 0.13, figure.musician.color)
  pen.disc(hand.x, hand.y, 0.1, "#ffffff")
}

fn paint_head(pen: Pen, musician: Musician, posture: Posture) {
  pen.oval(0.0, 0.05, 0.32, 0.25, hair(musician))
  if musician is :fiddle | :accordion | :drum {
    for side in [-1.0, 1.0] { pen.disc(side * 0.28, -0.08, 0.13, hair(musician)) }
  }

  pen.disc(0.0, 0.0, 0.27, skin(musician))
  pen.fill("M-0.22 0.17 L-0.25 0.44 H0.25 L0.22 0.17 Z", musician.color)
  pen.stroke("M-0.25 0.17 H0.27", 0.06, ink)
  paint_face(pen, posture)
  if musician == :tuba {
    pen.stroke("M-0.19 -0.06 Q-0.1 -0.14 0 -0.07 Q0.1 -0.14 0.19 -0.06", 0.06, hair(musician))
  }
}

fn paint_face(pen: Pen, posture: Posture) {
  for x in [-0.1, 0.1] {
    if posture == :dazed {
      pen.stroke("M{x - 0.04} -0.01 l0.08 0.08 m-0.08 0 l0.08 -0.08", 0.03, ink)
    } else {
      pen.disc(x, 0.03, 0.035, ink)
    }
  }

  match posture {
    :hanging | :playing => pen.stroke("M-0.08 -0.12 Q0 -0.2 0.08 -0.12", 0.03, ink)
    :tumbling => pen.oval(0.0, -0.14, 0.06, 0.08, ink)
    :dazed => pen.stroke("M-0.08 -0.17 Q0 -0.1 0.08 -0.17", 0.03, ink)
  }
}

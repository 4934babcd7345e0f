// Each instrument is drawn around its player's chest.
import ./pen { Pen, brass, cream, crimson, gold, ink }
import ../rules/band { Musician }
import ../rules/vector { Vector }

// `beat` swings between -1 and 1 while the band plays.
pub fn paint(pen: Pen, musician: Musician, beat: F64) {
  match musician {
    :piccolo => pen.at(Vector(0.0, 0.2), () => paint_piccolo(pen), tilt: beat * 0.15 - 0.3)
    :fiddle => pen.at(Vector(0.14, 0.04), () => paint_fiddle(pen, beat), tilt: -0.5)
    :trumpet => pen.at(Vector(-0.05, 0.08), () => paint_trumpet(pen), tilt: beat * 0.25 - 0.25)
    :accordion => paint_accordion(pen, 0.27 + beat * 0.09)
    :drum => paint_drum(pen, beat)
    :tuba => pen.at(Vector(0.14, -0.16), () => paint_tuba(pen), size: 1.0 + beat * 0.06)
  }
}

fn paint_piccolo(pen: Pen) {
  pen.stroke("M-0.08 0 H0.58", 0.08, "#eef0f8")
  for hole in 1..=3 { pen.disc(0.12 + F64(hole) * 0.11, 0.0, 0.022, ink) }
}

fn paint_fiddle(pen: Pen, beat: F64) {
  pen.disc(-0.04, 0.0, 0.18, "#b4581e")
  pen.disc(0.18, 0.0, 0.14, "#b4581e")
  pen.stroke("M-0.05 0 H0.52", 0.06, "#5a2810")
  pen.stroke("M0.06 {beat * 0.15 - 0.35} v0.7", 0.03, cream)
}

fn paint_trumpet(pen: Pen) {
  pen.stroke("M0.1 0 v-0.13 h0.26 v0.13 M0.17 0 v0.1 M0.28 0 v0.1", 0.05, brass)
  pen.fill("M-0.08 0.035 H0.36 Q0.58 0.04 0.68 0.22 V-0.22 Q0.58 -0.04 0.36 -0.035 H-0.08 Z", gold)
}

fn paint_accordion(pen: Pen, stretch: F64) {
  pen.box(-stretch, -0.36, 2.0 * stretch, 0.42, cream)
  for fold in -2..=2 {
    pen.box(F64(fold) * stretch / 2.7 - 0.015, -0.36, 0.03, 0.42, ink)
  }

  for side in [-1.0, 1.0] {
    pen.box(side * (stretch + 0.06) - 0.07, -0.4, 0.14, 0.5, crimson)
  }
}

fn paint_drum(pen: Pen, beat: F64) {
  pen.disc(0.06, -0.22, 0.38, crimson)
  pen.disc(0.06, -0.22, 0.3, cream)
  pen.at(Vector(0.06, -0.22), () => pen.star("#1f7f86"), size: 0.17)
  pen.stroke("M0.42 0.1 L{0.36 + beat * 0.12} -0.12", 0.05, brass)
  pen.disc(0.36 + beat * 0.12, -0.14, 0.08, "#ffffff")
}

fn paint_tuba(pen: Pen) {
  pen.ring(Vector(0.0, 0.0), 0.24, 0.19, "#8a5a18")
  pen.ring(Vector(0.0, 0.0), 0.24, 0.11, "#dda032")
  pen.fill("M0.17 0 Q0.22 0.45 0.06 0.74 L0.66 0.62 Q0.36 0.4 0.33 0 Z", "#dda032")
  pen.at(Vector(0.36, 0.68), () => {
    pen.oval(0.0, 0.0, 0.33, 0.12, gold)
    pen.oval(0.0, 0.0, 0.25, 0.07, "#5a3810")
  }, tilt: -0.2)
}

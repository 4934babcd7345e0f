// The bandstand, which is six cushions on six stands.
import ./pen { Pen, brass, cream, crimson, gold, ink }
import ../rules/bandstand { cushion_reach }
import ../rules/layout { Layout, cushion_letter }
import ../rules/vector { Vector }

pub fn paint(pen: Pen, layout: Layout) {
  for index, top in layout.cushions() {
    is_solo = index == layout.gold_cushion
    if is_solo { pen.glow(top, 2.0, 0.35) }
    paint_stand(pen, top)
    pen.at(top, () => paint_cushion(pen, if is_solo { gold } else { crimson }), size: cushion_reach)
    pen.disc(top.x, 0.08, 0.31, ink)
    pen.write(cushion_letter(index), Vector(top.x, 0.08), 0.42, cream)
  }
}

fn paint_stand(pen: Pen, top: Vector) {
  (x, shelf) = (top.x, top.y - 0.5)
  pen.box(x - 0.11, 0.0, 0.22, shelf, "#d9c3a5")
  var y = 0.4
  while y + 0.4 < shelf {
    pen.fill("M{x - 0.11} {y} l0.22 0.18 v0.22 l-0.22 -0.18 Z", "#1f7f86")
    y += 0.48
  }

  pen.oval(x, -0.27, 0.85, 0.13, "#00000038")
  pen.fill("M{x - 0.68} -0.25 l0.2 0.66 h0.96 l0.2 -0.66 Z", "#1f7f86")
  pen.line([Vector(x - 0.68, -0.25), Vector(x + 0.68, -0.25)], 0.08, gold)
  pen.line([Vector(x - 0.74, shelf), Vector(x + 0.74, shelf)], 0.13, brass)
}

// This is drawn from -1 to 1, and scaled to just the width that catches a musician.
fn paint_cushion(pen: Pen, color: Str) {
  pen.fill("M-1 0 Q0 0.16 1 0 Q0.84 -0.25 1 -0.5 Q0 -0.6 -1 -0.5 Q-0.84 -0.25 -1 0", color)
  pen.fill("M-0.93 -0.33 Q0 -0.46 0.93 -0.33 L1 -0.5 Q0 -0.6 -1 -0.5 Z", "#00000030")
  pen.stroke("M-0.7 -0.08 Q0 0.02 0.7 -0.08", 0.05, "#ffffff55")
  pen.stroke("M-0.97 -0.52 v-0.24 M0.97 -0.52 v-0.24", 0.1, gold)
}

// The big top: its canvas, lights, crowd, ring and curtains.
import ./pen { Pen, brass, gold }
import ../rules/bandstand { tent_reach }
import ../rules/vector { Vector }

pub fn paint_backdrop(pen: Pen) {
  paint_stripes(pen)
  pen.glow(Vector(0.0, 7.0), 10.0, 0.24)
  for side in [-1.0, 1.0] { paint_bulbs(pen, side) }
  paint_crowd(pen)
  paint_ring(pen)
}

fn paint_stripes(pen: Pen) {
  pen.box(-14.0, -2.0, 28.0, 17.0, "#1d0f26")
  for stripe in -14..=14 {
    (left, right) = (F64(stripe) * 3.0 - 0.75, F64(stripe) * 3.0 + 0.75)
    pen.fill("M0 18 Q{left * 0.4} 11 {left} 8 V0 H{right} V8 Q{right * 0.4} 11 0 18", "#31122d")
  }

  pen.box(-14.0, 0.0, 28.0, 8.0, "#0d061433")
}

fn paint_bulbs(pen: Pen, side: F64) {
  bulbs = List.filled_by(14, i => Vector(side * F64(i), 11.9 + 0.031 * (F64(i) - 8.0).powi(2)))
  pen.line(bulbs, 0.03, "#5c3a45")
  for bulb in bulbs {
    pen.disc(bulb.x, bulb.y - 0.1, 0.22, "#ffd98a1c")
    pen.disc(bulb.x, bulb.y - 0.1, 0.08, "#ffe3a3")
  }
}

fn paint_crowd(pen: Pen) {
  for row, color in ["#2d1a3a", "#22132e", "#160b20"] {
    for seat in -16..=16 {
      quirk = F64(seat * seat * 7 + seat * 3 + row * 11).sin()
      x = F64(seat) * 0.8 + F64(row) * 0.37 + quirk * 0.08
      y = 2.65 - F64(row) * 0.62 + quirk * 0.1
      pen.disc(x, y, 0.22, color)
      pen.oval(x, y - 0.8, 0.42, 0.62, color)
    }
  }
}

fn paint_ring(pen: Pen) {
  pen.box(-14.0, 0.3, 28.0, 0.5, "#5c1830")
  pen.box(-14.0, 0.76, 28.0, 0.08, "#8a5a35")
  pen.box(-14.0, -2.0, 28.0, 2.35, "#8a5a38")
  pen.oval(0.0, -0.45, 12.0, 0.8, "#a06c41")
  pen.oval(0.0, -0.4, 7.0, 0.58, "#b37e4c")
  pen.fill("M-14 -0.5 Q0 -1.7 14 -0.5 V-2 H-14 Z", "#8f1d38")
  pen.stroke("M-14 -0.5 Q0 -1.7 14 -0.5", 0.12, gold)
}

pub fn paint_curtains(pen: Pen) {
  for side in [-1.0, 1.0] {
    for fold, color in ["#a82240", "#7c1832", "#961e3a"] {
      x = side * (tent_reach + 0.2 + F64(fold) * 0.22)
      pen.line([Vector(x, -0.3), Vector(x, 15.0)], 0.28, color)
    }
  }

  for swag in -6..=6 {
    x = F64(swag) * 2.0
    pen.oval(x, 14.15, 1.06, 0.72, brass)
    pen.oval(x, 14.2, 1.0, 0.68, if swag % 2 == 0 { "#a82240" } else { "#861a35" })
  }
}

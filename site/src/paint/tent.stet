// The big top: its canvas, lights, crowd, ring and curtains. Each is drawn as far out and as high
// as `corner`, which is that of the picture.
import ./camera { stage_corner }
import ./pen { Pen, brass, gold }
import ../rules/bandstand { tent_reach }
import ../rules/vector { Vector }

// The curtains hide what's farther out than this, and the valance hides this much of the top.
pub const curtain_edge = tent_reach + 0.06
pub const valance_depth = 0.67

const stripe_color = "#31122d"

// The stripes of the roof meet here.
const crown = Vector(0.0, 18.0)

pub fn paint_backdrop(pen: Pen, corner: Vector) {
  reach = corner.x + 1.0
  paint_stripes(pen, reach, corner.y + 1.0)
  if corner.y > stage_corner.y { paint_crown(pen, corner.length()) }
  pen.glow(Vector(0.0, 7.0), 10.0, 0.24)
  for side in [-1.0, 1.0] { paint_bulbs(pen, side, reach) }
  paint_crowd(pen, reach)
  paint_ring(pen, reach)
}

// How many things at this spacing it takes to go a distance.
fn count_to(distance: F64, spacing: F64) -> Int {
  (distance / spacing).ceil().to_int() else panic("the picture has edges")
}

fn paint_stripes(pen: Pen, reach: F64, top: F64) {
  pen.box(-reach, -2.0, 2.0 * reach, top + 2.0, "#1d0f26")
  for stripe in -14..=14 {
    (left, right) = (F64(stripe) * 3.0 - 0.75, F64(stripe) * 3.0 + 0.75)
    pen.fill(
      "M0 {crown.y} Q{left * 0.4} 11 {left} 8 V0 H{right} V8 Q{right * 0.4} 11 0 {crown.y}",
      stripe_color,
    )
  }

  pen.box(-reach, 0.0, 2.0 * reach, 8.0, "#0d061433")
}

// The near side of the roof, whose stripes fan out overhead, and widen as they come.
fn paint_crown(pen: Pen, length: F64) {
  pen.at(crown, () => {
    for stripe in -13..=13 {
      (from, to) = (ray(F64(stripe) - 0.25).times(length), ray(F64(stripe) + 0.25).times(length))
      pen.fill("M0 0 L{from.x} {from.y} L{to.x} {to.y} Z", stripe_color)
    }

    pen.disc(0.0, 0.0, 0.7, stripe_color)
    pen.ring(Vector(0.0, 0.0), 0.7, 0.1, "#5c3a45")
  })
}

fn ray(stripe: F64) -> Vector { Vector.toward(270.0 + 110.0 * (stripe / 9.5).sin()) }

// The string is hung up every 16 m.
fn paint_bulbs(pen: Pen, side: F64, reach: F64) {
  bulbs = List.filled_by(
    count_to(reach, 1.0),
    i => Vector(side * F64(i), 11.9 + 0.031 * F64(i % 16 - 8).powi(2)),
  )
  pen.line(bulbs, 0.03, "#5c3a45")
  for bulb in bulbs {
    pen.disc(bulb.x, bulb.y - 0.1, 0.22, "#ffd98a1c")
    pen.disc(bulb.x, bulb.y - 0.1, 0.08, "#ffe3a3")
  }
}

fn paint_crowd(pen: Pen, reach: F64) {
  seats = count_to(reach, 0.8)
  for row, color in ["#2d1a3a", "#22132e", "#160b20"] {
    for seat in -seats..=seats {
      quirk = F64(seat * seat * 7 + seat * 3 + row * 11).sin()
      x = F64(seat) * 0.8 + F64(row) * 0.37 + quirk * 0.08
      y = 2.65 - F64(row) * 0.62 + quirk * 0.1
      pen.disc(x, y, 0.22, color)
      pen.oval(x, y - 0.8, 0.42, 0.62, color)
    }
  }
}

fn paint_ring(pen: Pen, reach: F64) {
  pen.box(-reach, 0.3, 2.0 * reach, 0.5, "#5c1830")
  pen.box(-reach, 0.76, 2.0 * reach, 0.08, "#8a5a35")
  pen.box(-reach, -2.0, 2.0 * reach, 2.35, "#8a5a38")
  pen.oval(0.0, -0.45, 12.0, 0.8, "#a06c41")
  pen.oval(0.0, -0.4, 7.0, 0.58, "#b37e4c")

  // The curb curves round the ring, and levels off beyond the curtains.
  for side in [-1.0, 1.0] {
    (start, end) = (side * 13.5, side * max(reach, 18.0))
    wing = "M{start} -0.542 Q{side * 16.0} -0.33 {side * 18.0} -0.33 H{end}"
    pen.fill("{wing} V-2 H{start} Z", "#8f1d38")
    pen.stroke(wing, 0.12, gold)
  }

  pen.fill("M-14 -0.5 Q0 -1.7 14 -0.5 V-2 H-14 Z", "#8f1d38")
  pen.stroke("M-14 -0.5 Q0 -1.7 14 -0.5", 0.12, gold)
}

pub fn paint_curtains(pen: Pen, corner: Vector) {
  for side in [-1.0, 1.0] {
    for fold in 0..7 {
      x = side * (curtain_edge + 0.14 + F64(fold) * 0.22)
      color = ["#a82240", "#7c1832", "#961e3a"][fold % 3]
      pen.line([Vector(x, -0.3), Vector(x, corner.y + 1.0)], 0.28, color)
    }
  }
}

// The valance is hauled up as the picture rises above the stage.
pub fn paint_valance(pen: Pen, corner: Vector) {
  (top, swags) = (max(corner.y, stage_corner.y), count_to(corner.x - 1.0, 2.0))
  for swag in -swags..=swags {
    x = F64(swag) * 2.0
    pen.oval(x, top + 0.05, 1.06, valance_depth + 0.05, brass)
    pen.oval(x, top + 0.1, 1.0, 0.68, if swag % 2 == 0 { "#a82240" } else { "#861a35" })
  }
}

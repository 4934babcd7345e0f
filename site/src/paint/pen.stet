// Draws on a canvas in the rules' own terms, which are meters with y going up.
import browser
import math { tau }
import ./camera { Camera, stage_width }
import ../rules/vector { Vector }

pub const ink = "#24101f"
pub const cream = "#fff3dc"
pub const gold = "#f5bf4b"
pub const brass = "#b9822a"
pub const crimson = "#d1304a"

pub type Pen { context: CanvasRenderingContext2D }

// Gives the canvas a pixel for each of the screen's, and points the camera at it.
pub fn Pen.on(canvas: HTMLCanvasElement, camera: Camera) -> Pen? {
  width = (F64(canvas.client_width) * window.device_pixel_ratio).round()
  height = (F64(canvas.client_height) * window.device_pixel_ratio).round()
  if F64(canvas.width) != width or F64(canvas.height) != height {
    canvas.width = width.to_int_clamped()
    canvas.height = height.to_int_clamped()
  }

  context = try canvas.get_context("2d")
  scale = camera.zoom * width / stage_width
  (left, top) = (width / 2.0 - camera.focus.x * scale, height / 2.0 + camera.focus.y * scale)
  context.set_transform(scale, 0, 0, -scale, left, top)
  context.line_cap = :round
  context.line_join = :round
  context.text_align = :center
  context.text_baseline = :middle
  context.font = "bold 100px system-ui, sans-serif"
  Pen { context }
}

// Draws with the origin moved to a point. `tilt` is in radians, counterclockwise.
pub fn Pen.at(self, origin: Vector, draw: fn(), tilt: F64 = 0.0, size: F64 = 1.0) {
  @context.save()
  @context.translate(origin.x, origin.y)
  @context.rotate(tilt)
  @context.scale(size, size)
  draw()
  @context.restore()
}

pub fn Pen.faded(self, opacity: F64, draw: fn()) {
  @context.save()
  @context.global_alpha = opacity
  draw()
  @context.restore()
}

pub fn Pen.oval(self, x: F64, y: F64, across: F64, up: F64, color: Str) {
  @context.fill_style = color
  @context.begin_path()
  @context.ellipse(x, y, across, up, 0, 0, tau)
  @context.fill()
}

pub fn Pen.disc(self, x: F64, y: F64, radius: F64, color: Str) {
  @oval(x, y, radius, radius, color)
}

pub fn Pen.ring(self, center: Vector, radius: F64, width: F64, color: Str) {
  @begin_stroke(width, color)
  @context.arc(center.x, center.y, radius, 0, tau)
  @context.stroke()
}

pub fn Pen.box(self, left: F64, bottom: F64, width: F64, height: F64, color: Str) {
  @context.fill_style = color
  @context.fill_rect(left, bottom, width, height)
}

pub fn Pen.line(self, points: [Vector], width: F64, color: Str) {
  @begin_stroke(width, color)
  for point in points { @context.line_to(point.x, point.y) }
  @context.stroke()
}

pub fn Pen.dashed_line(self, points: [Vector], width: F64, color: Str) {
  @context.set_line_dash([0.16, 0.22])
  @line(points, width, color)
  @context.set_line_dash(List<F64>())
}

// These two take a path in SVG's notation.
pub fn Pen.fill(self, path: Str, color: Str) {
  @context.fill_style = color
  @context.fill(Path2D(path))
}

pub fn Pen.stroke(self, path: Str, width: F64, color: Str) {
  @begin_stroke(width, color)
  @context.stroke(Path2D(path))
}

// A star at the origin, whose points are 1 from its middle.
pub fn Pen.star(self, color: Str) {
  @fill("M0 1 L0.59 -0.81 L-0.95 0.31 H0.95 L-0.59 -0.81 Z", color)
}

// A pool of warm light.
pub fn Pen.glow(self, center: Vector, radius: F64, strength: F64) {
  light = @context.create_radial_gradient(center.x, center.y, 0, center.x, center.y, radius)
  light.add_color_stop(0, "rgb(255 150 80 / {strength})")
  light.add_color_stop(1, "rgb(255 150 80 / 0)")
  @context.fill_style = light
  @context.fill_rect(center.x - radius, center.y - radius, 2.0 * radius, 2.0 * radius)
}

pub fn Pen.write(self, text: Str, center: Vector, height: F64, color: Str) {
  @at(center, () => {
    @context.scale(height / 100.0, -height / 100.0)
    @context.fill_style = color
    @context.fill_text(text, 0, 5)
  })
}

fn Pen.begin_stroke(self, width: F64, color: Str) {
  @context.line_width = width
  @context.stroke_style = color
  @context.begin_path()
}

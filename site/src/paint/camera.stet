import ../rules/vector { Vector }

// How much of the tent the canvas usually shows, in meters.
pub const stage_width = 26.0
pub const stage_height = 15.6

pub data Camera { focus: Vector, zoom: F64 }

pub const whole_stage = Camera { focus: Vector(0.0, 6.3), zoom: 1.0 }

// The top right corner of the whole stage.
pub const stage_corner = whole_stage.corner()

// How far the picture goes from the middle of the ring, on its farther side, and how high.
pub fn Camera.corner(self) -> Vector {
  Vector(@focus.x.abs(), @focus.y).plus(Vector(stage_width, stage_height).times(0.5 / @zoom))
}

// Shows the whole stage and this share more, above it and to either side.
pub fn Camera.pulled_back(growth: F64) -> Camera {
  rise = Vector(0.0, growth * stage_height / 2.0)
  Camera { focus: whole_stage.focus.plus(rise), zoom: 1.0 / (1.0 + growth) }
}

// Closes in on a point, as nearly as it can without showing anything below the stage, or farther
// out or up than `corner`.
pub fn Camera.following(point: Vector, zoom: F64, corner: Vector) -> Camera {
  half = Vector(stage_width, stage_height).times(0.5 / zoom)
  (limit, lowest) = (corner.minus(half), stage_corner.y - stage_height + half.y)
  x = max(-limit.x, min(point.x, limit.x))
  Camera { focus: Vector(x, max(lowest, min(point.y, limit.y))), zoom }
}

// The point of the tent that's at a pixel, on a canvas that's `width` pixels wide.
pub fn Camera.point_at(self, x: F64, y: F64, width: F64) -> Vector {
  meters = stage_width / width
  from_middle = Vector(x * meters - stage_width / 2.0, stage_height / 2.0 - y * meters)
  @focus.plus(from_middle.times(1.0 / @zoom))
}

expect whole_stage.point_at(0.0, 0.0, 520.0).distance_to(Vector(-13.0, 14.1)) < 1e-9
expect whole_stage.point_at(260.0, 282.0, 520.0).distance_to(Vector(0.0, 0.0)) < 1e-9

expect Camera.following(Vector(-12.0, 30.0), 2.0, stage_corner).focus
    .distance_to(Vector(-6.5, 10.2))
  < 1e-9

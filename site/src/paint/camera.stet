import ../rules/vector { Vector }

// How much of the tent the canvas shows, in meters.
pub const stage_width = 26.0
pub const stage_height = 15.6

pub data Camera { focus: Vector, zoom: F64 }

pub const whole_stage = Camera { focus: Vector(0.0, 6.3), zoom: 1.0 }

// Closes in on a point, as nearly as it can without showing anything beyond the stage.
pub fn Camera.following(point: Vector, zoom: F64) -> Camera {
  slack = Vector(stage_width, stage_height).times((1.0 - 1.0 / zoom) / 2.0)
  wanted = point.minus(whole_stage.focus)
  pan = Vector(wanted.x.clamp(-slack.x, slack.x), wanted.y.clamp(-slack.y, slack.y))
  Camera { focus: whole_stage.focus.plus(pan), zoom }
}

// The point of the tent that's at a pixel, on a canvas that's `width` pixels wide.
pub fn Camera.point_at(self, x: F64, y: F64, width: F64) -> Vector {
  meters = stage_width / width
  from_middle = Vector(x * meters - stage_width / 2.0, stage_height / 2.0 - y * meters)
  @focus.plus(from_middle.times(1.0 / @zoom))
}

expect whole_stage.point_at(0.0, 0.0, 520.0).distance_to(Vector(-13.0, 14.1)) < 1e-9
expect whole_stage.point_at(260.0, 282.0, 520.0).distance_to(Vector(0.0, 0.0)) < 1e-9
expect Camera.following(Vector(-12.0, 30.0), 2.0).focus.distance_to(Vector(-6.5, 10.2)) < 1e-9

// Where things are in the stairwell, in the picture's units.

pub data Point { x: F64, y: F64 }

pub fn Point.plus(self, x: F64, y: F64) -> Point { Point { x: @x + x, y: @y + y } }

pub fn Point.toward(self, other: Point, share: F64) -> Point {
  @plus((other.x - @x) * share, (other.y - @y) * share)
}

// The two numbers, as a path or a transform takes them.
pub fn Point.xy(self) -> Text { "{@x.to_fixed(1)} {@y.to_fixed(1)}" }

pub const run = 46.0
pub const rise = 22.0

// The eighth step lands at the top of the stairs, and the last two cross the landing.
pub const top_step = 7
pub const top = Point { x: 338.0, y: 396.0 }

// Where the heel comes down on this step. Steps before the first are below the picture.
pub fn spot(step: Int) -> Point {
  beyond = F64(step - top_step)
  if beyond <= 0.0 {
    top.plus(beyond * run, -beyond * rise)
  } else {
    top.plus(34.0 + 18.0 * beyond, 0.0)
  }
}

// The edge of the stairs, from the bottom left to the door.
pub fn outline() -> Text {
  var path = "M {spot(-1).plus(-10.0, 0.0).xy()}"
  for _ in 0..=top_step { path.add(" h {run} v {-rise}") }
  path + " H 496"
}

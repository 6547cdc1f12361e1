// Plane geometry, for finding room and for drawing.
import ./piece { Point }

pub data Vec { x: F64, y: F64 }

pub fn vec(x: F64, y: F64) -> Vec { Vec { x, y } }
pub fn Vec.of(point: Point) -> Vec { vec(F64(point.x), F64(point.y)) }

pub fn Vec.plus(self, other: Vec) -> Vec { vec(@x + other.x, @y + other.y) }
pub fn Vec.minus(self, other: Vec) -> Vec { vec(@x - other.x, @y - other.y) }
pub fn Vec.times(self, factor: F64) -> Vec { vec(@x * factor, @y * factor) }
pub fn Vec.dot(self, other: Vec) -> F64 { @x * other.x + @y * other.y }
pub fn Vec.length(self) -> F64 { @dot(self).sqrt() }
pub fn Vec.toward(self, other: Vec, part: F64) -> Vec { @plus(other.minus(self).times(part)) }

// Turns it from the x axis toward the y axis.
pub fn Vec.turned(self, degrees: F64) -> Vec {
  (sin, cos) = (degrees.to_radians().sin(), degrees.to_radians().cos())
  vec(@x * cos - @y * sin, @x * sin + @y * cos)
}

pub fn Vec.distance_to_segment(self, start: Vec, end: Vec) -> F64 {
  span = end.minus(start)
  if span.dot(span) == 0.0 { return @minus(start).length() }
  part = (@minus(start).dot(span) / span.dot(span)).clamp(0.0, 1.0)
  @minus(start.toward(end, part)).length()
}

// An upright rectangle.
pub data Bounds { low: Vec, high: Vec }

pub fn bounds(x: F64, y: F64, width: F64, height: F64) -> Bounds {
  Bounds { low: vec(x, y), high: vec(x + width, y + height) }
}

pub fn Bounds.around(points: [Vec]) -> Bounds {
  var low = points[0], high = points[0]
  for point in points {
    low = vec(min(low.x, point.x), min(low.y, point.y))
    high = vec(max(high.x, point.x), max(high.y, point.y))
  }

  Bounds { low, high }
}

pub fn Bounds.size(self) -> Vec { @high.minus(@low) }
pub fn Bounds.middle(self) -> Vec { @low.toward(@high, 0.5) }

pub fn Bounds.grown(self, margin: F64) -> Bounds {
  Bounds { low: @low.minus(vec(margin, margin)), high: @high.plus(vec(margin, margin)) }
}

pub fn Bounds.has(self, point: Vec) -> Bool {
  @low.x <= point.x <= @high.x and @low.y <= point.y <= @high.y
}

pub fn Bounds.overlaps(self, other: Bounds) -> Bool {
  @low.x < other.high.x
    and other.low.x < @high.x
    and @low.y < other.high.y
    and other.low.y < @high.y
}

pub fn Bounds.nearest(self, point: Vec) -> Vec {
  vec(point.x.clamp(@low.x, @high.x), point.y.clamp(@low.y, @high.y))
}

expect vec(5.0, 3.0).distance_to_segment(vec(0.0, 0.0), vec(9.0, 0.0)) == 3.0
expect vec(-4.0, 3.0).distance_to_segment(vec(0.0, 0.0), vec(9.0, 0.0)) == 5.0

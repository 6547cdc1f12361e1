// The street and what's on it, in centimetres.
import ./cathedral { Overhead }
import ./ink { Shape, View, box, circle, curve, line, solid, wash }
import ./street { Bump }
import ./vec { Bounds, Vec, vec }

// The road's surface, right across this area of the page, with the ground hatched below it. The
// strokes are `hatching` apart on the page, whatever the view's scale.
pub fn road(view: View, area: Bounds, hatching: F64) -> List<Shape> {
  west = (area.low.x - view.origin.x) / view.scale
  (east, spacing) = (west + area.size().x / view.scale, hatching / view.scale)
  var shapes: List<Shape> = [line([vec(west, 0.0), vec(east, 0.0)]).inked(:ink, 1.7)]
  var x = west + spacing
  while x < east {
    shapes.push(line([vec(x, 0.0), vec(x - spacing * 0.6, -spacing * 0.6)]).inked(:ink, 0.6))
    x += spacing
  }

  shapes
}

// A bump at `x`, drawn `size` wide to each side so that it can be seen.
pub fn bump(kind: Bump, x: F64, size: F64) -> List<Shape> {
  outlines: List<List<Vec>> = match kind {
    :pothole => [[vec(-1.0, 0.0), vec(-0.7, -0.5), vec(-0.2, -0.8), vec(0.5, -0.6), vec(1.0, 0.0)]]
    :manhole => [box(-0.6, -1.1, 0.6, 0.0), [vec(0.7, 0.0), vec(1.8, 0.4), vec(1.85, 0.2)]]
    :cobbles => [-1.2, -0.4, 0.4, 1.2].map(at => circle(vec(at, 0.0), 0.33, 8))
    :kerb => [box(-1.0, 0.0, 1.0, 0.45)]
    :crossing => [box(-1.4, -0.3, 1.4, 0.0), box(-0.9, 0.0, -0.6, 0.5), box(0.6, 0.0, 0.9, 0.5)]
    :hump => [curve(vec(-1.4, 0.0), vec(0.0, 1.1), vec(1.4, 0.0))]
  }

  outlines.map(points => solid(:dark, points.map(point => point.times(size).plus(vec(x, 0.0)))))
}

// Its underside is at height `y`, all the way from `west` to `east`.
pub fn overhead(kind: Overhead, west: F64, east: F64, y: F64) -> List<Shape> {
  unit = (east - west) / 24.0
  var shapes = List<Shape>()
  for x in [west, east - unit] {
    shapes += match kind {
      :bridge => pier(x, unit, y)
      :wires => [
        solid(:timber, box(x + unit * 0.3, 0.0, x + unit * 0.7, y + unit * 1.6)),
        line([vec(x - unit * 0.2, y + unit), vec(x + unit * 1.2, y + unit)]),
      ]
    }
  }

  if kind == :wires {
    sag = curve(vec(west, y + unit), vec((west + east) / 2.0, y - unit * 0.5), vec(east, y + unit))
    return shapes + [line(sag), line([vec(west, y), vec(east, y)]).inked(:ink, 1.5)]
  }

  // What's lost and what grows back are drawn over the deck, so it's left blank.
  shapes + [solid(:paper, box(west, y, east, y + unit * 1.6))]
}

// The draughtsman's mark for a length left out is two of these, one above the other. It's a level
// line with a kink in the middle, and its corners are this many units east of `origin`.
fn zigzag(origin: Vec, unit: F64, corners: [F64; 6], kink: F64) -> List<Vec> {
  heights = [0.0, 0.0, kink, -kink, 0.0, 0.0]
  List.filled_by(corners.size, at => origin.plus(vec(corners[at], heights[at]).times(unit)))
}

// A break in both of an obstacle's supports, at height `y`.
pub fn breaks(west: F64, east: F64, y: F64) -> List<Shape> {
  unit = (east - west) / 24.0
  [west, east - unit].flat_map(x => {
    lower = zigzag(vec(x, y), unit, [-0.5, 0.2, 0.4, 0.6, 0.8, 1.5], kink: 0.4)
    upper = lower.map(point => point.plus(vec(0.0, unit * 0.9)))
    gap: List<Shape> = [wash(:paper, lower + upper.reversed()), line(lower), line(upper)]
    gap
  })
}

// A break across a whole building, which is left out above height `y`.
pub fn long_break(west: F64, east: F64, y: F64) -> List<Shape> {
  (middle, unit) = ((west + east) / 2.0, (east - west) / 20.0)
  [0.0, 1.2 * unit].map(gap => {
    edge = zigzag(vec(middle, y + gap), unit, [-11.5, -1.5, -0.5, 0.5, 1.5, 11.5], kink: 1.5)
    line(edge).inked(:ink, 1.4)
  })
}

// One side of a bridge, in courses of stone.
fn pier(west: F64, width: F64, height: F64) -> List<Shape> {
  List.filled_by(8, course => {
    solid(
      :slate,
      box(west, height * F64(course) / 8.0, west + width, height * F64(course + 1) / 8.0),
    )
  })
}

// A very small tractor, whose back is at `x`, on a rope from the front trailer.
pub fn tractor(x: F64) -> List<Shape> {
  body: List<Shape> = [
    solid(:dark, box(400.0, 240.0, 430.0, 420.0)),
    solid(:sapphire, [vec(90.0, 240.0), vec(200.0, 240.0), vec(260.0, 330.0), vec(150.0, 390.0)]),
    solid(:skin, circle(vec(180.0, 420.0), 45.0)),
    solid(:dark, [vec(130.0, 440.0), vec(170.0, 485.0), vec(265.0, 445.0)]),
    line([vec(310.0, 250.0), vec(265.0, 330.0)]).inked(:ink, 1.6),
    solid(:copper, [vec(30.0, 110.0), vec(30.0, 250.0), vec(490.0, 260.0), vec(520.0, 110.0)]),
    solid(:dark, circle(vec(130.0, 135.0), 135.0, 16)),
    solid(:gold, circle(vec(130.0, 135.0), 75.0)),
    solid(:dark, circle(vec(440.0, 72.0), 72.0)),
    solid(:gold, circle(vec(440.0, 72.0), 36.0)),
  ]
  smoke = [0.0, 1.0, 2.0].map(puff => {
    solid(:paper, circle(vec(410.0 - 55.0 * puff * puff, 490.0 + 115.0 * puff), 32.0 + 18.0 * puff))
      .fine()
  })

  rope = line([vec(1170.0, 200.0), vec(x + 30.0, 200.0)]).inked(:timber, 2.2)
  [rope] + (smoke + body).map(shape => shape.moved(point => point.plus(vec(x, 0.0))))
}

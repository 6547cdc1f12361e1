// A pen and a box of watercolours, which turn shapes into SVG.
import markup
import random { Rng }
import ./vec { Bounds, Vec, vec }

pub table Colour | code: Str | shaded_code: Str {
  bare           | "none"    | "none"
  ink            | "#23283f" | "#23283f"
  red_ink        | "#b5302a" | "#b5302a"
  pencil         | "#8a8b90" | "#8a8b90"
  paper          | "#f9f4e4" | "#ddd5bd"
  stone          | "#f3e7c8" | "#d3bf96"
  old_stone      | "#e6d0a2" | "#c2a877"
  slate          | "#93a5b8" | "#6a7d95"
  copper         | "#93c0aa" | "#649a84"
  tile           | "#cb7b5b" | "#a85c40"
  lichen         | "#d5dfc0" | "#c0cca8"
  marble         | "#d9e3ee" | "#bfccdb"
  sandstone      | "#f0d58e" | "#e0c276"
  moss           | "#54735c" | "#46624e"
  basalt         | "#5c6a8c" | "#4c5977"
  ironstone      | "#86644a" | "#73543d"
  dark           | "#3c3f58" | "#2b2d42"
  gold           | "#edc254" | "#c8962f"
  ruby           | "#c8484d" | "#9e3338"
  sapphire       | "#5b87c2" | "#43689d"
  purple         | "#9a4aa2" | "#73327a"
  skin           | "#f3c9a5" | "#dba881"
  blush          | "#f5d5c4" | "#e5b5a0"
  timber         | "#ad8352" | "#876339"
}

// A small sketch leaves out what's fine.
pub data Shape {
  points: List<Vec>,
  is_closed: Bool,
  fill: Colour = :bare,
  is_shaded: Bool = false,
  stroke: Colour = :ink,
  width: F64 = 1.0,  // compared with the pen's
  is_fine: Bool = false,
}

pub fn solid(fill: Colour, take points: List<Vec>) -> Shape {
  Shape { points, is_closed: true, fill }
}

pub fn line(take points: List<Vec>) -> Shape { Shape { points, is_closed: false } }

// Colour with no outline.
pub fn wash(fill: Colour, take points: List<Vec>) -> Shape {
  Shape { points, is_closed: true, fill, stroke: :bare }
}

pub fn Shape.shaded(take self) -> Shape { Shape { ..self, is_shaded: true } }
pub fn Shape.fine(take self) -> Shape { Shape { ..self, is_fine: true, width: 0.55 } }

pub fn Shape.inked(take self, stroke: Colour, width: F64) -> Shape {
  Shape { ..self, stroke, width }
}

pub fn Shape.moved(self, to: fn(Vec) -> Vec) -> Shape {
  Shape { ..self, points: @points.map(point => to(point)) }
}

// The part of it that's no higher than `y`, if there's any.
pub fn Shape.below(self, y: F64) -> Shape? {
  var points = List<Vec>()
  for index, a in @points {
    if a.y <= y { points.push(a) }
    b = @points.get(index + 1) else if @is_closed { @points[0] } else { a }
    if (a.y <= y) != (b.y <= y) { points.push(vec(a.toward(b, (y - a.y) / (b.y - a.y)).x, y)) }
  }

  if points.is_empty() { none } else { Shape { ..self, points } }
}

// Whether it's filled, and the point is inside it.
pub fn Shape.has(self, point: Vec) -> Bool {
  if @fill == :bare { return false }

  // A ray from a point inside crosses an odd number of edges.
  var is_inside = false, a = @points[@points.size - 1]
  for b in @points {
    if (a.y > point.y) != (b.y > point.y)
        and point.x < a.toward(b, (point.y - a.y) / (b.y - a.y)).x {
      is_inside = not is_inside
    }

    a = b
  }

  is_inside
}

// Whether it's filled, and the point is inside it or within `margin` of its edge.
pub fn Shape.covers(self, point: Vec, margin: F64) -> Bool {
  if @fill == :bare { return false }
  for index, a in @points {
    if point.distance_to_segment(a, @points[(index + 1) % @points.size]) <= margin { return true }
  }

  @has(point)
}

pub fn extent(shapes: [Shape]) -> Bounds { Bounds.around(shapes.flat_map(shape => shape.points)) }

pub fn circle(centre: Vec, radius: F64, corners: Size = 12) -> List<Vec> {
  List.filled_by(corners, i => centre.plus(vec(radius, 0.0).turned(360.0 * F64(i) / F64(corners))))
}

pub fn box(left: F64, bottom: F64, right: F64, top: F64) -> List<Vec> {
  [vec(left, bottom), vec(right, bottom), vec(right, top), vec(left, top)]
}

// Points on a curve that's pulled toward `control`.
pub fn curve(start: Vec, control: Vec, end: Vec, count: Size = 9) -> List<Vec> {
  List.filled_by(count, i => {
    part = F64(i) / F64(count - 1)
    start.toward(control, part).toward(control.toward(end, part), part)
  })
}

// Puts the street, where y is up, on the page, where it's down.
pub data View { origin: Vec, scale: F64, pen_width: F64, shows_fine: Bool }

// The largest view that fits the shapes in `area`, with the road along its bottom.
pub fn View.fitting(
  shapes: [Shape],
  area: Bounds,
  pen_width: F64,
  shows_fine: Bool,
  largest_scale: F64 = 1.0,
) -> View {
  whole = extent(shapes)
  scale = min(largest_scale, min(area.size().x / whole.size().x, area.size().y / whole.high.y))
  View {
    origin: vec(area.middle().x - whole.middle().x * scale, area.high.y),
    scale,
    pen_width,
    shows_fine,
  }
}

// Below `scale`, outlines would swallow the pieces, so the pen gets finer, down to half its width.
pub fn View.with_finer_pen_below(self, scale: F64) -> View {
  View { ..self, pen_width: @pen_width * (@scale / scale).clamp(0.5, 1.0) }
}

pub fn View.place(self, point: Vec) -> Vec { @origin.plus(vec(point.x, -point.y).times(@scale)) }

pub type Sheet { marks: List<Html>, pub rng: Rng }

pub fn Sheet.new(take rng: Rng) -> Sheet { Sheet { marks: [], rng } }
pub fn Sheet.add(edit self, take mark: Html) { @marks.push(mark) }
pub fn Sheet.html(self) -> Html { "{@marks}" }

// Returns a number between `-amount` and `amount`.
pub fn Sheet.shake(edit self, amount: F64) -> F64 { (2.0 * @rng.float() - 1.0) * amount }

pub fn coordinates(point: Vec) -> Text { "{point.x.round_to(1)} {point.y.round_to(1)}" }

// Draws a shape whose points are already on the page. A hand can't keep a long line straight.
pub fn Sheet.stroke(edit self, shape: Shape, pen_width: F64 = 1.0) {
  var path = "M{coordinates(shape.points[0])}"
  for index in 1..shape.points.size + if shape.is_closed { 1 } else { 0 } {
    (from, to) = (shape.points[index - 1], shape.points[index % shape.points.size])
    length = to.minus(from).length()
    if length > 14.0 {
      bow = min(length * 0.02, 2.2)
      middle = from.toward(to, 0.5).plus(vec(@shake(bow), @shake(bow)))
      path.add("Q{coordinates(middle)} {coordinates(to)}")
    } else {
      path.add("L{coordinates(to)}")
    }
  }

  fill = if shape.is_shaded { shape.fill.shaded_code } else { shape.fill.code }
  width = (pen_width * shape.width * (1.0 + @shake(0.15))).to_fixed(2)
  @add("<path d='{path}' fill='{fill}' stroke='{shape.stroke.code}' stroke-width='{width}'/>\n")
}

pub fn Sheet.draw(edit self, view: View, shapes: [Shape]) {
  for shape in shapes {
    if shape.is_fine and not view.shows_fine { continue }
    @stroke(shape.moved(point => view.place(point)), view.pen_width)
  }
}

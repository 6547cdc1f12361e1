// The small inked trials. Each shows the building as the hazard left it, with what sprouted in red
// and what was cut off in pencil.
import ./arrow
import ./cathedral { Obstacle }
import ./handwriting { Hand, write }
import ./ink { Colour, Shape, Sheet, View, circle, solid }
import ./journey { Trial, Wobble }
import ./masonry
import ./notes
import ./scenery
import ./street
import ./vec { Bounds, bounds, vec }

// A row has room for at least this many, so that a lone sketch isn't stretched across the page.
const fewest_columns = 3

// Even the modest cathedral should look small, so a sketch shows at least this much of the street.
const narrowest_view = 4950.0  // in centimetres
const deepest_bump = 302.0     // as it's drawn

// Beside a low obstacle, a slender building that's taller than this is sketched only to its foot.
const tallest_whole = 5000.0
const foot_height = 3300.0

fn in_one_ink(shapes: [Shape], fill: Colour, stroke: Colour) -> List<Shape> {
  shapes.filter(shape => not shape.is_fine).map(shape => {
    Shape {
      ..shape,
      fill: if shape.fill == :bare { :bare } else { fill },
      is_shaded: false,
      stroke,
    }
  })
}

fn building(trial: Trial) -> List<Shape> {
  var lost = List<Shape>(), standing = List<Shape>()
  for number, piece in reverse trial.after.pieces {
    shapes = masonry.shapes(piece, number)
    if number >= trial.before.pieces.size {
      standing += in_one_ink(shapes, :blush, :red_ink)
    } else if not piece.is_lost {
      standing += in_one_ink(shapes, :paper, :ink)
    } else if not trial.before.pieces[number].is_lost {
      lost += in_one_ink(shapes, :bare, :pencil)
    }
  }

  lost + standing
}

// It tips by the true angle, about the outermost wheel on the low side.
fn leaning(trial: Trial, wobble: Wobble) -> List<Shape> {
  balance = trial.after.balance()
  pivot =
    vec(F64(if wobble.lean.side == :west { balance.west_wheel } else { balance.east_wheel }), 0.0)
  degrees = -F64(wobble.lean.side.sign() * wobble.lean.tenths) / 10.0
  scenery.bump(wobble.bump, pivot.x, 130.0 + F64(balance.wheelbase()) / 32.0) + building(trial)
    .map(shape => shape.moved(point => point.minus(pivot).turned(degrees).plus(pivot)))
}

// An obstacle that's lower than the seed would set it is down among the nave and the thickest of
// the stonework.
fn is_low(obstacle: Obstacle) -> Bool { obstacle.clearance < street.lowest_chosen_clearance }

// The building would hide a low obstacle, so that stands well out to each side.
fn span_across(shapes: [Shape]) -> Bounds {
  extent = ink.extent(shapes)
  extent.grown(max(700.0, extent.size().x * 0.14))
}

// A building that's taller than the obstacle is wide would shrink it to a speck, so it's broken
// off.
fn whole_or_foot(shapes: [Shape]) -> List<Shape> {
  if ink.extent(shapes).high.y <= max(tallest_whole, span_across(shapes).size().x) { return shapes }

  foot = shapes.filter_map(shape => shape.below(foot_height))
  extent = ink.extent(foot)
  foot + scenery.long_break(extent.low.x, extent.high.x, foot_height)
}

// A low obstacle crosses in front. A bridge's deck is only outlined, so as not to hide the building
// in turn.
fn crossed_by(shapes: [Shape], obstacle: Obstacle) -> List<Shape> {
  span = span_across(shapes)
  parts = scenery.overhead(obstacle.overhead, span.low.x, span.high.x, F64(obstacle.clearance))
  shapes + parts.map(part => {
    if part.fill == :paper { solid(:bare, part.points).inked(:ink, 1.8) } else { part }
  })
}

// An obstacle that's far above the building would shrink it to a speck, so it's drawn lower.
fn ducking(trial: Trial, obstacle: Obstacle) -> List<Shape> {
  shapes = building(trial)
  if is_low(obstacle) { return crossed_by(whole_or_foot(shapes), obstacle) }

  extent = ink.extent(shapes)
  margin = extent.size().x * 0.07
  (west, east, top) = (extent.low.x - margin, extent.high.x + margin, extent.high.y)
  if F64(obstacle.clearance) <= 1.5 * top {
    return scenery.overhead(obstacle.overhead, west, east, F64(obstacle.clearance)) + shapes
  }

  scenery.overhead(obstacle.overhead, west, east, 1.3 * top)
    + scenery.breaks(west, east, top)
    + shapes
}

fn caption_for(obstacle: Obstacle) -> Text {
  "{obstacle.overhead.name}, {notes.metres(obstacle.clearance)}"
}

fn scene(trial: Trial) -> (List<Shape>, Text) {
  match trial.event {
    :wobbled(wobble) =>
      (leaning(trial, wobble), "{wobble.bump.noun}, {notes.tenths(wobble.lean.tenths)}°")
    :pruned(obstacle, _) | :cleared(obstacle) => (ducking(trial, obstacle), caption_for(obstacle))
    :went_round(obstacle, _) if is_low(obstacle) =>
      (ducking(trial, obstacle), "{caption_for(obstacle)}, went round")
    :went_round(_, _) => (building(trial), "went round")
  }
}

// The road is near the bottom of the area, with room under it for a bump. It's raised if the
// building leans down further than that.
fn view_within(shapes: [Shape], area: Bounds) -> View {
  largest_scale = area.size().x / narrowest_view
  above_road = Bounds { ..area, high: area.high.minus(vec(0.0, deepest_bump * largest_scale)) }
  whole = ink.extent(shapes)
  view = View.fitting(
    shapes,
    above_road,
    0.85,
    false,
    min(largest_scale, area.size().y / whole.size().y),
  )
  road = min(view.origin.y, area.high.y + whole.low.y * view.scale)
  View { ..view, origin: vec(view.origin.x, road) }.with_finer_pen_below(0.013)
}

fn draw_one(edit sheet: Sheet, trial: Trial, cell: Bounds) {
  (shapes, caption) = scene(trial)
  area = Bounds { low: cell.low.plus(vec(10.0, 0.0)), high: cell.high.minus(vec(10.0, 35.0)) }
  view = view_within(shapes, area)
  sheet.draw(view, scenery.road(view, area, 11.0) + shapes)

  hand = Hand { size: 19.0, fluster: F64(trial.number) / 28.0 }
  badge = vec(area.low.x + 15.0, area.high.y + 15.0)
  sheet.stroke(solid(:bare, circle(badge, 15.0)), 1.1)
  write(
    edit sheet,
    "{trial.number}",
    badge.plus(vec(-hand.width("{trial.number}") / 2.0, 6.0)),
    hand,
  )
  write(
    edit sheet,
    caption,
    badge.plus(vec(23.0, 6.0)),
    hand.squeezed(caption, area.size().x - 60.0),
  )
}

// Each row is taller than the last, as the building is. A short street ends in a small building, so
// its sketches can have more of the page.
table row_heights(count: Int) -> List<F64> {
  1..=4   => [380.0]
  5..=10  => [260.0, 280.0]
  11..=14 => [201.6, 218.4]
  else    => [190.0, 200.0, 210.0]
}

// How much of the page this many sketches need.
pub fn height(count: Int) -> F64 { row_heights(count).sum() }

// A cell for each sketch, shared evenly among the rows. Each row is centred.
fn cells(count: Int, area: Bounds) -> List<Bounds> {
  heights = row_heights(count)
  width = area.size().x / F64(max(fewest_columns, count.ceil_div(heights.size)))
  var found = List<Bounds>(), top = area.low.y
  for row, row_height in heights {
    columns = (count - found.size).ceil_div(heights.size - row)
    left = area.middle().x - width * F64(columns) / 2.0
    for column in 0..columns {
      found.push(bounds(left + width * F64(column), top, width, row_height))
    }

    top += row_height
  }

  found
}

// Returns where its arrows are, since the last one leaves the area. That one stops short if it
// would run into any of the boxes `below`.
pub fn draw(
  edit sheet: Sheet,
  trials: [Trial],
  area: Bounds,
  below: [Bounds] = [],
) -> List<Bounds> {
  var arrows = List<Bounds>()
  for index, cell in cells(trials.size, area) {
    draw_one(edit sheet, trials[index], cell)

    // Each leads to the next, and the last one leads down to the finished building.
    from = cell.high.minus(vec(26.0, 22.0))
    down = from.plus(vec(-75.0, 125.0))
    to = if index + 1 < trials.size {
      from.plus(vec(30.0, 0.0))
    } else if arrow.meets(from, down, below) {
      from.plus(vec(-15.0, 48.0))
    } else {
      down
    }

    arrow.draw(edit sheet, from, to)
    arrows += arrow.track(from, to)
  }

  arrows
}

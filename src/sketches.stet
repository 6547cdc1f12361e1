// The small inked trials. Each shows the building as the hazard left it, with what sprouted in red
// and what was cut off in pencil.
import ./cathedral { Obstacle }
import ./figure
import ./handwriting { Hand, write }
import ./ink { Colour, Shape, Sheet, View, circle, solid }
import ./journey { Trial, Wobble }
import ./masonry
import ./notes
import ./scenery
import ./vec { Bounds, bounds, vec }

const per_row = 7

// Even the modest cathedral should look small.
const largest_scale = 0.043

fn in_one_ink(shapes: [Shape], fill: Colour, stroke: Colour) -> List<Shape> {
  shapes.filter(shape => not shape.is_fine).map(shape => {
    Shape {
      ..shape,
      fill: if shape.fill == :bare { :bare } else { fill },
      is_shaded: false,
      stroke,
    }
  })
}

fn building(trial: Trial) -> List<Shape> {
  var lost = List<Shape>(), standing = List<Shape>()
  for number, piece in reverse trial.after.pieces {
    shapes = masonry.shapes(piece, number)
    if number >= trial.before.pieces.size {
      standing += in_one_ink(shapes, :blush, :red_ink)
    } else if not piece.is_lost {
      standing += in_one_ink(shapes, :paper, :ink)
    } else if not trial.before.pieces[number].is_lost {
      lost += in_one_ink(shapes, :bare, :pencil)
    }
  }

  lost + standing
}

// It tips by the true angle, about the outermost wheel on the low side.
fn leaning(trial: Trial, wobble: Wobble) -> List<Shape> {
  balance = trial.after.balance()
  pivot =
    vec(F64(if wobble.lean.side == :west { balance.west_wheel } else { balance.east_wheel }), 0.0)
  degrees = -F64(wobble.lean.side.sign() * wobble.lean.tenths) / 10.0
  scenery.bump(wobble.bump, pivot.x, 130.0 + F64(balance.wheelbase()) / 32.0) + building(trial)
    .map(shape => shape.moved(point => point.minus(pivot).turned(degrees).plus(pivot)))
}

fn ducking(trial: Trial, obstacle: Obstacle) -> List<Shape> {
  shapes = building(trial)
  extent = ink.extent(shapes)
  margin = extent.size().x * 0.07
  scenery.overhead(obstacle, extent.low.x - margin, extent.high.x + margin) + shapes
}

fn scene(trial: Trial) -> (List<Shape>, Text) {
  match trial.event {
    :wobbled(wobble) =>
      (leaning(trial, wobble), "{wobble.bump.noun}, {notes.tenths(wobble.lean.tenths)}°")
    :pruned(obstacle, _) | :cleared(obstacle) =>
      (ducking(trial, obstacle), "{obstacle.overhead.name}, {notes.metres(obstacle.clearance)}")
    :went_round(_) => (building(trial), "went round")
  }
}

fn draw_one(edit sheet: Sheet, trial: Trial, cell: Bounds) {
  (shapes, caption) = scene(trial)
  area = Bounds { low: cell.low.plus(vec(10.0, 0.0)), high: cell.high.minus(vec(10.0, 48.0)) }
  view = View.fitting(shapes, area, 0.85, false, largest_scale)
  west = (area.low.x - view.origin.x) / view.scale
  sheet.draw(
    view,
    scenery.road(west, west + area.size().x / view.scale, 11.0 / view.scale) + shapes,
  )

  hand = Hand { size: 19.0, fluster: F64(trial.number) / 28.0 }
  badge = vec(area.low.x + 15.0, area.high.y + 28.0)
  sheet.stroke(solid(:bare, circle(badge, 15.0)), 1.1)
  write(
    edit sheet,
    "{trial.number}",
    badge.plus(vec(-hand.width("{trial.number}") / 2.0, 6.0)),
    hand,
  )
  write(
    edit sheet,
    caption,
    badge.plus(vec(23.0, 6.0)),
    hand.squeezed(caption, area.size().x - 60.0),
  )
}

// In two rows, of which the second is taller. Returns where its arrows are, since the last one
// leaves the area.
pub fn draw(edit sheet: Sheet, trials: [Trial], area: Bounds) -> List<Bounds> {
  var arrows = List<Bounds>()
  (width, first_row) = (area.size().x / F64(per_row), area.size().y * 0.48)
  for index, trial in trials {
    x = area.low.x + width * F64(index % per_row)
    cell = if index < per_row {
      bounds(x, area.low.y, width, first_row)
    } else {
      bounds(x, area.low.y + first_row, width, area.size().y - first_row)
    }

    draw_one(edit sheet, trial, cell)

    // Each leads to the next, and the last one leads down to the finished building.
    corner = cell.high.minus(vec(12.0, 22.0))
    next = if index + 1 < trials.size { vec(20.0, 0.0) } else { vec(-85.0, 125.0) }
    (from, to) = (corner.minus(vec(14.0, 0.0)), corner.plus(next).minus(vec(4.0, 0.0)))
    figure.arrow(edit sheet, from, to)
    arrows += figure.track(from, to)
  }

  arrows
}

// The large drawing of the finished building, with the engineer's marks on it.
import ./cathedral { Cathedral }
import ./handwriting { Hand, write }
import ./ink { Sheet, View, circle, curve, line, solid }
import ./masonry
import ./notes
import ./piece { Piece }
import ./scenery
import ./vec { Bounds, Vec, bounds, vec }

const largest_scale = 0.3

// A label, and the point in the street that it's about.
data Callout { text: Text, target: Vec }

// Of the pieces that would do, the one furthest from the middle, where an arrow can reach it.
fn outermost(pieces: [Piece], would_do: fn(Piece) -> Bool) -> Piece? {
  pieces
    .filter(piece => not piece.is_lost and would_do(piece))
    .max_by(piece => Vec.of(piece.tip).minus(vec(0.0, 2000.0)).length())
}

// The gargoyle is on the east and the wheel on the west, so that their arrows don't cross.
fn callouts(pieces: [Piece]) -> List<Callout> {
  var found = List<Callout>()
  if outermost(
    pieces,
    p => p.tip.x > 0 and p.kind == :gargoyle and pieces[p.host].kind == :gargoyle,
  ) is some(piece) {
    found.push(Callout { text: "gargoyle's gargoyle", target: Vec.of(piece.centre()) })
  }

  if outermost(pieces, p => p.tip.x < 0 and p.kind == :buttress and not p.is_rolling())
      is some(piece) {
    wheel = vec(F64(piece.tip.x), F64(piece.tip.y - piece.leg + 50))
    found.push(Callout { text: "wheel (aspirational)", target: wheel })
  }

  if outermost(pieces, p => p.kind == :chapel) is some(piece) {
    found.push(Callout { text: "Our Lady of the Overhang", target: Vec.of(piece.centre()) })
  }

  found
}

// Returns the empty place of this size that's nearest to `target`, if the area has one.
fn empty_place(area: Bounds, taken: [Bounds], size: Vec, target: Vec) -> Bounds? {
  var places = List<Bounds>()
  for column in 0..=50 {
    for row in 0..=50 {
      x = area.low.x + (area.size().x - size.x) * F64(column) / 50.0
      y = area.low.y + (area.size().y - size.y) * F64(row) / 50.0
      place = bounds(x, y, size.x, size.y)
      if not taken.any(other => other.overlaps(place)) { places.push(place) }
    }
  }

  places.min_by(place => place.nearest(target).minus(target).length())
}

pub fn arrow(edit sheet: Sheet, from: Vec, to: Vec) {
  control = from.toward(to, 0.5).plus(to.minus(from).turned(90.0).times(0.18))
  back = control.minus(to).times(13.0 / control.minus(to).length())
  sheet.stroke(line(curve(from, control, to)).inked(:red_ink, 1.8))
  sheet.stroke(
    line([to.plus(back.turned(25.0)), to, to.plus(back.turned(-25.0))]).inked(:red_ink, 1.8)
  )
}

fn draw_callouts(edit sheet: Sheet, building: Cathedral, view: View, area: Bounds) {
  var taken = building.standing().map(piece => {
    ink.extent(masonry.shapes(piece, 0).map(shape => shape.moved(point => view.place(point))))
  })

  hand = Hand { size: 27.0, fluster: 0.35, colour: :red_ink }
  for Callout { text, target } in callouts(building.pieces) {
    at = view.place(target)
    place = empty_place(area, taken, vec(hand.width(text) + 50.0, 90.0), at) else continue
    words = bounds(place.low.x + 20.0, place.low.y + 26.0, hand.width(text) + 10.0, 38.0)
    write(edit sheet, text, words.low.plus(vec(5.0, 26.0)), hand)
    arrow(edit sheet, words.nearest(at), words.nearest(at).toward(at, 0.9))
    taken.push(Bounds.around([place.low, place.high, at]))
  }
}

// Marks the centre of gravity, and drops a plumb line from it to the span of the wheels.
fn draw_plumb_line(edit sheet: Sheet, building: Cathedral, view: View) {
  balance = building.balance()
  centre = view.place(Vec.of(balance.centre()))
  y = view.origin.y + 34.0
  (west, east) = (
    view.place(vec(F64(balance.west_wheel), 0.0)).x,
    view.place(vec(F64(balance.east_wheel), 0.0)).x,
  )

  // The line goes behind the nave, and not through the bishop.
  nave = Bounds { low: view.place(vec(-1000.0, 1500.0)), high: view.place(vec(1000.0, 200.0)) }
  var dash = centre.y
  while dash < y - 24.0 {
    top = vec(centre.x, dash)
    if not nave.has(top) {
      sheet.stroke(line([top, top.plus(vec(0.0, 13.0))]).inked(:red_ink, 2.4))
    }

    dash += 22.0
  }

  bob = [vec(0.0, 0.0), vec(-8.0, -16.0), vec(0.0, -24.0), vec(8.0, -16.0)]
  sheet.stroke(solid(:red_ink, bob.map(point => point.plus(vec(centre.x, y)))))
  rim = circle(centre, 17.0, 16)
  sheet.stroke(solid(:paper, rim), 2.0)
  for start in [0, 8] {
    sheet.stroke(solid(:red_ink, [centre] + rim[start..start + 5]))
  }

  sheet.stroke(line([vec(west, y), vec(east, y)]).inked(:red_ink, 1.4))
  for x in [west, east] {
    sheet.stroke(line([vec(x, y - 12.0), vec(x, y + 10.0)]).inked(:red_ink, 1.8))
  }

  tonnes = ((balance.weight + 500) / 1000).with_commas()
  label = "{tonnes} tonnes, over {notes.metres(balance.wheelbase())} of wheels"
  hand = Hand { size: 22.0, fluster: 0.2, colour: :red_ink }
  write(edit sheet, label, vec(centre.x - hand.width(label), y + 27.0), hand)
}

// Returns the view that it used.
pub fn draw(edit sheet: Sheet, building: Cathedral, area: Bounds) -> View {
  shapes = scenery.tractor(F64(max(building.balance().east_wheel, 1300) + 450))
    + masonry.building_shapes(building.pieces)
  view = View.fitting(shapes, area, 1.25, true, largest_scale)
  west = (area.low.x - view.origin.x) / view.scale
  sheet.draw(
    view,
    scenery.road(west, west + area.size().x / view.scale, 16.0 / view.scale) + shapes,
  )
  draw_plumb_line(edit sheet, building, view)

  // Labels stay above the tractor.
  draw_callouts(edit sheet, building, view, Bounds {
    ..area,
    high: area.high.minus(vec(0.0, 800.0 * view.scale)),
  })

  hand = Hand { size: 24.0 }
  write(edit sheet, "W", vec(area.low.x - 26.0, area.high.y + 8.0), hand)
  write(edit sheet, "E", vec(area.high.x + 8.0, area.high.y + 8.0), hand)
  view
}

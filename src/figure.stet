// The large drawing of the finished building, with the engineer's marks on it.
import ./callouts
import ./cathedral { Cathedral }
import ./handwriting { Hand, write }
import ./ink { Shape, Sheet, View, circle, line, solid }
import ./masonry
import ./notes
import ./scenery
import ./vec { Bounds, Vec, vec }

const largest_scale = 0.3

// Marks the centre of gravity, and drops a plumb line from it to the span of the wheels. Returns
// where that mark is.
fn draw_plumb_line(edit sheet: Sheet, building: Cathedral, view: View) -> Bounds {
  balance = building.balance()
  centre = view.place(Vec.of(balance.centre()))
  y = view.origin.y + 34.0
  (west, east) = (
    view.place(vec(F64(balance.west_wheel), 0.0)).x,
    view.place(vec(F64(balance.east_wheel), 0.0)).x,
  )

  // The line goes behind the nave, and not through the bishop.
  nave = Bounds { low: view.place(vec(-1000.0, 1500.0)), high: view.place(vec(1000.0, 200.0)) }
  var dash = centre.y
  while dash < y - 24.0 {
    top = vec(centre.x, dash)
    if not nave.has(top) {
      sheet.stroke(line([top, top.plus(vec(0.0, 13.0))]).inked(:red_ink, 2.4))
    }

    dash += 22.0
  }

  bob = [vec(0.0, 0.0), vec(-8.0, -16.0), vec(0.0, -24.0), vec(8.0, -16.0)]
  sheet.stroke(solid(:red_ink, bob.map(point => point.plus(vec(centre.x, y)))))
  rim = circle(centre, 17.0, 16)
  sheet.stroke(solid(:paper, rim), 2.0)
  for start in [0, 8] {
    sheet.stroke(solid(:red_ink, [centre] + rim[start..start + 5]))
  }

  sheet.stroke(line([vec(west, y), vec(east, y)]).inked(:red_ink, 1.4))
  for x in [west, east] {
    sheet.stroke(line([vec(x, y - 12.0), vec(x, y + 10.0)]).inked(:red_ink, 1.8))
  }

  tonnes = ((balance.weight + 500) / 1000).with_commas()
  label = "{tonnes} tonnes, over {notes.metres(balance.wheelbase())} of wheels"
  hand = Hand { size: 22.0, fluster: 0.2, colour: :red_ink }
  write(edit sheet, label, vec(centre.x - hand.width(label), y + 27.0), hand)
  Bounds.around(rim)
}

fn convoy(building: Cathedral) -> List<Shape> {
  scenery.tractor(F64(max(building.balance().east_wheel, 1300) + 450))
    + masonry.building_shapes(building.pieces)
}

fn view_of(shapes: [Shape], area: Bounds) -> View {
  View.fitting(shapes, area, 1.25, true, largest_scale).with_finer_pen_below(0.085)
}

// Boxes that together cover what `draw` would draw of the building.
pub fn footprint(building: Cathedral, area: Bounds) -> List<Bounds> {
  shapes = convoy(building)
  view = view_of(shapes, area)
  shapes.map(shape => Bounds.around(shape.points.map(point => view.place(point))))
}

// Returns the view that it used. Its labels keep off `marks`, which are already on the page.
pub fn draw(edit sheet: Sheet, building: Cathedral, area: Bounds, marks: [Bounds] = []) -> View {
  shapes = convoy(building)
  view = view_of(shapes, area)
  sheet.draw(view, scenery.road(view, area, 16.0) + shapes)
  centre_mark = draw_plumb_line(edit sheet, building, view)
  above_tractor = Bounds { ..area, high: area.high.minus(vec(0.0, 800.0 * view.scale)) }
  callouts.draw(edit sheet, building, view, above_tractor, marks + [centre_mark])

  hand = Hand { size: 24.0 }
  write(edit sheet, "W", vec(area.low.x - 26.0, area.high.y + 8.0), hand)
  write(edit sheet, "E", vec(area.high.x + 8.0, area.high.y + 8.0), hand)
  view
}

import random
import ./books
import ./journey
import ./physics
import ./piece { Piece }
import ./reading { Mark, is_at, labels_in, marks_in, on_page }
import ./rules

const frame = Bounds { low: Vec { x: 150.0, y: 590.0 }, high: Vec { x: 1730.0, y: 1780.0 } }

pub data Drawing { pieces: List<Piece>, view: View, marks: List<Mark>, labels: List<(Text, Vec)> }

// The test that calls this runs on two thickets, a building with no casters, and the bare one.
pub fn each_drawing() -> Drawing {
  (seed, book) = each(
    (1, rules.standard()),
    (9, rules.standard()),
    (2, rules.parse(books.top_heavy)),
    (1, rules.parse("")),
  )
  building = journey.tow(seed, book)[13].after
  var sheet = Sheet(random.new(seed))
  view = draw(edit sheet, building, frame)
  svg = sheet.html().xml()
  Drawing { pieces: building.pieces, view, marks: marks_in(svg), labels: labels_in(svg) }
}

test "the large drawing has every standing piece, where it stands, and no other stonework" {
  Drawing { pieces, view, marks, .. } = each_drawing()
  var stonework = List<ink.Shape>()
  for number, piece in reverse pieces {
    if not piece.is_lost {
      stonework += masonry.shapes(piece, number, masonry.coat_of(pieces, number))
    }
  }

  // It comes after the road and the tractor, and before the engineer's marks, which are in red.
  road = marks.find_where(mark => mark.is_in(:bare, :timber)) else panic("there's a tow rope")
  start = road + scenery.tractor(0.0).size
  end = start + stonework.size
  expect marks[..road].all(mark => mark.corners.all(corner => corner.y >= view.origin.y))
  expect marks[0].corners.all(corner => corner.y == view.origin.y)
  for index, shape in stonework { expect marks[start + index].shows(shape, view) }
  expect marks[end..].count(
    mark => mark.stroke != ink.Colour.red_ink.code and mark.fill != ink.Colour.red_ink.code
  ) == 1

  // It's all in the frame, and as large as the frame allows.
  drawn = Bounds.around(marks[road..end].flat_map(mark => mark.corners))
  expect frame.has(drawn.low) and frame.has(drawn.high)
  expect view.scale == largest_scale or drawn.size().x > 1579.0 or drawn.size().y > 1189.0
}

test "the plumb line drops from the true centre of gravity, to between the outermost wheels" {
  Drawing { pieces, view, marks, .. } = each_drawing()
  centre = on_page(view, physics.centre_of(pieces))

  // The centre is rounded to a centimetre of the street, and then to a tenth on the page.
  slack = view.scale + 0.06
  [bob, quarter, opposite] = marks.filter(mark => mark.is_in(:red_ink, :ink))
    else panic("there's a bob, and a target of two red quarters")
  rim = marks.last_where(mark => mark.is_in(:paper, :ink)) else panic("the target has a rim")
  for middle in [quarter.corners[0], opposite.corners[0], Bounds.around(rim.corners).middle()] {
    expect (middle.x - centre.x).abs() < slack and (middle.y - centre.y).abs() < slack
  }

  tip = bob.corners[0]
  expect (tip.x - centre.x).abs() < slack and tip.y > view.origin.y

  // The straight red lines are the dashes of the plumb line, then the span and its two ends.
  lines = marks.filter(mark => mark.is_in(:bare, :red_ink) and mark.corners.size == 2)
  expect lines.size > 3
    and lines[..lines.size - 3].all(dash => dash.corners.all(corner => corner.x == tip.x))
  [span, west_end, east_end] = lines.last_items(3) else panic("there are three")
  wheels = physics.wheels_of(pieces).map(x => vec(on_page(view, vec(x, 0.0)).x, tip.y))
  expect is_at(span.corners[0], wheels[0]) and is_at(span.corners[1], wheels[wheels.size - 1])
  expect west_end.corners[0].x == span.corners[0].x and east_end.corners[0].x == span.corners[1].x
  expect span.corners[0].x < tip.x < span.corners[1].x
}

test "the label gives the true weight and wheelbase, and west is on the left" {
  Drawing { pieces, labels, .. } = each_drawing()
  tonnes = (physics.kilograms_of(pieces) / 1000.0).round().to_int() else panic("finite")
  metres = ((physics.wheelbase_of(pieces) / 10.0).round() / 10.0).to_fixed(1)
  expect labels[0].0 == "{tonnes.with_commas()} tonnes, over {metres} m of wheels"

  [west, east] = labels.last_items(2) else panic("there are two")
  expect west.0 == "W" and west.1.x < frame.low.x and east.0 == "E" and east.1.x > frame.high.x
}

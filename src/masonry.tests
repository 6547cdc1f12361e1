import random
import ./cathedral { Cathedral }
import ./ink { Sheet }
import ./figure
import ./journey
import ./piece { Kind, Point, Shoot }
import ./reading
import ./rules
import ./vec { bounds }

// The shapes that make up the body of a piece, even in a sketch.
pub fn filled_outlines(piece: Piece) -> List<Shape> {
  shapes(piece, 0).filter(shape => shape.fill != :bare and not shape.is_fine)
}

// A point within 2 cm of an edge touches it.
fn touches(shape: Shape, point: Vec) -> Bool {
  for index, a in shape.points {
    b = shape.points[(index + 1) % shape.points.size]
    if point.distance_to_segment(a, b) < 2.0 { return true }
  }

  reading.is_inside(shape.points, point)
}

fn has_stone_at(piece: Piece, point: Vec) -> Bool {
  filled_outlines(piece).any(shape => touches(shape, point))
}

fn check_stonework(pieces: [Piece]) {
  for piece in pieces[1..] {
    joint = Vec.of(piece.root)
    expect has_stone_at(piece, joint) and has_stone_at(pieces[piece.host], joint)

    drawn = ink.extent(shapes(piece, 0))
    expect envelope(piece).has(drawn.low) and envelope(piece).has(drawn.high)

    lowest = shapes(piece, 0).flat_map(shape => shape.points.map(point => point.y)).min_by(y => y)
    expect lowest is some(y) and if piece.leg == piece.tip.y { y.abs() < 1.0 } else { y > 100.0 }
  }
}

test "as drawn, every joint is inside both of its pieces, and wheels rest on the road" {
  everything = "nave -> chapel arch\nrose -> bell\nbell -> pinnacle\npinnacle -> rose\n"
  book = rules.parse(rules.standard_text + each("", everything))
  check_stonework(journey.tow(3, book)[13].after.pieces)
}

test "as drawn, anything is joined to anything" {
  (first, second) = (each(Kind.all[1..]).name, each(Kind.all[1..]).name)
  book = rules.parse("nave -> buttress\nnave -> {first}\ntower -> {first}\n{first} -> {second}")
  check_stonework(journey.tow(1, book)[13].after.pieces)
}

test "as drawn, a buttress that rises from another is joined to it" {
  book = rules.parse("nave -> buttress\nbuttress -> buttress")
  pieces = journey.tow(2, book)[13].after.pieces
  expect pieces.any(piece => piece.kind == :buttress and piece.tip.y > piece.root.y)
  check_stonework(pieces)
}

test "the nave is drawn on the four wheels that bear it, with the bishop aboard" {
  drawn = shapes(Cathedral.new().pieces[0], 0)
  tyres = drawn.filter(shape => shape.points.any(point => point.y.abs() < 1.0))
  expect tyres.map(tyre => ink.extent([tyre]).middle().x.round()) == [-950.0, -350.0, 350.0, 950.0]
  expect bishop(bishops_feet, 520.0).all(shape => drawn.has(shape))
  expect drawn.any(shape => shape.fill == :timber and touches(shape, bishops_feet))
}

test "no two kinds of piece look alike" {
  tower = Cathedral.new().pieces[1]
  looks =
    Kind.all.map(kind => shapes(Piece { ..tower, kind, leg: 500 }, 0).map(shape => shape.fill))
  expect looks.all(look => looks.count(other => other == look) == 1)
}

// Reads each gargoyle's wing and body back from the large drawing, where they're found by their
// outlines. Returns how many sit on another.
fn check_gargoyles(building: Cathedral) -> Int {
  var sheet = Sheet(random.new(1))
  view = figure.draw(edit sheet, building, bounds(150.0, 590.0, 1580.0, 1190.0))
  marks = reading.marks_in(sheet.html().xml())
  fills = building.pieces.map(piece => {
    if piece.kind != :gargoyle or piece.is_lost { return List<Text>() }
    filled_outlines(piece).map(shape => {
      (first, second) = (view.place(shape.points[0]), view.place(shape.points[1]))
      mark = marks.first_where(
        mark => reading.is_at(mark.corners[0], first) and reading.is_at(mark.corners[1], second)
      )
      mark?.fill else panic("it isn't drawn where it stands")
    })
  })

  var riders = 0
  for number, piece in building.pieces {
    if fills[number].is_empty() or fills[piece.host].is_empty() { continue }
    riders += 1
    expect fills[number].all(
      own => fills[piece.host].all(under => reading.contrast(own, under) >= 3.0)
    )
  }

  riders
}

test "each gargoyle contrasts with the one that it sits on" {
  swarm = "nave -> gargoyle\ngargoyle -> gargoyle gargoyle\ncut gargoyle -> gargoyle"
  (seed, book) = each((664, rules.standard()), (17, rules.standard()), (1, rules.parse(swarm)))
  expect check_gargoyles(journey.tow(seed, book)[13].after) >= 10
}

test "gargoyles that share a host have different coats" {
  beast = Shoot { kind: :gargoyle, along: 90, reach: Point { x: 500, y: 200 }, scale: 100 }
  building = Cathedral.new().with_shoots(1, [beast, beast, beast]) else panic("it fell")
  expect Set.of([2, 3, 4].map(number => coat_of(building.pieces, number))).size == 3
}

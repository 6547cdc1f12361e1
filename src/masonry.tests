import ./cathedral { Cathedral }
import ./journey
import ./piece { Kind }
import ./reading
import ./rules

// A point within 2 cm of an edge touches it.
fn touches(shape: Shape, point: Vec) -> Bool {
  for index, a in shape.points {
    b = shape.points[(index + 1) % shape.points.size]
    if point.distance_to_segment(a, b) < 2.0 { return true }
  }

  reading.is_inside(shape.points, point)
}

fn has_stone_at(piece: Piece, point: Vec) -> Bool {
  shapes(piece, 0).any(shape => shape.fill != :bare and not shape.is_fine and touches(shape, point))
}

fn check_stonework(pieces: [Piece]) {
  for piece in pieces[1..] {
    joint = Vec.of(piece.root)
    expect has_stone_at(piece, joint) and has_stone_at(pieces[piece.host], joint)

    lowest = shapes(piece, 0).flat_map(shape => shape.points.map(point => point.y)).min_by(y => y)
    expect lowest is some(y) and if piece.leg == piece.tip.y { y.abs() < 1.0 } else { y > 100.0 }
  }
}

test "as drawn, every joint is inside both of its pieces, and wheels rest on the road" {
  everything = "nave -> chapel arch\nrose -> bell\nbell -> pinnacle\npinnacle -> rose\n"
  book = rules.parse(rules.standard_text + each("", everything))
  check_stonework(journey.tow(3, book)[13].after.pieces)
}

test "as drawn, anything is joined to anything" {
  (first, second) = (each(Kind.all[1..]).name, each(Kind.all[1..]).name)
  book = rules.parse("nave -> buttress\nnave -> {first}\ntower -> {first}\n{first} -> {second}")
  check_stonework(journey.tow(1, book)[13].after.pieces)
}

test "the nave is drawn on the four wheels that bear it, with the bishop aboard" {
  drawn = shapes(Cathedral.new().pieces[0], 0)
  tyres = drawn.filter(shape => shape.points.any(point => point.y.abs() < 1.0))
  expect tyres.map(tyre => ink.extent([tyre]).middle().x.round()) == [-950.0, -350.0, 350.0, 950.0]
  expect bishop(bishops_feet, 520.0).all(shape => drawn.has(shape))
  expect drawn.any(shape => shape.fill == :timber and touches(shape, bishops_feet))
}

test "no two kinds of piece look alike" {
  tower = Cathedral.new().pieces[1]
  looks =
    Kind.all.map(kind => shapes(Piece { ..tower, kind, leg: 500 }, 0).map(shape => shape.fill))
  expect looks.all(look => looks.count(other => other == look) == 1)
}

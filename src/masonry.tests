import ./journey
import ./rules

// By counting the edges that a ray crosses. A point within 2 cm of an edge touches it.
fn touches(shape: Shape, point: Vec) -> Bool {
  var is_inside = false
  for index, a in shape.points {
    b = shape.points[(index + 1) % shape.points.size]
    if point.distance_to_segment(a, b) < 2.0 { return true }
    if (a.y > point.y) != (b.y > point.y)
        and point.x < a.x + (b.x - a.x) * (point.y - a.y) / (b.y - a.y) {
      is_inside = not is_inside
    }
  }

  is_inside
}

fn has_stone_at(piece: Piece, point: Vec) -> Bool {
  shapes(piece, 0).any(shape => shape.fill != :bare and not shape.is_fine and touches(shape, point))
}

test "as drawn, every joint is inside both of its pieces, and wheels rest on the road" {
  everything = "nave -> chapel arch\nrose -> bell\nbell -> pinnacle\npinnacle -> rose\n"
  book = rules.parse(rules.standard_text + each("", everything))
  pieces = journey.tow(3, book)[13].after.pieces
  for piece in pieces[1..] {
    joint = Vec.of(piece.root)
    expect has_stone_at(piece, joint) and has_stone_at(pieces[piece.host], joint)

    lowest = shapes(piece, 0).flat_map(shape => shape.points.map(point => point.y)).min_by(y => y)
    expect lowest is some(y) and if piece.leg == piece.tip.y { y.abs() < 1.0 } else { y > 100.0 }
  }
}

// The claims about balance take these figures on trust, so they're worked out by hand here.

fn sloping(kind: Kind, scale: Scale = 100, leg: Size = 0) -> Piece {
  Piece {
    kind,
    host: 0,
    along: 0,
    root: Point { x: 1000, y: 1100 },
    tip: Point { x: 1800, y: 700 },
    scale,
    leg,
  }
}

test "weight goes by the cube of the size, and a leg adds to it" {
  expect Kind.all.map(kind => sloping(kind).weight() / 1000)
    == [400, 90, 110, 35, 30, 70, 10, 8, 12, 9]
  expect sloping(:spire, scale: 50).weight() == 13_750
  expect sloping(:buttress, leg: 700).weight() == 38_500
  expect Piece { ..sloping(:buttress, leg: 700), is_lost: true }.weight() == 0
}

test "weight acts halfway along the spine, or halfway down a buttress's pier" {
  kind = each(Kind.all)
  expect sloping(kind, leg: 500).centre()
    == if kind == :buttress { Point { x: 1800, y: 450 } } else { Point { x: 1400, y: 900 } }
}

test "only a standing buttress whose leg reaches the road is rolling" {
  (kind, leg, is_lost) = (each(Kind.all), each(0, 699, 700), each(false, true))
  expect Piece { ..sloping(kind, leg: leg), is_lost }.is_rolling()
    == ((kind, leg, is_lost) == (Kind.buttress, 700, false))
}

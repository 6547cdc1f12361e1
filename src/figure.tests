import ./journey
import ./rules

test "a callout points only at something that's there" {
  expect callouts(Cathedral.new().pieces).is_empty()

  pieces = journey.tow(1, rules.standard())[13].after.pieces
  [gargoyle, wheel, chapel] = callouts(pieces) else panic("this building has all three")
  standing = pieces.filter(piece => not piece.is_lost)
  expect standing.any(
    p => Vec.of(p.centre()) == gargoyle.target
      and p.kind == :gargoyle
      and pieces[p.host].kind == :gargoyle
  )
  expect standing.any(p => Vec.of(p.centre()) == chapel.target and p.kind == :chapel)
  expect wheel.target.y > 500.0
}

test "a label goes in an empty place, or is left out" {
  (area, size) = (bounds(0.0, 0.0, 600.0, 150.0), vec(100.0, 50.0))
  place = empty_place(area, [bounds(0.0, 0.0, 295.0, 150.0)], size, vec(10.0, 10.0))
  expect place == bounds(300.0, 0.0, 100.0, 50.0)
  expect empty_place(area, [area], size, vec(10.0, 10.0)) is none
}

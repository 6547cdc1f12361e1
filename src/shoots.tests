import random

test "a first buttress always reaches the road, beyond the trailers" (seed: Int) {
  var rng = random.new(seed)
  yard = Cathedral.new()
  shoots = design(yard, Site { host: 0 }, [:buttress], :usual, edit rng) else panic("there's room")
  buttress = yard.pieces[0].bear(0, shoots[0])
  expect buttress.is_rolling() and buttress.tip.x.abs() > 1500
}

test "a pair grows one to each side, where its host has solid stone" (seed: Int) {
  var rng = random.new(seed)
  pair = design(Cathedral.new(), Site { host: 1 }, [:arch, :arch], :usual, edit rng)
    else panic("no room")
  expect pair[0].reach.x * pair[1].reach.x < 0
  expect pair.all(shoot => Kind.tower.bears_from <= shoot.along <= Kind.tower.bears_to)
}

test "a thousand spires don't fit on one tower" (seed: Int) {
  var rng = random.new(seed)
  (layout, is_stretched) = each((Layout.usual, false), (Layout.fanned, false), (Layout.usual, true))
  spires = List.filled(1000, Kind.spire)
  expect design(Cathedral.new(), Site { host: 1 }, spires, layout, edit rng, is_stretched) is none
}

test "a piece has no room where another already is" {
  pieces = Cathedral.new().pieces
  expect room_among(pieces, pieces[1]) < 0.0
  expect room_among([Piece { ..pieces[1], is_lost: true }], pieces[1]) > 0.0
}

import ./piece { Kind, Point, Shoot }

fn outrigger(reach: Int, leg: Size) -> Shoot {
  Shoot { kind: :buttress, along: 0, reach: Point { x: -reach, y: -300 }, scale: 100, leg }
}

test "the cathedral leaves the yard on four wheels, a little heavy at the tower's end" {
  balance = Cathedral.new().balance()
  expect balance.wheels == 4 and balance.wheelbase() == 1900
  expect balance.weight == 400_000 + 136_878
  expect balance.centre().x == -193 and balance.heavy_side() == :west
}

test "a buttress on the low side drags the weight the other way" {
  propped = Cathedral.new().with_shoots(0, [outrigger(950, 800)]) else panic("it fell")
  expect propped.pieces[2].root == Point { x: -1000, y: 1100 }
  expect propped.balance().wheels == 5 and propped.balance().west_wheel == -1950
  expect propped.balance().heavy_side() == :east
}

test "a wheel in the air holds nothing up" {
  expect Cathedral.new().with_shoots(0, [outrigger(20_000, 800)]) is not none
  expect Cathedral.new().with_shoots(0, [outrigger(20_000, 799)]) is none
}

test "weight exactly on the last wheel doesn't count as over the wheels" {
  balance = Cathedral.new().balance()
  expect not Balance { ..balance, moment: 950 * balance.weight }.stands()
  expect Balance { ..balance, moment: 950 * balance.weight - 1 }.stands()
}

fn upright(kind: Kind, height: Int) -> Shoot {
  Shoot { kind, along: 50, reach: Point { x: 0, y: height }, scale: 100 }
}

test "a bridge takes what's above it, and all that it carried, but wires take only what's pointed" {
  tall = Cathedral.new().with_shoots(0, [upright(:spire, 2000), upright(:tower, 2000)])
  hung = tall?.with_shoots(2, [outrigger(500, 100)]) else panic("it fell")
  for (overhead, clearance, lost) in [
    (Overhead.bridge, 3099, [false, false, true, true, true]),
    (Overhead.wires, 3099, [false, false, true, false, true]),
    (Overhead.bridge, 3100, [false, false, false, false, false]),
  ] {
    after = hung.pruned(Obstacle { overhead, clearance }) else panic("it fell")
    expect after.pieces.map(piece => piece.is_lost) == lost
  }
}

test "a pruning that would take the only prop is refused" {
  tall = Cathedral.new().with_shoots(0, [upright(:spire, 2000)])
  propped = tall?.with_shoots(2, [outrigger(20_000, 800)])
  heavy = propped?.with_shoots(0, [outrigger(20_000, 100)]) else panic("it fell")
  expect heavy.pruned(Obstacle { overhead: :bridge, clearance: 2500 }) is none
}

test "the nave isn't driven through a bridge, but wires pass it however low they are" {
  yard = Cathedral.new()
  expect yard.pruned(Obstacle { overhead: :bridge, clearance: 1639 }) is none
  expect yard.pruned(Obstacle { overhead: :wires, clearance: 300 }) == yard

  cut = yard.pruned(Obstacle { overhead: :bridge, clearance: 1640 }) else panic("it fell")
  expect cut.standing() == yard.pieces[..1]
}

import ./piece { Point, Shoot }

// A 100-tonne building, whose wheels are evenly spread about x = 0. All in centimetres.
fn lean_of(off_centre: Int, height: Int, wheelbase: Int, bump_size: Int) -> Lean {
  balance = Balance {
    weight: 100_000,
    moment: 100_000 * off_centre,
    height_moment: 100_000 * height,
    wheels: 4,
    wheel_sum: 0,
    west_wheel: -wheelbase / 2,
    east_wheel: wheelbase / 2,
  }

  lean_at(balance, bump_size)
}

// With no bump, it sags 4.5° for each tenth of its wheelbase that it's off centre.
test lean_of {
  200, 1000, 2000, 0   => Lean { side: :east, tenths: 45 }
  -200, 1000, 2000, 0  => Lean { side: :west, tenths: 45 }
  400, 1000, 2000, 0   => Lean { side: :east, tenths: 90 }
  200, 1000, 2000, 20  => Lean { side: :east, tenths: 65 }
  200, 3000, 2000, 20  => Lean { side: :east, tenths: 105 }
  200, 1000, 4000, 20  => Lean { side: :east, tenths: 33 }
  0, 1000, 2000, 20    => Lean { side: :east, tenths: 20 }
  -1, 1000, 900_000, 5 => Lean { side: :west, tenths: 1 }
}

test "a street starts with a pothole, and has two bridges and wires among trials 6 to 13" (
  seed: Int,
) {
  var rng = random.new(seed)
  hazards = lay_out(edit rng)
  expect hazards.size == 14 and hazards[0] == :underfoot(:pothole, none)
  expect hazards.count(hazard => hazard is :overhead(_, none)) == 3
  expect hazards[5..13].count(hazard => hazard is :overhead(:bridge, _)) == 2
  expect hazards[5..13].count(hazard => hazard is :overhead(:wires, _)) == 1
}

test "an obstacle is never set higher than a street's file can say" (
  seed: Int,
  overhead: Overhead,
) {
  spire = Shoot { kind: :spire, along: 50, reach: Point { x: 0, y: 150_000 }, scale: 100 }
  tall = Cathedral.new().with_shoots(0, [spire]) else panic("it fell")
  var rng = random.new(seed)
  expect obstacle_for(overhead, none, tall, edit rng).clearance == 99_990
}

// The street, and what its hazards do to a cathedral.
import random { Rng }
import ./cathedral { Balance, Cathedral, Obstacle, Overhead, is_in_way }
import ./piece { Side }
import ./promised

// Each has a depth or a height, in centimetres, which is usually from `least` to `most`.
pub table Bump | noun: Str        | least: Int | most: Int {
  pothole      | "pothole"        | 12         | 30
  cobbles      | "cobbles"        | 5          | 12
  kerb         | "kerb"           | 10         | 18
  manhole      | "open manhole"   | 20         | 40
  crossing     | "level crossing" | 6          | 15
  hump         | "road hump"      | 10         | 25
}

pub const usual_length = 14
pub const longest = 20
const highest = 9999

// The seed sets no obstacle below this, in centimetres, which just clears the yard's tower.
pub const lowest_chosen_clearance = 2400

pub type BumpSize = Int where 1 <= it <= 100     // in centimetres
pub type Height = Int where 30 <= it <= highest  // in tenths of a metre

// A figure that's left out is chosen on the way.
pub type Hazard = underfoot(Bump, size: BumpSize?) | overhead(Overhead, height: Height?)
pub type Street = List<Hazard> where 1 <= it.size <= longest

// Returns the seed's own street. It starts with a pothole, and has three things overhead, once
// there's been time to grow into them.
pub fn lay_out(edit rng: Rng) -> Street {
  claim result.size == usual_length
  claim every hazard in result { hazard is :underfoot(_, none) | :overhead(_, none) }

  var hazards: List<Hazard> = [:underfoot(:pothole, none)]
  while hazards.size < usual_length {
    hazard = Hazard.underfoot(rng.choice(Bump.all) else panic("there are bumps"), none)
    if not hazards.last_items(3).has(hazard) { hazards.push(hazard) }
  }

  // The first is a bridge, since there may be nothing pointed up there yet.
  var overheads: List<Overhead> = [:bridge, :wires, :bridge]
  if rng.chance(0.5) { overheads.swap(1, 2) }
  for index, overhead in overheads {
    hazards[5 + 3 * index + rng.below(2)] = :overhead(overhead, none)
  }

  hazards
}

// The street is out to get the engineer: unless its height is given, each obstacle is set just low
// enough to strike a fair share of the pieces that it can. But such a height always clears the
// cathedral that left the yard.
pub fn obstacle_for(
  overhead: Overhead,
  height: Height?,
  building: Cathedral,
  edit rng: Rng,
) -> Obstacle {
  claim result.overhead == overhead

  // It's a height that a street's file can give, so that a printed street can be given back.
  claim result.clearance % 10 == 0 and 300 <= result.clearance <= 99_990
  claim if height is none {
    result.clearance >= promised.lowest_chosen_clearance()
      and every piece in Cathedral.new().pieces { not is_in_way(piece, result) }
  }

  lowest = Obstacle { overhead, clearance: lowest_chosen_clearance }
  percent = if overhead == :bridge { rng.between(10, 17) } else { rng.between(22, 36) }
  if height is some(given) { return Obstacle { overhead, clearance: 10 * given } }

  tops =
    building.standing().filter(piece => lowest.strikes(piece)).map(piece => piece.top()).sorted()
  if tops.is_empty() { return lowest }

  struck = min(tops.size, 2 + tops.size * percent / 100)
  Obstacle { overhead, clearance: 10 * min((tops[tops.size - struck] - 1) / 10, highest) }
}

pub data Lean { side: Side, tenths: Int }  // of a degree

// A bump tips the building toward its heavy side. It sags further the more its weight is off
// centre, and jolts further the higher its weight is, and a long wheelbase resists both.
pub fn lean_at(balance: Balance, bump_size: Int) -> Lean {
  claim result.side == balance.heavy_side()

  // The angle is the sag and the jolt over the wheelbase, rounded up.
  claim if balance.wheelbase() > 0 {
    (result.tenths - 1) * balance.wheelbase()
      < push(balance, bump_size)
      <= result.tenths * balance.wheelbase()
  }

  sag = 45 * balance.offset().abs()
  jolt = 2 * bump_size * balance.centre().y
  Lean { side: balance.heavy_side(), tenths: (sag + jolt).ceil_div(balance.wheelbase()) }
}

spec fn push(balance: Balance, bump_size: Int) -> Int {
  45 * balance.offset().abs() + 2 * bump_size * balance.centre().y
}

// Being further off centre, or meeting a bigger bump, never makes a building lean less.
pub proof fn worse_never_leans_less(mild: Balance, worse: Balance, small: Size, big: Size) {
  require mild.weight > 0 and mild.wheels > 0 and worse.weight > 0 and worse.wheels > 0
  require mild.wheelbase() == worse.wheelbase() > 0
  require mild.centre().y == worse.centre().y >= 0
  require mild.offset().abs() <= worse.offset().abs() and small <= big
  claim if lean_at(mild, small) returns less and lean_at(worse, big) returns more {
    less.tenths <= more.tenths
  }

  if lean_at(mild, small) returns less and lean_at(worse, big) returns more {
    factors_in_order(less.tenths - 1, more.tenths, mild.wheelbase())
  }
}

proof fn factors_in_order(a: Int, b: Int, times: Int) {
  require times > 0 and a * times < b * times
  claim a < b
}

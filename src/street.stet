// The street, and what its hazards do to a cathedral.
import random { Rng }
import ./cathedral { Balance }
import ./piece { Side }

// Each has a depth or a height, in centimetres, from `least` to `most`.
pub table Bump | noun: Str        | least: Int | most: Int {
  pothole      | "pothole"        | 12         | 30
  cobbles      | "cobbles"        | 5          | 12
  kerb         | "kerb"           | 10         | 18
  manhole      | "open manhole"   | 20         | 40
  crossing     | "level crossing" | 6          | 15
  hump         | "road hump"      | 10         | 25
}

pub const trial_count = 14

// Returns the street's hazards in order. It always starts with a pothole.
pub fn lay_out(edit rng: Rng) -> List<Bump> {
  var hazards: List<Bump> = [:pothole]
  while hazards.size < trial_count {
    bump = rng.choice(Bump.all) else panic("there are bumps")
    if not hazards.last_items(2).has(bump) { hazards.push(bump) }
  }

  hazards
}

pub data Lean { side: Side, tenths: Int }  // of a degree

// A bump tips the building toward its heavy side. It sags further the more its weight is off
// centre, and jolts further the higher its weight is, and a long wheelbase resists both.
pub fn lean_at(balance: Balance, bump_size: Int) -> Lean {
  sag = 45 * balance.offset().abs()
  jolt = 2 * bump_size * balance.centre().y
  Lean { side: balance.heavy_side(), tenths: (sag + jolt).ceil_div(balance.wheelbase()) }
}

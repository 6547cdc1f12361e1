// Decides what sprouts: the rules and the seed propose, and the physics accepts or refuses.
import random { Rng }
import ./cathedral { Cathedral }
import ./piece { Side }
import ./rules { Rule }
import ./shoots { Site }

const proposals_per_choice = 24
const patience = 12  // how many choices in a row may come to nothing
const least_room = -40.0
const least_room_to_regrow = -170.0  // Regrowth crowds in, as on a pollarded tree.
const ample_room = 420.0

// One use of one rule. Its pieces are numbered from `first`, in the rule's order.
pub data Sprouting { rule: Size, site: Site, first: Size }

// A building, and the sproutings that led to it in this trial.
pub data Growth { building: Cathedral, sproutings: List<Sprouting> = [] }

data Proposal { building: Cathedral, sprouting: Sprouting, score: F64 }

// A place and a rule that applies there.
data Bud { site: Site, rule: Size }

// Returns true if going from `before` to `after` works against a lean toward `low_side`, by a
// wheel on that side or by weight on the other.
fn corrects(before: Cathedral, after: Cathedral, low_side: Side) -> Bool {
  low_side.sign() * (after.balance().offset() - before.balance().offset()) < 0
}

// The engineer always overdoes it, which causes the next wobble, but not by more than `zeal`
// percent of the wheelbase.
fn overdoes(after: Cathedral, low_side: Side, zeal: Int) -> Bool {
  balance = after.balance()
  10 * low_side.opposite().sign() * balance.offset() > zeal * balance.wheelbase()
}

// Every rule that applies to a standing piece whose number is `from` or more.
fn buds(building: Cathedral, rules: [Rule], from: Size) -> List<Bud> {
  var found = List<Bud>()
  for host in from..building.pieces.size {
    piece = building.pieces[host]
    for index, rule in rules {
      if not piece.is_lost and not rule.is_for_stump and rule.from == piece.kind {
        found.push(Bud { site: Site { host }, rule: index })
      }
    }
  }

  found
}

fn propose(building: Cathedral, rules: [Rule], bud: Bud, edit rng: Rng) -> Proposal? {
  designed = try shoots.design(building, bud.site, rules[bud.rule].shoots, edit rng)
  grown = try building.with_shoots(bud.site.host, designed)
  first = building.pieces.size
  var room = ample_room
  for piece in grown.pieces[first..] { room = min(room, shoots.room_among(building.pieces, piece)) }
  if room < if bud.site.stump is none { least_room } else { least_room_to_regrow } { return none }

  Proposal {
    building: grown,
    sprouting: Sprouting { rule: bud.rule, site: bud.site, first },
    score: room + 500.0 * rng.float(),
  }
}

// Tries some of the buds, and grows the best that's acceptable. Returns false if none was.
fn Growth.sprout_one(
  edit self,
  rules: [Rule],
  choices: [Bud],
  edit rng: Rng,
  is_acceptable: fn(Cathedral, Cathedral) -> Bool,
) -> Bool {
  for _ in 0..patience {
    var best: Proposal? = none
    for _ in 0..proposals_per_choice {
      bud = rng.choice(choices) else return false
      proposal = propose(@building, rules, bud, edit rng) else continue
      is_best = best is not some(rival) or proposal.score > rival.score
      if is_best and is_acceptable(@building, proposal.building) { best = proposal }
    }

    if take best is some(chosen) {
      @sproutings.push(chosen.sprouting)
      @building = chosen.building
      return true
    }
  }

  false
}

// Sprouts until there are `wanted` new pieces, or nothing more will help. Each sprouting works
// against the lean. The rule numbered `favourite` is tried before the others.
pub fn answer_lean(
  building: Cathedral,
  rules: [Rule],
  low_side: Side,
  wanted: Int,
  favourite: Size?,
  edit rng: Rng,
) -> Growth {
  zeal = rng.between(7, 13)
  var growth = Growth { building }
  if favourite is some(rule) {
    choices = buds(building, rules, 0).filter(bud => bud.rule == rule)
    _ = growth.sprout_one(rules, choices, edit rng, (a, b) => corrects(a, b, low_side))
  }

  while growth.building.pieces.size < building.pieces.size + wanted {
    choices = buds(growth.building, rules, 0)
    has_grown = growth.sprout_one(rules, choices, edit rng, (a, b) => {
      corrects(a, b, low_side) and not overdoes(b, low_side, zeal)
    })

    if not has_grown { break }
  }

  growth
}

// Regrows a building that has just lost these pieces. First each stump sprouts, by a `cut` rule,
// and then the new shoots do, until there are `wanted` new pieces or nothing more will fit.
pub fn answer_pruning(
  building: Cathedral,
  rules: [Rule],
  lost: [Size],
  wanted: Int,
  edit rng: Rng,
) -> Growth {
  var growth = Growth { building }
  for stump in lost {
    piece = building.pieces[stump]
    if building.pieces[piece.host].is_lost { continue }

    var choices = List<Bud>()
    for index, rule in rules {
      if rule.is_for_stump and rule.from == piece.kind {
        choices.push(Bud { site: Site { host: piece.host, stump }, rule: index })
      }
    }

    _ = growth.sprout_one(rules, choices, edit rng, (_, _) => true)
  }

  while growth.building.pieces.size < building.pieces.size + wanted {
    choices = buds(growth.building, rules, building.pieces.size)
    if not growth.sprout_one(rules, choices, edit rng, (_, _) => true) { break }
  }

  growth
}

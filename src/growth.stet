// Decides what sprouts: the rules and the seed propose, and the physics accepts or refuses.
import random { Rng }
import ./cathedral { Cathedral }
import ./piece { Piece, Side }
import ./rules { Rule }
import ./shoots { Site }
import ./vec { vec }

const proposals_per_choice = 60
const patience = 6  // how many choices in a row may come to nothing
const least_room = -30.0
const least_room_to_regrow = -170.0  // Regrowth crowds in, as on a pollarded tree.
const ample_room = 350.0

// One use of one rule. Its pieces are numbered from `first`, in the rule's order.
pub data Sprouting { rule: Size, site: Site, first: Size }

// A building, and the sproutings that led to it in this trial.
pub data Growth { building: Cathedral, sproutings: List<Sprouting> = [] }

data Proposal { building: Cathedral, sprouting: Sprouting, score: F64 }

// A place and a rule that applies there.
data Bud { site: Site, rule: Size, least_room: F64 = least_room }

// Returns true if going from `before` to `after` works against a lean toward `low_side`, by a
// wheel on that side or by weight on the other.
fn corrects(before: Cathedral, after: Cathedral, low_side: Side) -> Bool {
  low_side.sign() * (after.balance().offset() - before.balance().offset()) < 0
}

// The engineer always overdoes it, which causes the next wobble, but not by more than `zeal`
// percent of the wheelbase.
fn overdoes(after: Cathedral, low_side: Side, zeal: Int) -> Bool {
  balance = after.balance()
  10 * low_side.opposite().sign() * balance.offset() > zeal * balance.wheelbase()
}

// Every rule that applies to a standing piece whose number is `from` or more.
fn buds(building: Cathedral, rules: [Rule], from: Size) -> List<Bud> {
  var found = List<Bud>()
  for host in from..building.pieces.size {
    piece = building.pieces[host]
    for index, rule in rules {
      if not piece.is_lost and not rule.is_for_stump and rule.from == piece.kind {
        found.push(Bud { site: Site { host }, rule: index })
      }
    }
  }

  found
}

// The engineer would rather fill out a dome than build a long limb, and loves another wheel.
// Gargoyles fit anywhere, so they'd swarm if a third in a row weren't thought excessive.
fn appeal(pieces: [Piece], first: Size) -> F64 {
  total = pieces[first..].sum(piece => {
    from_heart = vec(F64(piece.tip.x) / 1.55, F64(piece.tip.y - 2200)).length()
    wheel = if piece.is_rolling() { 500.0 } else { 0.0 }
    excess = if pieces[pieces[piece.host].host].kind == :gargoyle { 1800.0 } else { 0.0 }
    wheel - excess - from_heart * from_heart / 34_000.0
  })

  total / F64(pieces.size - first)
}

fn propose(building: Cathedral, rules: [Rule], bud: Bud, edit rng: Rng) -> Proposal? {
  designed = try shoots.design(building, bud.site, rules[bud.rule].shoots, edit rng)
  grown = try building.with_shoots(bud.site.host, designed)
  first = building.pieces.size
  var room = ample_room
  for piece in grown.pieces[first..] {
    room = min(room, shoots.room_among(building.pieces, piece, piece.host))
  }

  if room < bud.least_room { return none }

  Proposal {
    building: grown,
    sprouting: Sprouting { rule: bud.rule, site: bud.site, first },
    score: room + 600.0 * rng.float() + appeal(grown.pieces, first),
  }
}

// Tries some of the buds, and grows the best that's acceptable. Returns false if none was.
fn Growth.sprout_one(
  edit self,
  rules: [Rule],
  choices: [Bud],
  edit rng: Rng,
  is_acceptable: fn(Cathedral, Cathedral) -> Bool,
) -> Bool {
  for _ in 0..patience {
    var best: Proposal? = none
    for _ in 0..proposals_per_choice {
      bud = rng.choice(choices) else return false
      proposal = propose(@building, rules, bud, edit rng) else continue
      is_best = best is not some(rival) or proposal.score > rival.score
      if is_best and is_acceptable(@building, proposal.building) { best = proposal }
    }

    if take best is some(chosen) {
      @sproutings.push(chosen.sprouting)
      @building = chosen.building
      return true
    }
  }

  false
}

// Sprouts until there are `wanted` new pieces, or nothing more will help. Each sprouting works
// against the lean. The rule numbered `favourite` is tried before the others.
pub fn answer_lean(
  building: Cathedral,
  rules: [Rule],
  low_side: Side,
  wanted: Int,
  favourite: Size?,
  edit rng: Rng,
) -> Growth {
  zeal = rng.between(10, 17)
  var growth = Growth { building }
  if favourite is some(rule) {
    choices = buds(building, rules, 0).filter(bud => bud.rule == rule)
    _ = growth.sprout_one(rules, choices, edit rng, (a, b) => corrects(a, b, low_side))
  }

  while growth.building.pieces.size < building.pieces.size + wanted {
    choices = buds(growth.building, rules, 0)
    has_grown = growth.sprout_one(rules, choices, edit rng, (a, b) => {
      corrects(a, b, low_side) and not overdoes(b, low_side, zeal)
    })

    if not has_grown { break }
  }

  growth
}

// Every `cut` rule that applies to this lost piece. It left no stump if its host went too.
fn stump_buds(building: Cathedral, rules: [Rule], stump: Size) -> List<Bud> {
  piece = building.pieces[stump]
  var found = List<Bud>()
  for index, rule in rules {
    if rule.is_for_stump and rule.from == piece.kind and not building.pieces[piece.host].is_lost {
      site = Site { host: piece.host, stump }
      found.push(Bud { site, rule: index, least_room: least_room_to_regrow })
    }
  }

  found
}

// Regrows a building that has just lost these pieces. First each stump sprouts, and then the new
// shoots do, until there are `wanted` new pieces or nothing more will fit.
pub fn answer_pruning(
  building: Cathedral,
  rules: [Rule],
  lost: [Size],
  wanted: Int,
  edit rng: Rng,
) -> Growth {
  var growth = Growth { building }
  for stump in lost {
    _ = growth.sprout_one(rules, stump_buds(building, rules, stump), edit rng, (_, _) => true)
  }

  while growth.building.pieces.size < building.pieces.size + wanted {
    choices = buds(growth.building, rules, building.pieces.size)
    if growth.sprout_one(rules, choices, edit rng, (_, _) => true) { continue }

    // The stumps sprout again, and the shoots push through whatever is in their way.
    crowded = (choices + lost.flat_map(stump => stump_buds(building, rules, stump))).map(
      bud => Bud { ..bud, least_room: -F64.infinity() }
    )
    if not growth.sprout_one(rules, crowded, edit rng, (_, _) => true) { break }
  }

  growth
}

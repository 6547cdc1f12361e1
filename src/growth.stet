// Decides what sprouts: the rules and the seed propose, and the physics accepts or refuses.
part proofs/growth

import random { Rng }
import ./cathedral { Cathedral, excess, spread }
import ./piece { Piece, Side, Site }
import ./promised
import ./rules { Rule }
import ./shoots { Layout }
import ./sight
import ./vec { vec }

// How many new pieces a journey may build, counting any that are later lost.
const stone = 1000

const proposals_per_choice = 60
const patience = 6  // how many choices in a row may come to nothing
pub const least_room = -30.0
const least_room_to_regrow = -170.0  // Regrowth crowds in, as on a pollarded tree.
const ample_room = 350.0

// One use of one rule. Its pieces are numbered from `first`, in the rule's order.
pub data Sprouting { rule: Size, site: Site, first: Size }

// A building, and the sproutings that led to it in this trial.
pub data Growth {
  building: Cathedral,
  sproutings: List<Sprouting> = [],
  is_out_of_stone: Bool = false,  // Want of stone stopped the growth, or cut it short.
}

type Outcome =
  | grew
  | found_no_room
  | refused  // Some shapes had room, but the aim accepted none of them.
  | out_of_stone

data Proposal { building: Cathedral, sprouting: Sprouting, score: F64 }

// How hard a bud pushes, from the gentlest. Only regrowth ever goes beyond the first.
type Resort =
  | roomy      // It sprouts only where there's room.
  | crowded    // It pushes through whatever is in its way.
  | stretched  // Its shoots also lengthen until they're in view.

// A place and a rule that applies there.
data Bud { site: Site, rule: Size, layout: Layout, resort: Resort = :roomy }

fn Bud.room_needed(self) -> F64 {
  match @resort {
    :roomy => if @site.stump is none { least_room } else { least_room_to_regrow }
    :crowded | :stretched => -F64.infinity()
  }
}

// Lost pieces stay in the building's list, so they count too.
fn has_stone_for(building: Cathedral, rule: Rule) -> Bool {
  building.pieces.size + rule.shoots.size <= cathedral.yard_pieces + stone
}

// Returns true if going from `before` to `after` works against a lean toward `low_side`, by a
// wheel on that side or by weight on the other.
fn corrects(before: Cathedral, after: Cathedral, low_side: Side) -> Bool {
  claim if result { works_against(before.pieces, after.pieces, low_side) }

  (was, now) = (before.balance().offset(), after.balance().offset())
  proof offsets_in_order(before, after, was, now)
  proof offsets_in_order(after, before, now, was)
  low_side.sign() * (now - was) < 0
}

// The engineer always overdoes it, which causes the next wobble, but not by more than `zeal`
// percent of the wheelbase.
fn overdoes(after: Cathedral, low_side: Side, zeal: Int) -> Bool {
  balance = after.balance()
  10 * low_side.opposite().sign() * balance.offset() > zeal * balance.wheelbase()
}

// What a sprouting is for. With no zeal, a correction may go as far past level as it likes.
type Aim = regrow | correct(low_side: Side, zeal: Int?)

fn Aim.accepts(self, before: Cathedral, proposal: Proposal) -> Bool {
  claim if result { @is_served(before.pieces, proposal.building.pieces) }

  Proposal { building: after, sprouting, .. } = proposal
  match self {
    :regrow => sight.allows(sprouting.site, after.pieces, sprouting.first)
    :correct(low_side, none) => corrects(before, after, low_side)
    :correct(low_side, some(zeal)) =>
      corrects(before, after, low_side) and not overdoes(after, low_side, zeal)
  }
}

spec fn Aim.is_served(self, before: [Piece], after: [Piece]) -> Bool {
  if self is :correct(low_side, _) { works_against(before, after, low_side) }
}

// Every rule that applies to a standing piece whose number is `from` or more.
fn buds(building: Cathedral, rules: [Rule], layouts: [Layout], from: Size) -> List<Bud> {
  claim all_apply(result, building.pieces, rules)
  claim every bud in result { bud.site.stump is none and bud.site.host >= from }

  var found = List<Bud>()
  for host in from..building.pieces.size {
    piece = building.pieces[host]
    for index, rule in rules {
      if not piece.is_lost and not rule.is_for_stump and rule.from == piece.kind {
        found.push(Bud { site: Site { host }, rule: index, layout: layouts[index] })
      }
    }
  }

  found
}

// The engineer would rather fill out a dome than build a long limb, and loves another wheel.
// Gargoyles fit anywhere, so they'd swarm if a third in a row weren't thought excessive.
fn appeal(pieces: [Piece], first: Size) -> F64 {
  total = pieces[first..].sum(piece => {
    from_heart = vec(F64(piece.tip.x) / 1.55, F64(piece.tip.y - 2200)).length()
    wheel = if piece.is_rolling() { 500.0 } else { 0.0 }
    swarming = if pieces[pieces[piece.host].host].kind == :gargoyle { 1800.0 } else { 0.0 }
    wheel - swarming - from_heart * from_heart / 34_000.0
  })

  total / F64(pieces.size - first)
}

fn propose(building: Cathedral, rules: [Rule], bud: Bud, edit rng: Rng) -> Proposal? {
  proved require bud.rule < rules.size and applies(building.pieces, bud.site, rules[bud.rule])
  claim if result is some(proposal) {
    follows_rule(proposal.building.pieces, proposal.sprouting, rules)
      and proposal.building.pieces[..proposal.sprouting.first] == building.pieces
      and proposal.sprouting.site == bud.site
      and proposal.sprouting.rule == bud.rule
  }

  (kinds, is_stretched) = (rules[bud.rule].shoots, bud.resort == :stretched)
  designed = try shoots.design(building, bud.site, kinds, bud.layout, edit rng, is_stretched)
  grown = try building.with_shoots(bud.site.host, designed)
  first = building.pieces.size
  var room = ample_room
  for piece in grown.pieces[first..] {
    room = min(room, shoots.room_among(building.pieces, piece, piece.host))
  }

  if room < bud.room_needed() { return none }

  score = room + 600.0 * rng.float() + appeal(grown.pieces, first)

  // A leg that was kept short for want of space may still happen to end exactly on the road.
  for piece in grown.pieces[first..] {
    if piece.is_rolling() and not shoots.has_road_space(building, piece.tip.x) { return none }
  }

  Proposal {
    building: grown,
    sprouting: Sprouting { rule: bud.rule, site: bud.site, first },
    score,
  }
}

// Tries some of the buds, and grows the best that's acceptable, of those that there's stone for.
fn Growth.sprout_one(edit self, rules: [Rule], choices: [Bud], aim: Aim, edit rng: Rng) -> Outcome {
  proved require all_apply(choices, @building.pieces, rules)
  claim result.is_true_of(old self, self, choices, rules, aim)

  if not choices.is_empty() and not choices.any(bud => has_stone_for(@building, rules[bud.rule])) {
    return :out_of_stone
  }

  var failure = Outcome.found_no_room
  for _ in 0..patience {
    var best: Proposal? = none
    for _ in 0..proposals_per_choice {
      // Only a proposal that follows its rule, serves the aim and has its stone is ever kept.
      invariant if best is some(kept) {
        is_sprouted(@building.pieces, kept.building.pieces, kept.sprouting, choices, rules)
          and aim.is_served(@building.pieces, kept.building.pieces)
          and kept.building.pieces.size <= promised.most_pieces()
      }

      bud = rng.choice(choices) else return :found_no_room
      proposal = propose(@building, rules, bud, edit rng) else continue
      if best is some(rival) and proposal.score <= rival.score { continue }
      if not aim.accepts(@building, proposal) {
        if failure == :found_no_room { failure = :refused }
      } else if has_stone_for(@building, rules[bud.rule]) {
        best = proposal
      } else {
        failure = :out_of_stone
      }
    }

    if take best is some(chosen) {
      @sproutings.push(chosen.sprouting)
      @building = chosen.building
      return :grew
    }
  }

  failure
}

// Tries each bud in turn until one grows, since `sprout_one` can miss a few good ones among many.
// It has its own random numbers, so what it finds depends only on the building and the rules.
fn Growth.sprout_anywhere(edit self, rules: [Rule], choices: [Bud], aim: Aim) -> Outcome {
  proved require all_apply(choices, @building.pieces, rules)
  claim result.is_true_of(old self, self, choices, rules, aim)

  var rng = random.new(1), failure = Outcome.found_no_room
  for bud in choices {
    is_repeated_line = rules.find(rules[bud.rule]) != bud.rule
    if is_repeated_line { continue }
    match @sprout_one(rules, [bud], aim, edit rng) {
      :grew => return :grew
      :out_of_stone => failure = :out_of_stone
      :found_no_room | :refused => {}
    }
  }

  failure
}

// Sprouts until there are `wanted` new pieces, it finds no more that help, or the stone runs out.
// Each sprouting works against the lean. The rule numbered `favourite` is tried before the others.
// There's a layout for each rule.
pub fn answer_lean(
  building: Cathedral,
  rules: [Rule],
  layouts: [Layout],
  low_side: Side,
  wanted: Int,
  favourite: Size?,
  edit rng: Rng,
) -> Growth {
  claim result.comes_from(building, rules, :lean(low_side))
  claim result.keeps_to_stone(building) and result.blames_stone_fairly(rules)

  zeal = rng.between(10, 17)
  var growth = Growth { building }
  if favourite is some(rule) {
    choices = buds(building, rules, layouts, 0).filter(bud => bud.rule == rule)
    _ = growth.sprout_one(rules, choices, :correct(low_side, none), edit rng)
  }

  while growth.building.pieces.size < building.pieces.size + wanted {
    invariant growth.comes_from(building, rules, :lean(low_side))

    choices = buds(growth.building, rules, layouts, 0)
    var outcome = growth.sprout_one(rules, choices, :correct(low_side, zeal), edit rng)

    // The notes are about to say that nothing grew, so look everywhere, and take anything that
    // helps.
    if growth.sproutings.is_empty() {
      outcome = growth.sprout_anywhere(rules, choices, :correct(low_side, none))
    }

    if outcome == :out_of_stone { growth.is_out_of_stone = true }
    if outcome != :grew { break }
  }

  growth
}

// Every `cut` rule that applies to this lost piece. It left no stump if its host went too.
fn stump_buds(building: Cathedral, rules: [Rule], layouts: [Layout], stump: Size) -> List<Bud> {
  claim if building.pieces[stump].is_lost { all_apply(result, building.pieces, rules) }
  claim every bud in result { bud.site.stump == stump }

  piece = building.pieces[stump]
  var found = List<Bud>()
  for index, rule in rules {
    if rule.is_for_stump and rule.from == piece.kind and not building.pieces[piece.host].is_lost {
      site = Site { host: piece.host, stump }
      found.push(Bud { site, rule: index, layout: layouts[index] })
    }
  }

  found
}

// What to try next, if anything. Stretching looks odd, so it's kept for when the notes would say
// that nothing grew back, and only because every shape was hidden.
table next_resort(tried: Resort, outcome: Outcome, has_regrown: Bool) -> Resort? {
  _        | :grew    | _     => :roomy
  :roomy   | _        | _     => :crowded
  :crowded | :refused | false => :stretched
  _        | _        | _     => none
}

// The buds that it tries, where `cut` is what the pruning left and `grown` has the regrowth so far.
// The stumps sprout again only once the new shoots have no room. What's stretched doesn't fan out.
fn Resort.choices(
  self,
  cut: Cathedral,
  grown: Cathedral,
  rules: [Rule],
  layouts: [Layout],
  lost: [Size],
) -> List<Bud> {
  proved require are_lost(lost, cut.pieces) and cut.pieces.is_prefix_of(grown.pieces)
  claim all_apply(result, grown.pieces, rules)
  claim every bud in result { is_regrowth(bud.site, lost, cut.pieces.size) }

  on_shoots = buds(grown, rules, layouts, cut.pieces.size)
  if self == :roomy { return on_shoots }

  on_stumps = lost.flat_map(stump => stump_buds(cut, rules, layouts, stump))
  (on_shoots + on_stumps).map(bud => {
    Bud { ..bud, resort: self, layout: if self == :stretched { :usual } else { bud.layout } }
  })
}

// Regrows a building that has just lost these pieces. First each stump sprouts, and then the new
// shoots do, until there are `wanted` new pieces, nothing more will fit, or the stone runs out.
pub fn answer_pruning(
  building: Cathedral,
  rules: [Rule],
  layouts: [Layout],
  lost: [Size],
  wanted: Int,
  edit rng: Rng,
) -> Growth {
  proved require are_lost(lost, building.pieces)
  claim result.comes_from(building, rules, :pruning(lost))
  claim result.keeps_to_stone(building) and result.blames_stone_fairly(rules)

  var growth = Growth { building }
  for stump in lost {
    choices = stump_buds(building, rules, layouts, stump)
    outcome = growth.sprout_one(rules, choices, :regrow, edit rng)
    if outcome == :out_of_stone { growth.is_out_of_stone = true }
  }

  var resort = Resort.roomy
  while growth.building.pieces.size < building.pieces.size + wanted {
    invariant growth.comes_from(building, rules, :pruning(lost))
    invariant building.pieces.is_prefix_of(growth.building.pieces)

    choices = resort.choices(building, growth.building, rules, layouts, lost)
    outcome = match resort {
      :roomy | :crowded => growth.sprout_one(rules, choices, :regrow, edit rng)
      :stretched => growth.sprout_anywhere(rules, choices, :regrow)
    }

    resort = next_resort(resort, outcome, not growth.sproutings.is_empty()) else {
      if outcome == :out_of_stone { growth.is_out_of_stone = true }
      break
    }
  }

  growth
}

spec fn are_lost(numbers: [Size], pieces: [Piece]) -> Bool {
  every number in numbers { number < pieces.size and pieces[number].is_lost }
}

// An attempt to sprout from these buds adds one sprouting that serves the aim, or changes nothing.
// It keeps to the stone, and blames it only when it's short.
spec fn Outcome.is_true_of(
  self,
  before: Growth,
  after: Growth,
  choices: [Bud],
  rules: [Rule],
  aim: Aim,
) -> Bool {
  after.is_out_of_stone == before.is_out_of_stone
    and after.keeps_to_stone(before.building)
    and (if self == :out_of_stone { lacks_stone(after.building.pieces.size, rules) })
    and if self == :grew {
      is_step(before, after, choices, rules)
        and aim.is_served(before.building.pieces, after.building.pieces)
    } else {
      after == before
    }
}

// What the growth is an answer to.
pub spec type Cause = lean(low_side: Side) | pruning(lost: [Size])

// `after` is `before` and what these sproutings added, in order, with no piece unaccounted for.
// Each of them follows its rule and answers the cause.
pub spec fn is_grown(
  before: [Piece],
  after: [Piece],
  sproutings: [Sprouting],
  rules: [Rule],
  cause: Cause,
) -> Bool {
  last = sproutings.last() else return after == before
  follows_rule(after, last, rules)
    and answers(after, last, cause, before.size)
    and is_grown(before, after[..last.first], sproutings[..sproutings.size - 1], rules, cause)
}

// The pieces at the end of the list are the rule's shoots, standing at a site where it applies.
spec fn follows_rule(pieces: [Piece], sprouting: Sprouting, rules: [Rule]) -> Bool {
  Sprouting { rule, site, first } = sprouting
  rule < rules.size
    and pieces.size == first + rules[rule].shoots.size
    and applies(pieces[..first], site, rules[rule])
    and every index, kind in rules[rule].shoots {
      stands_at(pieces, pieces[first + index], site) and pieces[first + index].kind == kind
    }
}

// A plain rule applies to a standing piece of its kind, and a `cut` rule to where one was lost.
spec fn applies(pieces: [Piece], site: Site, rule: Rule) -> Bool {
  site.host < pieces.size and not pieces[site.host].is_lost and match site.stump {
    none => not rule.is_for_stump and pieces[site.host].kind == rule.from
    some(stump) => rule.is_for_stump
      and stump < pieces.size
      and pieces[stump].is_lost
      and pieces[stump].host == site.host
      and pieces[stump].kind == rule.from
  }
}

spec fn stands_at(pieces: [Piece], piece: Piece, site: Site) -> Bool {
  not piece.is_lost
    and piece.host == site.host
    and if site.stump is some(stump) { stump < pieces.size and piece.along == pieces[stump].along }
}

// A lean is answered by working against it. A pruning is answered from a stump that it left, or
// from this trial's regrowth, whose pieces are numbered from `first_new`.
spec fn answers(pieces: [Piece], sprouting: Sprouting, cause: Cause, first_new: Int) -> Bool {
  Sprouting { site, first, .. } = sprouting
  match cause {
    :lean(low_side) => site.stump is none
      and first <= pieces.size
      and works_against(pieces[..first], pieces, low_side)
    :pruning(lost) => is_regrowth(site, lost, first_new)
  }
}

spec fn is_regrowth(site: Site, lost: [Size], first_new: Int) -> Bool {
  if site.stump is some(stump) { lost.has(stump) } else { site.host >= first_new }
}

// Measured from the wheels' average position, the centre of gravity moves away from the low side.
spec fn works_against(before: [Piece], after: [Piece], low_side: Side) -> Bool {
  opaque

  (was, now) = (excess(before) * spread(after), excess(after) * spread(before))
  if low_side == :west { now > was } else { now < was }
}

pub spec fn Growth.comes_from(self, start: Cathedral, rules: [Rule], cause: Cause) -> Bool {
  is_grown(start.pieces, @building.pieces, @sproutings, rules, cause)
}

pub spec fn Growth.keeps_to_stone(self, start: Cathedral) -> Bool {
  start.pieces.size <= @building.pieces.size <= max(start.pieces.size, promised.most_pieces())
}

pub spec fn Growth.blames_stone_fairly(self, rules: [Rule]) -> Bool {
  if @is_out_of_stone { lacks_stone(@building.pieces.size, rules) }
}

// With this many pieces built, there's a rule that needs more stone than is left.
pub spec fn lacks_stone(built: Int, rules: [Rule]) -> Bool {
  any rule in rules { built + rule.shoots.size > promised.most_pieces() }
}

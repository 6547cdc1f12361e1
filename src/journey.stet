// Tows a cathedral down the street, and records what happened at each hazard.
part proofs/journey

import random { Rng }
import ./cathedral { Cathedral, Obstacle, Overhead, excess, is_in_way, is_over_wheels, remains }
import ./fanning
import ./growth { Sprouting, is_grown }
import ./piece { Piece }
import ./promised
import ./rules { Rule }
import ./shoots { Layout }
import ./street { Bump, BumpSize, Hazard, Height, Lean, Street }

// At each of these first bumps, the engineer tries the next rule in the book.
const opening_bumps = 3

pub data Wobble { bump: Bump, size: BumpSize, lean: Lean }

// Why a pruning can't be risked.
pub type Peril = losing_the_nave | toppling

pub type Event =
  | wobbled(Wobble)
  | pruned(Obstacle, lost: List<Size>)
  | cleared(Obstacle)  // It struck nothing.
  | went_round(Obstacle, Peril)

pub data Trial {
  number: Int,  // from 1
  event: Event,
  before: Cathedral,
  after: Cathedral,
  sproutings: List<Sprouting>,
  is_out_of_stone: Bool = false,  // Want of stone stopped its growth, or cut it short.
}

pub fn Trial.added(self) -> [Piece] { @after.pieces[@before.pieces.size..] }

// The hazard that it met, with its figure.
pub fn Trial.hazard(self) -> Hazard {
  match @event {
    :wobbled(met) => :underfoot(met.bump, met.size)
    :pruned(met, _) | :cleared(met) | :went_round(met, _) =>
      :overhead(met.overhead, met.clearance / 10)
  }
}

// The bigger it gets, the more the engineer thinks it needs. A bump above its usual range calls for
// more in proportion, to the nearest piece.
fn pieces_wanted(bumps_met: Size, building: Cathedral, bump: Bump, size: BumpSize) -> Int {
  usual = if bumps_met < opening_bumps { 1 } else { 3 + building.standing().size * 2 / 5 }
  if size <= bump.most { usual } else { (usual * size + bump.most / 2) / bump.most }
}

fn wobble(
  number: Int,
  before: Cathedral,
  bump: Bump,
  given_size: BumpSize?,
  bumps_met: Size,
  rules: [Rule],
  layouts: [Layout],
  edit rng: Rng,
) -> Trial {
  claim result.number == number and result.before == before and is_true_record(result, rules)
  claim if before.pieces.size <= promised.most_pieces() { accounts_for_stone(result, rules) }
  claim is_meeting(result.event, :underfoot(bump, given_size))

  drawn_size = rng.between(bump.least, bump.most)
  size: BumpSize = given_size else drawn_size
  lean = street.lean_at(before.balance(), size)
  favourite: Size? = if bumps_met < opening_bumps { bumps_met } else { none }
  wanted = pieces_wanted(bumps_met, before, bump, size)
  grown = growth.answer_lean(before, rules, layouts, lean.side, wanted, favourite, edit rng)
  event = Event.wobbled(Wobble { bump, size, lean })
  Trial {
    number,
    event,
    before,
    after: grown.building,
    sproutings: grown.sproutings,
    is_out_of_stone: grown.is_out_of_stone,
  }
}

fn duck(
  number: Int,
  before: Cathedral,
  overhead: Overhead,
  height: Height?,
  rules: [Rule],
  layouts: [Layout],
  edit rng: Rng,
) -> Trial {
  claim result.number == number and result.before == before and is_true_record(result, rules)
  claim if before.pieces.size <= promised.most_pieces() { accounts_for_stone(result, rules) }
  claim is_meeting(result.event, :overhead(overhead, height))

  obstacle = street.obstacle_for(overhead, height, before, edit rng)
  unchanged = Trial { number, event: :cleared(obstacle), before, after: before, sproutings: [] }
  cut = before.pruned(obstacle) else {
    peril: Peril = if obstacle.strikes(before.pieces[0]) { :losing_the_nave } else { :toppling }
    return Trial { ..unchanged, event: :went_round(obstacle, peril) }
  }

  var lost = List<Size>()
  for index, piece in cut.pieces {
    invariant lost == newly_lost(before.pieces, cut.pieces, index)

    if piece.is_lost and not before.pieces[index].is_lost { lost.push(index) }
  }

  if lost.is_empty() { return unchanged }

  wanted = 4 + lost.size * 3 / 2
  grown = growth.answer_pruning(cut, rules, layouts, lost, wanted, edit rng)
  Trial {
    number,
    event: :pruned(obstacle, lost),
    before,
    after: grown.building,
    sproutings: grown.sproutings,
    is_out_of_stone: grown.is_out_of_stone,
  }
}

// Goes down the street that's given, or else the seed's own. Whatever the seed could choose is
// drawn from it even if it's given, so that writing a choice down doesn't change what happens next.
pub fn tow(seed: Int, rules: [Rule], given: Street? = none) -> List<Trial> uses nothing {
  claim result.size == if given is some(hazards) { hazards.size } else { street.usual_length }
  claim every index, trial in result { trial.number == index + 1 and is_true_record(trial, rules) }

  // Each trial meets the street's next hazard. On the seed's own, every bump is of a usual size,
  // and nothing overhead is below 24.0 m.
  claim if given is some(hazards) {
    every index, trial in result { is_meeting(trial.event, hazards[index]) }
  } else {
    every trial in result {
      match trial.event {
        :wobbled(met) => met.bump.least <= met.size <= met.bump.most
        :pruned(met, _) | :cleared(met) | :went_round(met, _) =>
          met.clearance >= promised.lowest_chosen_clearance()
      }
    }
  }

  // The convoy never passes under a bridge that's lower than the tip of the nave's gable.
  claim every trial in result {
    if trial.event is :pruned(met, _) | :cleared(met) and met.overhead == :bridge {
      met.clearance >= promised.gable_height()
    }
  }

  claim every trial in result { accounts_for_stone(trial, rules) }

  // Nothing happens to the building between trials.
  claim result[0].before == Cathedral.new()
  claim every index in 1..result.size { result[index].before == result[index - 1].after }

  // Nothing turns up on the finished building that the rules never asked for.
  claim has_no_strays(result[result.size - 1].after.pieces, rules)

  layouts = fanning.layouts(rules)
  var rng = random.new(seed), building = Cathedral.new(), trials = List<Trial>()
  drawn = street.lay_out(edit rng)
  hazards = given else drawn
  for index, hazard in hazards {
    invariant trials.size == index and building.pieces.size <= promised.most_pieces()
    invariant has_no_strays(building.pieces, rules)  // `adds_no_strays` keeps this true.
    invariant building == if index == 0 { Cathedral.new() } else { trials[index - 1].after }
    invariant every at, done in trials { done.number == at + 1 and is_true_record(done, rules) }
    invariant every at, done in trials { is_meeting(done.event, hazards[at]) }
    invariant if index > 0 { trials[0].before == Cathedral.new() }

    bumps_met = hazards[..index].count(earlier => earlier is :underfoot(_, _))
    trial = match hazard {
      :underfoot(bump, size) =>
        wobble(index + 1, building, bump, size, bumps_met, rules, layouts, edit rng)
      :overhead(overhead, height) =>
        duck(index + 1, building, overhead, height, rules, layouts, edit rng)
    }

    proof adds_no_strays(trial, rules)
    building = trial.after
    trials.push(trial)
  }

  trials
}

// The event that's recorded really happened, and it accounts for every change to the building.
spec fn is_true_record(trial: Trial, rules: [Rule]) -> Bool {
  opaque

  (before, after) = (trial.before.pieces, trial.after.pieces)
  is_unchanged = after == before and trial.sproutings.is_empty()
  match trial.event {
    :wobbled(wobble) => is_real_lean(trial.before, wobble)
      and is_grown(before, after, trial.sproutings, rules, :lean(wobble.lean.side))
    :pruned(obstacle, lost) => lost.size > 0
      and not is_in_way(before[0], obstacle)
      and lost == newly_lost(before, remains(before, obstacle), before.size)
      and is_over_wheels(remains(before, obstacle))
      and is_grown(remains(before, obstacle), after, trial.sproutings, rules, :pruning(lost))
    :cleared(obstacle) => is_unchanged
      and every piece in before { piece.is_lost or not is_in_way(piece, obstacle) }
    :went_round(obstacle, :losing_the_nave) => is_unchanged and is_in_way(before[0], obstacle)
    :went_round(obstacle, :toppling) => is_unchanged
      and not is_in_way(before[0], obstacle)
      and not is_over_wheels(remains(before, obstacle))
  }
}

// No more than 1,000 pieces have ever been added to the two that left the yard, and the stone is
// blamed only when it's short.
spec fn accounts_for_stone(trial: Trial, rules: [Rule]) -> Bool {
  built = trial.after.pieces.size
  built <= promised.most_pieces() and if trial.is_out_of_stone { growth.lacks_stone(built, rules) }
}

// It's this hazard, with the figure that was given. If none was, a bump is of a usual size, and an
// obstacle is at 24.0 m or more.
spec fn is_meeting(event: Event, hazard: Hazard) -> Bool {
  match event {
    :wobbled(wobble) => hazard is :underfoot(bump, size)
      and wobble.bump == bump
      and if size is some(given) {
        wobble.size == given
      } else {
        bump.least <= wobble.size <= bump.most
      }
    :pruned(obstacle, _) | :cleared(obstacle) | :went_round(obstacle, _) => hazard
        is :overhead(overhead, height)
      and obstacle.overhead == overhead
      and if height is some(given) {
        obstacle.clearance == 10 * given
      } else {
        obstacle.clearance >= promised.lowest_chosen_clearance()
      }
  }
}

// It's the lean that such a bump gives this building, and it's toward the side with the weight.
spec fn is_real_lean(building: Cathedral, wobble: Wobble) -> Bool {
  wobble.lean == street.lean_at(building.balance(), wobble.size)
    and (wobble.lean.side == :west) == (excess(building.pieces) < 0)
}

// The numbers, below `end`, of the pieces that stood before and don't after.
spec fn newly_lost(before: [Piece], after: [Piece], end: Int) -> [Int] {
  range_list(0, end).filter(number => after[number].is_lost and not before[number].is_lost)
}

spec fn has_no_strays(pieces: [Piece], rules: [Rule]) -> Bool {
  every number in cathedral.yard_pieces..pieces.size {
    any rule in rules { rule.shoots.has(pieces[number].kind) }
  }
}

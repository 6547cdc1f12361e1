// Tows a cathedral down the street, and records what happened at each hazard.
import random { Rng }
import ./cathedral { Cathedral, Obstacle, Overhead }
import ./growth { Sprouting }
import ./piece { Piece }
import ./rules { Rule }
import ./street { Bump, Lean }

// In each of these first trials, the engineer tries the next rule in the book.
const opening_trials = 3

pub data Wobble { bump: Bump, size: Int, lean: Lean }

pub type Event =
  | wobbled(Wobble)
  | pruned(Obstacle, lost: List<Size>)
  | cleared(Obstacle)     // It struck nothing.
  | went_round(Obstacle)  // The pruning would have toppled the building.

pub data Trial {
  number: Int,  // from 1
  event: Event,
  before: Cathedral,
  after: Cathedral,
  sproutings: List<Sprouting>,
}

pub fn Trial.added(self) -> [Piece] { @after.pieces[@before.pieces.size..] }

// The bigger it gets, the more the engineer thinks it needs.
fn pieces_wanted(number: Int, building: Cathedral) -> Int {
  if number <= opening_trials { 1 } else { 3 + building.standing().size * 2 / 5 }
}

fn wobble(number: Int, before: Cathedral, bump: Bump, rules: [Rule], edit rng: Rng) -> Trial {
  size = rng.between(bump.least, bump.most)
  lean = street.lean_at(before.balance(), size)
  favourite: Size? = if number <= opening_trials { number - 1 } else { none }
  wanted = pieces_wanted(number, before)
  grown = growth.answer_lean(before, rules, lean.side, wanted, favourite, edit rng)
  event = Event.wobbled(Wobble { bump, size, lean })
  Trial { number, event, before, after: grown.building, sproutings: grown.sproutings }
}

fn duck(number: Int, before: Cathedral, overhead: Overhead, rules: [Rule], edit rng: Rng) -> Trial {
  obstacle = street.obstacle_for(overhead, before, edit rng)
  unchanged = Trial { number, event: :cleared(obstacle), before, after: before, sproutings: [] }
  cut = before.pruned(obstacle) else return Trial { ..unchanged, event: :went_round(obstacle) }
  var lost = List<Size>()
  for index, piece in cut.pieces {
    if piece.is_lost and not before.pieces[index].is_lost { lost.push(index) }
  }

  if lost.is_empty() { return unchanged }

  wanted = 4 + lost.size * 3 / 2
  grown = growth.answer_pruning(cut, rules, lost, wanted, edit rng)
  Trial {
    number,
    event: :pruned(obstacle, lost),
    before,
    after: grown.building,
    sproutings: grown.sproutings,
  }
}

pub fn tow(seed: Int, rules: [Rule]) -> List<Trial> {
  var rng = random.new(seed), building = Cathedral.new(), trials = List<Trial>()
  for index, hazard in street.lay_out(edit rng) {
    trial = match hazard {
      :underfoot(bump) => wobble(index + 1, building, bump, rules, edit rng)
      :overhead(overhead) => duck(index + 1, building, overhead, rules, edit rng)
    }

    building = trial.after
    trials.push(trial)
  }

  trials
}

// Tows a cathedral down the street, and records what happened at each hazard.
import random { Rng }
import ./cathedral { Cathedral }
import ./growth { Sprouting }
import ./rules { Rule }
import ./street { Bump, Lean }

// In each of these first trials, the engineer tries the next rule in the book.
const opening_trials = 3

pub data Wobble { bump: Bump, size: Int, lean: Lean }

pub type Event = wobbled(Wobble)

pub data Trial {
  number: Int,  // from 1
  event: Event,
  before: Cathedral,
  after: Cathedral,
  sproutings: List<Sprouting>,
}

// The bigger it gets, the more the engineer thinks it needs.
fn pieces_wanted(number: Int, building: Cathedral) -> Int {
  if number <= opening_trials { 1 } else { 3 + building.standing().size * 2 / 5 }
}

fn wobble(number: Int, before: Cathedral, bump: Bump, rules: [Rule], edit rng: Rng) -> Trial {
  size = rng.between(bump.least, bump.most)
  lean = street.lean_at(before.balance(), size)
  favourite: Size? = if number <= opening_trials { number - 1 } else { none }
  wanted = pieces_wanted(number, before)
  grown = growth.answer_lean(before, rules, lean.side, wanted, favourite, edit rng)
  event = Event.wobbled(Wobble { bump, size, lean })
  Trial { number, event, before, after: grown.building, sproutings: grown.sproutings }
}

pub fn tow(seed: Int, rules: [Rule]) -> List<Trial> {
  var rng = random.new(seed), building = Cathedral.new(), trials = List<Trial>()
  for index, hazard in street.lay_out(edit rng) {
    trial = wobble(index + 1, building, hazard, rules, edit rng)
    building = trial.after
    trials.push(trial)
  }

  trials
}

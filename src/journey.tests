// These tests audit the record of a journey. They work out the physics again from the pieces, in
// floating point, and don't use the building's own sums.
import ./piece { Kind, Piece }
import ./rules as rulebook

fn wheels_of(pieces: [Piece]) -> List<F64> {
  var wheels: List<F64> = [-950.0, -350.0, 350.0, 950.0]
  for piece in pieces {
    if piece.kind == :buttress and not piece.is_lost and piece.tip.y - piece.leg == 0 {
      wheels.push(F64(piece.tip.x))
    }
  }

  wheels
}

fn centre_of(pieces: [Piece]) -> F64 {
  standing = pieces.filter(piece => not piece.is_lost)
  moment = standing.sum(piece => F64(piece.weight()) * F64(piece.centre().x))
  moment / standing.sum(piece => F64(piece.weight()))
}

// Positive if it's heavy to the east.
fn list_of(pieces: [Piece]) -> F64 {
  wheels = wheels_of(pieces)
  centre_of(pieces) - wheels.sum() / F64(wheels.size)
}

fn audit_building(pieces: [Piece]) {
  wheels = wheels_of(pieces)
  expect wheels.any(x => x < centre_of(pieces)) and wheels.any(x => x > centre_of(pieces))
  expect pieces[..2] == Cathedral.new().pieces
  for piece in pieces[1..] {
    host = pieces[piece.host]
    expect host.kind.bears_from <= piece.along <= host.kind.bears_to
    expect piece.tip.y - piece.leg >= 0
  }
}

// Every new piece belongs to one sprouting, which follows its rule and answers the trial's event.
fn audit_trial(trial: Trial, rules: [Rule]) {
  pieces = trial.after.pieces
  var next = trial.before.pieces.size
  for sprouting in trial.sproutings {
    rule = rules[sprouting.rule]
    expect sprouting.first == next
    next += rule.shoots.size
    shoots = pieces[sprouting.first..next]
    expect shoots.map(piece => piece.kind) == rule.shoots
    expect shoots.all(piece => piece.host == sprouting.site.host)
    expect not rule.is_for_stump and pieces[sprouting.site.host].kind == rule.from

    :wobbled(wobble) = trial.event
    push = list_of(pieces[..next]) - list_of(pieces[..sprouting.first])
    expect if wobble.lean.side == :west { push > 0.0 } else { push < 0.0 }
  }

  expect next == pieces.size
  :wobbled(wobble) = trial.event
  expect wobble.lean.tenths > 0
  expect (wobble.lean.side == :west) == (list_of(trial.before.pieces) < 0.0)
  expect pieces[..trial.before.pieces.size] == trial.before.pieces
}

fn audit(trials: [Trial], rules: [Rule]) {
  expect trials.size == street.trial_count
  for index, trial in trials {
    expect trial.number == index + 1
    expect trial.before == if index == 0 { Cathedral.new() } else { trials[index - 1].after }
    audit_building(trial.after.pieces)
    audit_trial(trial, rules)
  }
}

fn added(trial: Trial) -> List<Kind> {
  trial.after.pieces[trial.before.pieces.size..].map(piece => piece.kind)
}

test "the standard rules tell the story, and grow a thicket" {
  rules = rulebook.standard()
  trials = tow(each(1..=8), rules)
  audit(trials, rules)
  expect added(trials[0]) == [:buttress] and trials[0].after.pieces[2].is_rolling()
  expect trials[1].event is :wobbled(wobble) and wobble.lean.side == :east
  expect added(trials[1]) == [:spire]
  expect added(trials[2]) == [:buttress, :buttress]
  expect trials[13].after.standing().size > 150
}

test "with no rules, nothing sprouts" {
  trials = tow(1, [])
  audit(trials, [])
  expect trials[13].after == Cathedral.new()
}

test "the seed decides the journey" {
  rules = rulebook.standard()
  expect tow(5, rules) == tow(5, rules)
  expect tow(5, rules) != tow(6, rules)
}

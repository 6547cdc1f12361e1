// The lemmas that only the proofs inside journey.stet use.
part of journey

proof fn adds_no_strays(trial: Trial, rules: [Rule]) {
  require is_true_record(trial, rules) and has_no_strays(trial.before.pieces, rules)
  claim has_no_strays(trial.after.pieces, rules)

  (before, after) = (trial.before.pieces, trial.after.pieces)
  match trial.event {
    :wobbled(wobble) =>
      grows_no_strays(before, after, trial.sproutings, rules, :lean(wobble.lean.side))
    :pruned(obstacle, lost) =>
      grows_no_strays(remains(before, obstacle), after, trial.sproutings, rules, :pruning(lost))
    :cleared(_) | :went_round(_, _) => {}
  }
}

proof fn grows_no_strays(
  before: [Piece],
  after: [Piece],
  sproutings: [Sprouting],
  rules: [Rule],
  cause: growth.Cause,
) {
  require is_grown(before, after, sproutings, rules, cause) and has_no_strays(before, rules)
  claim has_no_strays(after, rules)

  if sproutings.last() is some(last) {
    grows_no_strays(before, after[..last.first], sproutings[..sproutings.size - 1], rules, cause)
  }
}

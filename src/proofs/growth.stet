// The terms and lemmas that only the proofs inside growth.stet use.
part of growth

spec fn all_apply(choices: [Bud], pieces: [Piece], rules: [Rule]) -> Bool {
  every bud in choices {
    bud.rule < rules.size and applies(pieces, bud.site, rules[bud.rule])
  }
}

// `after` is `before` and one sprouting, from one of these buds.
spec fn is_sprouted(
  before: [Piece],
  after: [Piece],
  sprouting: Sprouting,
  choices: [Bud],
  rules: [Rule],
) -> Bool {
  follows_rule(after, sprouting, rules)
    and after[..sprouting.first] == before
    and choices.any(bud => bud.site == sprouting.site)
}

spec fn is_step(before: Growth, after: Growth, choices: [Bud], rules: [Rule]) -> Bool {
  opaque

  last = after.sproutings.last() else return false
  after.sproutings[..after.sproutings.size - 1] == before.sproutings
    and is_sprouted(before.building.pieces, after.building.pieces, last, choices, rules)
}

// If one building's offset is less than another's when both are rounded down, it really is less.
proof fn offsets_in_order(one: Cathedral, other: Cathedral, x: Int, y: Int) {
  spec a = excess(one.pieces)
  spec b = spread(one.pieces)
  spec c = excess(other.pieces)
  spec d = spread(other.pieces)

  require x == (10 * a).floor_div(b) and y == (10 * c).floor_div(d)

  claim if x < y { a * d < c * b }

  if x < y {
    prove 10 * a < y * b
    prove y * d <= 10 * c
    prove 10 * a * d < y * b * d
    prove y * d * b <= 10 * c * b
  }
}

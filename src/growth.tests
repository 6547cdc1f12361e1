import random
import ./books
import ./journey
import ./physics { list_of }
import ./piece { Kind }
import ./rules as rulebook

// Of 40 shapes for this rule on this host, how many have room and shift the weight a millimetre or
// more toward level.
fn helpful_shapes(building: Cathedral, host: Size, rule: Rule, edit rng: Rng) -> Int {
  was = list_of(building.pieces)
  var count = 0
  for _ in 0..40 {
    proposal =
      propose(building, [rule], Bud { site: Site { host }, rule: 0 }, edit rng) else continue
    shift = list_of(proposal.building.pieces) - was
    if (if was < 0.0 { shift } else { -shift }) >= 0.1 { count += 1 }
  }

  count
}

// Shapes are random, so the engineer can fairly miss a place where hardly any of them would do.
fn check_nothing_would_help(building: Cathedral, book: [Rule]) {
  var rng = random.new(0)
  for host, piece in building.pieces {
    for rule in book {
      if piece.is_lost or rule.is_for_stump or rule.from != piece.kind { continue }
      expect helpful_shapes(building, host, rule, edit rng) < 6
    }
  }
}

// A line is repeated to favour it, which makes the others hard to come upon by chance.
test "a wobble goes unanswered only if no rule has a good place to answer it" (
  seed: Int,
  first: Kind,
  edits: books.Edits,
  favoured: u8,
  repeats: u8,
) {
  set_time_limit(120s)
  book = books.edited(first, edits)
  padded = book + List.filled(4 * Int(repeats), book[Int(favoured) % book.size])
  for trial in journey.tow(seed, padded) {
    if trial.event is :wobbled(_) and trial.added().is_empty() {
      check_nothing_would_help(trial.before, book)
    }
  }
}

test "a wobble is answered when a crowded thicket has only a few good places left" {
  (seed, number) = each((2379, 13), (6736, 11), (10_527, 14))
  trial = journey.tow(seed, rulebook.standard())[number - 1]
  expect trial.event is :wobbled(_) and trial.added().size > 0
}

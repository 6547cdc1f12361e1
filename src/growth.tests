import ./journey
import ./rules as rulebook

test "a wobble is answered when a crowded thicket has only a few good places left" {
  (seed, number) = each((2379, 13), (6736, 11), (10_527, 14))
  trial = journey.tow(seed, rulebook.standard())[number - 1]
  expect trial.event is :wobbled(_) and trial.added().size > 0
}

import ./books
import ./journey
import ./rules

test "a sketch leans the way that its note says, and shows what's new and what's lost" {
  for trial in journey.tow(2, rules.standard()) {
    (shapes, caption) = scene(trial)
    expect shapes.any(shape => shape.stroke == :red_ink) == (trial.added().size > 0)
    expect shapes.any(shape => shape.stroke == :pencil) == (trial.event is :pruned(_, _))
    if trial.event is :wobbled(wobble) {
      // The trailers are drawn last, and their wheels last of all, from west to east.
      (west, east) = (shapes[shapes.size - 2].points[0], shapes[shapes.size - 1].points[0])
      slope = (east.y - west.y).atan2(east.x - west.x).to_degrees()
      expect caption.ends_with(", {slope.abs().to_fixed(1)}°")
      expect (slope > 0.0) == (wobble.lean.side == :west)
    }
  }
}

test "a sketch of going round says so, and shows nothing new or lost" {
  (shapes, caption) = scene(journey.tow(2, rules.parse(books.top_heavy))[11])
  expect caption == "went round" and shapes.all(shape => shape.stroke == :ink)
}

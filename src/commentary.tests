import ./journey
import ./rules

test "every word of the notes is written, in order, inside the column" {
  seed = each(1..=3)
  written = notes.write(seed, journey.tow(seed, each(rules.standard(), [])))
  lines = arrange_within(written, Bounds { low: vec(0.0, 0.0), high: vec(560.0, 1900.0) })
  expect lines.map(line => line.text).join(" ") == written.map(note => note.text()).join(" ")
  expect lines.all(
    line => line.start.x + line.hand.width(line.text) <= 560.01 and line.start.y <= 1900.0
  )
  expect lines.all(line => line.hand.size > 18.0)
  expect lines[0].hand.fluster == 0.0 and lines.any(line => line.hand.fluster == 1.0)
}

import random
import ./journey
import ./reading
import ./rules
import ./street { Hazard }
import ./streets

test "every word of the notes is written, in order, inside the column" {
  seed = each(1..=3)
  written = notes.write(seed, journey.tow(seed, each(rules.standard(), [])))
  lines = arrange_within(written, Bounds { low: vec(0.0, 0.0), high: vec(560.0, 1900.0) })
  expect lines.map(line => line.text).join(" ") == written.map(note => note.text()).join(" ")
  expect lines.all(
    line => line.start.x + line.hand.width(line.text) <= 560.01 and line.start.y <= 1900.0
  )
  expect lines.all(line => line.hand.size > 18.0)
  expect lines[0].hand.fluster == 0.0 and lines.any(line => line.hand.fluster == 1.0)
}

// The hand of each note's heading.
fn flusters(length: Size) -> List<F64> {
  trials = journey.tow(1, [], List.filled(length, Hazard.underfoot(:kerb, none)))
  arrange(notes.write(1, trials), 560.0, 20.0)
    .filter(line => line.text.starts_with("Trial "))
    .map(line => line.hand.fluster)
}

test "a trial is written in the same hand, however long the street is" {
  (length, longest) = (each(1..=20), flusters(20))
  expect flusters(length) == longest[..length]
  expect longest[..5].all(fluster => fluster < 0.1) and longest[13..].all(fluster => fluster == 1.0)
}

test "on a street of any length, the notes fill the column, and no line touches another" {
  set_time_limit(120s)
  (length, book) = (each(1, 2, 5, 9, 13, 14, 15, 18, 20), each(rules.standard(), []))
  written = notes.write(length, journey.tow(length, book, streets.gentle(length)))
  area = Bounds { low: vec(0.0, 0.0), high: vec(565.0, 1935.0) }
  lines = arrange_within(written, area)
  expect lines.map(line => line.text).join(" ") == written.map(note => note.text()).join(" ")
  expect lines.all(
    line => line.hand.size > 16.0 and line.start.x + line.hand.width(line.text) <= 565.01
  )
  expect 1800.0 < lines[lines.size - 1].start.y <= 1935.01

  // A line's underlining comes straight after it, and counts as part of it.
  var sheet = Sheet(random.new(length)), above = Set<(Int, Int)>(), current = Set<(Int, Int)>()
  draw(edit sheet, written, area)
  for tag in sheet.html().xml().lines() {
    if tag.contains("aria-label") { above.add_all(replace(edit current, Set())) }
    squares = reading.squares_inked(tag)
    expect not squares.has_any(above)
    current.add_all(squares)
  }
}

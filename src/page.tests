import ./journey
import ./rules

// Everything that's written on the page, in the order that it was written.
fn writing(svg: Str) -> Text {
  labels = svg.split_text("aria-label=\"").map(rest => "{rest.cut('"').0}")
  labels[1..].join(" ")
}

test "the page carries the notes word for word, and the same seed gives the same page" {
  (seed, book) = (each(1, Int.min_value()), each(rules.standard(), []))
  trials = journey.tow(seed, book)
  svg = render(seed, book, trials)
  expect writing(svg).contains("Street no. {seed}.")
  expect writing(svg).ends_with(notes.write(seed, trials).map(note => note.text()).join(" "))
  expect not svg.contains("NaN") and not svg.contains("inf")
  expect svg == render(seed, book, journey.tow(seed, book))
}

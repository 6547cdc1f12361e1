import ./journey

test "each rule is listed with the number of times that it was used" {
  book = rules.parse("nave -> buttress\nrose -> bell")
  trials = journey.tow(1, book)
  buttresses = trials[13].after.pieces.count(piece => piece.kind == :buttress)
  expect buttresses > 0
  expect entries(book, trials) == ["nave -> buttress ×{buttresses}", "rose -> bell ×0"]
}

test "a book that's too long for the page says what's left out" {
  listed = entries(rules.parse("rose ->{" bell".repeat(50)}\n".repeat(54)), [])
  expect listed.size == 48 and listed[47] == "and 7 more" and listed[0].ends_with("... ×0")
}

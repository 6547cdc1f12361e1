test "a view turns the street the right way up, and a sketch leaves out fine lines" {
  var sheet = Sheet(random.new(1))
  view = View { origin: vec(100.0, 50.0), scale: 0.5, pen_width: 1.0, shows_fine: false }
  stroke = line([vec(0.0, 0.0), vec(10.0, 20.0)])
  sheet.draw(view, [stroke, stroke.fine()])
  expect sheet.html().text().count("<path") == 1
  expect sheet.html().text().contains("M100 50L105 40")
}

test "a solid shape comes back to where it began" {
  var sheet = Sheet(random.new(1))
  sheet.stroke(solid(:gold, box(0.0, 0.0, 5.0, 5.0)))
  expect sheet.html().text().contains("M0 0L5 0L5 5L0 5L0 0")
}

test "a view turns the street the right way up, and a sketch leaves out fine lines" {
  var sheet = Sheet(random.new(1))
  view = View { origin: vec(100.0, 50.0), scale: 0.5, pen_width: 1.0, shows_fine: false }
  stroke = line([vec(0.0, 0.0), vec(10.0, 20.0)])
  sheet.draw(view, [stroke, stroke.fine()])
  expect sheet.html().text().count("<path") == 1
  expect sheet.html().text().contains("M100 50L105 40")
}

test "a solid shape comes back to where it began" {
  var sheet = Sheet(random.new(1))
  sheet.stroke(solid(:gold, box(0.0, 0.0, 5.0, 5.0)))
  expect sheet.html().text().contains("M0 0L5 0L5 5L0 5L0 0")
}

test "a fitted view keeps wide and tall things inside their area" {
  shape = solid(:stone, each(box(-900.0, 0.0, 100.0, 50.0), box(10.0, 0.0, 20.0, 800.0)))
  area = Bounds { low: vec(100.0, 100.0), high: vec(600.0, 500.0) }
  view = View.fitting([shape], area, 1.0, true)
  expect view.scale == 0.5 and shape.points.all(point => area.has(view.place(point)))
}

test "the pen gets finer for a huge building, but never vanishes" {
  (scale, pen_width) = each((4.0, 2.0), (0.75, 1.5), (0.01, 1.0))
  view = View { origin: vec(0.0, 0.0), scale, pen_width: 2.0, shows_fine: true }
  expect view.with_finer_pen_below(1.0).pen_width == pen_width
}

test "a shape is cut off level, and an open one isn't closed" {
  peak: List<Vec> = [vec(0.0, 0.0), vec(8.0, 0.0), vec(4.0, 4.0)]
  expect solid(:stone, peak).below(4.0) == solid(:stone, peak)
  expect solid(:stone, peak).below(2.0) == solid(:stone, peak[..2] + [vec(6.0, 2.0), vec(2.0, 2.0)])
  expect line(peak).below(2.0) == line(peak[..2] + [vec(6.0, 2.0)])
  expect line(peak).below(-1.0) is none
}

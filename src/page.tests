import ./journey
import ./masonry
import ./piece { Kind, Point, Shoot }
import ./reading { arrows_in, crosses, extent_of_words, is_inside, labels_in, marks_in }
import ./rules
import ./streets

// Everything that's written on the page, in the order that it was written.
fn writing(svg: Str) -> Text { labels_in(svg).map(label => label.0).join(" ") }

fn check_nothing_runs_off(svg: Str) {
  whole = bounds(0.0, 0.0, F64(paper.width), F64(paper.usual_height))
  expect marks_in(svg).all(mark => mark.corners.all(corner => whole.has(corner)))
  expect labels_in(svg).all(label => whole.has(label.1))
}

test "the page carries the notes word for word, and the same seed gives the same page" {
  (seed, book) = (each(1, Int.min_value()), each(rules.standard(), []))
  trials = journey.tow(seed, book)
  svg = render(seed, book, trials)
  expect writing(svg).contains("Street no. {seed}.")
  expect writing(svg).ends_with(notes.write(seed, trials).map(note => note.text()).join(" "))
  expect not svg.contains("NaN") and not svg.contains("inf")
  expect svg == render(seed, book, journey.tow(seed, book))
}

// Their own tests say what the sketches and the large drawing show. A shaky hand moves no corner.
test "the page carries the sketches and the finished building, and nothing runs off it" {
  book = rules.standard()
  trials = journey.tow(4, book)
  var sheet = Sheet(random.new(0))
  arrows = sketches.draw(edit sheet, trials, sketch_area(14))
  _ = figure.draw(edit sheet, trials[13].after, figure_area(14), arrows)
  (drawings, svg) = (sheet.html().xml(), render(4, book, trials))

  (wanted, marks) = (marks_in(drawings), marks_in(svg))
  start = marks.find(wanted[0]) else panic("the first sketch is missing")
  expect marks[start..start + wanted.size] == wanted
  expect writing(svg).contains(writing(drawings))
  check_nothing_runs_off(svg)
}

test "the page lists each rule, with how many times it gave its pieces" {
  book = rules.standard()
  trials = journey.tow(4, book)
  labels = labels_in(render(4, book, trials)).map(label => label.0)
  heading = labels.find("Rules, and times used") else panic("the rules are missing")
  var given = List<Kind>()
  for index, rule in book {
    (text, some(times)) = labels[heading + 1 + index].cut_text(" ×") else panic("there's no count")
    expect text == rule.text()
    for _ in 0..(times.to_int() else panic("not a number")) { given += rule.shoots }
  }

  built = trials[13].after.pieces[2..].map(piece => piece.kind)
  expect given.sorted_by(kind => Int(kind)) == built.sorted_by(kind => Int(kind))
}

test "three rules added to the standard ones each get their count" {
  book = rules.parse(rules.standard_text + "gargoyle -> gargoyle rose\nbell -> rose\nrose -> bell")
  labels = labels_in(render(9, book, journey.tow(9, book))).map(label => label.0)
  expect book.size == 25 and not labels.has("and 2 more")
  expect labels.filter(label => label.contains(" ×")).map(label => "{label.cut_text(" ×").0}")
    == book.map(rule => rule.text())
}

// No two are alike, and they're as long as a rule of three pieces gets.
fn wordy_book(size: Size) -> List<Rule> {
  kinds = [Kind.buttress, :gargoyle, :pinnacle]
  List.filled_by(size, index => {
    shoots = [1, 3, 9].map(place => kinds[index / place % 3])
    Rule { is_for_stump: true, from: kinds[index / 27], shoots }
  })
}

// A long limb to the east puts the nave at the far west, so the bishop's arrow lies at its lowest.
test "a book of any length is listed up to 48 lines, legibly, on the paper and clear of all else" {
  set_time_limit(120s)
  (book, reach) = (wordy_book(each(1..=50)), each(0, 40_000))
  limb = Shoot { kind: :arch, along: 100, reach: Point { x: reach, y: 900 }, scale: 20 }
  trial = journey.tow(1, [], [:underfoot(:kerb, none)])[0]
  svg = render(1, book, [
    Trial { ..trial, after: trial.after.with_shoots(1, [limb]) else panic("it fell") },
  ])

  counted = book.map(rule => "{rule.text()} ×0")
  wanted = if book.size <= 48 { counted } else { counted[..47] + ["and {book.size - 47} more"] }
  labels = labels_in(svg).map(label => label.0)
  first = 1 + (labels.find("Rules, and times used") else panic("the rules are missing"))
  expect labels[first..first + wanted.size + 1] == wanted + ["Detail: bishop"]

  (paper, marks) = (reading.paper_in(svg), marks_in(svg))
  boxes = labels.map(label => extent_of_words(svg, label) else panic("it's written"))
  for index in first..first + wanted.size {
    (box, above) = (boxes[index], boxes[index - 1])
    expect paper.has(box.low) and paper.has(box.high) and box.size().y > 10.0
    expect box.low.y > above.high.y or box.low.x > above.high.x
    expect boxes.count(other => other.overlaps(box)) == 1
    expect not marks.any(
      mark => Bounds.around(mark.corners).overlaps(box) and crosses(mark.corners, box)
    )
  }
}

const thicket_with_a_cut_rule = """
  nave -> buttress
  buttress -> spire
  spire -> buttress buttress
  spire -> arch gargoyle
  buttress -> tower
  tower -> arch arch
  tower -> buttress chapel
  arch -> spire
  arch -> buttress chapel
  arch -> tower bell
  arch -> arch rose
  chapel -> pinnacle gargoyle
  gargoyle -> gargoyle
  cut spire -> chapel bell
  """

test "twin towers, and other pieces that crowd one joint, grow and are counted on the page" {
  (seed, text, line) = each(
    (1, "nave -> arch\narch -> tower tower", 1),
    (2, "nave -> buttress\nbuttress -> chapel chapel\nchapel -> buttress", 1),
    (3, "nave -> buttress\nbuttress -> spire spire spire\nspire -> buttress buttress", 1),
    (4, "nave -> bell bell bell", 0),
    (5, thicket_with_a_cut_rule, 13),
  )
  book = rules.parse(text)
  labels = labels_in(render(seed, book, journey.tow(seed, book))).map(label => label.0)
  entry = labels.first_where(label => label.starts_with("{book[line].text()} ×"))
  expect entry is some(counted) and not counted.ends_with("×0")
}

test "on street 17, the gargoyle's arrow reaches it, and the chapel's misses the wheel's words" {
  book = rules.standard()
  svg = render(17, book, journey.tow(17, book))
  [to_gargoyle, _, to_chapel, _to_bishop] =
    arrows_in(svg).last_items(4) else panic("there are four")
  stone = marks_in(svg)
    .last_where(mark => mark.fill != "none" and is_inside(mark.corners, to_gargoyle[8]))
  coats = [ink.Colour.lichen, :marble, :sandstone, :moss, :basalt, :ironstone]
  expect coats.any(coat => stone?.fill == coat.code)

  expect ["gargoyle's gargoyle", "wheel (aspirational)", "Our Lady of the Overhang"].all(
    text => extent_of_words(svg, text) is some(words) and not crosses(to_chapel, words)
  )
}

test "at any length, the page has a sketch and a note for each hazard, and nothing runs off it" {
  set_time_limit(120s)
  (length, book) = (each(1, 4, 5, 11, 15, 20), rules.standard())
  trials = journey.tow(3, book, streets.gentle(length))
  svg = render(3, book, trials)
  labels = labels_in(svg)
  expect writing(svg).contains("Street no. 3.")
  expect writing(svg).ends_with(notes.write(3, trials).map(note => note.text()).join(" "))
  expect labels.filter_map(label => label.0.to_int()) == List.filled_by(length, index => index + 1)
  check_nothing_runs_off(svg)

  // The finished building is below the sketches, and clear of the arrow from the last one.
  building = figure.footprint(trials[length - 1].after, figure_area(length))
  expect building.all(box => box.low.y > sketch_area(length).high.y)
  last_arrow = arrows_in(svg)[length - 1]
  expect not building.any(box => crosses(last_arrow, box))
}

// Whether a quarter or more of this mark shows from behind those that are drawn after it.
fn is_in_sight(marks: [reading.Mark], index: Size) -> Bool {
  outline = marks[index].corners
  own = reading.grid_over(Bounds.around(outline)).filter(point => is_inside(outline, point))
  in_front = marks[index + 1..].filter(mark => mark.fill != "none" and mark.stroke != "none")
  4 * own.count(point => not in_front.any(mark => is_inside(mark.corners, point))) >= own.size
}

test "the note and the foot count just the bells that the large drawing shows" {
  (seed, book) = (each(4, 1, 2, 3), rules.parse("cut tower -> bell"))
  svg = render(seed, book, journey.tow(seed, book, [:overhead(:bridge, 200)]))
  marks = marks_in(svg)
  var bells = 0
  for index, mark in marks {
    is_bell = mark.is_in(:gold, :ink)
      and mark.corners.size == 13
      and mark.corners[0].y < mark.corners[5].y - 50.0
    if is_bell and is_in_sight(marks, index) { bells += 1 }
  }

  expect bells > 0 and writing(svg).contains("Lost 1 piece. {bells} grew back.")
  expect writing(svg).contains(" bell ×{bells} ")
}

test "a bridge at 20.0 m takes the yard's tower out of the large drawing" {
  (book, (height, is_cut)) = (rules.standard(), each((200, true), (235, false)))
  trials = journey.tow(5, book, [:overhead(:bridge, height)])
  svg = render(5, book, trials)
  expect writing(svg).contains("Low bridge at 20.0 m. Lost 1 piece.") == is_cut
  expect writing(svg).contains("Bushier.") == is_cut

  var sheet = Sheet(random.new(0))
  view = figure.draw(edit sheet, trials[0].after, figure_area(1))
  marks = marks_in(svg)
  for shape in masonry.shapes(trials[0].before.pieces[1], 1) {
    expect marks.any(mark => mark.shows(shape, view)) != is_cut
  }
}

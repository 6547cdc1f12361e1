import random
import ./books
import ./cathedral { Overhead }
import ./journey
import ./piece { Point, Shoot }
import ./reading { contrast, red_green_blue }
import ./rules
import ./street { Hazard }
import ./streets
import ./vec { Vec }

test "a sketch leans the way that its note says, and shows what's new and what's lost" {
  for trial in journey.tow(2, rules.standard()) {
    (shapes, caption) = scene(trial)
    expect shapes.any(shape => shape.stroke == :red_ink) == (trial.added().size > 0)
    expect shapes.any(shape => shape.stroke == :pencil) == (trial.event is :pruned(_, _))
    if trial.event is :wobbled(wobble) {
      // The trailers are drawn last, and their wheels last of all, from west to east.
      (west, east) = (shapes[shapes.size - 2].points[0], shapes[shapes.size - 1].points[0])
      slope = (east.y - west.y).atan2(east.x - west.x).to_degrees()
      expect caption.ends_with(", {slope.abs().to_fixed(1)}°")
      expect (slope > 0.0) == (wobble.lean.side == :west)
    }
  }
}

test "a sketch of going round says so, and shows nothing new or lost" {
  (shapes, caption) = scene(journey.tow(2, rules.parse(books.top_heavy))[11])
  expect caption == "went round" and shapes.all(shape => shape.stroke == :ink)
}

test "a sketch has each piece once: red if it's new, pencil if it was just lost, or else ink" {
  for trial in journey.tow(2, rules.standard()) {
    var expected = List<(Colour, List<Vec>)>()
    for number, piece in reverse trial.after.pieces {
      was = trial.before.pieces.get(number)
      if was is some(earlier) and earlier.is_lost { continue }
      colour: Colour = if was is none { :red_ink } else if piece.is_lost { :pencil } else { :ink }
      outlines = masonry.shapes(piece, number).filter(shape => not shape.is_fine)
      expected += outlines.map(shape => (colour, shape.points))
    }

    drawn = building(trial).map(shape => (shape.stroke, shape.points))
    expect drawn == expected.sorted_by(outline => outline.0 != :pencil)
  }
}

// The height of the lowest of these shapes that reaches right across the stonework.
fn underside_of(shapes: [Shape], stonework: Bounds) -> F64 {
  spans = shapes
    .map(shape => ink.extent([shape]))
    .filter(span => span.low.x < stonework.low.x and span.high.x > stonework.high.x)
  spans.map(span => span.low.y).min_by(y => y) else panic("something spans it")
}

test "an obstacle is drawn across the whole building, at the height in its caption" {
  for trial in journey.tow(2, each(rules.standard(), [])) {
    obstacle = match trial.event {
      :pruned(met, _) | :cleared(met) => met
      :wobbled(_) | :went_round(_, _) => continue
    }

    (shapes, caption) = scene(trial)
    (stonework, height) = (building(trial), F64(obstacle.clearance))
    expect caption == "{obstacle.overhead.name}, {(height / 100.0).to_fixed(1)} m"
    expect shapes.last_items(stonework.size) == stonework
    expect underside_of(shapes, ink.extent(stonework)) == height
  }
}

test "every trial is drawn, in order, with its number and its caption" {
  (trials, area) = (journey.tow(2, rules.standard()), bounds(0.0, 0.0, 1630.0, 420.0))
  var sheet = Sheet(random.new(1))
  _ = draw(edit sheet, trials, area)
  svg = sheet.html().xml()
  expect reading.labels_in(svg).map(label => label.0)
    == trials.flat_map(trial => ["{trial.number}", scene(trial).1])

  // Only new stonework is washed in pink.
  expect reading.marks_in(svg).count(mark => mark.is_in(:blush, :red_ink))
    == trials.sum(trial => building(trial).count(shape => shape.fill == :blush))
}

// Its hue is within 25° of pure red. That takes in pink and brick, but not timber.
fn is_reddish(code: Str) -> Bool {
  if code == "none" { return false }
  [red, green, blue] = red_green_blue(code) else panic("there are three")
  60.0 * (green - blue).abs() < 25.0 * (red - min(green, blue))
}

fn fill_code(shape: Shape) -> Str {
  if shape.is_shaded { shape.fill.shaded_code } else { shape.fill.code }
}

test "in a sketch only what's new is red, and what's new or lost stands out from any obstacle" {
  for trial in journey.tow(each(2, 17, 664), rules.standard()) {
    (shapes, stonework) = (scene(trial).0, building(trial))
    hazard = shapes[..shapes.size - stonework.size]
    for shape in hazard + stonework.filter(old_piece => old_piece.stroke != :red_ink) {
      expect not is_reddish(fill_code(shape)) and not is_reddish(shape.stroke.code)
    }

    if trial.event is :wobbled(_) { continue }
    for behind in hazard.filter(shape => shape.fill != :bare) {
      for shape in stonework.filter(piece => piece.stroke != :ink) {
        if shape.points.any(point => reading.is_inside(behind.points, point)) {
          expect contrast(shape.stroke.code, fill_code(behind)) >= 3.0
        }
      }
    }
  }
}

test "each sketch has a cell of its own, in reading order, however many there are" {
  count = each(1..=20)
  area = bounds(125.0, 130.0, 1630.0, height(count))
  found = cells(count, area)
  expect found.size == count
  for index, cell in found {
    expect area.grown(0.01).has(cell.low) and area.grown(0.01).has(cell.high)
    expect cell.size().x > 230.0 and cell.size().y > 189.0
    for earlier in found[..index] {
      expect earlier.high.y <= cell.low.y
        or (earlier.low.y == cell.low.y and earlier.high.x < cell.low.x + 0.01)
    }
  }
}

// Its drawing is above its number and its caption, and all three are inside the cell.
fn check_sketch_fits(trial: Trial, count: Int) {
  cell = cells(count, bounds(0.0, 0.0, 1630.0, height(count)))[0]
  var sheet = Sheet(random.new(1))
  draw_one(edit sheet, trial, cell)
  svg = sheet.html().xml()
  marks = reading.marks_in(svg)
  drawing = Bounds.around(marks[..marks.size - 1].flat_map(mark => mark.corners))
  badge = Bounds.around(marks[marks.size - 1].corners)
  caption = reading.extent_of_words(svg, scene(trial).1) else panic("there's a caption")
  expect [drawing, badge, caption].all(
    part => cell.grown(0.1).has(part.low) and cell.has(part.high)
  )
  expect drawing.high.y <= min(badge.low.y, caption.low.y) + 0.1
}

test "a sketch stays inside its cell, and off its caption" {
  count = each(1, 4, 8, 14, 20)
  for trial in journey.tow(2, rules.standard()) { check_sketch_fits(trial, count) }
}

// A tall building with no casters can lean by more than a right angle.
test "a sketch stays inside its cell, and off its caption, however far the building leans" {
  trial = journey.tow(2, rules.standard(), List.filled(6, Hazard.underfoot(:manhole, none)))[5]
  :wobbled(wobble) = trial.event else panic("it's a bump")
  lean = street.Lean { side: each(:west, :east), tenths: each(300, 900, 1800, 2500) }
  check_sketch_fits(Trial { ..trial, event: :wobbled(Wobble { ..wobble, lean }) }, each(1, 20))
}

test "the last arrow stops short of the finished building" {
  (trials, area) =
    (journey.tow(1, [], [:underfoot(:kerb, none)]), bounds(0.0, 0.0, 1630.0, height(1)))
  building = bounds(0.0, area.high.y + 40.0, 1630.0, 1000.0)
  var sheet = Sheet(random.new(1))
  expect draw(edit sheet, trials, area).any(part => part.overlaps(building))
  expect not draw(edit sheet, trials, area, [building]).any(part => part.overlaps(building))
}

test "the building stays legible under an obstacle of any height, whose caption is true" {
  (overhead, tenths) = (each(Overhead.all), each(240, 350, 360, 600, 2000, 9999))
  hazards = List.filled(each(0, 6), Hazard.underfoot(:kerb, none)) + [:overhead(overhead, tenths)]
  trial = journey.tow(2, rules.standard(), hazards)[hazards.size - 1]
  (shapes, caption) = scene(trial)
  expect caption == "{overhead.name}, {tenths / 10}.{tenths % 10} m"

  (area, stonework) = (bounds(0.0, 0.0, 213.0, 155.0), ink.extent(building(trial)))
  expect view_within(shapes, area).scale >= 0.55 * view_within(building(trial), area).scale

  // It's at its true height, or else it's clear of the building and both supports are broken.
  underside = underside_of(shapes, stonework)
  gaps = shapes.count(shape => shape.stroke == :bare)
  expect if gaps == 0 {
    underside == 10.0 * F64(tenths)
  } else {
    gaps == 2 and stonework.high.y < underside < 10.0 * F64(tenths)
  }

  check_sketch_fits(trial, 20)
}

test "a low obstacle is drawn at its true height, and neither it nor the building hides the other" {
  (overhead, tenths) = (each(Overhead.all), each(30, 58, 109, 110, 163, 164, 200, 239))
  hazards = List.filled(each(0, 6), Hazard.underfoot(:kerb, none)) + [:overhead(overhead, tenths)]
  trial = journey.tow(2, each(rules.standard(), []), hazards)[hazards.size - 1]
  (shapes, caption) = scene(trial)
  detour = if overhead == :bridge and tenths < 164 { ", went round" } else { "" }
  expect caption == "{overhead.name}, {tenths / 10}.{tenths % 10} m{detour}"

  stonework = building(trial)
  (extent, obstacle) = (ink.extent(stonework), shapes[stonework.size..])
  expect shapes[..stonework.size] == stonework
  expect obstacle.all(part => part.fill == :bare or not ink.extent([part]).overlaps(extent))
  expect obstacle.all(part => part.stroke == :ink and not is_reddish(fill_code(part)))
  expect underside_of(obstacle, extent) == 10.0 * F64(tenths)

  area = bounds(0.0, 0.0, 213.0, 155.0)
  expect view_within(shapes, area).scale >= 0.75 * view_within(stonework, area).scale
  for count in [1, 14, 20] { check_sketch_fits(trial, count) }
}

// Low wires take the spires off both sides, so they seldom topple it. These are lowered afterward.
test "low wires that would have toppled the building are sketched, with their height" {
  trial = journey.tow(2, rules.parse(books.top_heavy))[11]
  wires = Obstacle { overhead: :wires, clearance: 580 }
  (shapes, caption) = scene(Trial { ..trial, event: :went_round(wires, :toppling) })
  expect caption == "wires, 5.8 m, went round"
  expect shapes[shapes.size - 1].points.all(point => point.y == 580.0)
}

// How wide and how high a trial's obstacle comes out on the page, among this many sketches.
fn size_of_obstacle(trial: Trial, obstacle: Obstacle, count: Int) -> Vec {
  var sheet = Sheet(random.new(1))
  draw_one(edit sheet, trial, cells(count, bounds(0.0, 0.0, 1630.0, height(count)))[0])
  parts = scenery.overhead(obstacle.overhead, 0.0, 1.0, 1.0).size

  // It's drawn last, but for the ring around the trial's number.
  marks = reading.marks_in(sheet.html().xml()).last_items(parts + 1)[..parts]
  Bounds.around(marks.flat_map(mark => mark.corners)).size()
}

// With the standard rules, the wires of this street are about 200 wide and 18 high.
test "a low bridge and low wires can be made out beside a mast of chapels" {
  set_time_limit(120s)
  hazards = List.filled(18, Hazard.underfoot(:pothole, none))
    + [:overhead(:bridge, 45), :overhead(:wires, 58)]
  trials = journey.tow(4, rules.parse("nave -> chapel\nchapel -> chapel"), hazards)
  for trial in trials[18..] {
    :went_round(obstacle, _) | :cleared(obstacle) = trial.event else panic("it loses nothing")
    size = size_of_obstacle(trial, obstacle, 20)
    expect size.x > 130.0 and size.y > 18.0
  }
}

type Storeys = Int where 1 <= it <= 200
type Splay = Int where 0 <= it <= 900

// Two masts of towers on the nave, which lean apart by this much for each 10 m that they rise.
fn with_masts(storeys: Storeys, splay: Splay) -> cathedral.Cathedral {
  var building = cathedral.Cathedral.new()
  for index in 0..2 * storeys {
    (host, along) = if index < 2 { (0, 50) } else { (index, 100) }
    reach = Point { x: if index % 2 == 0 { splay } else { -splay }, y: 1000 }
    building = building.with_shoots(host, [Shoot { kind: :tower, along, reach, scale: 62 }])
      else panic("it fell")
  }

  building
}

test "a low obstacle is plain, and at its true height against the nave, however tall the building" (
  storeys: Storeys,
  splay: Splay,
  overhead: Overhead,
  tenths: streets.LowHeight,
) {
  set_time_limit(120s)
  before = with_masts(storeys, splay)
  obstacle = Obstacle { overhead, clearance: 10 * tenths }
  after = before.pruned(obstacle) else before
  trial = Trial { number: 1, event: :cleared(obstacle), before, after, sproutings: [] }
  for count in [1, 8, 14, 20] {
    size = size_of_obstacle(trial, obstacle, count)
    expect size.x > 100.0 and size.y > 9.0
    check_sketch_fits(trial, count)
  }

  // Whatever is left out is marked by a break, above the obstacle.
  stonework = building(trial)
  sketched = whole_or_foot(stonework)
  if sketched != stonework {
    (foot, mark) = (ink.extent(sketched[..sketched.size - 2]), ink.extent(sketched.last_items(2)))
    expect mark.low.x < foot.low.x and foot.high.x < mark.high.x
    expect mark.low.y < foot.high.y < mark.high.y and foot.high.y > 2400.0
  }

  // The whole nave is there, unmoved, and the obstacle crosses in front of it.
  (shapes, nave) = (scene(trial).0, in_one_ink(masonry.shapes(before.pieces[0], 0), :paper, :ink))
  expect nave.all(part => shapes.has(part))
  in_front = shapes.last_items(scenery.overhead(overhead, 0.0, 1.0, 1.0).size)
  expect underside_of(in_front, ink.extent(nave)) == 10.0 * F64(tenths)
}

// Most of these tests read the callouts back from the SVG, and judge what a reader would see.
import random
import ./books
import ./figure
import ./ink { Colour }
import ./journey
import ./page
import ./physics
import ./piece { Kind }
import ./reading { arrows_in, crosses, extent_of_words, is_at, is_inside, marks_in, on_page }
import ./rules { Rule }
import ./street { Street }
import ./streets

table Subject | words: Str {
  gargoyle    | "gargoyle's gargoyle"
  wheel       | "wheel (aspirational)"
  chapel      | "Our Lady of the Overhang"
}

// One patch of colour in the large drawing, and the number of the piece that it's part of.
data Patch { number: Size, outline: List<Vec>, fill: Colour }

// From back to front. figure.tests checks that this is what's drawn.
fn patches_of(pieces: [Piece], view: View) -> List<Patch> {
  var patches = List<Patch>()
  for number, piece in reverse pieces {
    for shape in masonry.shapes(piece, number) {
      if piece.is_lost or shape.fill == :bare { continue }
      outline = shape.points.map(point => on_page(view, point))
      patches.push(Patch { number, outline, fill: shape.fill })
    }
  }

  patches
}

fn Subject.is_part_of(self, pieces: [Piece], piece: Piece) -> Bool {
  not piece.is_lost and match self {
    :gargoyle => piece.kind == :gargoyle and pieces[piece.host].kind == :gargoyle
    :wheel => piece.kind == :buttress and piece.tip.y > piece.leg
    :chapel => piece.kind == :chapel
  }
}

// Whether it's the foremost thing at this point. Of a buttress, only the caster isn't stone.
fn Subject.shows_at(self, pieces: [Piece], patches: [Patch], point: Vec) -> Bool {
  patch = patches.last_where(patch => is_inside(patch.outline, point)) else return false
  piece = pieces[patch.number]
  is_caster = patches.any(
    tyre => tyre.number == patch.number
      and tyre.fill == :dark
      and tyre.outline.size == 12
      and is_inside(tyre.outline, point)
  )
  @is_part_of(pieces, piece) and (self != :wheel or is_caster)
}

// Whether there's one whose middle is well clear of all the stonework in front of it.
fn Subject.is_in_plain_view(self, pieces: [Piece], patches: [Patch], view: View) -> Bool {
  centre_of_gravity = on_page(view, physics.centre_of(pieces))
  for number, piece in pieces {
    if not @is_part_of(pieces, piece) { continue }
    hub = vec(F64(piece.tip.x), F64(piece.tip.y - piece.leg + 50))
    middle = on_page(view, if self == :wheel { hub } else { Vec.of(piece.centre()) })
    is_behind = patches.any(patch => {
      patch.number < number
        and Bounds.around(patch.outline).nearest(middle).minus(middle).length() < 5.0
    })

    if not is_behind and middle.minus(centre_of_gravity).length() > 30.0 { return true }
  }

  false
}

// Returns how many callouts there are.
fn check_callouts(seed: Int, book: [Rule], hazards: Street? = none) -> Int {
  trials = journey.tow(seed, book, hazards)
  (svg, building) = (page.render(seed, book, trials), trials[trials.size - 1].after)
  var scrap = Sheet(random.new(0))
  view = figure.draw(edit scrap, building, page.figure_area(trials.size))
  patches = patches_of(building.pieces, view)

  // The sketches' arrows come first, and the bishop's last.
  arrows = arrows_in(svg)
  var next = trials.size
  for subject in Subject.all {
    words = extent_of_words(svg, subject.words) else {
      expect not subject.is_in_plain_view(building.pieces, patches, view)
      continue
    }

    (tail, tip) = (arrows[next][0], arrows[next][8])
    expect words.nearest(tail).minus(tail).length() < 30.0
    expect subject.shows_at(building.pieces, patches, tip)
    expect not arrows.any(shaft => crosses(shaft, words))
    next += 1
  }

  [to_bishop] = arrows[next..] else panic("there's one arrow left")
  robe =
    marks_in(svg).last_where(mark => mark.fill != "none" and is_inside(mark.corners, to_bishop[8]))
  expect robe?.fill == Colour.purple.code
  next - trials.size
}

// The last three are so full that the chapel's words only just fit.
test "each arrow ends on what it names and crosses no words, and no callout is left out" {
  expect check_callouts(each(1, 2, 3, 4, 17, 664, 106, 239, 413), rules.standard()) == 3
}

test "callouts are right with edited rules" (seed: Int, first: Kind, edits: books.Edits) {
  set_time_limit(120s)
  _ = check_callouts(seed, books.edited(first, edits))
}

test "callouts are right on a short street and a long one" {
  set_time_limit(120s)
  _ = check_callouts(each(1, 2), rules.standard(), streets.gentle(each(1, 8, 20)))
}

fn is_what_it_says(pieces: [Piece], text: Str, target: Target) -> Bool {
  piece = pieces[target.piece]
  shapes = masonry.shapes(piece, 0).filter(shape => shape.fill != :bare)
  is_on_it = shapes.any(shape => is_inside(shape.points, target.at))
  foot = F64(piece.tip.y - piece.leg)
  not piece.is_lost and is_on_it and match text {
    "gargoyle's gargoyle" => piece.kind == :gargoyle and pieces[piece.host].kind == :gargoyle
    "Our Lady of the Overhang" => piece.kind == :chapel
    "wheel (aspirational)" => piece.kind == :buttress and foot > 0.0 and target.at.y == foot + 50.0
    else => false
  }
}

test "each callout's arrow is aimed at what it names" {
  figure.Drawing { pieces, view, marks, labels } = figure.each_drawing()
  arrows = marks.filter(mark => mark.is_in(:bare, :red_ink) and mark.corners.size == 9)
  expect labels[1..labels.size - 2].map(label => label.0)
    == callouts_for(pieces).map(callout => callout.text)
  expect arrows.size == labels.size - 3
  for index, Callout { text, targets } in callouts_for(pieces) {
    expect targets.all(target => is_what_it_says(pieces, text, target))
    expect targets.any(target => is_at(arrows[index].corners[8], on_page(view, target.at)))
  }
}

test "a callout points only at something that's there" {
  expect callouts_for(Cathedral.new().pieces).is_empty()

  pieces = journey.tow(1, rules.standard())[13].after.pieces
  [gargoyle, wheel, chapel] = callouts_for(pieces).map(callout => callout.targets[0].at)
    else panic("this building has all three")
  standing = pieces.filter(piece => not piece.is_lost)
  expect standing.any(
    p => Vec.of(p.centre()) == gargoyle and p.kind == :gargoyle and pieces[p.host].kind == :gargoyle
  )
  expect standing.any(p => Vec.of(p.centre()) == chapel and p.kind == :chapel)
  expect wheel.y > 500.0
}

test "a label goes in an empty place, or is left out" {
  (area, size) = (bounds(0.0, 0.0, 600.0, 150.0), vec(100.0, 50.0))
  places = empty_places(area, [bounds(0.0, 0.0, 295.0, 150.0)], size)
  expect best_place(places, [], vec(10.0, 10.0)) == bounds(300.0, 0.0, 100.0, 50.0)
  expect empty_places(area, [area], size).is_empty()
}

test "a label goes further off if its arrow would cross another" {
  (above, beside) = (bounds(0.0, 0.0, 200.0, 90.0), bounds(700.0, 300.0, 200.0, 90.0))
  (other, tip) = (bounds(0.0, 100.0, 200.0, 90.0), vec(100.0, 300.0))
  expect best_place([above, beside], [], tip) == above
  expect best_place([above, beside], [other], tip) == beside
  expect best_place([above], [other], tip) is none
}

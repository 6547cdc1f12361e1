// These tests read the callouts back from a whole page, and judge them by what a reader would see.
import random
import ./books
import ./figure
import ./ink { Colour, Sheet, View }
import ./journey
import ./masonry
import ./page
import ./physics
import ./piece { Kind, Piece }
import ./reading { arrows_in, crosses, extent_of_words, is_inside, marks_in, on_page }
import ./rules { Rule }
import ./street { Street }
import ./vec { Bounds, Vec, vec }

table Subject | words: Str {
  gargoyle    | "gargoyle's gargoyle"
  wheel       | "wheel (aspirational)"
  chapel      | "Our Lady of the Overhang"
}

// One patch of colour in the large drawing, and the number of the piece that it's part of.
data Patch { number: Size, outline: List<Vec>, fill: Colour }

// From back to front. figure.tests checks that this is what's drawn.
fn patches_of(pieces: [Piece], view: View) -> List<Patch> {
  var patches = List<Patch>()
  for number, piece in reverse pieces {
    for shape in masonry.shapes(piece, number) {
      if piece.is_lost or shape.fill == :bare { continue }
      outline = shape.points.map(point => on_page(view, point))
      patches.push(Patch { number, outline, fill: shape.fill })
    }
  }

  patches
}

fn Subject.is_part_of(self, pieces: [Piece], piece: Piece) -> Bool {
  not piece.is_lost and match self {
    :gargoyle => piece.kind == :gargoyle and pieces[piece.host].kind == :gargoyle
    :wheel => piece.kind == :buttress and piece.tip.y > piece.leg
    :chapel => piece.kind == :chapel
  }
}

// Whether it's the foremost thing at this point. Of a buttress, only the caster isn't stone.
fn Subject.shows_at(self, pieces: [Piece], patches: [Patch], point: Vec) -> Bool {
  patch = patches.last_where(patch => is_inside(patch.outline, point)) else return false
  piece = pieces[patch.number]
  is_caster = patches.any(
    tyre => tyre.number == patch.number
      and tyre.fill == :dark
      and tyre.outline.size == 12
      and is_inside(tyre.outline, point)
  )
  @is_part_of(pieces, piece) and (self != :wheel or is_caster)
}

// Whether there's one whose middle is well clear of all the stonework in front of it.
fn Subject.is_in_plain_view(self, pieces: [Piece], patches: [Patch], view: View) -> Bool {
  centre_of_gravity = on_page(view, physics.centre_of(pieces))
  for number, piece in pieces {
    if not @is_part_of(pieces, piece) { continue }
    hub = vec(F64(piece.tip.x), F64(piece.tip.y - piece.leg + 50))
    middle = on_page(view, if self == :wheel { hub } else { Vec.of(piece.centre()) })
    is_behind = patches.any(patch => {
      patch.number < number
        and Bounds.around(patch.outline).nearest(middle).minus(middle).length() < 5.0
    })

    if not is_behind and middle.minus(centre_of_gravity).length() > 30.0 { return true }
  }

  false
}

// Returns how many callouts there are.
fn check_callouts(seed: Int, book: [Rule], hazards: Street? = none) -> Int {
  trials = journey.tow(seed, book, hazards)
  (svg, building) = (page.render(seed, book, trials), trials[trials.size - 1].after)
  var scrap = Sheet(random.new(0))
  view = figure.draw(edit scrap, building, page.figure_area(trials.size))
  patches = patches_of(building.pieces, view)

  // The sketches' arrows come first, and the bishop's last.
  arrows = arrows_in(svg)
  var next = trials.size
  for subject in Subject.all {
    words = extent_of_words(svg, subject.words) else {
      expect not subject.is_in_plain_view(building.pieces, patches, view)
      continue
    }

    (tail, tip) = (arrows[next][0], arrows[next][8])
    expect words.nearest(tail).minus(tail).length() < 30.0
    expect subject.shows_at(building.pieces, patches, tip)
    expect not arrows.any(arrow => crosses(arrow, words))
    next += 1
  }

  [to_bishop] = arrows[next..] else panic("there's one arrow left")
  robe =
    marks_in(svg).last_where(mark => mark.fill != "none" and is_inside(mark.corners, to_bishop[8]))
  expect robe?.fill == Colour.purple.code
  next - trials.size
}

// The last three are so full that the chapel's words only just fit.
test "each arrow ends on what it names and crosses no words, and no callout is left out" {
  expect check_callouts(each(1, 2, 3, 4, 17, 664, 106, 239, 413), rules.standard()) == 3
}

test "so it is with edited rules" (seed: Int, first: Kind, edits: books.Edits) {
  set_time_limit(120s)
  _ = check_callouts(seed, books.edited(first, edits))
}

test "so it is on a short street and a long one" {
  set_time_limit(120s)
  _ = check_callouts(each(1, 2), rules.standard(), books.gentle_street(each(1, 8, 20)))
}

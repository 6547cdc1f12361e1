// Finds what's worth pointing out in the large drawing, and room for its label and its arrow.
import ./arrow
import ./cathedral { Cathedral }
import ./handwriting { Hand, write }
import ./ink { Shape, Sheet, View }
import ./masonry
import ./piece { Piece, Side }
import ./vec { Bounds, Vec, bounds, vec }

// A point in the street that's on piece number `piece`.
data Target { piece: Size, at: Vec }

// A label, and the points that its arrow could end on, best first.
data Callout { text: Text, targets: List<Target> }

// The middle of a piece, or of a buttress's wheel, and then other points in case that's hidden.
fn spots(piece: Piece) -> List<Vec> {
  if piece.kind != :buttress {
    return [50, 75, 25].map(along => Vec.of(piece.point_at(along)))
  }

  hub = vec(F64(piece.tip.x), F64(piece.tip.y - piece.leg + 50))
  [0.0, -50.0, 25.0].map(east => hub.plus(vec(east, 0.0)))
}

// Of the pieces that would do, it favours those on `side`, and then those furthest from the middle,
// where an arrow can reach them.
fn callout(text: Str, pieces: [Piece], side: Side?, would_do: fn(Piece) -> Bool) -> Callout {
  var numbers = List<Size>(), targets = List<Target>()
  for number, piece in pieces {
    if not piece.is_lost and would_do(piece) { numbers.push(number) }
  }

  numbers.sort_by(number => {
    tip = pieces[number].tip
    is_across = side is some(favoured) and favoured.sign() * tip.x <= 0
    (is_across, -Vec.of(tip).minus(vec(0.0, 2000.0)).length())
  })

  for choice in 0..3 {
    targets += numbers.map(number => Target { piece: number, at: spots(pieces[number])[choice] })
  }

  Callout { text, targets }
}

// The gargoyle and the wheel favour opposite sides, so that their arrows don't cross.
fn callouts_for(pieces: [Piece]) -> List<Callout> {
  [
    callout(
      "gargoyle's gargoyle",
      pieces,
      :east,
      p => p.kind == :gargoyle and pieces[p.host].kind == :gargoyle,
    ),
    callout("wheel (aspirational)", pieces, :west, p => p.kind == :buttress and not p.is_rolling()),
    callout("Our Lady of the Overhang", pieces, none, p => p.kind == :chapel),
  ].filter(found => not found.targets.is_empty())
}

// Returns the empty places of this size in the area.
fn empty_places(area: Bounds, taken: [Bounds], size: Vec) -> List<Bounds> {
  var places = List<Bounds>()
  for column in 0..=50 {
    for row in 0..=50 {
      x = area.low.x + (area.size().x - size.x) * F64(column) / 50.0
      y = area.low.y + (area.size().y - size.y) * F64(row) / 50.0
      place = bounds(x, y, size.x, size.y)
      if not taken.any(other => other.overlaps(place)) { places.push(place) }
    }
  }

  places
}

// Of these places, the nearest to `tip` whose arrow would cross no label. It has to be far enough
// off for the arrow's head to clear its own.
fn best_place(places: [Bounds], labels: [Bounds], tip: Vec) -> Bounds? {
  places.sorted_by(place => place.nearest(tip).minus(tip).length()).first_where(place => {
    not place.grown(arrow.head_length).has(tip) and not arrow.meets(place.nearest(tip), tip, labels)
  })
}

// What's in the large drawing so far, as it lies on the page.
data Scene {
  stonework: List<List<Shape>>,  // for each piece
  marks: List<Bounds>,           // the engineer's, which are over the stonework
  labels: List<Bounds> = [],
  arrows: List<Bounds> = [],
}

// An arrow would seem to mean whatever is in front, as every older piece is.
fn Scene.hides(self, piece: Size, point: Vec) -> Bool {
  @marks.any(mark => mark.has(point))
    or @stonework[..piece].any(shapes => shapes.any(shape => shape.covers(point, 3.0)))
}

// Returns a place for words of this size, and the tip of their arrow. They get a wide margin unless
// the page is too full for that.
fn Scene.find_room(self, size: Vec, targets: [Target], view: View, area: Bounds) -> (Bounds, Vec)? {
  stones =
    @stonework.filter_map(shapes => if shapes.is_empty() { none } else { ink.extent(shapes) })
  taken = stones + @marks + @labels + @arrows
  for margin in [20.0, 0.0] {
    places = empty_places(area, taken.map(box => box.grown(margin)), size)
    for Target { piece, at } in targets {
      tip = view.place(at)
      if not @hides(piece, tip) and best_place(places, @labels, tip) is some(place) {
        return (place, tip)
      }
    }
  }

  none
}

// Labels the building that `view` shows, inside `area` and clear of the `marks` that are there.
pub fn draw(edit sheet: Sheet, building: Cathedral, view: View, area: Bounds, marks: [Bounds]) {
  stonework = building.pieces.map(piece => {
    if piece.is_lost { return [] }
    masonry.shapes(piece, 0).map(shape => shape.moved(point => view.place(point)))
  })

  var scene = Scene { stonework, marks }
  hand = Hand { size: 27.0, fluster: 0.35, colour: :red_ink }
  for Callout { text, targets } in callouts_for(building.pieces) {
    size = vec(hand.width(text) + 10.0, 50.0)
    (words, tip) = scene.find_room(size, targets, view, area) else continue
    write(edit sheet, text, words.low.plus(vec(5.0, 35.0)), hand)
    arrow.draw(edit sheet, words.nearest(tip), tip)
    scene.labels.push(words.grown(5.0))
    scene.arrows += arrow.track(words.nearest(tip), tip)
  }
}

// A stump on the nave is sunk in its roof, where whole pieces could grow and never be seen. So what
// grows there has to be in view: `allows` is that rule, and `stretched` is a way to meet it. Every
// older piece is drawn in front of a new one.
import ./ink { Shape }
import ./masonry
import ./piece { Kind, Piece, Point, Shoot, Site }
import ./vec { Bounds, Vec, vec }

const spacing = 25.0  // between the points that are looked at, in centimetres
const outline = 5.0   // how far the ink around a shape may spread

// How many of those points have to show, where 16 make a square metre. Bells from one stump hang
// close together, so it takes more to tell one from the next.
fn least_in_view(kind: Kind) -> Int {
  if kind == :bell { 20 } else { 6 }
}

data Patch { shape: Shape, extent: Bounds }

// What these pieces paint in the area.
fn patches_in(area: Bounds, pieces: [Piece]) -> List<Patch> {
  pieces
    .filter(piece => not piece.is_lost and masonry.envelope(piece).overlaps(area))
    .flat_map(piece => masonry.shapes(piece, 0))
    .map(shape => Patch { extent: Bounds.around(shape.points).grown(outline), shape })
    .filter(patch => patch.shape.fill != :bare and patch.extent.overlaps(area))
}

// The first test is only a shortcut, which settles most points.
fn hides(patches: [Patch], point: Vec) -> Bool {
  patches.any(patch => patch.extent.has(point) and patch.shape.has(point))
    or patches.any(patch => patch.extent.has(point) and patch.shape.covers(point, outline))
}

// Whether enough of the piece shows from behind these older ones, even in a sketch, which leaves
// out what's fine. A bell's timber bracket doesn't count, since it isn't a bell.
fn is_in_view(piece: Piece, older: [Piece]) -> Bool {
  own = masonry.shapes(piece, 0).filter(shape => not shape.is_fine and shape.fill != :timber)
  area = ink.extent(own)
  in_front = patches_in(area, older)
  var seen = 0, y = area.high.y
  while y > area.low.y {
    var x = area.low.x
    while x < area.high.x {
      point = vec(x, y)
      if own.any(shape => shape.has(point)) and not hides(in_front, point) { seen += 1 }
      if seen == least_in_view(piece.kind) { return true }
      x += spacing
    }

    y -= spacing
  }

  false
}

// Whether the pieces numbered from `first`, which have just grown at this site, show as they must.
pub fn allows(site: Site, pieces: [Piece], first: Size) -> Bool {
  is_stump_on_nave = site.stump is not none and pieces[site.host].kind == :nave
  if not is_stump_on_nave { return true }
  for number in first..pieces.size {
    if not is_in_view(pieces[number], pieces[..number]) { return false }
  }

  true
}

// Lengthens a shoot until it comes out from behind the older pieces, as in the end it must.
pub fn stretched(shoot: Shoot, site: Site, pieces: [Piece], siblings: [Piece]) -> Shoot {
  claim result.kind == shoot.kind and result.along == shoot.along

  (host, older) = (pieces[site.host], pieces + siblings)
  var reach = shoot.reach
  while not is_in_view(host.bear(site.host, Shoot { ..shoot, reach }), older) {
    reach = Point { x: reach.x * 5 / 4, y: reach.y * 5 / 4 }
  }

  Shoot { ..shoot, reach }
}

// Proposes shapes for new pieces, and judges whether they have room. Nothing here decides whether
// they're built.
import random { Rng }
import ./cathedral { Cathedral }
import ./piece { Kind, Percent, Piece, Point, Shoot, Side, Site }
import ./sight
import ./vec { Vec, vec }

pub const smallest_scale = 62
const short_leg = 520  // on a buttress that can't reach the road
const longest_leg = 4800
const wheel_spacing = 330
const widest_swing = 180  // in degrees

// Whether a rule's pieces keep the usual bearings of their kinds, or swing apart to make room.
pub type Layout = usual | fanned

// Returns one shoot of each kind, or none if one of them has no room. They go on alternate sides,
// except that buttresses sometimes double up, as real ones do. If `is_stretched`, each is
// lengthened until it's in view.
pub fn design(
  building: Cathedral,
  site: Site,
  kinds: [Kind],
  layout: Layout,
  edit rng: Rng,
  is_stretched: Bool = false,
) -> List<Shoot>? {
  claim if result is some(designed) {
    designed.size == kinds.size and every index, shoot in designed {
      shoot.kind == kinds[index]
        and if site.stump is some(stump) { shoot.along == building.pieces[stump].along }
    }
  }

  host = building.pieces[site.host]
  outward: Side = if host.tip.x < 0 { :west } else { :east }
  var side = if host.kind != :nave and rng.chance(0.35) { outward.opposite() } else { outward }
  if host.kind == :nave and rng.chance(0.5) { side = side.opposite() }

  var shoots = List<Shoot>(), siblings = List<Piece>()
  for at, kind in kinds {
    invariant shoots.size == at

    stump = site.stump.map(number => building.pieces[number])
    var shoot = match layout {
      :usual => usual_shape(building, site.host, stump, kind, side, edit rng)
      :fanned => try fanned_shape(building, site.host, stump, kind, side, siblings, edit rng)
    }

    if is_stretched {
      shoot = sight.stretched(shoot, site, building.pieces, siblings)
    }

    piece = host.bear(site.host, shoot)
    if not is_clear_of_road(piece) or room_among(siblings, piece) < -60.0 { return none }
    if piece.is_rolling() and not has_wheel_space(siblings, piece.tip.x) { return none }

    shoots.push(shoot)
    siblings.push(piece)
    if kind != :buttress or rng.chance(0.75) { side = side.opposite() }
  }

  shoots
}

// A chain of buttresses that all sloped down would soon meet the road, so there one rises instead.
fn usual_shape(
  building: Cathedral,
  host_number: Size,
  stump: Piece?,
  kind: Kind,
  side: Side,
  edit rng: Rng,
) -> Shoot {
  claim result.kind == kind and if stump is some(cut) { result.along == cut.along }

  host = building.pieces[host_number]
  shoot = shape(building, host, stump, kind, side, 0, edit rng)
  is_chained = kind == :buttress and host.kind == :buttress
  if not is_chained or is_clear_of_road(host.bear(host_number, shoot)) { return shoot }

  rising = Shoot { ..shoot, reach: Point { ..shoot.reach, y: -shoot.reach.y } }
  Shoot {
    ..rising,
    leg: leg_from(building, host.bear(host_number, rising).tip, shoot.scale, edit rng),
  }
}

// Lets a piece swing further and further, until it stands out from its host and its siblings. It
// also keeps off the piece that bears its host, which is close by even in the open air.
fn fanned_shape(
  building: Cathedral,
  host_number: Size,
  stump: Piece?,
  kind: Kind,
  side: Side,
  siblings: [Piece],
  edit rng: Rng,
) -> Shoot? {
  claim if result is some(shoot) {
    shoot.kind == kind and if stump is some(cut) { shoot.along == cut.along }
  }

  host = building.pieces[host_number]
  for swing in 3..=widest_swing by 3 {
    shoot = shape(building, host, stump, kind, side, swing, edit rng)
    piece = host.bear(host_number, shoot)
    if is_clear_of_road(piece)
        and room_among([building.pieces[host.host]], piece) >= 0.0
        and stands_out(piece, host)
        and siblings.all(sibling => stands_out(piece, sibling)) {
      return shoot
    }
  }

  none
}

// The piece may be up to `swing` degrees off its usual bearing.
fn shape(
  building: Cathedral,
  host: Piece,
  stump: Piece?,
  kind: Kind,
  side: Side,
  swing: Size,
  edit rng: Rng,
) -> Shoot {
  claim result.kind == kind and if stump is some(cut) { result.along == cut.along }

  along = stump?.along else joint(host, kind, side, edit rng)
  root = host.point_at(along)
  scale = (host.scale * rng.between(86, 104) / 100).clamp(smallest_scale, 100)
  stretch = if kind == :buttress { rng.between(75, 145) } else { rng.between(88, 115) }
  length = kind.length * scale * stretch / 10_000
  leans_out = stump is not none or ((along < 90 or swing > 0) and host.kind != :nave)
  heading = swung(kind, length, bearing(kind, root, side, leans_out, edit rng), swing, edit rng)
  reach = Point { x: centimetres(heading.x), y: centimetres(heading.y) }
  tip = Point { x: root.x + reach.x, y: root.y + reach.y }
  leg = if kind == :buttress { leg_from(building, tip, scale, edit rng) } else { 0 }
  Shoot { kind, along, reach, scale, leg }
}

fn centimetres(length: F64) -> Int { length.round().to_int() else panic("lengths are finite") }

// Whatever reaches sideways from the nave starts at one of its ends.
fn joint(host: Piece, kind: Kind, side: Side, edit rng: Rng) -> Percent {
  if host.kind == :nave and kind is :buttress | :gargoyle | :bell {
    return if side == :west { 0 } else { 100 }
  }

  rng.between(host.kind.bears_from, host.kind.bears_to)
}

// In degrees east of straight up. Upright pieces splay outward, as the boughs of a tree do.
fn bearing(kind: Kind, root: Point, side: Side, leans_out: Bool, edit rng: Rng) -> Int {
  splay = (root.x / 420).clamp(-16, 16)
  match kind {
    :buttress => side.sign() * rng.between(108, 120)
    :arch => side.sign() * rng.between(34, 70)
    :gargoyle => side.sign() * rng.between(48, 86)
    :bell => side.sign() * rng.between(75, 88)
    :nave | :tower | :spire | :chapel | :pinnacle | :rose => {
      splay + if leans_out { side.sign() * rng.between(8, 40) } else { rng.between(-6, 6) }
    }
  }
}

// How near to straight up a piece may swing, and how far from it, and still look like its kind.
table swing_limits(kind: Kind) -> (Int, Int) {
  :buttress => (50, 120)
  :bell     => (25, 120)
  :arch     => (10, 115)
  :gargoyle => (10, 135)
  :nave or :tower or :spire or :chapel or :pinnacle or :rose => (0, 100)
}

// From a piece's root to its tip. A short piece can't get out from behind a stout one at any
// bearing, so a wide swing may lengthen it too, by up to 10 m.
fn swung(kind: Kind, length: Int, degrees: Int, swing: Size, edit rng: Rng) -> Vec {
  // This draws no random number, which would change every street.
  if swing == 0 { return vec(0.0, F64(length)).turned(-F64(degrees)) }

  (steepest, lowest) = swing_limits(kind)
  turned = degrees + rng.between(-swing, swing)
  side: Side = if turned < 0 { :west } else { :east }
  vec(0.0, F64(length + rng.between(0, swing * swing / 32)))
    .turned(-F64(side.sign() * turned.abs().clamp(steepest, lowest)))
}

// A buttress goes down to the road if that's near enough and there's space for another wheel.
fn leg_from(building: Cathedral, tip: Point, scale: Int, edit rng: Rng) -> Size {
  balance = building.balance()
  is_outermost = tip.x < balance.west_wheel or tip.x > balance.east_wheel
  has_space = has_road_space(building, tip.x)
  can_reach = tip.y <= if is_outermost or rng.chance(0.4) { longest_leg } else { longest_leg / 2 }
  if has_space and can_reach and tip.y > 0 { tip.y } else { short_leg * scale / 100 }
}

// Whether a new wheel at `x` would be clear of the trailers and the other casters.
pub fn has_road_space(building: Cathedral, x: Int) -> Bool {
  x.abs() > 1500 and has_wheel_space(building.pieces, x)
}

fn has_wheel_space(pieces: [Piece], x: Int) -> Bool {
  pieces.all(piece => not piece.is_rolling() or (piece.tip.x - x).abs() >= wheel_spacing)
}

// Only a wheel touches the road. All else stays high enough to clear the traffic.
fn is_clear_of_road(piece: Piece) -> Bool {
  if piece.is_rolling() { piece.tip.y >= 400 } else { piece.tip.y - piece.leg >= 750 }
}

// The gap between the outer part of `piece` and the nearest of the others, which is negative if
// they overlap. Its inner part is bound to be near its host, so if that's among the others, as
// number `host`, it counts as slender. A stout piece may lose its edges behind others, or there'd
// never be room for a chapel.
pub fn room_among(others: [Piece], piece: Piece, host: Size? = none) -> F64 {
  probes = [Vec.of(piece.point_at(60)), Vec.of(piece.tip)]
  var room = F64.infinity()
  for number, other in others {
    if other.is_lost { continue }
    girth = if number == host { min(other.girth(), 200) } else { other.girth() }
    for probe in probes {
      distance = probe.distance_to_segment(Vec.of(other.root), Vec.of(other.tip))
      room = min(room, distance - F64(girth + min(piece.girth(), 200)) / 2.0)
    }
  }

  room
}

// Whether `piece` can be made out, though `other` is drawn in front of it.
fn stands_out(piece: Piece, other: Piece) -> Bool {
  margin = 60.0
  (middle, root, tip) = (heart(piece), Vec.of(other.root), Vec.of(other.tip))

  // An arch's bow, a gargoyle's wing and a buttress's haunch lie well off the spine. The haunch of
  // a rising buttress fills the corner below it, too.
  spread = if other.kind is :arch | :gargoyle | :buttress { 1.4 } else { 0.5 }
  corner = if other.kind == :buttress { vec(tip.x, min(root.y, tip.y)) } else { tip }
  room_among([other], piece) >= 0.0
    and [tip, heart(other), corner].all(
      end => middle.distance_to_segment(root, end) >= spread * F64(other.girth()) + margin
    )
    and middle.minus(heart(other)).length() >= F64(other.girth() + piece.girth()) / 2.0 + margin
}

// The middle of what's drawn. A bell hangs below its bracket.
fn heart(piece: Piece) -> Vec {
  if piece.kind != :bell { return Vec.of(piece.centre()) }
  Vec.of(piece.point_at(82)).minus(vec(0.0, 0.65 * F64(piece.girth())))
}

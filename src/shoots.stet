// Proposes shapes for new pieces, and judges whether they have room. Nothing here decides whether
// they're built.
import random { Rng }
import ./cathedral { Cathedral }
import ./piece { Kind, Percent, Piece, Point, Shoot, Side }
import ./vec { Vec, vec }

const smallest_scale = 62
const short_leg = 520  // on a buttress that can't reach the road
const longest_leg = 4800
const wheel_spacing = 330

// Where shoots may grow: on a standing piece, or from the stump that a lost one left on it.
pub data Site { host: Size, stump: Size? = none }

// Returns one shoot of each kind, or none if one of them has no room. They go on alternate sides,
// except that buttresses sometimes double up, as real ones do.
pub fn design(building: Cathedral, site: Site, kinds: [Kind], edit rng: Rng) -> List<Shoot>? {
  claim if result is some(designed) {
    designed.size == kinds.size and every index, shoot in designed {
      shoot.kind == kinds[index]
        and if site.stump is some(stump) { shoot.along == building.pieces[stump].along }
    }
  }

  host = building.pieces[site.host]
  outward: Side = if host.tip.x < 0 { :west } else { :east }
  var side = if host.kind != :nave and rng.chance(0.35) { outward.opposite() } else { outward }
  if host.kind == :nave and rng.chance(0.5) { side = side.opposite() }

  var shoots = List<Shoot>(), siblings = List<Piece>()
  for at, kind in kinds {
    invariant shoots.size == at

    stump = site.stump.map(number => building.pieces[number])
    shoot = shape(building, host, stump, kind, side, edit rng)
    piece = host.bear(site.host, shoot)
    if not is_clear_of_road(piece) or room_among(siblings, piece) < -60.0 { return none }
    if piece.is_rolling() and not has_wheel_space(siblings, piece.tip.x) { return none }

    shoots.push(shoot)
    siblings.push(piece)
    if kind != :buttress or rng.chance(0.75) { side = side.opposite() }
  }

  shoots
}

fn shape(
  building: Cathedral,
  host: Piece,
  stump: Piece?,
  kind: Kind,
  side: Side,
  edit rng: Rng,
) -> Shoot {
  claim result.kind == kind and if stump is some(cut) { result.along == cut.along }

  along = stump?.along else joint(host, kind, side, edit rng)
  root = host.point_at(along)
  scale = (host.scale * rng.between(86, 104) / 100).clamp(smallest_scale, 100)
  stretch = if kind == :buttress { rng.between(75, 145) } else { rng.between(88, 115) }
  length = kind.length * scale * stretch / 10_000
  is_from_flank = stump is not none or (along < 90 and host.kind != :nave)
  heading = vec(0.0, F64(length)).turned(-F64(bearing(kind, root, side, is_from_flank, edit rng)))
  reach = Point { x: centimetres(heading.x), y: centimetres(heading.y) }
  tip = Point { x: root.x + reach.x, y: root.y + reach.y }
  leg = if kind == :buttress { leg_from(building, tip, scale, edit rng) } else { 0 }
  Shoot { kind, along, reach, scale, leg }
}

fn centimetres(length: F64) -> Int { length.round().to_int() else panic("lengths are finite") }

// Whatever reaches sideways from the nave starts at one of its ends.
fn joint(host: Piece, kind: Kind, side: Side, edit rng: Rng) -> Percent {
  if host.kind == :nave and kind is :buttress | :gargoyle | :bell {
    return if side == :west { 0 } else { 100 }
  }

  rng.between(host.kind.bears_from, host.kind.bears_to)
}

// In degrees east of straight up. Upright pieces splay outward, as the boughs of a tree do.
fn bearing(kind: Kind, root: Point, side: Side, is_from_flank: Bool, edit rng: Rng) -> Int {
  splay = (root.x / 420).clamp(-16, 16)
  match kind {
    :buttress => side.sign() * rng.between(108, 120)
    :arch => side.sign() * rng.between(34, 70)
    :gargoyle => side.sign() * rng.between(48, 86)
    :bell => side.sign() * rng.between(75, 88)
    :nave | :tower | :spire | :chapel | :pinnacle | :rose => {
      splay + if is_from_flank { side.sign() * rng.between(8, 40) } else { rng.between(-6, 6) }
    }
  }
}

// A buttress goes down to the road if that's near enough and there's space for another wheel.
fn leg_from(building: Cathedral, tip: Point, scale: Int, edit rng: Rng) -> Size {
  balance = building.balance()
  is_outermost = tip.x < balance.west_wheel or tip.x > balance.east_wheel
  has_space = has_road_space(building, tip.x)
  can_reach = tip.y <= if is_outermost or rng.chance(0.4) { longest_leg } else { longest_leg / 2 }
  if has_space and can_reach and tip.y > 0 { tip.y } else { short_leg * scale / 100 }
}

// Whether a new wheel at `x` would be clear of the trailers and the other casters.
pub fn has_road_space(building: Cathedral, x: Int) -> Bool {
  x.abs() > 1500 and has_wheel_space(building.pieces, x)
}

fn has_wheel_space(pieces: [Piece], x: Int) -> Bool {
  pieces.all(piece => not piece.is_rolling() or (piece.tip.x - x).abs() >= wheel_spacing)
}

// Only a wheel touches the road. All else stays high enough to clear the traffic.
fn is_clear_of_road(piece: Piece) -> Bool {
  if piece.is_rolling() { piece.tip.y >= 400 } else { piece.tip.y - piece.leg >= 750 }
}

// The gap between the outer part of `piece` and the nearest of the others, which is negative if
// they overlap. Its inner part is bound to be near its host, so if that's among the others, as
// number `host`, it counts as slender. A stout piece may lose its edges behind others, or there'd
// never be room for a chapel.
pub fn room_among(others: [Piece], piece: Piece, host: Size? = none) -> F64 {
  probes = [Vec.of(piece.point_at(60)), Vec.of(piece.tip)]
  var room = F64.infinity()
  for number, other in others {
    if other.is_lost { continue }
    girth = if number == host { min(other.girth(), 200) } else { other.girth() }
    for probe in probes {
      distance = probe.distance_to_segment(Vec.of(other.root), Vec.of(other.tip))
      room = min(room, distance - F64(girth + min(piece.girth(), 200)) / 2.0)
    }
  }

  room
}

// Proposes shapes for new pieces, and judges whether they have room. Nothing here decides whether
// they're built.
import random { Rng }
import ./cathedral { Cathedral }
import ./piece { Kind, Percent, Piece, Point, Shoot, Side, Site }
import ./sight
import ./vec { Vec, vec }

pub const smallest_scale = 62  // in percent
const widest_swing = 180       // in degrees
const most_splay = 16          // in degrees

// These are in centimetres.
const short_leg = 520  // on a buttress that can't reach the road
const longest_leg = 4800
const wheel_spacing = 330
const trailer_zone = 1500    // No caster comes this near to the middle of the nave.
const lowest_pier_top = 400  // on a buttress whose wheel is on the road
const traffic_height = 750
const least_sibling_room = -60.0
const slender_girth = 200
const gap_to_stand_out = 60.0
const run_per_splay = 420  // An upright piece this far from the middle tilts by one degree.

// The chances that a rule's first piece points back toward the middle, that the piece after a
// buttress changes sides, and that a buttress between other wheels may have the longest of legs.
const inward_chance = 0.35
const alternating_chance = 0.75
const long_leg_chance = 0.4

// These are in percent of the way along a spine.
const near_tip = 90    // A piece that's joined below this leans out from its host.
const outer_part = 60  // From here on, a piece needs room.
const bell_hook = 82

// Whether a rule's pieces keep the usual bearings of their kinds, or swing apart to make room.
pub type Layout = usual | fanned

// What one piece is to be, where it's to grow, and the side that it's to lean to.
data Brief { building: read Cathedral, site: Site, kind: Kind, side: Side }

fn Brief.host(self) -> Piece { @building.pieces[@site.host] }
fn Brief.piece(self, shoot: Shoot) -> Piece { @host().bear(@site.host, shoot) }

// It's of the right kind, and regrowth starts just where the lost piece did.
spec fn Brief.is_met_by(self, shoot: Shoot) -> Bool {
  shoot.kind == @kind
    and if @site.stump is some(stump) { shoot.along == @building.pieces[stump].along }
}

// Returns one shoot of each kind, or none if one of them has no room. They go on alternate sides,
// except that buttresses sometimes double up, as real ones do. If `is_stretched`, each is
// lengthened until it's in view.
pub fn design(
  building: Cathedral,
  site: Site,
  kinds: [Kind],
  layout: Layout,
  edit rng: Rng,
  is_stretched: Bool = false,
) -> List<Shoot>? {
  claim if result is some(designed) {
    designed.size == kinds.size and every index, shoot in designed {
      shoot.kind == kinds[index]
        and if site.stump is some(stump) { shoot.along == building.pieces[stump].along }
    }
  }

  host = building.pieces[site.host]
  outward: Side = if host.tip.x < 0 { :west } else { :east }
  turns_inward = rng.chance(if host.kind == :nave { 0.5 } else { inward_chance })
  var side = if turns_inward { outward.opposite() } else { outward }

  var shoots = List<Shoot>(), siblings = List<Piece>()
  for kind in kinds {
    brief = Brief { building, site, kind, side }
    var shoot = match layout {
      :usual => brief.risen_if_chained_low(brief.shape(0, edit rng), edit rng)
      :fanned => try brief.fanned_shape(siblings, edit rng)
    }

    if is_stretched {
      shoot = sight.stretched(shoot, site, building.pieces, siblings)
    }

    piece = brief.piece(shoot)
    if not is_clear_of_road(piece) or room_among(siblings, piece) < least_sibling_room {
      return none
    }

    if piece.is_rolling() and not has_wheel_space(siblings, piece.tip.x) { return none }

    shoots.push(shoot)
    siblings.push(piece)
    if kind != :buttress or rng.chance(alternating_chance) { side = side.opposite() }
  }

  shoots
}

// A chain of buttresses that all sloped down would soon meet the road, so there one rises instead.
fn Brief.risen_if_chained_low(self, shoot: Shoot, edit rng: Rng) -> Shoot {
  claim result.kind == shoot.kind and result.along == shoot.along

  is_chained = @kind == :buttress and @host().kind == :buttress
  if not is_chained or is_clear_of_road(@piece(shoot)) { return shoot }

  rising = Shoot { ..shoot, reach: Point { ..shoot.reach, y: -shoot.reach.y } }
  Shoot { ..rising, leg: leg_from(@building, @piece(rising).tip, shoot.scale, edit rng) }
}

// Lets a piece swing further and further, until it stands out from its host and its siblings. It
// also keeps off the piece that bears its host, which is close by even in the open air.
fn Brief.fanned_shape(self, siblings: [Piece], edit rng: Rng) -> Shoot? {
  claim if result is some(shoot) { @is_met_by(shoot) }

  host = @host()
  for swing in 3..=widest_swing by 3 {
    shoot = @shape(swing, edit rng)
    piece = @piece(shoot)
    if is_clear_of_road(piece)
        and room_among([@building.pieces[host.host]], piece) >= 0.0
        and stands_out(piece, host)
        and siblings.all(sibling => stands_out(piece, sibling)) {
      return shoot
    }
  }

  none
}

// The piece may be up to `swing` degrees off its usual bearing.
fn Brief.shape(self, swing: Size, edit rng: Rng) -> Shoot {
  claim @is_met_by(result)

  Brief { building, site, kind, side } = self
  host = @host()
  along = if site.stump is some(stump) {
    building.pieces[stump].along
  } else {
    joint(host, kind, side, edit rng)
  }

  root = host.point_at(along)
  scale = (host.scale * rng.between(86, 104) / 100).clamp(smallest_scale, 100)
  stretch = if kind == :buttress { rng.between(75, 145) } else { rng.between(88, 115) }
  length = kind.length * scale * stretch / 10_000
  leans_out = site.stump is not none or ((along < near_tip or swing > 0) and host.kind != :nave)
  heading = swung(kind, length, bearing(kind, root, side, leans_out, edit rng), swing, edit rng)
  reach = Point { x: centimetres(heading.x), y: centimetres(heading.y) }
  tip = Point { x: root.x + reach.x, y: root.y + reach.y }
  leg = if kind == :buttress { leg_from(building, tip, scale, edit rng) } else { 0 }
  Shoot { kind, along, reach, scale, leg }
}

fn centimetres(length: F64) -> Int { length.round().to_int() else panic("lengths are finite") }

// Whatever reaches sideways from the nave starts at one of its ends.
fn joint(host: Piece, kind: Kind, side: Side, edit rng: Rng) -> Percent {
  if host.kind == :nave and kind is :buttress | :gargoyle | :bell {
    return if side == :west { 0 } else { 100 }
  }

  rng.between(host.kind.bears_from, host.kind.bears_to)
}

// In degrees east of straight up. Upright pieces splay outward, as the boughs of a tree do.
fn bearing(kind: Kind, root: Point, side: Side, leans_out: Bool, edit rng: Rng) -> Int {
  splay = (root.x / run_per_splay).clamp(-most_splay, most_splay)
  match kind {
    :buttress => side.sign() * rng.between(108, 120)
    :arch => side.sign() * rng.between(34, 70)
    :gargoyle => side.sign() * rng.between(48, 86)
    :bell => side.sign() * rng.between(75, 88)
    :nave | :tower | :spire | :chapel | :pinnacle | :rose => {
      splay + if leans_out { side.sign() * rng.between(8, 40) } else { rng.between(-6, 6) }
    }
  }
}

// How near to straight up a piece may swing, and how far from it, and still look like its kind.
table swing_limits(kind: Kind) -> (Int, Int) {
  :buttress => (50, 120)
  :bell     => (25, 120)
  :arch     => (10, 115)
  :gargoyle => (10, 135)
  :nave or :tower or :spire or :chapel or :pinnacle or :rose => (0, 100)
}

// From a piece's root to its tip. A short piece can't get out from behind a stout one at any
// bearing, so a wide swing may lengthen it too, by up to 10 m.
fn swung(kind: Kind, length: Int, degrees: Int, swing: Size, edit rng: Rng) -> Vec {
  // This draws no random number, which would change every street.
  if swing == 0 { return vec(0.0, F64(length)).turned(-F64(degrees)) }

  (steepest, lowest) = swing_limits(kind)
  turned = degrees + rng.between(-swing, swing)
  side: Side = if turned < 0 { :west } else { :east }
  vec(0.0, F64(length + rng.between(0, swing * swing / 32)))
    .turned(-F64(side.sign() * turned.abs().clamp(steepest, lowest)))
}

// A buttress goes down to the road if that's near enough and there's space for another wheel.
fn leg_from(building: Cathedral, tip: Point, scale: Int, edit rng: Rng) -> Size {
  balance = building.balance()
  is_outermost = tip.x < balance.west_wheel or tip.x > balance.east_wheel
  has_space = has_road_space(building, tip.x)
  can_reach = tip.y
    <= if is_outermost or rng.chance(long_leg_chance) { longest_leg } else { longest_leg / 2 }
  if has_space and can_reach and tip.y > 0 { tip.y } else { short_leg * scale / 100 }
}

// Whether a new wheel at `x` would be clear of the trailers and the other casters.
pub fn has_road_space(building: Cathedral, x: Int) -> Bool {
  x.abs() > trailer_zone and has_wheel_space(building.pieces, x)
}

fn has_wheel_space(pieces: [Piece], x: Int) -> Bool {
  pieces.all(piece => not piece.is_rolling() or (piece.tip.x - x).abs() >= wheel_spacing)
}

// Only a wheel touches the road. All else stays high enough to clear the traffic.
fn is_clear_of_road(piece: Piece) -> Bool {
  if piece.is_rolling() {
    piece.tip.y >= lowest_pier_top
  } else {
    piece.tip.y - piece.leg >= traffic_height
  }
}

// The gap between the outer part of `piece` and the nearest of the others, which is negative if
// they overlap. Its inner part is bound to be near its host, so if that's among the others, as
// number `host`, it counts as slender. A stout piece may lose its edges behind others, or there'd
// never be room for a chapel.
pub fn room_among(others: [Piece], piece: Piece, host: Size? = none) -> F64 {
  probes = [Vec.of(piece.point_at(outer_part)), Vec.of(piece.tip)]
  var room = F64.infinity()
  for number, other in others {
    if other.is_lost { continue }
    girth = if number == host { min(other.girth(), slender_girth) } else { other.girth() }
    for probe in probes {
      distance = probe.distance_to_segment(Vec.of(other.root), Vec.of(other.tip))
      room = min(room, distance - F64(girth + min(piece.girth(), slender_girth)) / 2.0)
    }
  }

  room
}

// Whether `piece` can be made out, though `other` is drawn in front of it.
fn stands_out(piece: Piece, other: Piece) -> Bool {
  (middle, root, tip) = (heart(piece), Vec.of(other.root), Vec.of(other.tip))

  // An arch's bow, a gargoyle's wing and a buttress's haunch lie well off the spine. The haunch of
  // a rising buttress fills the corner below it, too.
  spread = if other.kind is :arch | :gargoyle | :buttress { 1.4 } else { 0.5 }
  corner = if other.kind == :buttress { vec(tip.x, min(root.y, tip.y)) } else { tip }
  room_among([other], piece) >= 0.0
    and [tip, heart(other), corner].all(
      end => middle.distance_to_segment(root, end) >= spread * F64(other.girth()) + gap_to_stand_out
    )
    and middle.minus(heart(other)).length()
      >= F64(other.girth() + piece.girth()) / 2.0 + gap_to_stand_out
}

// The middle of what's drawn. A bell hangs below its bracket.
fn heart(piece: Piece) -> Vec {
  if piece.kind != :bell { return Vec.of(piece.centre()) }
  Vec.of(piece.point_at(bell_hook)).minus(vec(0.0, 0.65 * F64(piece.girth())))
}

// The building. This is the only module that can make or change one, and every one that it makes
// is in one piece and has its weight over its wheels.
import ./piece { Piece, Point, Shoot, Side }

pub const trailer_wheels = [-950, -350, 350, 950]

// The nave, which includes the trailers and the bishop, and the west tower.
pub const yard_pieces = 2

pub type Cathedral { pub readonly pieces: List<Piece> }
  claim @pieces.size >= yard_pieces and @pieces[0].kind == :nave and not @pieces[0].is_lost
  claim every number in 1..@pieces.size { is_attached(@pieces, number) }
  claim is_over_wheels(@pieces)

// A piece starts on the spine of an older one, which is still there if this one is. So following
// the hosts of any standing piece leads to the nave.
spec fn is_attached(pieces: [Piece], number: Int) -> Bool {
  piece = pieces[number]
  piece.host < number and is_joined(piece, pieces[piece.host])
}

spec fn is_joined(piece: Piece, host: Piece) -> Bool {
  (piece.is_lost or not host.is_lost)
    and piece.root.x == host.root.x + (host.tip.x - host.root.x) * piece.along / 100
    and piece.root.y == host.root.y + (host.tip.y - host.root.y) * piece.along / 100
}

// There's a wheel on the road to each side of the centre of gravity.
spec fn is_over_wheels(pieces: [Piece]) -> Bool {
  weight = total_weight(pieces)
  moment = total_moment(pieces)
  weight > 0
    and (any x: Int { has_wheel_at(pieces, x) and x * weight < moment })
    and (any x: Int { has_wheel_at(pieces, x) and x * weight > moment })
}

spec fn total_weight(pieces: [Piece]) -> Int { pieces.sum(piece => piece.weight()) }

spec fn total_moment(pieces: [Piece]) -> Int {
  pieces.sum(piece => piece.weight() * piece.centre().x)
}

spec fn has_wheel_at(pieces: [Piece], x: Int) -> Bool {
  trailer_wheels.has(x) or any piece in pieces { piece.is_rolling() and piece.tip.x == x }
}

// The sums that say how a building sits on its wheels.
pub data Balance {
  weight: Int,
  moment: Int,         // of the weight, about the middle of the nave
  height_moment: Int,  // of the weight, about the road
  wheels: Int,         // only those on the road
  wheel_sum: Int,
  west_wheel: Int,
  east_wheel: Int,
}

fn weigh(pieces: [Piece]) -> Balance {
  claim result.weight == total_weight(pieces) and result.moment == total_moment(pieces)
  claim has_wheel_at(pieces, result.west_wheel) and has_wheel_at(pieces, result.east_wheel)

  var balance = Balance {
    weight: 0,
    moment: 0,
    height_moment: 0,
    wheels: trailer_wheels.size,
    wheel_sum: trailer_wheels.sum(),
    west_wheel: trailer_wheels[0],
    east_wheel: trailer_wheels[3],
  }

  for piece in pieces {
    balance.weight += piece.weight()
    balance.moment += piece.weight() * piece.centre().x
    balance.height_moment += piece.weight() * piece.centre().y
    if piece.is_rolling() {
      balance.wheels += 1
      balance.wheel_sum += piece.tip.x
      balance.west_wheel = min(balance.west_wheel, piece.tip.x)
      balance.east_wheel = max(balance.east_wheel, piece.tip.x)
    }
  }

  balance
}

fn Balance.stands(self) -> Bool {
  @weight > 0 and @west_wheel * @weight < @moment < @east_wheel * @weight
}

fn can_stand(pieces: [Piece]) -> Bool {
  claim if result { is_over_wheels(pieces) }

  weigh(pieces).stands()
}

pub fn Balance.centre(self) -> Point { Point { x: @moment / @weight, y: @height_moment / @weight } }
pub fn Balance.wheelbase(self) -> Int { @east_wheel - @west_wheel }

// How far the weight is east of the wheels' average position, in millimetres. The wheels share the
// load like equal springs, so the building sits level when this is 0.
pub fn Balance.offset(self) -> Int {
  (10 * (@moment * @wheels - @wheel_sum * @weight)).floor_div(@weight * @wheels)
}

pub fn Balance.heavy_side(self) -> Side {
  if @offset() < 0 { :west } else { :east }
}

// The modest cathedral that leaves the yard.
pub fn Cathedral.new() -> Cathedral {
  nave = Piece {
    kind: :nave,
    host: 0,
    along: 0,
    root: Point { x: -1000, y: 1100 },
    tip: Point { x: 1000, y: 1100 },
    scale: 100,
  }

  tower = Shoot { kind: :tower, along: 12, reach: Point { x: 0, y: 1250 }, scale: 115 }
  pieces: List<Piece> = [nave, nave.bear(0, tower)]
  prove has_wheel_at(pieces, -950) and has_wheel_at(pieces, 950)
  prove -950 * total_weight(pieces) < total_moment(pieces) < 950 * total_weight(pieces)
  Cathedral { pieces }
}

pub fn Cathedral.balance(self) -> Balance { weigh(@pieces) }
pub fn Cathedral.standing(self) -> List<Piece> { @pieces.filter(piece => not piece.is_lost) }

pub fn Cathedral.height(self) -> Int {
  @standing().map(piece => piece.top()).max() else panic("the nave is always standing")
}

// Returns the building with these shoots on piece number `host`, or none if it would fall over.
pub fn Cathedral.with_shoots(self, host: Size, shoots: [Shoot]) -> Cathedral? {
  require host < @pieces.size and not @pieces[host].is_lost

  pieces = @pieces + shoots.map(shoot => @pieces[host].bear(host, shoot))
  if can_stand(pieces) { Cathedral { pieces } } else { none }
}

pub type Overhead = bridge | wires
pub data Obstacle { overhead: Overhead, clearance: Int }

// A bridge stops everything. Wires ride up over what's blunt, and catch on what's pointed.
pub fn Obstacle.strikes(self, piece: Piece) -> Bool {
  is_pointed = piece.kind is :spire | :pinnacle | :rose | :gargoyle
  piece.top() > @clearance and (@overhead == :bridge or is_pointed)
}

// Returns the building without what the obstacle strikes, or anything that those pieces carried.
// Returns none if it would then fall over.
pub fn Cathedral.pruned(self, obstacle: Obstacle) -> Cathedral? {
  claim if result is some(after) {
    after.pieces.size == @pieces.size
      and after.pieces[0] == @pieces[0]
      and every number in 1..@pieces.size { is_pruned(@pieces, after.pieces, number, obstacle) }
  }

  var pieces = @pieces
  for number in 1..@pieces.size {
    invariant every done in 1..number { is_pruned(@pieces, pieces, done, obstacle) }
    invariant every left in number..pieces.size { pieces[left] == @pieces[left] }

    piece = @pieces[number]
    if obstacle.strikes(piece) or pieces[piece.host].is_lost { pieces[number].is_lost = true }
  }

  if can_stand(pieces) { Cathedral { pieces } } else { none }
}

// Nothing moves, and a piece is lost exactly if it was already, was struck, or has lost its host.
spec fn is_pruned(before: [Piece], after: [Piece], number: Int, obstacle: Obstacle) -> Bool {
  piece = before[number]
  is_lost = piece.is_lost or obstacle.strikes(piece) or after[piece.host].is_lost
  after[number] == Piece { ..piece, is_lost }
}

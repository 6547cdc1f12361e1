// The building. This is the only module that can make or change one, and every one that it makes
// is in one piece and has its weight over its wheels.
import ./piece { Piece, Point, Shoot, Side }
import ./promised

pub const trailer_wheels = [-950, -350, 350, 950]

// The nave, which includes the trailers and the bishop, and the west tower.
pub const yard_pieces = 2

pub type Cathedral { pub readonly pieces: List<Piece> }
  claim @pieces.size >= yard_pieces and @pieces[0].kind == :nave and not @pieces[0].is_lost
  claim @pieces[0].root == Point { x: -1000, y: 1100 }
    and @pieces[0].tip == Point { x: 1000, y: 1100 }
  claim every number in 1..@pieces.size { is_attached(@pieces, number) }
  claim is_over_wheels(@pieces)

// A piece starts on the spine of an older one, which is still there if this one is. So following
// the hosts of any standing piece leads to the nave.
spec fn is_attached(pieces: [Piece], number: Int) -> Bool {
  piece = pieces[number]
  piece.host < number and is_joined(piece, pieces[piece.host])
}

spec fn is_joined(piece: Piece, host: Piece) -> Bool {
  (piece.is_lost or not host.is_lost)
    and piece.root.x == host.root.x + (host.tip.x - host.root.x) * piece.along / 100
    and piece.root.y == host.root.y + (host.tip.y - host.root.y) * piece.along / 100
}

// There's a wheel on the road to each side of the centre of gravity.
pub spec fn is_over_wheels(pieces: [Piece]) -> Bool {
  weight = total_weight(pieces)
  moment = total_moment(pieces)
  weight > 0
    and (any x: Int { has_wheel_at(pieces, x) and x * weight < moment })
    and (any x: Int { has_wheel_at(pieces, x) and x * weight > moment })
}

spec fn total_weight(pieces: [Piece]) -> Int { pieces.sum(piece => piece.weight()) }

spec fn total_moment(pieces: [Piece]) -> Int {
  pieces.sum(piece => piece.weight() * piece.centre().x)
}

spec fn has_wheel_at(pieces: [Piece], x: Int) -> Bool {
  trailer_wheels.has(x) or any piece in pieces { piece.is_rolling() and piece.tip.x == x }
}

spec fn wheel_count(pieces: [Piece]) -> Int { 4 + pieces.count(piece => piece.is_rolling()) }

// The trailers' wheels are symmetrical, so they add nothing.
spec fn wheel_total(pieces: [Piece]) -> Int {
  pieces.sum(piece => if piece.is_rolling() { piece.tip.x } else { 0 })
}

// How far the centre of gravity is east of the wheels' average position, as the top of a fraction.
pub spec fn excess(pieces: [Piece]) -> Int {
  total_moment(pieces) * wheel_count(pieces) - wheel_total(pieces) * total_weight(pieces)
}

// The bottom of that fraction.
pub spec fn spread(pieces: [Piece]) -> Int { total_weight(pieces) * wheel_count(pieces) }

// Every figure in the balance is that of these pieces.
pub spec fn is_balance_of(balance: Balance, pieces: [Piece]) -> Bool {
  balance.weight == total_weight(pieces)
    and balance.moment == total_moment(pieces)
    and balance.height_moment == pieces.sum(piece => piece.weight() * piece.centre().y)
    and balance.wheels == wheel_count(pieces)
    and balance.wheel_sum == wheel_total(pieces)
    and has_wheel_at(pieces, balance.west_wheel)
    and has_wheel_at(pieces, balance.east_wheel)
    and every x: Int {
      if has_wheel_at(pieces, x) { balance.west_wheel <= x <= balance.east_wheel }
    }
}

// The sums that say how a building sits on its wheels.
pub data Balance {
  weight: Int,
  moment: Int,         // of the weight, about the middle of the nave
  height_moment: Int,  // of the weight, about the road
  wheels: Int,         // only those on the road
  wheel_sum: Int,
  west_wheel: Int,
  east_wheel: Int,
}

fn weigh(pieces: [Piece]) -> Balance {
  claim is_balance_of(result, pieces)

  var balance = Balance {
    weight: 0,
    moment: 0,
    height_moment: 0,
    wheels: trailer_wheels.size,
    wheel_sum: trailer_wheels.sum(),
    west_wheel: trailer_wheels[0],
    east_wheel: trailer_wheels[3],
  }

  for piece in pieces {
    balance.weight += piece.weight()
    balance.moment += piece.weight() * piece.centre().x
    balance.height_moment += piece.weight() * piece.centre().y
    if piece.is_rolling() {
      balance.wheels += 1
      balance.wheel_sum += piece.tip.x
      balance.west_wheel = min(balance.west_wheel, piece.tip.x)
      balance.east_wheel = max(balance.east_wheel, piece.tip.x)
    }
  }

  balance
}

fn Balance.stands(self) -> Bool {
  @weight > 0 and @west_wheel * @weight < @moment < @east_wheel * @weight
}

fn can_stand(pieces: [Piece]) -> Bool {
  claim result == is_over_wheels(pieces)

  weigh(pieces).stands()
}

pub fn Balance.centre(self) -> Point { Point { x: @moment / @weight, y: @height_moment / @weight } }
pub fn Balance.wheelbase(self) -> Int { @east_wheel - @west_wheel }

// How far the weight is east of the wheels' average position, in millimetres. The wheels share the
// load like equal springs, so the building sits level when this is 0.
pub fn Balance.offset(self) -> Int {
  (10 * (@moment * @wheels - @wheel_sum * @weight)).floor_div(@weight * @wheels)
}

pub fn Balance.heavy_side(self) -> Side {
  claim if @weight > 0 and @wheels > 0 {
    (result == :west) == (@moment * @wheels < @wheel_sum * @weight)
  }

  if @offset() < 0 { :west } else { :east }
}

// The modest cathedral that leaves the yard.
pub fn Cathedral.new() -> Cathedral {
  nave = Piece {
    kind: :nave,
    host: 0,
    along: 0,
    root: Point { x: -1000, y: 1100 },
    tip: Point { x: 1000, y: 1100 },
    scale: 100,
  }

  tower = Shoot { kind: :tower, along: 12, reach: Point { x: 0, y: 1250 }, scale: 115 }
  pieces: List<Piece> = [nave, nave.bear(0, tower)]
  prove has_wheel_at(pieces, -950) and has_wheel_at(pieces, 950)
  prove -950 * total_weight(pieces) < total_moment(pieces) < 950 * total_weight(pieces)
  Cathedral { pieces }
}

pub fn Cathedral.balance(self) -> Balance {
  claim is_balance_of(result, @pieces)

  weigh(@pieces)
}

pub fn Cathedral.standing(self) -> List<Piece> { @pieces.filter(piece => not piece.is_lost) }

// Returns the building with these shoots on piece number `host`, or none if it would fall over.
pub fn Cathedral.with_shoots(self, host: Size, shoots: [Shoot]) -> Cathedral? {
  require host < @pieces.size and not @pieces[host].is_lost
  spec grown = @pieces + shoots.map(shoot => @pieces[host].bear(host, shoot))
  claim (result is not none) == is_over_wheels(grown)
  claim if result is some(after) {
    after.pieces.size == @pieces.size + shoots.size
      and after.pieces[..@pieces.size] == @pieces
      and every index, shoot in shoots { is_built(after.pieces[@pieces.size + index], host, shoot) }
  }

  pieces = @pieces + shoots.map(shoot => @pieces[host].bear(host, shoot))
  if can_stand(pieces) { Cathedral { pieces } } else { none }
}

// The piece stands on that host, just as it was designed.
spec fn is_built(piece: Piece, host: Int, shoot: Shoot) -> Bool {
  piece.host == host
    and not piece.is_lost
    and piece.kind == shoot.kind
    and piece.along == shoot.along
    and piece.tip.x - piece.root.x == shoot.reach.x
    and piece.tip.y - piece.root.y == shoot.reach.y
    and piece.scale == shoot.scale
    and piece.leg == shoot.leg
}

pub table Overhead | noun: Str {
  bridge           | "low bridge"
  wires            | "tram wires"
}

pub data Obstacle { overhead: Overhead, clearance: Int }

// A bridge stops everything. Wires ride up over what's blunt, and catch on what's pointed.
pub fn Obstacle.strikes(self, piece: Piece) -> Bool {
  claim result == is_in_way(piece, self)

  is_pointed = piece.kind is :spire | :pinnacle | :rose | :gargoyle
  piece.top() > @clearance and (@overhead == :bridge or is_pointed)
}

pub spec fn is_in_way(piece: Piece, obstacle: Obstacle) -> Bool {
  is_too_high = if piece.kind == :nave {
    obstacle.clearance < promised.gable_height()
  } else {
    piece.root.y > obstacle.clearance or piece.tip.y > obstacle.clearance
  }

  match obstacle.overhead {
    :bridge => is_too_high
    :wires => is_too_high and piece.kind is :spire | :pinnacle | :rose | :gargoyle
  }
}

// Returns the building without what the obstacle strikes, or anything that those pieces carried.
// Returns none if it strikes the nave, or if what's left would fall over.
pub fn Cathedral.pruned(self, obstacle: Obstacle) -> Cathedral? {
  claim (result is not none)
    == (not is_in_way(@pieces[0], obstacle) and is_over_wheels(remains(@pieces, obstacle)))
  claim if result is some(after) { after.pieces == remains(@pieces, obstacle) }

  // Nothing is driven through the obstacle.
  claim if result is some(after) {
    every piece in after.pieces { piece.is_lost or not is_in_way(piece, obstacle) }
  }

  if obstacle.strikes(@pieces[0]) { return none }

  var pieces = @pieces
  for number in 1..@pieces.size {
    invariant every done in 0..number {
      pieces[done] == Piece { ..@pieces[done], is_lost: is_gone(@pieces, done, obstacle) }
    }

    invariant every left in number..pieces.size { pieces[left] == @pieces[left] }

    piece = @pieces[number]
    if obstacle.strikes(piece) or pieces[piece.host].is_lost { pieces[number].is_lost = true }
  }

  prove pieces == remains(@pieces, obstacle)
  if can_stand(pieces) { Cathedral { pieces } } else { none }
}

// What a pruning leaves. Nothing moves.
pub spec fn remains(pieces: [Piece], obstacle: Obstacle) -> [Piece] {
  range_list(0, pieces.size)
    .map(number => Piece { ..pieces[number], is_lost: is_gone(pieces, number, obstacle) })
}

// The nave stays. Any other piece is gone if it was already, is in the way, or has lost its host.
pub spec fn is_gone(pieces: [Piece], number: Int, obstacle: Obstacle) -> Bool {
  decreases number

  if not (0 < number < pieces.size) { return false }
  piece = pieces[number]
  piece.is_lost
    or is_in_way(piece, obstacle)
    or (piece.host < number and is_gone(pieces, piece.host, obstacle))
}

// The physics, worked out again from the pieces in floating point, for other tests to compare
// with. It doesn't use the building's own sums.
import ./cathedral { Obstacle }
import ./piece { Kind, Piece }
import ./vec { Vec, vec }

pub fn wheels_of(pieces: [Piece]) -> List<F64> {
  var wheels: List<F64> = [-950.0, -350.0, 350.0, 950.0]
  for piece in pieces {
    if piece.kind == :buttress and not piece.is_lost and piece.tip.y - piece.leg == 0 {
      wheels.push(F64(piece.tip.x))
    }
  }

  wheels.sorted_by(x => x)
}

pub fn wheelbase_of(pieces: [Piece]) -> F64 {
  wheels = wheels_of(pieces)
  wheels[wheels.size - 1] - wheels[0]
}

pub fn middle_of_wheels(pieces: [Piece]) -> F64 {
  wheels = wheels_of(pieces)
  wheels.sum() / F64(wheels.size)
}

pub fn kilograms_of(pieces: [Piece]) -> F64 {
  pieces.filter(piece => not piece.is_lost).sum(piece => F64(piece.weight()))
}

pub fn centre_of(pieces: [Piece]) -> Vec {
  standing = pieces.filter(piece => not piece.is_lost)
  x = standing.sum(piece => F64(piece.weight()) * F64(piece.centre().x))
  y = standing.sum(piece => F64(piece.weight()) * F64(piece.centre().y))
  vec(x / kilograms_of(pieces), y / kilograms_of(pieces))
}

// How far the weight is east of the wheels' average position, in centimetres.
pub fn offset_of(pieces: [Piece]) -> F64 { centre_of(pieces).x - middle_of_wheels(pieces) }

pub fn is_standing(pieces: [Piece]) -> Bool {
  (wheels, centre) = (wheels_of(pieces), centre_of(pieces).x)
  wheels.any(x => x < centre) and wheels.any(x => x > centre)
}

// Whether a bump of this size tips it by this many degrees, rounded up to a tenth. The program
// also rounds to a millimetre across and a centimetre up, which is worth less than 0.01°.
pub fn leans_by(pieces: [Piece], bump_size: Int, degrees: F64) -> Bool {
  sag = 45.0 * offset_of(pieces).abs() / wheelbase_of(pieces)
  jolt = 0.2 * F64(bump_size) * centre_of(pieces).y / wheelbase_of(pieces)
  -0.01 < degrees - (sag + jolt) < 0.11
}

pub fn is_in_way(piece: Piece, obstacle: Obstacle) -> Bool {
  snags = obstacle.overhead == :bridge or [Kind.spire, :pinnacle, :rose, :gargoyle].has(piece.kind)
  top = if piece.kind == :nave { 1640 } else { max(piece.root.y, piece.tip.y) }
  not piece.is_lost and snags and top > obstacle.clearance
}

// What would be left if it were driven straight on.
pub fn driven_under(pieces: [Piece], obstacle: Obstacle) -> List<Piece> {
  var rest = copy pieces
  for number, piece in pieces {
    if is_in_way(piece, obstacle) or rest[piece.host].is_lost { rest[number].is_lost = true }
  }

  rest
}

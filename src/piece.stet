// The pieces that a cathedral is made of, seen from the side.

// In centimetres. x runs east from the middle of the nave, and y runs up from the road.
pub data Point { x: Int, y: Int }

pub type Side = west | east

pub fn Side.sign(self) -> Int {
  if self == :west { -1 } else { 1 }
}

pub fn Side.opposite(self) -> Side {
  if self == :west { :east } else { :west }
}

pub type Percent = Int where 0 <= it <= 100

// The measurements are those of a piece at full size. A piece can bear others on the part of its
// spine from `bears_from` to `bears_to`, which is where there's solid stone.
pub table Kind | length: Int | girth: Int | tonnes: Int | bears_from: Percent | bears_to: Percent {
  nave         | 2000        | 900        | 400         | 0                   | 100
  tower        | 1300        | 360        | 90          | 45                  | 100
  spire        | 1700        | 300        | 110         | 30                  | 52
  buttress     | 950         | 150        | 35          | 100                 | 100
  arch         | 1150        | 175        | 30          | 100                 | 100
  chapel       | 800         | 620        | 70          | 90                  | 100
  pinnacle     | 750         | 130        | 10          | 25                  | 40
  gargoyle     | 640         | 190        | 8           | 90                  | 98
  rose         | 750         | 400        | 12          | 25                  | 40
  bell         | 420         | 260        | 9           | 90                  | 100
}

// The tip of the nave's gable, above the road.
pub const gable_height = 1640

// A piece's size, in percent of its kind's full size.
pub type Scale = Int where 1 <= it <= 200

// Where shoots may grow: on a standing piece, or from the stump that a lost one left on it.
pub data Site { host: Size, stump: Size? = none }

// A piece that's been designed, but not yet joined to anything.
pub data Shoot {
  kind: Kind,
  along: Percent,  // how far along its host's spine it's joined
  reach: Point,    // from that joint to its own tip
  scale: Scale,
  leg: Size = 0,  // from a buttress's tip down to the bottom of its wheel
}

// A piece's spine is the straight line from its root to its tip.
pub data Piece {
  kind: Kind,
  host: Size,  // the number of the piece that it's joined to. The nave, number 0, names itself.
  along: Percent,
  root: Point,
  tip: Point,
  scale: Scale,
  leg: Size = 0,
  // A pruned piece stays in the list, so that the others keep their numbers.
  is_lost: Bool = false,
}

pub fn Piece.point_at(self, along: Percent) -> Point {
  Point {
    x: @root.x + (@tip.x - @root.x) * along / 100,
    y: @root.y + (@tip.y - @root.y) * along / 100,
  }
}

// Returns the piece that `shoot` becomes on this one, whose number is `number`.
pub fn Piece.bear(self, number: Size, shoot: Shoot) -> Piece {
  Shoot { kind, along, reach, scale, leg } = shoot
  root = @point_at(along)
  tip = Point { x: root.x + reach.x, y: root.y + reach.y }
  Piece { kind, host: number, along, root, tip, scale, leg }
}

pub fn Piece.girth(self) -> Int { @kind.girth * @scale / 100 }

// The height that an obstacle judges it by: the top of its spine, or of the nave's gable.
pub fn Piece.top(self) -> Int {
  if @kind == :nave { gable_height } else { max(@root.y, @tip.y) }
}

pub fn Piece.facing(self) -> Side {
  if @tip.x < @root.x { :west } else { :east }
}

// Every buttress ends in a wheel, but one that's high up may not reach the road.
pub fn Piece.is_rolling(self) -> Bool { @kind == :buttress and not @is_lost and @leg == @tip.y }

// In kilograms. A leg weighs 5 kg a centimetre.
pub fn Piece.weight(self) -> Int {
  if @is_lost { 0 } else { @kind.tonnes * @scale * @scale * @scale / 1000 + 5 * @leg }
}

// Where its weight acts. Most of a buttress is its pier, which hangs from its tip.
pub fn Piece.centre(self) -> Point {
  if @kind == :buttress { Point { x: @tip.x, y: @tip.y - @leg / 2 } } else { @point_at(50) }
}

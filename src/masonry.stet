// What each kind of piece looks like, as shapes in the street's centimetres, back to front.
import ./cathedral { trailer_wheels }
import ./ink { Colour, Shape, box, circle, curve, line, solid, wash }
import ./piece { Piece, gable_height }
import ./vec { Bounds, Vec, vec }

// Lets a piece be drawn upright and one unit square, whichever way it points.
data Frame { origin: Vec, across: Vec, along: Vec }

// Across is eastward on an upright piece.
fn frame_of(piece: Piece) -> Frame {
  along = Vec.of(piece.tip).minus(Vec.of(piece.root))
  across = along.turned(-90.0).times(F64(piece.girth()) / along.length())
  Frame { origin: Vec.of(piece.root), across, along }
}

// Across is upward on a piece that sticks out sideways.
fn Frame.belly_down(self) -> Frame {
  if @across.y < 0.0 { Frame { ..self, across: @across.times(-1.0) } } else { self }
}

fn square_frame(origin: Vec, size: F64) -> Frame {
  Frame { origin, across: vec(size, 0.0), along: vec(0.0, size) }
}

fn Frame.at(self, x: F64, y: F64) -> Vec { @origin.plus(@across.times(x)).plus(@along.times(y)) }
fn Frame.path(self, points: [(F64, F64)]) -> List<Vec> { points.map(((x, y)) => @at(x, y)) }

// Completes an outline from its right half.
fn Frame.mirrored(self, half: [(F64, F64)]) -> List<Vec> {
  @path(half) + half.reversed().map(((x, y)) => @at(-x, y))
}

// A symmetrical block, lit from the left.
fn Frame.block(self, fill: Colour, half: [(F64, F64)]) -> List<Shape> {
  shade = @path(half) + half.reversed().map(((x, y)) => @at(x * 0.45, y))
  outline = @mirrored(half)
  [
    solid(fill, outline),
    wash(fill, shade).shaded().fine(),
    solid(:bare, outline).fine().inked(:ink, 1.0),
  ]
}

fn Frame.lancet(self, fill: Colour, x: F64, half_width: F64, bottom: F64, top: F64) -> Shape {
  rise = min((top - bottom) * 0.5, 2.0 * half_width * @across.length() / @along.length())
  half = [
    (half_width, bottom),
    (half_width, top - rise),
    (half_width * 0.65, top - rise * 0.42),
    (0.0, top),
  ]
  solid(fill, Frame { ..self, origin: @at(x, 0.0) }.mirrored(half)).fine()
}

fn Frame.course(self, half_width: F64, y: F64) -> Shape {
  line(@path([(-half_width, y), (half_width, y)])).fine()
}

// The leafy knobs up both edges of a point.
fn Frame.crockets(self, half_width: F64, bottom: F64, top: F64, count: Int) -> List<Shape> {
  var found = List<Shape>()
  for index in 1..=count {
    part = F64(index) / F64(count + 1)
    (x, y) = (half_width * (1.0 - part), bottom + (top - bottom) * part)
    found.push(
      line(@path([(-x - 0.13, y + 0.02), (-x, y), (x, y), (x + 0.13, y + 0.02)]))
        .fine()
        .inked(:ink, 1.0)
    )
  }

  found
}

fn rose_window(centre: Vec, radius: F64) -> List<Shape> {
  var found: List<Shape> = [solid(:stone, circle(centre, radius, 16))]
  for petal in 0..8 {
    out = vec(radius, 0.0).turned(45.0 * F64(petal))
    frame = Frame { origin: centre, across: out.turned(90.0), along: out }
    glass: Colour = if petal % 2 == 0 { :ruby } else { :sapphire }
    found.push(solid(glass, frame.mirrored([(0.05, 0.2), (0.23, 0.64), (0.1, 0.84)])).fine())
  }

  found + [solid(:gold, circle(centre, radius * 0.22, 8)).fine()]
}

fn spire(frame: Frame, roof: Colour) -> List<Shape> {
  frame.crockets(0.42, 0.47, 0.94, 6)
    + frame.block(roof, [(0.42, 0.47), (0.02, 0.94)])
    + frame.block(:stone, [
      (0.14, -0.01),
      (0.2, 0.04),
      (0.43, 0.1),
      (0.43, 0.42),
      (0.56, 0.44),
      (0.5, 0.56),
      (0.36, 0.46),
      (0.0, 0.54),
    ])
    + [
      frame.course(0.43, 0.1),
      frame.course(0.43, 0.25),
      frame.lancet(:dark, 0.0, 0.15, 0.28, 0.45),
      frame.lancet(:dark, 0.0, 0.07, 0.13, 0.21),
      line(frame.path([(0.0, 0.93), (0.0, 1.0), (0.0, 0.975), (-0.17, 0.975), (0.17, 0.975)])),
    ]
}

fn tower(frame: Frame) -> List<Shape> {
  frame.block(:old_stone, [
    (0.12, -0.01),
    (0.2, 0.06),
    (0.42, 0.15),
    (0.42, 0.8),
    (0.55, 0.86),
    (0.55, 1.0),
    (0.33, 1.0),
    (0.33, 0.94),
    (0.12, 0.94),
    (0.12, 1.0),
  ])
    + [0.15, 0.46, 0.5, 0.8].map(y => frame.course(0.42, y))
    + [
      frame.course(0.55, 0.87),
      frame.lancet(:dark, -0.17, 0.1, 0.55, 0.76),
      frame.lancet(:dark, 0.17, 0.1, 0.55, 0.76),
      frame.lancet(:sapphire, 0.0, 0.12, 0.22, 0.41),
    ]
}

fn chapel(frame: Frame) -> List<Shape> {
  frame.block(:old_stone, [(0.06, -0.02), (0.12, 0.1), (0.28, 0.2), (0.47, 0.25), (0.47, 0.3)])
    + frame.block(:stone, [(0.41, 0.3), (0.41, 0.64), (0.0, 0.94)])
    + [
      solid(:tile, frame.mirrored([(0.0, 1.02), (0.54, 0.63), (0.47, 0.56), (0.0, 0.88)])),
      frame.course(0.28, 0.2),
      frame.lancet(:dark, 0.0, 0.09, 0.3, 0.54),
      frame.lancet(:gold, -0.26, 0.05, 0.38, 0.56),
      frame.lancet(:gold, 0.26, 0.05, 0.38, 0.56),
      solid(:ruby, circle(frame.at(0.0, 0.69), frame.across.length() * 0.1, 10)).fine(),
    ]
}

fn pinnacle(frame: Frame) -> List<Shape> {
  frame.crockets(0.5, 0.42, 0.98, 5)
    + frame.block(:stone, [
      (0.2, -0.02),
      (0.42, 0.08),
      (0.42, 0.36),
      (0.66, 0.4),
      (0.44, 0.44),
      (0.03, 0.95),
    ])
    + [
      frame.lancet(:dark, 0.0, 0.14, 0.14, 0.34),
      solid(:gold, circle(frame.at(0.0, 0.96), frame.across.length() * 0.22, 6)).fine(),
    ]
}

fn rose(frame: Frame) -> List<Shape> {
  radius = frame.across.length() / 2.0
  stalk = [(0.08, -0.02), (0.08, 0.42), (0.22, 0.56)]
  frame.block(:stone, stalk)
    + rose_window(frame.at(0.0, 1.0 - radius / frame.along.length()), radius)
}

fn gargoyle(frame: Frame, coat: Colour) -> List<Shape> {
  wing = [
    (0.2, 0.5),
    (1.0, 0.52),
    (1.55, 0.3),
    (1.1, 0.26),
    (1.15, 0.08),
    (0.75, 0.16),
    (0.62, 0.02),
    (0.25, 0.2),
  ]
  body = [
    (-0.3, -0.04),
    (0.3, -0.02),
    (0.46, 0.2),
    (0.3, 0.45),
    (0.2, 0.6),
    (0.42, 0.68),
    (0.85, 0.62),
    (0.52, 0.77),
    (0.44, 0.86),
    (0.42, 1.02),
    (-0.08, 1.05),
    (-0.1, 0.84),
    (-0.5, 0.99),
    (-0.62, 0.93),
    (-0.32, 0.72),
    (-0.2, 0.6),
    (-0.4, 0.48),
    (-0.74, 0.56),
    (-0.82, 0.46),
    (-0.42, 0.34),
    (-0.44, 0.26),
    (-0.76, 0.24),
    (-0.66, 0.08),
  ]
  [
    solid(coat, frame.path(wing)).shaded().inked(:ink, 0.7),
    line(frame.path([(1.1, 0.26), (0.9, 0.5), (0.75, 0.16)])).fine(),
    solid(coat, frame.path(body)).inked(:ink, 0.7),
    solid(:paper, circle(frame.at(0.24, 0.79), frame.across.length() * 0.15, 6)).fine(),
    line(frame.path([(0.24, 0.79), (0.24, 0.805)])).fine().inked(:ink, 1.2),
    line(frame.path([(-0.16, 0.87), (-0.26, 1.02), (-0.45, 1.08)])).fine().inked(:ruby, 1.0),
  ]
}

// The bell hangs straight down from its bracket.
fn bell(frame: Frame) -> List<Shape> {
  hung = square_frame(frame.at(0.0, 0.82), frame.across.length())
  [solid(:dark, circle(hung.at(0.05, -1.06), frame.across.length() * 0.1, 6)).fine()]
    + hung.block(:gold, [
      (0.04, 0.0),
      (0.05, -0.2),
      (0.22, -0.28),
      (0.28, -0.5),
      (0.33, -0.8),
      (0.5, -1.0),
    ])
    + [solid(:timber, frame.mirrored([(0.14, -0.03), (0.09, 1.02)])), hung.course(0.36, -0.84)]
}

// Half of a pointed arch, which rises and then leans out to a capital.
fn arch(piece: Piece) -> List<Shape> {
  frame = frame_of(piece).belly_down()
  back = curve(frame.at(0.4, -0.02), frame.at(2.1, 0.45), frame.at(0.35, 1.0))
  belly = curve(frame.at(-0.5, 0.01), frame.at(1.1, 0.47), frame.at(-0.45, 0.98))
  var found = List<Shape>()
  for index in [1, 3, 5] {
    middle = belly[index + 1].minus(frame.across.times(0.75))
    cusp = [
      belly[index],
      belly[index].toward(middle, 0.6).plus(frame.across.times(0.15)),
      middle,
      belly[index + 2].toward(middle, 0.6).plus(frame.across.times(0.15)),
      belly[index + 2],
      back[index + 1],
    ]
    found.push(solid(:stone, cusp).shaded().fine())
  }

  found.push(solid(:stone, back + belly.reversed()))
  for index in 1..8 {
    found.push(line([back[index].toward(belly[index], -0.3), belly[index]]).fine())
  }

  capital = square_frame(Vec.of(piece.tip), F64(piece.girth()))
  found + capital.block(:old_stone, [(0.15, -0.9), (0.4, -0.35), (0.8, -0.1), (0.8, 0.2)])
}

fn wheel(centre: Vec, radius: F64) -> List<Shape> {
  [
    solid(:dark, circle(centre, radius)),
    solid(:ruby, circle(centre, radius * 0.66)).fine(),
    solid(:paper, circle(centre, radius * 0.2, 6)).fine(),
  ]
}

// A wheel in a swivelling fork, which trails to the west. `foot` is level with its bottom.
fn caster(foot: Vec, radius: F64) -> List<Shape> {
  frame = square_frame(foot, radius)
  fork = [
    (-0.55, 0.85),
    (-0.15, 0.85),
    (0.6, 2.2),
    (0.85, 2.2),
    (0.85, 2.55),
    (-0.85, 2.55),
    (-0.85, 2.2),
    (-0.5, 2.2),
  ]
  wheel(frame.at(-0.3, 1.0), radius) + [solid(:slate, frame.path(fork)).inked(:ink, 0.7)]
}

// The pier steps in as it goes down, until it's as thin as its caster.
fn pier(piece: Piece, height: F64) -> List<Shape> {
  frame = Frame {
    origin: Vec.of(piece.tip),
    across: vec(F64(piece.girth()), 0.0),
    along: vec(0.0, 1.0),
  }

  stages = 1 + piece.leg / 650
  var half: List<(F64, F64)> = [(0.0, 130.0), (0.72, 10.0), (0.6, -20.0)], joints = List<Shape>()
  for stage in 0..stages {
    width = 0.6 - 0.25 * F64(stage) / F64(stages)
    (top, bottom) = (-height * F64(stage) / F64(stages), -height * F64(stage + 1) / F64(stages))
    half += [
      (width, top - 20.0),
      (width, bottom + 45.0),
      (width + 0.16, bottom + 30.0),
      (width + 0.16, bottom),
    ]
    joints.push(frame.course(width, bottom + 45.0))
    if top - bottom > 300.0 {
      joints.push(frame.lancet(:dark, 0.0, 0.12, top - 260.0, top - 90.0))
    }
  }

  frame.block(:old_stone, half) + joints
}

fn buttress(piece: Piece) -> List<Shape> {
  (root, tip, girth) = (Vec.of(piece.root), Vec.of(piece.tip), F64(piece.girth()))
  radius = if piece.is_rolling() { 88.0 } else { girth * 0.62 }
  height = F64(piece.leg) - 2.5 * radius
  springing = tip.minus(vec(0.0, min(height * 0.92, tip.minus(root).length() * 0.45)))
  underside = curve(
    springing,
    vec(tip.x + (root.x - tip.x) * 0.15, root.y - girth * 1.9),
    root.minus(vec(0.0, girth * 0.6)),
  )
  coping = vec(0.0, girth * 0.35)
  var found: List<Shape> = [
    solid(:stone, [root.plus(coping), tip.plus(coping)] + underside),
    line([root, tip]).fine(),
  ]
  for index in 1..7 {
    on_top = tip.toward(root, F64(index) / 7.0).plus(coping)
    found.push(line([on_top, on_top.plus(coping)]).fine().inked(:ink, 1.1))
  }

  found + caster(tip.minus(vec(0.0, F64(piece.leg))), radius) + pier(piece, height)
}

// He stands on `feet`, with his crozier in one hand and his tea in the other.
pub fn bishop(feet: Vec, height: F64) -> List<Shape> {
  frame = square_frame(feet, height)
  crook = [
    (-0.27, 0.0),
    (-0.27, 0.84),
    (-0.3, 0.92),
    (-0.36, 0.92),
    (-0.39, 0.86),
    (-0.35, 0.81),
    (-0.32, 0.84),
  ]
  [
    line(frame.path(crook)).inked(:gold, 1.6),
    solid(:purple, frame.path([
      (-0.08, 0.58),
      (-0.28, 0.46),
      (-0.27, 0.38),
      (0.25, 0.37),
      (0.27, 0.44),
      (0.08, 0.58),
    ])),
    solid(:purple, frame.mirrored([(0.2, 0.0), (0.17, 0.35), (0.09, 0.6)])),
    solid(:paper, frame.mirrored([(0.07, 0.0), (0.04, 0.58)])).fine(),
    line(frame.path([(0.0, 0.34), (0.0, 0.48), (0.0, 0.44), (-0.03, 0.44), (0.03, 0.44)])).fine(),
    solid(:skin, circle(frame.at(0.0, 0.66), height * 0.09)),
    solid(:paper, frame.mirrored([(0.08, 0.72), (0.115, 0.85), (0.0, 1.0)])),
    solid(:gold, frame.mirrored([(0.02, 0.72), (0.02, 0.96)])).fine(),
    line(frame.path([(-0.055, 0.675), (-0.037, 0.665), (-0.02, 0.675)])).fine(),
    line(frame.path([(0.055, 0.675), (0.037, 0.665), (0.02, 0.675)])).fine(),
    line(frame.path([(-0.03, 0.62), (0.0, 0.607), (0.03, 0.62)])).fine(),
    solid(:paper, frame.path([
      (0.22, 0.54),
      (0.33, 0.54),
      (0.31, 0.46),
      (0.36, 0.45),
      (0.19, 0.45),
      (0.24, 0.46),
    ])).fine(),
  ]
}

pub const bishops_feet = Vec { x: 130.0, y: 250.0 }

fn trailers() -> List<Shape> {
  var found: List<Shape> = [line([vec(-300.0, 190.0), vec(300.0, 190.0)])]
  for x in [-650.0, 650.0] {
    found.push(solid(:timber, box(x - 520.0, 150.0, x + 520.0, 250.0)))
  }

  for x in trailer_wheels { found += wheel(vec(F64(x), 105.0), 105.0) }
  found
}

fn nave() -> List<Shape> {
  frame = square_frame(vec(0.0, 0.0), 1.0)
  var found: List<Shape> = [
    solid(:slate, frame.path([
      (-700.0, 1100.0),
      (-700.0, 1450.0),
      (800.0, 1450.0),
      (1040.0, 1100.0),
    ])),
    solid(:stone, box(-1010.0, 250.0, 1010.0, 1110.0)),
    frame.course(1010.0, 1040.0),
    frame.course(1010.0, 380.0),
  ]
  for y in [1190.0, 1280.0, 1370.0] {
    found.push(line(frame.path([(-700.0, y), (1800.0 - y * 0.7, y)])).fine())
  }

  for x in [-390.0, 620.0, 850.0] {
    found += [
      frame.lancet(:sapphire, x, 70.0, 470.0, 960.0),
      line(frame.path([(x, 470.0), (x, 950.0)])).fine(),
    ]
  }

  west_end = square_frame(vec(-760.0, 0.0), 1.0)
  transept = square_frame(vec(bishops_feet.x, 0.0), 1.0)
  found
    + west_end.block(:old_stone, [(215.0, 250.0), (215.0, 1200.0), (160.0, 1320.0)])
    + [west_end.lancet(:ruby, 0.0, 75.0, 560.0, 1050.0)]
    + transept.block(:stone, [
      (340.0, 250.0),
      (340.0, 1220.0),
      (390.0, 1220.0),
      (0.0, F64(gable_height)),
    ])
    + [
      transept.lancet(:old_stone, 0.0, 290.0, 250.0, 960.0),
      transept.lancet(:dark, 0.0, 240.0, 250.0, 890.0),
    ]
    + rose_window(vec(bishops_feet.x, 1190.0), 195.0)
    + bishop(bishops_feet, 520.0)
    + trailers()
}

const dark_coats: List<Colour> = [:moss, :basalt, :ironstone]
const pale_coats: List<Colour> = [:lichen, :sandstone, :marble]

// Dark and pale gargoyles alternate along a chain, so that each can be told from the one that it
// sits on. The hue changes too, between those that share a host and from one pair to the next.
pub fn coat_of(pieces: [Piece], number: Size) -> Colour {
  host = pieces[number].host
  var below = 0, bearer = host
  while pieces[bearer].kind == :gargoyle {
    below += 1
    bearer = pieces[bearer].host
  }

  elders = pieces[..number].count(
    other => other.kind == :gargoyle and other.host == host and not other.is_lost
  )
  coats = if below % 2 == 0 { dark_coats } else { pale_coats }
  coats[(below / 2 + elders) % coats.size]
}

// A piece is drawn behind its host, which hides the joint.
pub fn building_shapes(pieces: [Piece]) -> List<Shape> {
  var found = List<Shape>()
  for number, piece in reverse pieces {
    if not piece.is_lost { found += shapes(piece, number, coat_of(pieces, number)) }
  }

  found
}

// A box that holds all of a piece's shapes, and is much quicker to find than they are.
pub fn envelope(piece: Piece) -> Bounds {
  foot = vec(F64(piece.tip.x), F64(piece.tip.y - piece.leg))
  Bounds.around([Vec.of(piece.root), Vec.of(piece.tip), foot]).grown(2.5 * F64(piece.girth()))
}

// `number` is the piece's own, and only varies the colour of a roof. `coat` is for a gargoyle.
pub fn shapes(piece: Piece, number: Int, coat: Colour = :moss) -> List<Shape> {
  frame = frame_of(piece)
  match piece.kind {
    :nave => nave()
    :tower => tower(frame)
    :spire => spire(frame, if number % 3 == 1 { :copper } else { :slate })
    :buttress => buttress(piece)
    :arch => arch(piece)
    :chapel => chapel(frame)
    :pinnacle => pinnacle(frame)
    :gargoyle => gargoyle(frame.belly_down(), coat)
    :rose => rose(frame)
    :bell => bell(frame)
  }
}

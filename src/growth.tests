import random
import ./books
import ./cathedral { Obstacle }
import ./fanning
import ./ink { Shape }
import ./journey
import ./masonry { filled_outlines }
import ./physics { offset_of }
import ./piece { Kind, Point, Shoot }
import ./reading
import ./rules as rulebook
import ./streets
import ./vec { Vec, vec }

// Of 40 shapes for this rule on this host, how many have room and shift the weight a millimetre or
// more toward level.
fn helpful_shapes(building: Cathedral, host: Size, rule: Rule, edit rng: Rng) -> Int {
  was = offset_of(building.pieces)
  bud = Bud { site: Site { host }, rule: 0, layout: fanning.layouts([rule])[0] }
  var count = 0
  for _ in 0..40 {
    proposal = propose(building, [rule], bud, edit rng) else continue
    shift = offset_of(proposal.building.pieces) - was
    if (if was < 0.0 { shift } else { -shift }) >= 0.1 { count += 1 }
  }

  count
}

// Shapes are random, so the engineer can fairly miss a place where hardly any of them would do.
fn check_nothing_would_help(building: Cathedral, book: [Rule]) {
  var rng = random.new(0)
  for host, piece in building.pieces {
    for rule in book {
      if piece.is_lost or rule.is_for_stump or rule.from != piece.kind { continue }
      expect helpful_shapes(building, host, rule, edit rng) < 6
    }
  }
}

// A line is repeated to favour it, which makes the others hard to come upon by chance.
test "a wobble goes unanswered only if no rule has a good place to answer it" (
  seed: Int,
  first: Kind,
  edits: books.Edits,
  favoured: u8,
  repeats: u8,
) {
  set_time_limit(120s)
  book = books.edited(first, edits)
  padded = book + List.filled(4 * Int(repeats), book[Int(favoured) % book.size])
  for trial in journey.tow(seed, padded) {
    if trial.event is :wobbled(_) and trial.added().is_empty() {
      check_nothing_would_help(trial.before, book)
    }
  }
}

test "a wobble is answered when a crowded thicket has only a few good places left" {
  (seed, number) = each((2379, 13), (6736, 11), (10_527, 14))
  trial = journey.tow(seed, rulebook.standard())[number - 1]
  expect trial.event is :wobbled(_) and trial.added().size > 0
}

// Every list of one, two or three pieces that may follow an arrow.
fn short_lists() -> List<List<Kind>> {
  var lists = List<List<Kind>>()
  for first in Kind.all[1..] {
    lists.push([first])
    for second in Kind.all[1..] {
      lists.push([first, second])
      for third in Kind.all[1..] { lists.push([first, second, third]) }
    }
  }

  lists
}

// Returns a building whose last piece is of this kind, at the end of a long limb. Its place, its
// size and its bearing are random.
fn with_free_host(kind: Kind, edit rng: Rng) -> Cathedral {
  reach = Point { x: rng.between(-1500, 2500), y: rng.between(3000, 6000) }
  limb = Shoot { kind: :arch, along: 100, reach, scale: rng.between(62, 100) }
  bare = Cathedral.new().with_shoots(1, [limb]) else panic("it fell")
  book: List<Rule> = [Rule { is_for_stump: false, from: :arch, shoots: [kind] }]
  loop {
    proposal = propose(bare, book, buds(bare, book, [:usual], 2)[0], edit rng) else continue
    return proposal.building
  }
}

// Returns a building with room for a rule that starts with `from`, and the number of that piece.
fn free_site(is_for_stump: Bool, from: Kind, edit rng: Rng) -> (Cathedral, Size) {
  if from == :nave { return (Cathedral.new(), 0) }
  if not is_for_stump { return (with_free_host(from, edit rng), 3) }

  host = rng.choice(Kind.all[1..]) else panic("there are kinds")
  tall = Shoot { kind: from, along: host.bears_to, reach: Point { x: 0, y: 20_000 }, scale: 62 }
  bridge = Obstacle { overhead: :bridge, clearance: 15_000 }
  cut = with_free_host(host, edit rng).with_shoots(3, [tall])?.pruned(bridge) else panic("it fell")
  (cut, 4)
}

fn is_on(shapes: [Shape], point: Vec) -> Bool {
  shapes.any(shape => reading.is_inside(shape.points, point))
}

// Whether a quarter of each new piece shows, as drawn, from behind its host and its elder siblings.
fn can_be_made_out(proposal: Proposal) -> Bool {
  pieces = proposal.building.pieces
  var in_front = filled_outlines(pieces[proposal.sprouting.site.host])
  for piece in pieces[proposal.sprouting.first..] {
    own = filled_outlines(piece)
    stone = reading.grid_over(ink.extent(own)).filter(point => is_on(own, point))
    seen = stone.count(point => not is_on(in_front, point))
    if 4 * seen < stone.size { return false }
    in_front += own
  }

  true
}

fn free_bud(rule: Rule, layout: Layout, edit rng: Rng) -> (Cathedral, Bud) {
  (building, number) = free_site(rule.is_for_stump, rule.from, edit rng)
  choices = if rule.is_for_stump {
    stump_buds(building, [rule], [layout], number)
  } else {
    buds(building, [rule], [layout], number)
  }

  (building, choices[0])
}

fn can_grow(rule: Rule, edit rng: Rng) -> Bool {
  (building, bud) = free_bud(rule, fanning.layouts([rule])[0], edit rng)
  can_grow_at(building, bud, rule, edit rng)
}

// It gets as many shapes as the engineer tries before saying that nothing helped.
fn can_grow_at(building: Cathedral, bud: Bud, rule: Rule, edit rng: Rng) -> Bool {
  for _ in 0..360 {
    proposal = propose(building, [rule], bud, edit rng) else continue
    if can_be_made_out(proposal) { return true }
  }

  false
}

test "every rule of up to three pieces can grow in free space, and each piece can be made out" {
  set_time_limit(120s)
  (is_for_stump, from) = (each(false, true), each(Kind.all))
  if is_for_stump and from == :nave { return }

  var rng = random.new(Int(from))
  book = short_lists().map(shoots => Rule { is_for_stump, from, shoots })
  expect book.size == 9 + 9 * 9 + 9 * 9 * 9
  expect book.filter(rule => not can_grow(rule, edit rng)).map(rule => rule.text()).is_empty()
}

// A bell or a gargoyle sticks out sideways, so it may hang too low there to clear the traffic.
test "however low a buttress is, a short rule can grow another on it, in the open" {
  set_time_limit(120s)
  (height, side) = (each(400, 550, 700, 850), each(Side.all))
  reach = Point { x: 3000 * side.sign(), y: height - 1100 }
  low = Shoot { kind: :buttress, along: 50 + 50 * side.sign(), reach, scale: 100, leg: height }
  building = Cathedral.new().with_shoots(0, [low]) else panic("it fell")
  book = short_lists()
    .filter(kinds => kinds.has(:buttress) and not kinds.has(:bell) and not kinds.has(:gargoyle))
    .map(shoots => Rule { is_for_stump: false, from: :buttress, shoots })
  var rng = random.new(height), stuck = List<Text>()
  for rule in book {
    bud = buds(building, [rule], fanning.layouts([rule]), 2)[0]
    if not can_grow_at(building, bud, rule, edit rng) { stuck.push(rule.text()) }
  }

  expect stuck.is_empty()
}

fn check_fans(rule: Rule, seed: Int) {
  var rng = random.new(seed)
  (building, bud) = free_bud(rule, :fanned, edit rng)
  for _ in 0..10 {
    proposal = propose(building, [rule], bud, edit rng) else continue
    expect can_be_made_out(proposal)
  }
}

test "whenever pieces fan out, each can be made out" (
  seed: Int,
  is_for_stump: Bool,
  from: Kind,
  kinds: books.ShortList,
) {
  check_fans(Rule { is_for_stump: is_for_stump and from != :nave, from, shoots: kinds }, seed)
}

test "a gargoyle isn't hidden under the haunch of a rising buttress" {
  check_fans(rulebook.parse("rose -> buttress buttress gargoyle")[0], 13)
}

// Some of each piece from a stump on the nave shows from behind all that's drawn in front of it.
fn check_in_view(pieces: [Piece], sproutings: [Sprouting], book: [Rule]) {
  for Sprouting { rule, site, first } in sproutings {
    if site.host != 0 or site.stump is none { continue }
    for number in first..first + book[rule].shoots.size {
      own = filled_outlines(pieces[number])
      in_front = pieces[..number]
        .filter(piece => not piece.is_lost)
        .flat_map(piece => filled_outlines(piece))
      expect reading.grid_over(ink.extent(own), 40)
        .any(point => is_on(own, point) and not is_on(in_front, point))
    }
  }
}

test "whatever grows from the stump of the yard's tower is in view" (
  seed: Int,
  kinds: books.ShortList,
) {
  book: List<Rule> = [Rule { is_for_stump: true, from: :tower, shoots: kinds }]
  trial = journey.tow(seed, book, [:overhead(:bridge, 200)])[0]
  check_in_view(trial.after.pieces, trial.sproutings, book)
}

test "whatever grows from any stump on the nave is in view, among other stonework" (
  seed: Int,
  cut: books.ShortList,
  kinds: books.ShortList,
  obstacles: streets.LowObstacles,
) {
  set_time_limit(120s)
  book = [Rule { is_for_stump: false, from: :nave, shoots: cut }]
    + cut.map(from => Rule { is_for_stump: true, from, shoots: kinds })
    + rulebook.standard()
  for trial in journey.tow(seed, book, streets.low(obstacles)) {
    check_in_view(trial.after.pieces, trial.sproutings, book)
  }
}

// Wires take one piece off the nave, from behind a wall of towers that they pass.
test "the standard rules come back bushier, and in view, from a stump that's walled in" {
  set_time_limit(120s)
  (kind, radius) = (each(Kind.spire, :pinnacle), each(1500.0, 2500.0))
  pointed = Shoot { kind, along: 50, reach: Point { x: 0, y: 4000 }, scale: 100 }
  wall = List.filled_by(37, index => {
    end = vec(radius, 0.0).turned(5.0 * F64(index))
    reach = Point { x: end.x.to_int_clamped(-2500, 2500), y: end.y.to_int_clamped(0, 2500) }
    Shoot { ..pointed, kind: :tower, reach }
  })

  wires = Obstacle { overhead: :wires, clearance: 4500 }
  cut = Cathedral.new().with_shoots(0, [pointed] + wall)?.pruned(wires) else panic("it fell")
  var rng = random.new(each(1..=4))
  book = rulebook.standard()
  grown = answer_pruning(cut, book, List.filled(book.size, Layout.usual), [2], 5, edit rng)
  expect grown.building.pieces.size >= cut.pieces.size + 5
  check_in_view(grown.building.pieces, grown.sproutings, book)
}

// The second of a pair points east, along the inside of the nave.
test "a pair that the nave would hide grows long enough to be seen" {
  book = rulebook.parse("cut tower -> {each("bell bell", "gargoyle bell")}")
  trial = journey.tow(each(1..=3), book, [:overhead(:bridge, 200)])[0]
  expect trial.added().size >= 2
  check_in_view(trial.after.pieces, trial.sproutings, book)
}

// Returns the cathedral that left the yard, after a bridge took pinnacles enough to leave this much
// stone. The last of them is the last piece.
fn with_stone_left(left: Size) -> Cathedral {
  tall = Shoot { kind: :pinnacle, along: 50, reach: Point { x: 0, y: 9000 }, scale: 62 }
  bridge = Obstacle { overhead: :bridge, clearance: 5000 }
  Cathedral.new().with_shoots(0, List.filled(1000 - left, tall))?.pruned(bridge)
    else panic("it fell")
}

// Returns how many pieces grow, and whether the stone is blamed.
fn lean_answered(text: Str, left: Size, wanted: Int) -> (Int, Bool) {
  (book, building) = (rulebook.parse(text), with_stone_left(left))
  var rng = random.new(1)
  grown = answer_lean(building, book, fanning.layouts(book), :west, wanted, none, edit rng)
  (grown.building.pieces.size - building.pieces.size, grown.is_out_of_stone)
}

test lean_answered {
  "nave -> bell", 0, 1                     => (0, true)
  "nave -> bell", 1, 1                     => (1, false)
  "nave -> bell", 1, 2                     => (1, true)
  "nave -> rose rose", 1, 1                => (0, true)
  "nave -> rose rose", 3, 4                => (2, true)
  "nave -> rose rose\nnave -> bell", 1, 1  => (1, false)
  "nave -> rose rose\ntower -> bell", 1, 1 => (0, true)
  "tower -> bell", 1, 1                    => (0, false)
  "rose -> bell", 0, 1                     => (0, false)
}

fn pruning_answered(text: Str, left: Size, wanted: Int) -> (Int, Bool) {
  (book, building) = (rulebook.parse(text), with_stone_left(left))
  var rng = random.new(1)
  lost: List<Size> = [building.pieces.size - 2, building.pieces.size - 1]
  grown = answer_pruning(building, book, fanning.layouts(book), lost, wanted, edit rng)
  (grown.building.pieces.size - building.pieces.size, grown.is_out_of_stone)
}

// Each of the two stumps sprouts once, however few pieces are wanted.
test pruning_answered {
  "cut pinnacle -> arch arch", 0, 4 => (0, true)
  "cut pinnacle -> arch arch", 3, 2 => (2, true)
  "cut pinnacle -> arch arch", 4, 4 => (4, false)
  "cut pinnacle -> arch arch", 5, 6 => (4, true)
  "cut spire -> arch arch", 0, 4    => (0, false)
}

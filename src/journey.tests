// These tests audit the record of a journey, against the physics in physics.tests.
import ./books
import ./ink
import ./masonry
import ./physics { driven_under, is_standing, leans_by, offset_of }
import ./piece { Kind, Point, Shoot }
import ./rules as rulebook
import ./streets

fn audit_building(pieces: [Piece]) {
  expect is_standing(pieces) and pieces.size <= 1002
  expect [pieces[0], Piece { ..pieces[1], is_lost: false }] == Cathedral.new().pieces
  for piece in pieces[1..] {
    host = pieces[piece.host]
    expect host.kind.bears_from <= piece.along <= host.kind.bears_to
    expect piece.tip.y - piece.leg >= 0
  }

  // No caster runs into another, or into the trailers.
  wheels = physics.wheels_of(pieces)
  expect wheels.count(x => x.abs() <= 1500.0) == 4
  for index in 1..wheels.size { expect wheels[index] - wheels[index - 1] >= 330.0 }
}

// Every new piece belongs to one sprouting, which follows its rule and answers the trial's event.
fn audit_sproutings(trial: Trial, rules: [Rule]) {
  pieces = trial.after.pieces
  var next = trial.before.pieces.size
  for sprouting in trial.sproutings {
    rule = rules[sprouting.rule]
    expect sprouting.first == next
    next += rule.shoots.size
    shoots = pieces[sprouting.first..next]
    expect shoots.map(piece => piece.kind) == rule.shoots
    expect shoots.all(piece => piece.host == sprouting.site.host)
    expect rule.is_for_stump == (sprouting.site.stump is not none)
    expect pieces[sprouting.site.stump else sprouting.site.host].kind == rule.from

    match trial.event {
      :wobbled(wobble) => {
        push = offset_of(pieces[..next]) - offset_of(pieces[..sprouting.first])
        expect not rule.is_for_stump
        expect if wobble.lean.side == :west { push > 0.0 } else { push < 0.0 }
      }
      :pruned(_, lost) => if sprouting.site.stump is some(stump) {
        expect lost.has(stump) and shoots.all(piece => piece.root == pieces[stump].root)
      } else {
        expect sprouting.site.host >= trial.before.pieces.size
      }
      :cleared(_) | :went_round(_, _) => panic("it sprouted for no reason")
    }
  }

  expect next == pieces.size
}

// The event that's recorded is the one that happened.
fn audit_event(trial: Trial) {
  before = trial.before.pieces
  var expected = before
  match trial.event {
    :wobbled(wobble) => {
      expect wobble.lean.tenths > 0 and (wobble.lean.side == :west) == (offset_of(before) < 0.0)
      expect leans_by(before, wobble.size, F64(wobble.lean.tenths) / 10.0)
    }
    :pruned(obstacle, lost) => {
      expect lost.size > 0
      for number, piece in before {
        falls = physics.is_in_way(piece, obstacle) or (not piece.is_lost and lost.has(piece.host))
        expect lost.count(each_lost => each_lost == number) == if falls { 1 } else { 0 }
        if falls { expected[number].is_lost = true }
      }
    }
    :cleared(obstacle) => expect not before.any(piece => physics.is_in_way(piece, obstacle))
    :went_round(obstacle, :losing_the_nave) => expect physics.is_in_way(before[0], obstacle)
    :went_round(obstacle, :toppling) => expect not is_standing(driven_under(before, obstacle))
  }

  expect trial.after.pieces[..before.size] == expected
}

fn audit_hazard(trial: Trial, hazard: Hazard) {
  match trial.event {
    :wobbled(wobble) => {
      is_usual = wobble.bump.least <= wobble.size <= wobble.bump.most
      expect hazard == :underfoot(wobble.bump, wobble.size)
        or (hazard == :underfoot(wobble.bump, none) and is_usual)
    }
    :pruned(met, _) | :cleared(met) | :went_round(met, _) => {
      expect met.clearance % 10 == 0
      expect hazard == :overhead(met.overhead, met.clearance / 10)
        or (hazard == :overhead(met.overhead, none) and met.clearance >= 2400)
    }
  }
}

fn audit(seed: Int, trials: [Trial], rules: [Rule]) {
  var rng = random.new(seed)
  expect trials.size == 14
  audit_along(street.lay_out(edit rng), trials, rules)
}

fn audit_along(hazards: [Hazard], trials: [Trial], rules: [Rule]) {
  expect trials.size == hazards.size
  for index, trial in trials {
    audit_hazard(trial, hazards[index])
    expect trial.number == index + 1
    expect trial.before == if index == 0 { Cathedral.new() } else { trials[index - 1].after }
    audit_building(trial.after.pieces)
    audit_event(trial)
    audit_sproutings(trial, rules)
  }
}

fn added(trial: Trial) -> List<Kind> {
  trial.after.pieces[trial.before.pieces.size..].map(piece => piece.kind)
}

test "the standard rules tell the story, and grow a thicket" {
  (seed, rules) = (each(1..=8), rulebook.standard())
  trials = tow(seed, rules)
  audit(seed, trials, rules)
  expect added(trials[0]) == [:buttress] and trials[0].after.pieces[2].is_rolling()
  expect trials[1].event is :wobbled(wobble) and wobble.lean.side == :east
  expect added(trials[1]) == [:spire]
  expect added(trials[2]) == [:buttress, :buttress]
  expect trials[13].after.standing().size > 150

  prunings = trials.filter(trial => trial.event is :pruned(_, _))
  expect prunings.size == 3
  expect prunings.all(trial => trial.after.standing().size > trial.before.standing().size)
}

// The sum changes if any piece moves. Street 878 opens oddly, and 2379 needs the full search.
test "the standard rules keep giving each street the same building" {
  (seed, count, sum) = each(
    (1, 337, 3_259_243),
    (17, 351, 5_218_070),
    (878, 335, 7_695_504),
    (2379, 222, 5_723_772),
    (-7, 324, 8_102_461),
  )
  pieces = tow(seed, rulebook.standard())[13].after.pieces
  expect pieces.size == count
  expect pieces.sum(piece => 7 * piece.tip.x + 3 * piece.tip.y + piece.leg + piece.host) == sum
}

test "buttresses on buttresses grow to 50 pieces or more, on each of the first hundred streets" {
  set_time_limit(120s)
  rules = rulebook.parse("nave -> buttress\nbuttress -> buttress")
  seed = each(1..=100)
  trials = tow(seed, rules)
  audit(seed, trials, rules)
  expect trials[13].after.standing().size >= 50
}

test "anything can sprout from the nave" {
  kind = each(Kind.all[1..])
  expect tow(1, rulebook.parse("nave -> {kind.name}"))[13].after.pieces.size > 2
}

// The first grows on the tower, in the open air, and buttresses keep the building swaying.
test "anything can sprout from anything" {
  (first, second) = (each(Kind.all[1..]), each(Kind.all[1..]))
  rules = rulebook.parse("nave -> buttress\ntower -> {first.name}\n{first.name} -> {second.name}")
  pieces = tow(1, rules)[13].after.pieces
  expect pieces[2..].any(piece => piece.kind == second and pieces[piece.host].kind == first)
}

// Whether the book's last rule is used on one of the first few streets, whose journeys are audited.
fn uses_last_rule(text: Str) -> Bool {
  rules = rulebook.parse(text)
  for seed in 1..=6 {
    trials = tow(seed, rules)
    audit(seed, trials, rules)
    if trials.any(trial => trial.sproutings.any(used => used.rule == rules.size - 1)) {
      return true
    }
  }

  false
}

test "any rule of up to three pieces is used on a real street" (
  from: Kind,
  kinds: books.ShortList,
) {
  set_time_limit(120s)
  line = Rule { is_for_stump: false, from, shoots: kinds }.text()
  host: Text = if from == :nave { "" } else { "nave -> buttress\ntower -> {from.name}" }
  expect uses_last_rule("{host}\n{line}")
}

// A buttress that slopes down is lost only with its host, which leaves no stump. These three rise.
test "every kind of piece can leave a stump that sprouts" {
  cut = each(Kind.all[1..])
  grown: Text = if cut == :buttress { "buttress buttress buttress" } else { cut.name }
  expect uses_last_rule(
    "nave -> buttress\ntower -> arch\narch -> {grown}\ncut {cut.name} -> chapel chapel bell"
  )
}

test "with no rules, nothing sprouts" {
  trials = tow(1, [])
  audit(1, trials, [])
  expect trials[13].after == Cathedral.new()
  expect trials.count(trial => trial.event is :cleared(_)) == 3
}

test "a journey goes round the wires that would have toppled it, and carries on" {
  rules = rulebook.parse(books.top_heavy)
  trials = tow(2, rules)
  audit(2, trials, rules)
  expect trials[11].event == :went_round(Obstacle { overhead: :wires, clearance: 3520 }, :toppling)
  expect trials[11].after == trials[11].before
  expect trials[13].after.pieces.size > trials[11].after.pieces.size
}

test "the convoy goes round whatever would take the building's only prop" (
  seed: Int,
  overhead: Overhead,
) {
  spire = Shoot { kind: :spire, along: 50, reach: Point { x: 0, y: 2000 }, scale: 100 }
  prop = Shoot {
    kind: :buttress,
    along: 0,
    reach: Point { x: -20_000, y: -300 },
    scale: 100,
    leg: 800,
  }

  propped = Cathedral.new().with_shoots(0, [spire])?.with_shoots(2, [prop])
  heavy = propped?.with_shoots(0, [Shoot { ..prop, leg: 100 }]) else panic("it fell")
  var rng = random.new(seed)
  rules = rulebook.standard()
  trial = duck(6, heavy, overhead, none, rules, fanning.layouts(rules), edit rng)
  expect trial.event is :went_round(_, :toppling)
    and trial.after == heavy
    and trial.sproutings.is_empty()
}

test "a buttress that hangs low doesn't put a wheel among the trailers" {
  rules = rulebook.parse("""
    nave -> spire spire
    spire -> rose chapel arch
    spire -> buttress buttress
    rose -> buttress
    tower -> spire buttress spire
    cut buttress -> rose rose chapel
    cut rose -> buttress gargoyle buttress
    cut spire -> buttress
    buttress -> gargoyle buttress buttress
    buttress -> buttress rose
    """)
  audit(15, tow(15, rules), rules)
}

test "the seed decides the journey" {
  rules = rulebook.standard()
  expect tow(5, rules) == tow(5, rules)
  expect tow(5, rules) != tow(6, rules)
}

test "a journey with edited rules passes the audit" (seed: Int, first: Kind, edits: books.Edits) {
  set_time_limit(120s)
  rules = books.edited(first, edits)
  audit(seed, tow(seed, rules), rules)
}

test "a street of my own passes the audit" (seed: Int, hazards: streets.Short) {
  set_time_limit(120s)
  rules = rulebook.standard()
  audit_along(hazards, tow(seed, rules, hazards), rules)
}

test "the first three bumps tell the story, wherever they come" {
  (bump, high) = (Hazard.underfoot(:kerb, none), Hazard.overhead(:bridge, 9999))
  trials = tow(each(1..=4), rulebook.standard(), [high, high, bump, high, bump, high, bump, bump])
  expect [2, 4, 6].map(index => trials[index].sproutings.map(used => used.rule)) == [[0], [1], [2]]
  expect trials[7].added().size >= 5
}

test "what comes later in a street never changes the trials before it" (
  seed: Int,
  hazards: streets.Short,
  kept: u8,
) {
  set_time_limit(120s)
  (rules, count) = (rulebook.standard(), 1 + Int(kept) % hazards.size)
  expect tow(seed, rules, copy hazards[..count]) == tow(seed, rules, hazards)[..count]
}

test "the aim is in proportion to a bump's size, once that's above its range" (
  bump: Bump,
  size: BumpSize,
) {
  (bumps_met, usual) = each((0, 1), (2, 1), (3, 3))
  exact = F64(usual) * max(1.0, F64(size) / F64(bump.most))
  expect (F64(pieces_wanted(bumps_met, Cathedral.new(), bump, size)) - exact).abs() <= 0.500001
}

// The last use of a rule may overshoot the aim by a piece. Now and then the engineer stops short,
// as on street 4, where any more would overdo the correction.
test "a 60 cm pothole gets twice as many pieces as a 30 cm one" {
  (size, aim) = each((1, 5), (30, 5), (60, 10))
  hazards = List.filled(3, Hazard.underfoot(:pothole, 20)) + [:underfoot(:pothole, size)]
  counts = List.filled_by(20, index => tow(index + 1, rulebook.standard(), hazards)[3].added().size)
  expect counts.all(count => count <= aim + 1) and counts.count(count => count >= aim) >= 19
}

test "when the stone has gone, bumps still lean the building and obstacles still prune it" {
  set_time_limit(120s)
  hazards = List.filled(9, Hazard.underfoot(:cobbles, 100))
    + [:overhead(:wires, none), :underfoot(:kerb, none), :overhead(:bridge, none)]
  rules = rulebook.standard()
  trials = tow(1, rules, hazards)
  audit_along(hazards, trials, rules)
  expect trials.all(trial => trial.is_out_of_stone == (trial.after.pieces.size == 1002))
  expect trials[9..].all(trial => trial.is_out_of_stone and trial.added().is_empty())
  expect trials[9].event is :pruned(_, _) and trials[11].event is :pruned(_, _)
}

test "the standard rules come back bushier while the stone lasts" (
  seed: Int,
  hazards: streets.Short,
  overhead: Overhead,
) {
  set_time_limit(120s)
  for trial in tow(seed, rulebook.standard(), hazards + [:overhead(overhead, 240)]) {
    if trial.event is :pruned(_, lost) {
      expect trial.added().size > lost.size or trial.is_out_of_stone
    }
  }
}

test "a journey is the same when every figure is written down" (
  seed: Int,
  first: Kind,
  edits: books.Edits,
  hazards: streets.Short,
) {
  set_time_limit(120s)
  rules = books.edited(first, edits)
  trials = tow(seed, rules, hazards)
  expect tow(seed, rules, trials.map(trial => trial.hazard())) == trials
}

test "a street of low obstacles passes the audit, and comes back bushier" (
  seed: Int,
  obstacles: streets.LowObstacles,
) {
  set_time_limit(120s)
  (rules, hazards) = (rulebook.standard(), streets.low(obstacles))
  trials = tow(seed, rules, hazards)
  audit_along(hazards, trials, rules)
  for trial in trials {
    if trial.event is :pruned(_, lost) { expect trial.added().size > lost.size }
  }
}

test "the stump of the yard's tower follows the `cut tower` rules" {
  hazards: Street = [:overhead(:bridge, each(164, 234))]
  rules = rulebook.standard()
  trials = tow(each(1..=4), rules, hazards)
  audit_along(hazards, trials, rules)
  expect trials[0].event is :pruned(_, lost) and lost == [1]
  expect added(trials[0])[..3] == [:arch, :spire, :arch]
}

test "the convoy goes round a bridge that's below the nave, and loses nothing" {
  height = each(30, 44, 109, 110, 163)
  trial = tow(5, rulebook.standard(), [:underfoot(:kerb, none), :overhead(:bridge, height)])[1]
  bridge = Obstacle { overhead: :bridge, clearance: 10 * height }
  expect trial.event == :went_round(bridge, :losing_the_nave) and trial.after == trial.before
}

test "the convoy goes round exactly those bridges that the nave, as drawn, wouldn't fit under" {
  (overhead, height) = (each(Overhead.all), each(30..=240))
  trial = tow(1, [], [:overhead(overhead, height)])[0]
  drawn = ink.extent(masonry.shapes(trial.before.pieces[0], 0))
  expect (trial.event is :went_round(_, :losing_the_nave))
    == (overhead == :bridge and drawn.high.y > 10.0 * F64(height))
}

test "a height that's left out is 24.0 m, even over a bare nave" {
  overhead = each(Overhead.all)
  trials = tow(1, [], [:overhead(:bridge, 200), :overhead(overhead, none)])
  expect trials[1].before.standing().size == 1 and trials[1].hazard() == :overhead(overhead, 240)
}

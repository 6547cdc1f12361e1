// A fact checker. It's given the street and the buildings before and after each trial, and never
// the record of the event. It reads the measurements out of the note, and works out what they'd do.
import ./books
import ./cathedral { Overhead }
import ./physics { driven_under, is_standing, leans_by, middle_of_wheels, offset_of, wheels_of }
import ./rules
import ./street { Bump, Hazard, Street }
import ./streets

fn in_metres(centimetres: Int) -> Text {
  "{((F64(centimetres) / 10.0).round() / 10.0).to_fixed(1)} m"
}

fn pieces_text(count: Int) -> Text {
  if count == 1 { "1 piece" } else { "{count} pieces" }
}

fn standing_count(pieces: [Piece]) -> Int { pieces.count(piece => not piece.is_lost) }

fn heavy_side(pieces: [Piece]) -> Str {
  if offset_of(pieces) < 0.0 { "west" } else { "east" }
}

fn number_in(fact: Str) -> F64 {
  fact.words().filter_map(word => word.trim_suffix("°").to_float()).first() else panic("no number")
}

// A counterweight lies on the raised side of the wheels' middle, and doesn't rest on the road.
fn is_counterweight(before: [Piece], piece: Piece) -> Bool {
  arm = F64(piece.centre().x) - middle_of_wheels(before)
  wheels_of([piece]).size == 4 and arm * offset_of(before) < 0.0
}

// Ballast lies between the centre of gravity and the wheels' middle.
fn is_ballast(before: [Piece], piece: Piece) -> Bool {
  arm = F64(piece.centre().x) - middle_of_wheels(before)
  wheels_of([piece]).size == 4 and 0.0 <= arm / offset_of(before) < 1.0
}

fn truths_of_piece(before: [Piece], after: [Piece], piece: Piece) -> List<Text> {
  (name, host) = (piece.kind.name, after[piece.host])
  wheel_height = piece.tip.y - piece.leg
  var truths = List<Text>()
  if name == host.kind.name { truths.push("added {name} to correct previous {name}.") }
  if is_counterweight(before, piece) {
    truths.push("added {name} to {host.kind.name} as counterweight.")
  }

  if is_ballast(before, piece) { truths.push("added {name} to {host.kind.name} as ballast.") }

  truths + match piece.kind {
    :buttress if wheel_height == 0 => [
      "added buttress, with small wheel.",
      "added caster, on a {in_metres(piece.tip.y)} leg.",
    ]
    :buttress => ["fitted a wheel {in_metres(wheel_height)} above the road."]
    :gargoyle => ["added gargoyle to the {host.kind.name} on the {after[host.host].kind.name}."]
    :chapel => ["added chapel, {in_metres(piece.root.y)} up. no stairs."]
    :rose => ["added rose window. no wall for it."]
    :bell => ["hung a bell on the {host.kind.name}, for structural reasons."]
    :nave | :tower | :spire | :arch | :pinnacle => []
  }
}

// Every sentence that would be true of what was added.
fn truths_of_growth(before: [Piece], after: [Piece]) -> List<Text> {
  added = after[before.size..]
  var truths = List<Text>()
  for piece in added {
    name = piece.kind.name
    plural = if name.ends_with("s") or name.ends_with("ch") { "{name}es" } else { "{name}s" }
    alike = added.filter(other => other.kind == piece.kind)
    siblings = alike.count(other => other.host == piece.host)
    truths.push(if alike.size == 1 { "added {name}." } else { "added {alike.size} {plural}." })
    truths.push("{after[piece.host].kind.name} needed {siblings} {plural} of its own.")
    truths += truths_of_piece(before, after, piece)
  }

  truths
}

fn check_wobble(
  facts: [Text],
  bump: Bump,
  given: Int?,
  is_out_of_stone: Bool,
  before: [Piece],
  after: [Piece],
) {
  (least, most) = (given else bump.least, given else bump.most)
  size = number_in(facts[0]).to_int(least, most) else panic("no such bump is that size")
  degrees = number_in(facts[1])
  (was, now) = (heavy_side(before), heavy_side(after))
  expect facts[..2] == ["{bump.noun}, {size} cm.", "leaned {degrees.to_fixed(1)}° {was}."]
  expect leans_by(before, size, degrees)

  added = after.size - before.size
  if added == 0 {
    excuses: List<Text> = if is_out_of_stone {
      []
    } else {
      ["found nothing in the rules that helped."]
    }

    expect facts[2..] == excuses
    return
  }

  expect truths_of_growth(before, after).has(facts[2])

  // The total is left out only if that sentence has already counted them all.
  heavy = "{if was == now { "still" } else { "now" }} heavy to the {now}."
  if facts.size == 4 {
    expect added == 1 or facts[2].contains(" needed {added} ")
    expect facts[3] == heavy
  } else {
    expect facts[3..] == ["{added} new pieces in all.", heavy]
  }
}

fn check_ducking(facts: [Text], overhead: Overhead, before: [Piece], after: [Piece]) {
  clearance = (100.0 * number_in(facts[0])).round().to_int() else panic("finite")
  name = if overhead == :wires { "tram wires" } else { "low bridge" }
  expect facts[0] == "{name} at {in_metres(clearance)}."

  rest = driven_under(before, Obstacle { overhead, clearance })
  (lost, regrown) = (standing_count(before) - standing_count(rest), after.size - before.size)
  if rest[0].is_lost {
    expect facts[1..] == ["that would have taken the nave, so went round."] and after == before
  } else if not is_standing(rest) {
    expect facts[1..] == ["that would have toppled it, so went round."] and after == before
  } else if lost == 0 {
    expect facts[1..] == ["lost nothing."] and after == before
  } else {
    var expected: List<Text> = ["lost {pieces_text(lost)}."]
    expected.push(if regrown == 0 { "nothing grew back." } else { "{regrown} grew back." })
    if standing_count(after) > standing_count(before) { expected.push("bushier.") }
    expect facts[1..] == expected and after[..before.size] == rest
  }
}

fn check_verdict(facts: [Text], building: Cathedral) {
  pieces = building.pieces
  off_centre = (F64(building.balance().offset()).abs() / 10.0).round().to_int() else panic("finite")

  // That's rounded twice: down to a millimetre, and then to the nearest centimetre.
  expect (F64(off_centre) - offset_of(pieces).abs()).abs() <= 0.6
  expect facts == [
    "{pieces_text(standing_count(pieces))} on {wheels_of(pieces).size} wheels.",
    "All attached.",
    "Weight over wheels.",
    "Bishop still aboard.",
    "Only {off_centre.with_commas()} cm off centre.",
  ]
}

fn check_facts(seed: Int, trials: [Trial], given: Street? = none) {
  notes = write(seed, trials)
  expect notes.size == trials.size + 1

  var rng = random.new(seed)
  for index, hazard in given else street.lay_out(edit rng) {
    expect notes[index].heading == "Trial {index + 1}."
    var facts = notes[index].facts.map(fact => fact.lower_ascii())
    (before, after) = (trials[index].before.pieces, trials[index].after.pieces)

    // No rule in these tests needs more than three pieces.
    is_out_of_stone = facts.last() == "out of stone."
    if is_out_of_stone { _ = facts.pop() }
    expect if is_out_of_stone { after.size + 3 > 1002 }
    match hazard {
      :underfoot(bump, size) => check_wobble(facts, bump, size, is_out_of_stone, before, after)
      :overhead(overhead, _) => check_ducking(facts, overhead, before, after)
    }
  }

  check_verdict(notes[trials.size].facts, trials[trials.size - 1].after)
}

test "the notes tell the truth" {
  seed = each(1..=4)
  book = each(
    rules.standard_text,
    "",
    "nave -> arch\narch -> arch",
    "nave -> spire gargoyle\nspire -> buttress\nbuttress -> spire\ncut spire -> bell",
    "tower -> gargoyle\ngargoyle -> gargoyle gargoyle\ncut gargoyle -> rose",
  )
  check_facts(seed, journey.tow(seed, rules.parse(book)))
}

// With one rule, most of the early notes are about a single piece.
test "the notes tell the truth about each kind of piece" {
  (seed, kind) = (each(1..=4), each(Kind.all[1..]))
  check_facts(seed, journey.tow(seed, rules.parse("nave -> {kind.name}")))
}

test "the notes tell the truth about edited rules" (seed: Int, first: Kind, edits: books.Edits) {
  set_time_limit(120s)
  check_facts(seed, journey.tow(seed, books.edited(first, edits)))
}

test "a piece on the low side isn't called a counterweight" {
  trials = journey.tow(1, rules.parse("nave -> spire"))
  expect offset_of(trials[0].before.pieces) < F64(trials[0].added()[0].centre().x) < 0.0
  expect write(1, trials)[0].facts[2] == "Added spire to nave as ballast."
}

test "a gargoyle is corrected, once" {
  notes = write(1, journey.tow(1, rules.standard()))
  expect notes.count(note => note.facts.has("Added gargoyle to correct previous gargoyle.")) == 1
  expect notes[14].text().ends_with("One more buttress should do.")
}

test "the note owns up to going round wires that would have toppled the building" {
  trials = journey.tow(2, rules.parse(books.top_heavy))
  check_facts(2, trials)
  expect write(2, trials)[11].facts
    == ["Tram wires at 35.2 m.", "That would have toppled it, so went round."]
}

test "the note owns up to going round a bridge that would have taken the nave" {
  expect write(1, journey.tow(1, [], [:overhead(:bridge, 44)]))[0].facts
    == ["Low bridge at 4.4 m.", "That would have taken the nave, so went round."]
}

test "street 664 keeps its notes, word for word" {
  expected = """
    Trial 1. Pothole, 27 cm. Leaned 8.2° west. Added buttress, with small wheel. Now heavy to the east. A simple matter.
    Trial 2. Road hump, 15 cm. Leaned 2.8° east. Added spire to buttress as counterweight. Now heavy to the west. Quite usual.
    Trial 3. Level crossing, 14 cm. Leaned 2.9° west. Spire needed 2 buttresses of its own. Now heavy to the east. This is normal.
    Trial 4. Kerb, 16 cm. Leaned 6.0° east. Added 2 arches. 5 new pieces in all. Now heavy to the west. The principle is sound.
    Trial 5. Open manhole, 20 cm. Leaned 1.3° west. Fitted a wheel 25.1 m above the road. 8 new pieces in all. Now heavy to the east. Checked my sums. They are lovely.
    Trial 6. Road hump, 15 cm. Leaned 7.0° east. Added chapel, 23.1 m up. No stairs. 11 new pieces in all. Still heavy to the east. Told the Dean it is a style.
    Trial 7. Low bridge at 44.8 m. Lost 5 pieces. 12 grew back. Bushier. Shall write to the council.
    Trial 8. Pothole, 22 cm. Leaned 2.0° west. Hung a bell on the arch, for structural reasons. 18 new pieces in all. Now heavy to the east. Who surveyed this street?
    Trial 9. Open manhole, 27 cm. Leaned 6.4° east. Added gargoyle to correct previous gargoyle. 25 new pieces in all. Now heavy to the west. Have stopped looking up.
    Trial 10. Low bridge at 49.5 m. Lost 16 pieces. 29 grew back. Bushier. I did say duck.
    Trial 11. Cobbles, 6 cm. Leaned 3.0° west. Added arch to correct previous arch. 41 new pieces in all. Still heavy to the west. There are pigeons in the calculations.
    Trial 12. Tram wires at 54.1 m. Lost 34 pieces. 55 grew back. Bushier. STOP ENCOURAGING IT
    Trial 13. Level crossing, 6 cm. Leaned 1.6° west. Added gargoyle to the gargoyle on the gargoyle. 65 new pieces in all. Now heavy to the east. NOBODY TOUCH ANYTHING
    Trial 14. Kerb, 12 cm. Leaned 3.1° east. Added rose window. No wall for it. 91 new pieces in all. Now heavy to the west. NOBODY SNEEZE
    Arrived. 311 pieces on 15 wheels. All attached. Weight over wheels. Bishop still aboard. Only 728 cm off centre. One more buttress should do.
    """
  expect write(664, journey.tow(664, rules.standard())).map(note => note.text()).join("\n")
    == expected
}

test "the notes tell the truth about a street of my own" (seed: Int, hazards: streets.Short) {
  set_time_limit(120s)
  check_facts(seed, journey.tow(seed, rules.standard(), hazards), hazards)
}

test "the notes tell the truth about low bridges and wires" (
  seed: Int,
  obstacles: streets.LowObstacles,
  has_rules: Bool,
) {
  set_time_limit(120s)
  book = rules.parse(if has_rules { rules.standard_text } else { "" })
  hazards = streets.low(obstacles)
  check_facts(seed, journey.tow(seed, book, hazards), hazards)
}

test "the notes say when the stone runs out, and don't blame the rules" {
  set_time_limit(120s)
  hazards = List.filled(10, Hazard.underfoot(:cobbles, 100)) + [:overhead(:bridge, none)]
  trials = journey.tow(1, rules.standard(), hazards)
  check_facts(1, trials, hazards)
  notes = write(1, trials)
  for index, trial in trials {
    expect notes[index].facts.has("Out of stone.") == (trial.after.pieces.size == 1002)
  }

  expect notes[9].facts[2..] == ["Out of stone."]
  expect notes[10].facts[2..] == ["Nothing grew back.", "Out of stone."]
}

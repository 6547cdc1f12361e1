// A fact checker. It lists every sentence that would be true of a trial, from the buildings before
// and after it, and each fact in the notes has to be on that list.
import ./books
import ./rules

fn in_metres(centimetres: Int) -> Text {
  "{((F64(centimetres) / 10.0).round() / 10.0).to_fixed(1)} m"
}

fn pieces_text(count: Int) -> Text {
  if count == 1 { "1 piece" } else { "{count} pieces" }
}

fn truths_of_piece(pieces: [Piece], piece: Piece) -> List<Text> {
  (name, host) = (piece.kind.name, pieces[piece.host])
  wheel_height = piece.tip.y - piece.leg
  var truths = List<Text>()
  if name == host.kind.name { truths.push("added {name} to correct previous {name}.") }
  truths.push("added {name} to the {host.kind.name} on the {pieces[host.host].kind.name}.")
  if name == "buttress" and wheel_height == 0 {
    truths += [
      "added buttress, with small wheel.",
      "added caster, on a {in_metres(piece.tip.y)} leg.",
    ]
  } else {
    truths.push("added {name} to {host.kind.name} as counterweight.")
    if name == "buttress" {
      truths.push("fitted a wheel {in_metres(wheel_height)} above the road.")
    }
  }

  truths + [
    "added {name}, {in_metres(piece.root.y)} up. no stairs.",
    "added {name} window. no wall for it.",
    "hung a {name} on the {host.kind.name}, for structural reasons.",
  ]
}

fn truths_of_wobble(trial: Trial, wobble: Wobble, added: [Piece]) -> List<Text> {
  was = if trial.before.balance().offset() < 0 { "west" } else { "east" }
  now = if trial.after.balance().offset() < 0 { "west" } else { "east" }
  var truths: List<Text> = [
    "{wobble.bump.noun}, {wobble.size} cm.",
    "leaned {(F64(wobble.lean.tenths) / 10.0).to_fixed(1)}° {was}.",
    if was == now { "still heavy to the {now}." } else { "now heavy to the {now}." },
    "{added.size} new pieces in all.",
  ]
  if added.is_empty() { truths.push("found nothing in the rules that helped.") }
  for piece in added {
    name = piece.kind.name
    plural = if name.ends_with("s") or name.ends_with("ch") { "{name}es" } else { "{name}s" }
    alike = added.filter(other => other.kind == piece.kind)
    siblings = alike.count(other => other.host == piece.host)
    truths.push(if alike.size == 1 { "added {name}." } else { "added {alike.size} {plural}." })
    truths.push("{trial.after.pieces[piece.host].kind.name} needed {siblings} {plural} of its own.")
    truths += truths_of_piece(trial.after.pieces, piece)
  }

  truths
}

fn truths_of(trial: Trial) -> List<Text> {
  added = trial.after.pieces[trial.before.pieces.size..]
  gain = trial.after.standing().size - trial.before.standing().size
  obstacle = match trial.event {
    :wobbled(wobble) => return truths_of_wobble(trial, wobble, added)
    :pruned(met, _) | :cleared(met) | :went_round(met) => met
  }

  name = if obstacle.overhead == :wires { "tram wires" } else { "low bridge" }
  var truths: List<Text> = [
    "{name} at {in_metres(obstacle.clearance)}.",
    if added.size == gain { "lost nothing." } else { "lost {pieces_text(added.size - gain)}." },
    if added.is_empty() { "nothing grew back." } else { "{added.size} grew back." },
  ]
  if gain > 0 { truths.push("bushier.") }
  if trial.before.pruned(obstacle) is none {
    truths.push("that would have toppled it, so went round.")
  }

  truths
}

fn check_facts(seed: Int, trials: [Trial]) {
  notes = write(seed, trials)
  expect notes.size == trials.size + 1
  for index, trial in trials {
    expect notes[index].heading == "Trial {index + 1}." and notes[index].facts.size >= 2
    truths = truths_of(trial)
    expect notes[index].facts.filter(fact => not truths.has(fact.lower_ascii())) == []
  }

  last = trials[trials.size - 1].after
  standing = last.pieces.filter(piece => not piece.is_lost)
  wheels = 4 + standing.count(piece => piece.kind == :buttress and piece.tip.y == piece.leg)
  off_centre = (F64(last.balance().offset()).abs() / 10.0).round().to_int() else panic("finite")
  expect notes[trials.size].facts[0] == "{standing.size} pieces on {wheels} wheels."
  expect notes[trials.size].facts[4] == "Only {off_centre.with_commas()} cm off centre."
}

test "the notes tell the truth" {
  seed = each(1..=4)
  book = each(
    rules.standard_text,
    "",
    "nave -> arch\narch -> arch",
    "nave -> spire gargoyle\nspire -> buttress\nbuttress -> spire\ncut spire -> bell",
    "tower -> gargoyle\ngargoyle -> gargoyle gargoyle\ncut gargoyle -> rose",
  )
  check_facts(seed, journey.tow(seed, rules.parse(book)))
}

test "a gargoyle is corrected, once" {
  notes = write(1, journey.tow(1, rules.standard()))
  expect notes.count(note => note.facts.has("Added gargoyle to correct previous gargoyle.")) == 1
  expect notes[14].text().ends_with("One more buttress should do.")
}

test "going round is owned up to on a real journey" {
  trials = journey.tow(2, rules.parse(books.top_heavy))
  check_facts(2, trials)
  expect write(2, trials)[11].facts
    == ["Tram wires at 35.2 m.", "That would have toppled it, so went round."]
}

test "going round is owned up to" {
  obstacle = Obstacle { overhead: :wires, clearance: 3000 }
  yard = Cathedral.new()
  trial = Trial {
    number: 1,
    event: :went_round(obstacle),
    before: yard,
    after: yard,
    sproutings: [],
  }

  expect write(1, [trial])[0].facts
    == ["Tram wires at 30.0 m.", "That would have toppled it, so went round."]
}

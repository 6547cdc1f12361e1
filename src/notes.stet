// The engineer's notes. Each fact is read from the record of the journey.
import random { Rng }
import ./cathedral { Cathedral, Obstacle }
import ./journey { Trial, Wobble }
import ./piece { Kind, Piece }
import ./remarks { Occasion }

pub data Note { heading: Text, facts: List<Text>, remark: Text }

pub fn Note.text(self) -> Text { "{@heading} {@facts.join(" ")} {@remark}" }

pub fn tenths(number: Int) -> Text { "{number / 10}.{number % 10}" }
pub fn metres(centimetres: Int) -> Text { "{tenths((centimetres + 5) / 10)} m" }
fn count_pieces(count: Int) -> Text { count.with_noun("piece", "pieces") }
fn capitalised(words: Str) -> Text { words[..1].upper_ascii() + words[1..] }

fn count_kind(count: Int, kind: Kind) -> Text {
  ending = if kind is :buttress | :arch { "es" } else { "s" }
  if count == 1 { "{kind.name}" } else { "{count} {kind.name}{ending}" }
}

// What the engineer might single out from a busy trial, funniest first.
type Oddity = second_gargoyle | third_gargoyle | idle_wheel | chapel | stilt | rose | bell | repeat

fn Oddity.sentence(self, pieces: [Piece], piece: Piece) -> Text? {
  host = pieces[piece.host]
  is_repeat = piece.kind == host.kind
  match self {
    :second_gargoyle if is_repeat and piece.kind == :gargoyle =>
      "Added gargoyle to correct previous gargoyle."
    :third_gargoyle
      if is_repeat and piece.kind == :gargoyle and pieces[host.host].kind == :gargoyle =>
        "Added gargoyle to the gargoyle on the gargoyle."
    :idle_wheel if piece.kind == :buttress and not piece.is_rolling() =>
      "Fitted a wheel {metres(piece.tip.y - piece.leg)} above the road."
    :chapel if piece.kind == :chapel => "Added chapel, {metres(piece.root.y)} up. No stairs."
    :stilt if piece.is_rolling() and piece.leg > 2000 =>
      "Added caster, on a {metres(piece.leg)} leg."
    :rose if piece.kind == :rose => "Added rose window. No wall for it."
    :bell if piece.kind == :bell => "Hung a bell on the {host.kind.name}, for structural reasons."
    :repeat if is_repeat and piece.kind != :gargoyle =>
      "Added {piece.kind.name} to correct previous {host.kind.name}."
    else => none
  }
}

// The trial from which it's worth mentioning. The gargoyles are saved until nerves are fraying.
table first_mention(oddity: Oddity) -> Int {
  :second_gargoyle => 9
  :third_gargoyle  => 11
  else             => 4
}

// Remembers what's been said, so that no joke is told twice.
type Engineer { rng: Rng, oddities: List<Oddity> }

fn Engineer.new(take rng: Rng) -> Engineer {
  var oddities = copy Oddity.all[..], shuffler = rng
  shuffler.shuffle(edit oddities[2..])
  Engineer { rng: shuffler, oddities }
}

fn Engineer.single_out(edit self, trial: Trial) -> Text {
  added = trial.added()
  for index, oddity in copy @oddities {
    if trial.number < first_mention(oddity) { continue }
    for piece in added {
      sentence = oddity.sentence(trial.after.pieces, piece) else continue
      _ = @oddities.remove(index)
      return sentence
    }
  }

  commonest =
    Kind.all.max_by(kind => added.count(piece => piece.kind == kind)) else panic("there are kinds")
  "Added {count_kind(added.count(piece => piece.kind == commonest), commonest)}."
}

// A piece can help while it's on the low side of the wheels' middle, if it's nearer to that than
// the centre of gravity is. But only one on the raised side is a counterweight.
fn is_on_raised_side(before: Cathedral, piece: Piece) -> Bool {
  balance = before.balance()
  balance.heavy_side().sign() * (piece.centre().x * balance.wheels - balance.wheel_sum) < 0
}

// Describes a trial in which one rule was used once, and gave pieces of one kind.
fn lone_sprouting(trial: Trial) -> Text {
  added = trial.added()
  (first, host) = (added[0], trial.after.pieces[added[0].host].kind.name)
  what = count_kind(added.size, first.kind)
  if added.size > 1 {
    "{capitalised(host)} needed {what} of its own."
  } else if first.is_rolling() {
    "Added buttress, with small wheel."
  } else if is_on_raised_side(trial.before, first) {
    "Added {what} to {host} as counterweight."
  } else {
    "Added {what} to {host} as ballast."
  }
}

fn Engineer.wobble_facts(edit self, trial: Trial, wobble: Wobble) -> List<Text> {
  var facts: List<Text> = [
    "{capitalised(wobble.bump.noun)}, {wobble.size} cm.",
    "Leaned {tenths(wobble.lean.tenths)}° {wobble.lean.side.name}.",
  ]
  added = trial.added()
  if added.is_empty() {
    if not trial.is_out_of_stone { facts.push("Found nothing in the rules that helped.") }
    return facts
  }

  if trial.sproutings.size == 1 and added.all(piece => piece.kind == added[0].kind) {
    facts.push(lone_sprouting(trial))
  } else {
    facts += [@single_out(trial), "{added.size} new pieces in all."]
  }

  side = trial.after.balance().heavy_side()
  facts + ["{if side == wobble.lean.side { "Still" } else { "Now" }} heavy to the {side.name}."]
}

fn sighting(obstacle: Obstacle) -> Text {
  "{capitalised(obstacle.overhead.noun)} at {metres(obstacle.clearance)}."
}

fn pruning_facts(obstacle: Obstacle, lost: Int, regrown: Int) -> List<Text> {
  var facts: List<Text> = [sighting(obstacle), "Lost {count_pieces(lost)}."]
  facts.push(if regrown == 0 { "Nothing grew back." } else { "{regrown} grew back." })
  if regrown > lost { facts.push("Bushier.") }
  facts
}

fn Engineer.note(edit self, trial: Trial) -> Note {
  var facts: List<Text> = match trial.event {
    :wobbled(wobble) => @wobble_facts(trial, wobble)
    :pruned(obstacle, lost) => pruning_facts(obstacle, lost.size, trial.added().size)
    :cleared(obstacle) => [sighting(obstacle), "Lost nothing."]
    :went_round(obstacle, :losing_the_nave) => [
      sighting(obstacle),
      "That would have taken the nave, so went round.",
    ]
    :went_round(obstacle, :toppling) => [
      sighting(obstacle),
      "That would have toppled it, so went round.",
    ]
  }

  if trial.is_out_of_stone { facts.push("Out of stone.") }

  occasion: Occasion = if trial.sproutings.is_empty() {
    :nothing
  } else if trial.event is :wobbled(_) {
    :lean
  } else {
    :pruning
  }

  remark = @rng.choice(remarks.choices(occasion, trial.number)) else panic("no row is empty")
  Note { heading: "Trial {trial.number}.", facts, remark }
}

fn verdict(building: Cathedral) -> Note {
  balance = building.balance()
  facts: List<Text> = [
    "{count_pieces(building.standing().size)} on {balance.wheels} wheels.",
    "All attached.",
    "Weight over wheels.",
    "Bishop still aboard.",
    "Only {((balance.offset().abs() + 5) / 10).with_commas()} cm off centre.",
  ]
  Note { heading: "Arrived.", facts, remark: "One more buttress should do." }
}

// Returns a note for each trial, and then one on the finished building.
pub fn write(seed: Int, trials: [Trial]) -> List<Note> {
  var engineer = Engineer(random.stream(seed, 2)), notes = List<Note>()
  for trial in trials { notes.push(engineer.note(trial)) }
  notes + [verdict(trials[trials.size - 1].after)]
}

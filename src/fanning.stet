// Finds the rules whose pieces have to fan out, by trying each one in the open air. The answer
// depends on the rule alone, so one that fits as it is never fans out, however crowded its place.
import random
import ./cathedral { Cathedral }
import ./growth { least_room }
import ./piece { Kind, Point, Scale, Shoot }
import ./rules { Rule }
import ./shoots { Layout, Site }

const most_pieces = 3  // A longer rule may never fit.
const tries = 100
const enough_fits = 20  // The tightest of the standard rules fits about 40 times.

// Returns a layout for each rule.
pub fn layouts(rules: [Rule]) -> List<Layout> {
  var known = Map<Rule, Layout>(), found = List<Layout>()
  for rule in rules {
    found.push(known.get_or_insert_by(rule, () => layout_for(rule)))
  }

  found
}

fn layout_for(rule: Rule) -> Layout {
  if rule.shoots.size > most_pieces { return :usual }
  if often_fits(rule, 100) and often_fits(rule, shoots.smallest_scale) { :usual } else { :fanned }
}

// Whether the rule's usual shapes have room often enough, on a lone host of about this size.
fn often_fits(rule: Rule, scale: Scale) -> Bool {
  var rng = random.new(1), fits = 0
  (building, number) = in_the_open(rule.from, scale, edit rng)
  host = building.pieces[number]

  // For a `cut` rule, the lone piece stands in for the one that was lost.
  site = if rule.is_for_stump {
    Site { host: host.host, stump: number }
  } else {
    Site { host: number }
  }

  for _ in 0..tries {
    designed = shoots.design(building, site, rule.shoots, :usual, edit rng) else continue

    // Regrowth pushes through whatever is in its way, apart from its own siblings.
    has_room = rule.is_for_stump
      or designed.all(
        shoot => shoots.room_among(building.pieces, host.bear(number, shoot), number) >= least_room
      )
    if has_room { fits += 1 }
    if fits == enough_fits { return true }
  }

  false
}

// Returns a building with a piece of this kind on a tall mast, and that piece's number. The nave
// stays where it is.
fn in_the_open(kind: Kind, scale: Scale, edit rng: random.Rng) -> (Cathedral, Size) {
  yard = Cathedral.new()
  if kind == :nave { return (yard, 0) }

  mast = Shoot { kind: :arch, along: 100, reach: Point { x: 760, y: 5000 }, scale }
  masted = yard.with_shoots(1, [mast]) else panic("the mast is light")
  top = masted.pieces.size - 1
  lone =
    shoots.design(masted, Site { host: top }, [kind], :usual, edit rng) else panic("there's room")
  (masted.with_shoots(top, lone) else panic("no one piece outweighs the nave"), top + 1)
}

// Finds the rules whose pieces have to fan out, by trying each one in the open air. The answer
// depends on the rule alone, so one that fits as it is never fans out, however crowded its place.
import random
import ./cathedral { Cathedral }
import ./growth { least_room }
import ./piece { Kind, Point, Shoot, Site }
import ./rules { Rule }
import ./shoots { Layout }

const most_pieces = 3  // A longer rule may never fit.
const tries = 100
const enough_fits = 20  // The tightest of the standard rules fits more than 30 times.

// A building whose piece number `host` has free space around it.
data Bench { building: Cathedral, host: Size }

const benches: List<List<Bench>> = Kind.all.map(kind => benches_for(kind))

// Returns a layout for each rule.
pub fn layouts(rules: [Rule]) -> List<Layout> {
  var known = Map<Rule, Layout>(), found = List<Layout>()
  for rule in rules {
    found.push(known.get_or_insert_by(rule, () => layout_for(rule)))
  }

  found
}

fn layout_for(rule: Rule) -> Layout {
  if rule.shoots.size > most_pieces { return :usual }
  if benches[Int(rule.from)].all(bench => often_fits(rule, bench)) { :usual } else { :fanned }
}

fn often_fits(rule: Rule, bench: Bench) -> Bool {
  Bench { building, host: number } = bench
  host = building.pieces[number]

  // For a `cut` rule, the bench's piece stands in for the one that was lost.
  site = if rule.is_for_stump {
    Site { host: host.host, stump: number }
  } else {
    Site { host: number }
  }

  var rng = random.new(1), fits = 0
  for _ in 0..tries {
    designed = shoots.design(building, site, rule.shoots, :usual, edit rng) else continue

    // Regrowth pushes through whatever is in its way, apart from its own siblings.
    has_room = rule.is_for_stump
      or designed.all(
        shoot => shoots.room_among(building.pieces, host.bear(number, shoot), number) >= least_room
      )
    if has_room { fits += 1 }
    if fits == enough_fits { return true }
  }

  false
}

// The nave stays where it is. Any other kind goes on a tall mast, at its most awkward: large and
// small, and at its steepest and flattest.
fn benches_for(kind: Kind) -> List<Bench> {
  yard = Cathedral.new()
  if kind == :nave { return [Bench { building: yard, host: 0 }] }

  var rng = random.new(1), found = List<Bench>()
  for scale in [100, shoots.smallest_scale] {
    mast = Shoot { kind: :arch, along: 100, reach: Point { x: 760, y: 5000 }, scale }
    masted = yard.with_shoots(1, [mast]) else panic("the mast is light")
    top = masted.pieces.size - 1
    var shapes = List.filled_by(60, _ => {
      shoots.design(masted, Site { host: top }, [kind], :usual, edit rng) else panic("there's room")
    })

    shapes.sort_by(lone => F64(lone[0].reach.y).atan2(F64(lone[0].reach.x.abs())))
    for lone in [shapes[0], shapes[shapes.size - 1]] {
      building = masted.with_shoots(top, lone) else panic("no one piece outweighs the nave")
      found.push(Bench { building, host: top + 1 })
    }
  }

  found
}

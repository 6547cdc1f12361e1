// Books of rules that several modules' tests use.
import ./piece { Kind }
import ./rules { Rule }

// On street 2, this can't lose its spires to the wires of trial 12 and stay up. Such journeys are
// rare: if growth changes, search books with no buttresses for "went round".
pub const top_heavy = """
  nave -> tower arch
  arch -> tower
  arch -> tower
  tower -> spire
  tower -> bell
  bell -> bell
  bell -> spire
  """

// What may follow the arrow of a rule that's sure to be usable.
pub type ShortList = List<Kind> where 1 <= it.size <= 3 and not it.has(:nave)

// With only four kinds, rules often feed one another.
pub table Part | kind: Kind {
  buttress     | :buttress
  spire        | :spire
  arch         | :arch
  gargoyle     | :gargoyle
}

pub type Parts = List<Part> where 1 <= it.size <= 3
pub type Edits = List<(Bool, Part, Parts)> where it.size <= 5

// A book from generated values, which always has a rule for the nave.
pub fn edited(first: Kind, edits: Edits) -> List<Rule> {
  var book: List<Rule> = [Rule { is_for_stump: false, from: :nave, shoots: [:buttress, :spire] }]
  if first != :nave {
    book.push(Rule { is_for_stump: false, from: :tower, shoots: [first] })
  }

  for (is_for_stump, from, parts) in edits {
    book.push(Rule { is_for_stump, from: from.kind, shoots: parts.map(part => part.kind) })
  }

  book
}

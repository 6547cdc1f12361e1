// The rules that say what sprouts from what, and the text that they're written in.
import ./lines
import ./piece { Kind }

pub const standard_text: Str = embed "standard.rules"

// `spire -> buttress buttress` applies to a standing spire, and `cut spire -> …` to the stump that
// one leaves.
pub data Rule { is_for_stump: Bool, from: Kind, shoots: List<Kind> } where shoots.size > 0

pub type Mistake = no_arrow | no_host | no_shoots | unknown_piece(Text) | second_nave | cut_nave

pub data BadRule { line_number: Int, mistake: Mistake }

pub fn Rule.text(self) -> Text {
  prefix = if @is_for_stump { "cut " } else { "" }
  "{prefix}{@from.name} -> {@shoots.map(kind => kind.name).join(" ")}"
}

pub fn BadRule.message(self) -> Text {
  reason: Text = match @mistake {
    :no_arrow => "expected a rule such as `spire -> buttress buttress`"
    :no_host => "expected one piece before the arrow, or `cut` and one piece"
    :no_shoots => "expected at least one piece after the arrow"
    :unknown_piece(word) => "`{word}` isn't one of: {Kind.all.map(kind => kind.name).join(" ")}"
    :second_nave => "a nave can't sprout: the bishop has only the one"
    :cut_nave => "the nave is never cut"
  }

  "line {@line_number}: {reason}"
}

fn parse_kind(word: Str) -> Kind { Kind.from_name(word) else fail Mistake.unknown_piece(word) }

fn parse_rule(line: Str) -> Rule {
  (left, some(right)) = line.cut_text("->") else fail Mistake.no_arrow
  (is_for_stump, from) = match left.words().list() {
    ["cut", word] => (true, parse_kind(word))
    [word] if word != "cut" => (false, parse_kind(word))
    else => fail Mistake.no_host
  }

  var shoots = List<Kind>()
  for word in right.words() { shoots.push(parse_kind(word)) }
  if shoots.is_empty() { fail Mistake.no_shoots }
  if shoots.has(:nave) { fail Mistake.second_nave }
  if is_for_stump and from == :nave { fail Mistake.cut_nave }
  Rule { is_for_stump, from, shoots }
}

// Each line has one rule or none.
pub fn parse(text: Str) -> List<Rule> {
  var rules = List<Rule>()
  for line in lines.with_code(text) {
    rules.push(parse_rule(line.code) catch mistake {
      fail BadRule { line_number: line.number, mistake }
    })
  }

  rules
}

pub fn standard() -> List<Rule> {
  parse(standard_text) catch e { panic("standard.rules: {e.message()}") }
}

// The text that a street is written in: one hazard to a line, with or without its figure.
import ./cathedral { Overhead }
import ./lines
import ./street { Bump, BumpSize, Hazard, Height, Street }

pub type Mistake = unknown_hazard | bad_size | bad_height | too_many | no_hazards

pub data BadStreet { line_number: Int?, mistake: Mistake }

pub fn BadStreet.message(self) -> Text {
  nouns = Bump.all.map(bump => "{bump.noun}") + Overhead.all.map(overhead => "{overhead.noun}")
  reason: Text = match @mistake {
    :unknown_hazard => "expected one of: {nouns.join(", ")}. A space and a figure may follow"
    :bad_size => "a bump's size is a whole number of centimetres, from 1 to 100"
    :bad_height => "a height is a number of metres from 3.0 to 999.9, with at most one decimal"
    :too_many | :no_hazards => "a street has 1 to {street.longest} hazards"
  }

  if @line_number is some(number) { "line {number}: {reason}" } else { reason }
}

fn parse_size(figure: Str) -> BumpSize? { BumpSize.of(try figure.parse_digits(10)) }

fn parse_height(figure: Str) -> Height? {
  (metres, decimals) = figure.cut('.')
  tenth = decimals else "0"
  if tenth.size != 1 { return none }
  Height.of(try "{metres}{tenth}".parse_digits(10))
}

// Returns what follows `noun`, which may be nothing, or none if the words don't start with it.
fn figure_after(noun: Str, words: Str) -> Str? {
  if words == noun { "" } else { (try words.strip_prefix(noun)).strip_prefix(" ") }
}

fn parse_hazard(line: Str) -> Hazard {
  words = line.words().list().join(" ")
  for bump in Bump.all {
    figure = figure_after(bump.noun, words) else continue
    if figure.is_empty() { return :underfoot(bump, none) }
    return :underfoot(bump, parse_size(figure) else fail Mistake.bad_size)
  }

  for overhead in Overhead.all {
    figure = figure_after(overhead.noun, words) else continue
    if figure.is_empty() { return :overhead(overhead, none) }
    return :overhead(overhead, parse_height(figure) else fail Mistake.bad_height)
  }

  fail Mistake.unknown_hazard
}

pub fn parse(text: Str) -> Street {
  var hazards = List<Hazard>()
  for line in lines.with_code(text) {
    hazard = parse_hazard(line.code) catch mistake {
      fail BadStreet { line_number: line.number, mistake }
    }

    if hazards.size == street.longest {
      fail BadStreet { line_number: line.number, mistake: :too_many }
    }

    hazards.push(hazard)
  }

  if hazards.is_empty() { fail BadStreet { line_number: none, mistake: :no_hazards } }
  hazards
}

fn line_for(hazard: Hazard) -> Text {
  match hazard {
    :underfoot(bump, some(size)) => "{bump.noun} {size}\n"
    :underfoot(bump, none) => "{bump.noun}\n"
    :overhead(overhead, some(height)) => "{overhead.noun} {height / 10}.{height % 10}\n"
    :overhead(overhead, none) => "{overhead.noun}\n"
  }
}

pub fn write(hazards: [Hazard]) -> Text { hazards.map(hazard => line_for(hazard)).join("") }

// The engineer's handwriting. It's drawn stroke by stroke, so it needs no font and can shake.
import ./ink { Colour, Sheet, coordinates }
import ./vec { Vec, vec }

// Each line has a character and then its strokes, separated by |. A stroke is a smooth curve
// through its points, and a point is two hex digits, x and y. The baseline is at y = 4, and
// capitals reach 14.
const glyph_text: Str = embed "hand.glyphs"
const glyphs: Map<Char, Glyph> = read_glyphs()

// In units of the writing's size, from the left end of the baseline, with y down.
data Glyph { strokes: List<List<Vec>>, advance: F64 }

fn read_point(digits: Str) -> Vec {
  number = digits.parse_digits(16) else panic("hand.glyphs has a bad point")
  vec(F64(number / 16), 4.0 - F64(number % 16)).times(1.0 / 14.0)
}

fn read_glyphs() -> Map<Char, Glyph> {
  var found = Map<Char, Glyph>()
  found[' '] = Glyph { strokes: [], advance: 0.32 }
  for row in glyph_text.lines() {
    (name, some(rest)) = row.cut(' ') else panic("hand.glyphs has a line with no strokes")
    strokes = rest.split('|').map(stroke => stroke.words().map(digits => read_point(digits)))
    var right = 0.0
    for stroke in strokes {
      for point in stroke { right = max(right, point.x) }
    }

    found[name.char_list()[0]] = Glyph { strokes, advance: right + 0.13 }
  }

  found
}

fn glyph(character: Char) -> read Glyph {
  glyphs.get(character) else panic("the engineer can't write that character")
}

pub data Hand {
  size: F64,
  fluster: F64 = 0.0,  // from 0, composed, to 1
  colour: Colour = :ink,
  slope: F64 = 0.0,  // in degrees, downhill
}

pub fn Hand.width(self, text: Str) -> F64 { @size * text.char_list().sum(c => glyph(c).advance) }

// The same hand, made smaller if it has to be to fit `text` on one line.
pub fn Hand.squeezed(self, text: Str, width: F64) -> Hand {
  Hand { ..self, size: @size * min(1.0, width / @width(text)) }
}

// The first line starts `indent` in.
pub fn Hand.wrap(self, text: Str, width: F64, indent: F64 = 0.0) -> List<Text> {
  var lines = List<Text>(), current = ""
  for word in text.words() {
    room = if lines.is_empty() { width - indent } else { width }
    if current.is_empty() {
      current = word
    } else if @width("{current} {word}") <= room {
      current += " {word}"
    } else {
      lines.push(replace(edit current, "{word}"))
    }
  }

  lines + [current]
}

// A Catmull-Rom spline, whose first control points SVG's S command can infer.
fn smooth(points: [Vec]) -> Text {
  var path = "M{coordinates(points[0])}"
  for index in 1..points.size {
    tangent = points[min(index + 1, points.size - 1)].minus(points[index - 1])
    control = points[index].minus(tangent.times(1.0 / 6.0))
    path.add("S{coordinates(control)} {coordinates(points[index])}")
  }

  path
}

// Writes one line, whose baseline starts at `start`. The words also go in a label, for searching
// and for screen readers.
pub fn write(edit sheet: Sheet, text: Str, start: Vec, hand: Hand) {
  var path = "", advance = 0.0, drift = 0.0
  for character in text.chars {
    letter = glyph(character)
    drift = 0.8 * drift + sheet.shake(0.015 + 0.075 * hand.fluster)

    // Even in a panic, an engineer keeps figures legible.
    wildness = if character.is_digit() { hand.fluster * 0.2 } else { hand.fluster }
    growth = 1.0 + sheet.shake(0.04 + 0.17 * wildness)
    slant = 0.14 + sheet.shake(0.03 + 0.18 * wildness)
    tremor = 0.008 + 0.018 * hand.fluster
    for stroke in letter.strokes {
      var points = List<Vec>()
      for point in stroke {
        x = advance + point.x - slant * point.y + sheet.shake(tremor)
        y = drift + point.y * growth + sheet.shake(tremor)
        points.push(start.plus(vec(x, y).times(hand.size).turned(hand.slope)))
      }

      path.add(smooth(points))
    }

    advance += letter.advance
  }

  width = (0.45 + hand.size * (0.048 + 0.022 * hand.fluster)).to_fixed(2)
  sheet.add("""
    <path role="img" aria-label="{text}" d="{path}" fill="none" stroke="{hand.colour.code}" stroke-width="{width}"/>

    """)
}

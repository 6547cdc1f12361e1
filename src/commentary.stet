// Writes the notes down the side of the page, in a hand that gets steadily worse.
import ./handwriting { Hand, write }
import ./ink { Sheet, line }
import ./notes { Note }
import ./street
import ./vec { Bounds, Vec, vec }

// One line of writing, placed from the column's top left corner.
data Line { text: Text, start: Vec, hand: Hand, underlines: Int = 0 }

// From here on, a remark gets a line to itself.
const outburst = 0.25

fn arrange_note(note: Note, top: F64, width: F64, hand: Hand) -> List<Line> {
  has_outburst = hand.fluster >= outburst
  body = note.facts.join(" ") + if has_outburst { "" } else { " {note.remark}" }
  indent = hand.width("{note.heading}  ")
  var y = top + hand.size
  var lines: List<Line> = [Line { text: note.heading, start: vec(0.0, y), hand, underlines: 1 }]
  for index, text in hand.wrap(body, width, indent) {
    if index > 0 { y += hand.size * (1.2 + 0.25 * hand.fluster) }
    along = vec(if index == 0 { indent } else { 0.0 }, 0.0).turned(hand.slope)
    lines.push(Line { text, start: vec(0.0, y).plus(along), hand })
  }

  if has_outburst {
    colour: ink.Colour = if hand.fluster > 0.6 { :red_ink } else { :ink }
    loud = Hand { ..hand, size: hand.size * (1.0 + 0.7 * hand.fluster), colour }.squeezed(
      note.remark,
      width - 30.0,
    )
    start = vec(25.0, y + loud.size * 1.2 + 8.0 * hand.fluster)
    lines.push(Line {
      text: note.remark,
      start,
      hand: loud,
      underlines: if hand.fluster > 0.8 { 2 } else { 0 },
    })
  }

  lines
}

// How much further down a line's far end is, compared with a line below it at this slope.
fn Line.droop(self, slope: F64) -> F64 {
  max(0.0, vec(@start.x + @hand.width(@text), 0.0).turned(@hand.slope - slope).y)
}

// Composure is lost slowly and then quickly, and has all gone by the end of a usual street. It
// returns for the last note, but for its last line. `gap` is extra space after each trial.
fn arrange(notes: [Note], width: F64, size: F64, gap: F64 = 0.0) -> List<Line> {
  var lines = List<Line>(), top = 0.0
  for index, note in notes[..notes.size - 1] {
    fluster = min(1.0, F64(index) / F64(street.usual_length - 1)).powi(2)
    slope = fluster * if index % 3 == 1 { -1.3 } else { 1.5 }
    if lines.last() is some(above) { top += above.droop(slope) }
    lines += arrange_note(note, top, width, Hand {
      size: size * (1.0 + 0.1 * fluster),
      fluster,
      slope,
    })

    top = lines[lines.size - 1].start.y + size * (0.6 + 0.6 * fluster) + gap
  }

  verdict = notes[notes.size - 1]
  top += lines[lines.size - 1].droop(0.0)
  lines += arrange_note(Note { ..verdict, remark: "" }, top + size * 0.6, width, Hand {
    size,
    fluster: 0.15,
  })

  hand = Hand { size: size * 2.0, fluster: 0.3, slope: -1.5 }.squeezed(verdict.remark, width)
  lines + [
    Line {
      text: verdict.remark,
      start: vec(0.0, lines[lines.size - 1].start.y + size * 2.6),
      hand,
      underlines: 1,
    },
  ]
}

// In the largest writing that fits. A short street's notes are larger, and spread down the column.
fn arrange_within(notes: [Note], area: Bounds) -> List<Line> {
  trial_count = notes.size - 1
  is_short = trial_count < street.usual_length
  var size = if is_short { 36.0 } else { 28.0 }
  loop {
    lines = arrange(notes, area.size().x, size)
    spare = area.size().y - lines[lines.size - 1].start.y
    if spare >= 0.0 {
      return if is_short {
        arrange(notes, area.size().x, size, spare / F64(trial_count))
      } else {
        lines
      }
    }

    size *= 0.99
  }
}

pub fn draw(edit sheet: Sheet, notes: [Note], area: Bounds) {
  for Line { text, start, hand, underlines } in arrange_within(notes, area) {
    left = area.low.plus(start)
    write(edit sheet, text, left, hand)
    for index in 0..underlines {
      under = left.plus(vec(0.0, hand.size * (0.17 + 0.16 * F64(index))))
      end = under.plus(vec(hand.width(text), 0.0).turned(hand.slope + sheet.shake(0.7)))
      sheet.stroke(line([under, end]).inked(hand.colour, 1.2 + hand.fluster))
    }
  }
}

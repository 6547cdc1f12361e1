// What's under the road: the rules, with how often each was used, and a close-up of the bishop.
import ./figure
import ./handwriting { Hand, write }
import ./ink { Sheet, View, circle, line, solid }
import ./journey { Trial }
import ./masonry
import ./rules { Rule }
import ./vec { Vec, vec }

const rows = 6
const columns = 4
const column_width = 272.0
const longest_entry = 44  // in letters

fn entries(book: [Rule], trials: [Trial]) -> List<Text> {
  var tally = List.filled(book.size, 0), found = List<Text>()
  for trial in trials {
    for sprouting in trial.sproutings { tally[sprouting.rule] += 1 }
  }

  shown = if book.size > rows * columns { rows * columns - 1 } else { book.size }
  for index, rule in book[..shown] {
    text = rule.text()
    short = if text.size > longest_entry { "{text[..longest_entry - 3]}..." } else { text }
    found.push("{short} ×{tally[index]}")
  }

  if shown < book.size { found.push("and {book.size - shown} more") }
  if book.is_empty() { found.push("None.") }
  found
}

pub fn draw_rules(edit sheet: Sheet, book: [Rule], trials: [Trial], corner: Vec) {
  (heading, hand) = ("Rules, and times used", Hand { size: 19.0 })
  write(edit sheet, heading, corner, hand)
  sheet.stroke(line([corner.plus(vec(0.0, 5.0)), corner.plus(vec(hand.width(heading), 5.0))]), 1.2)
  for index, text in entries(book, trials) {
    start = corner.plus(vec(column_width * F64(index / rows), 30.0 + 25.0 * F64(index % rows)))
    write(edit sheet, text, start, hand.squeezed(text, column_width - 16.0))
  }
}

// `building` is the large drawing's view, which says where he really is.
pub fn draw_bishop(edit sheet: Sheet, building: View, centre: Vec) {
  sheet.stroke(solid(:paper, circle(centre, 98.0, 40)), 2.0)
  close_up = View {
    origin: centre.plus(vec(4.0, 78.0)),
    scale: 1.0,
    pen_width: 2.2,
    shows_fine: true,
  }

  sheet.draw(close_up, masonry.bishop(vec(0.0, 0.0), 164.0))
  write(edit sheet, "Detail: bishop", centre.plus(vec(112.0, -4.0)), Hand { size: 27.0 })
  write(edit sheet, "(still aboard)", centre.plus(vec(112.0, 30.0)), Hand {
    size: 24.0,
    fluster: 0.3,
  })

  hem = building.place(masonry.bishops_feet.plus(vec(75.0, 60.0)))
  figure.arrow(edit sheet, centre.toward(hem, 102.0 / hem.minus(centre).length()), hem)
}

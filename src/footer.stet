// What's under the road: the rules, with how often each was used, and a close-up of the bishop.
import ./arrow
import ./handwriting { Hand, write }
import ./ink { Sheet, View, circle, line, solid }
import ./journey { Trial }
import ./masonry
import ./rules { Rule }
import ./vec { Bounds, Vec, bounds, vec }

const most_entries = 48
const usual_rows = 6
const row_height = 25
const columns = 4
const column_width = 272.0
const longest_entry = 44  // in letters

fn rows(book: [Rule]) -> Int {
  max(usual_rows, min(book.size, most_entries).ceil_div(columns))
}

// How much more paper than usual the list of these rules needs.
pub fn extra_height(book: [Rule]) -> Int { row_height * (rows(book) - usual_rows) }

fn entries(book: [Rule], trials: [Trial]) -> List<Text> {
  var tally = List.filled(book.size, 0), found = List<Text>()
  for trial in trials {
    for sprouting in trial.sproutings { tally[sprouting.rule] += 1 }
  }

  shown = if book.size > most_entries { most_entries - 1 } else { book.size }
  for index, rule in book[..shown] {
    text = rule.text()
    short = if text.size > longest_entry { "{text[..longest_entry - 3]}..." } else { text }
    found.push("{short} ×{tally[index]}")
  }

  if shown < book.size { found.push("and {book.size - shown} more") }
  if book.is_empty() { found.push("None.") }
  found
}

// Returns where each entry is.
pub fn draw_rules(edit sheet: Sheet, book: [Rule], trials: [Trial], corner: Vec) -> List<Bounds> {
  (heading, hand) = ("Rules, and times used", Hand { size: 19.0 })
  write(edit sheet, heading, corner, hand)
  sheet.stroke(line([corner.plus(vec(0.0, 5.0)), corner.plus(vec(hand.width(heading), 5.0))]), 1.2)
  var places = List<Bounds>()
  for index, text in entries(book, trials) {
    (column, row) = (index / rows(book), index % rows(book))
    start = corner.plus(vec(column_width * F64(column), F64(30 + row_height * row)))
    fitted = hand.squeezed(text, column_width - 16.0)
    write(edit sheet, text, start, fitted)
    places.push(bounds(start.x, start.y - hand.size, fitted.width(text), F64(row_height)))
  }

  places
}

// `building` is the large drawing's view, which says where he really is. The arrow to him leaves
// from the top of the close-up if it would otherwise cross any of `words`.
pub fn draw_bishop(edit sheet: Sheet, building: View, centre: Vec, words: [Bounds]) {
  sheet.stroke(solid(:paper, circle(centre, 98.0, 40)), 2.0)
  close_up = View {
    origin: centre.plus(vec(4.0, 78.0)),
    scale: 1.0,
    pen_width: 2.2,
    shows_fine: true,
  }

  sheet.draw(close_up, masonry.bishop(vec(0.0, 0.0), 164.0))
  write(edit sheet, "Detail: bishop", centre.plus(vec(112.0, -4.0)), Hand { size: 27.0 })
  write(edit sheet, "(still aboard)", centre.plus(vec(112.0, 30.0)), Hand {
    size: 24.0,
    fluster: 0.3,
  })

  hem = building.place(masonry.bishops_feet.plus(vec(75.0, 60.0)))
  nearest = centre.toward(hem, 102.0 / hem.minus(centre).length())
  is_blocked = words.any(box => arrow.crosses(nearest, hem, box))
  arrow.draw(edit sheet, if is_blocked { centre.minus(vec(0.0, 102.0)) } else { nearest }, hem)
}

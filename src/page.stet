// Lays out the page of the notebook.
import markup
import random
import ./commentary
import ./figure
import ./footer
import ./handwriting { Hand, write }
import ./ink { Sheet, View, line }
import ./journey { Trial }
import ./notes
import ./paper
import ./rules { Rule }
import ./sketches
import ./stains
import ./vec { Bounds, bounds, vec }

const title = "Removal of one cathedral, by road"

fn sketch_area(trial_count: Int) -> Bounds {
  bounds(125.0, 130.0, 1630.0, sketches.height(trial_count))
}

// The large drawing gets what the sketches leave.
pub fn figure_area(trial_count: Int) -> Bounds {
  Bounds { low: vec(150.0, sketch_area(trial_count).high.y + 40.0), high: vec(1730.0, 1780.0) }
}

fn draw_heading(edit sheet: Sheet, seed: Int) {
  hand = Hand { size: 54.0 }
  write(edit sheet, title, vec(135.0, 92.0), hand)
  end = 135.0 + hand.width(title)
  sheet.stroke(line([vec(130.0, 108.0), vec(end, 106.0)]), 2.4)
  write(
    edit sheet,
    "Street no. {seed}. Allow one morning. (Red: new. Pencil: lost.)",
    vec(end + 45.0, 92.0),
    Hand { size: 25.0 },
  )
}

// It goes under the ink, and the blots stay clear of the writing, so that nothing is hidden.
fn spill_tea(edit sheet: Sheet) {
  stains.cup_ring(edit sheet, vec(330.0 + sheet.shake(120.0), 790.0 + sheet.shake(90.0)))
  stains.cup_ring(edit sheet, vec(2230.0 + sheet.shake(110.0), 1050.0 + sheet.shake(350.0)))
  stains.spill(edit sheet, vec(1650.0 + sheet.shake(90.0), 1100.0 + sheet.shake(400.0)), 62.0)
  stains.spill(edit sheet, vec(2200.0 + sheet.shake(120.0), 1780.0 + sheet.shake(120.0)), 90.0)
  stains.blot(edit sheet, vec(1715.0, 1890.0 + sheet.shake(25.0)), 16.0)
}

pub fn render(seed: Int, book: [Rule], trials: [Trial]) -> Text uses nothing {
  var sheet = Sheet(random.stream(seed, 1))
  height = paper.usual_height + footer.extra_height(book)
  paper.lay(edit sheet, height)
  spill_tea(edit sheet)
  draw_heading(edit sheet, seed)
  (building, area) = (trials[trials.size - 1].after, figure_area(trials.size))
  arrows =
    sketches.draw(edit sheet, trials, sketch_area(trials.size), figure.footprint(building, area))
  view = figure.draw(edit sheet, building, area, arrows)
  listed = footer.draw_rules(edit sheet, book, trials, vec(135.0, 1866.0))
  footer.draw_bishop(edit sheet, view, vec(1370.0, 1935.0), listed)
  commentary.draw(edit sheet, notes.write(seed, trials), bounds(1790.0, 55.0, 565.0, 1935.0))
  svg: Html = """
    <svg xmlns="http://www.w3.org/2000/svg" viewBox="0 0 {paper.width} {height}" stroke-linecap="round" stroke-linejoin="round">
    <title>One More Buttress Should Do</title>
    {sheet.html()}</svg>

    """
  svg.xml()
}

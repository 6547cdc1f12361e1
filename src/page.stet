// Lays out the page of the notebook.
import markup
import random
import ./commentary
import ./figure
import ./handwriting { Hand, write }
import ./ink { Sheet, View, line }
import ./journey { Trial }
import ./notes
import ./paper
import ./sketches
import ./vec { bounds, vec }

const title = "Removal of one cathedral, by road"

fn draw_heading(edit sheet: Sheet, seed: Int) {
  hand = Hand { size: 54.0 }
  write(edit sheet, title, vec(135.0, 92.0), hand)
  end = 135.0 + hand.width(title)
  sheet.stroke(line([vec(130.0, 108.0), vec(end, 106.0)]), 2.4)
  write(edit sheet, "Street no. {seed}. Allow one morning.", vec(end + 45.0, 92.0), Hand {
    size: 25.0,
  })
}

pub fn render(seed: Int, trials: [Trial]) -> Text {
  var sheet = Sheet(random.stream(seed, 1))
  paper.lay(edit sheet)
  draw_heading(edit sheet, seed)
  sketches.draw(edit sheet, trials, bounds(125.0, 135.0, 1630.0, 470.0))
  _ = figure.draw(edit sheet, trials[trials.size - 1].after, bounds(150.0, 625.0, 1580.0, 1160.0))
  commentary.draw(edit sheet, notes.write(seed, trials), bounds(1790.0, 55.0, 565.0, 1935.0))
  svg: Html = """
    <svg xmlns="http://www.w3.org/2000/svg" viewBox="0 0 {paper.width} {paper.height}" stroke-linecap="round" stroke-linejoin="round">
    <title>One More Buttress Should Do</title>
    {sheet.html()}</svg>

    """
  svg.xml()
}

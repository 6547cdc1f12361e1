// Lays out the page of the notebook.
import markup
import random
import ./ink { Sheet, View }
import ./journey { Trial }
import ./masonry
import ./vec { vec }

pub fn render(seed: Int, trials: [Trial]) -> Text {
  var sheet = Sheet(random.stream(seed, 1))
  view = View { origin: vec(1200.0, 1700.0), scale: 0.12, pen_width: 1.3, shows_fine: true }
  sheet.draw(view, masonry.building_shapes(trials[trials.size - 1].after.pieces))
  svg: Html = """
    <svg xmlns="http://www.w3.org/2000/svg" viewBox="0 0 2400 1800" stroke-linecap="round" stroke-linejoin="round">
    {sheet.html()}</svg>

    """
  svg.xml()
}

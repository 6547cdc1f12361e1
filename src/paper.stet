// The notebook's squared paper.
import ./ink { Colour, Sheet, circle, line, solid }
import ./vec { vec }

pub const width = 2400
pub const usual_height = 2050
const square = 25

fn grid(step: Int, height: Int) -> Text {
  var path = ""
  for x in 0..width by step { path.add("M{x} 0V{height}") }
  for y in 0..height by step { path.add("M0 {y}H{width}") }
  path
}

pub fn lay(edit sheet: Sheet, height: Int) {
  sheet.add("""
    <radialGradient id="age" r="0.75">
    <stop offset="0.6" stop-color="#b98d45" stop-opacity="0"/>
    <stop offset="1" stop-color="#b98d45" stop-opacity="0.3"/>
    </radialGradient>
    <rect width="{width}" height="{height}" fill="{Colour.paper.code}"/>
    <path d="{grid(square, height)}" stroke="#6f9fb8" stroke-opacity="0.26"/>
    <path d="{grid(5 * square, height)}" stroke="#6f9fb8" stroke-opacity="0.26" stroke-width="1.5"/>
    <rect width="{width}" height="{height}" fill="url(#age)"/>

    """)
  sheet.stroke(line([vec(100.0, 0.0), vec(100.0, F64(height))]).inked(:ruby, 1.2))
  for hole in 0..4 {
    centre = vec(48.0, F64(height) * (F64(hole) + 0.5) / 4.0)
    sheet.stroke(solid(:paper, circle(centre, 27.0, 24)).inked(:pencil, 0.6))
    sheet.stroke(solid(:dark, circle(centre, 16.0, 24)))
  }
}

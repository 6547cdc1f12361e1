// Tea and spilt ink.
import ./ink { Colour, Sheet, coordinates }
import ./vec { Vec, vec }

const tea = "#a2682a"

// An uneven closed curve, whose radius strays by up to about `roughness`.
fn blob(edit sheet: Sheet, centre: Vec, radius: F64, roughness: F64) -> Text {
  var waves = List<(F64, F64, F64)>(), path = ""
  for lobes in [2.0, 3.0, 5.0, 7.0, 11.0] {
    waves.push((lobes, sheet.shake(3.14), sheet.shake(roughness / lobes.sqrt())))
  }

  for degrees in 0..360 by 4 {
    angle = F64(degrees).to_radians()
    stray = waves.sum(((lobes, phase, size)) => size * (lobes * angle + phase).sin())
    path.add(if degrees == 0 { "M" } else { "L" })
    path.add(coordinates(centre.plus(vec(radius + stray, 0.0).turned(F64(degrees)))))
  }

  path + "Z"
}

// Tea dries darker at its edge.
fn soak(edit sheet: Sheet, path: Str, strength: F64) {
  sheet.add("""
    <path d="{path}" fill="{tea}" fill-rule="evenodd" fill-opacity="{strength.to_fixed(2)}" stroke="{tea}" stroke-opacity="0.3" stroke-width="1.4"/>

    """)
}

pub fn cup_ring(edit sheet: Sheet, centre: Vec) {
  for strength in [0.2, 0.09] {
    middle = centre.plus(vec(sheet.shake(22.0), sheet.shake(22.0)))
    inside = middle.plus(vec(sheet.shake(5.0), sheet.shake(5.0)))
    ring = blob(edit sheet, middle, 112.0, 2.5) + blob(edit sheet, inside, 103.0, 4.0)
    soak(edit sheet, ring, strength)
  }
}

// Returns the outlines of a puddle and the drops around it.
fn splash(edit sheet: Sheet, centre: Vec, radius: F64) -> List<Text> {
  var outlines: List<Text> = [blob(edit sheet, centre, radius, radius * 0.4)]
  for _ in 0..7 {
    away = vec(radius * (1.9 + sheet.shake(0.6)), 0.0).turned(sheet.shake(180.0))
    size = radius * (0.1 + sheet.shake(0.06))
    outlines.push(blob(edit sheet, centre.plus(away), size, size * 0.2))
  }

  outlines
}

pub fn spill(edit sheet: Sheet, centre: Vec, radius: F64) {
  for outline in splash(edit sheet, centre, radius) { soak(edit sheet, outline, 0.14) }
}

pub fn blot(edit sheet: Sheet, centre: Vec, radius: F64) {
  for outline in splash(edit sheet, centre, radius) {
    sheet.add("<path d='{outline}' fill='{Colour.ink.code}'/>\n")
  }
}

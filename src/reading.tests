// Reads a drawing back from its SVG, so that tests judge what's really on the page.
import ./ink { Colour, Shape, View }
import ./vec { Bounds, Vec, vec }

// One stroke of the pen. Only its corners are kept, and not the bow that the hand puts in a line.
pub data Mark { corners: List<Vec>, fill: Text, stroke: Text }

fn attribute(tag: Str, name: Str) -> Text {
  (_, some(rest)) = tag.cut_text(" {name}=") else panic("a path has no such attribute")
  "{rest[1..].cut(if rest.starts_with("'") { '\'' } else { '"' }).0}"
}

// Each command of a path ends with the point that it goes to.
fn corners_of(path: Str) -> List<Vec> {
  path[1..].replace("Q", "L").split('L').map(command => {
    numbers = command.words().map(word => word.to_float() else panic("not a number"))
    vec(numbers[numbers.size - 2], numbers[numbers.size - 1])
  })
}

// Everything that the pen drew, back to front. That leaves out handwriting, the grid and the tea.
pub fn marks_in(svg: Str) -> List<Mark> {
  var marks = List<Mark>()
  for tag in svg.lines() {
    if tag.starts_with("<path d=")
        and tag.contains(" fill=")
        and tag.contains(" stroke=")
        and not tag.contains("opacity") {
      corners = corners_of(attribute(tag, "d"))
      marks.push(Mark { corners, fill: attribute(tag, "fill"), stroke: attribute(tag, "stroke") })
    }
  }

  marks
}

// Everything that's written, in the order that it was written, and where each line starts.
pub fn labels_in(svg: Str) -> List<(Text, Vec)> {
  svg.lines().filter(tag => tag.contains(" aria-label=")).map(tag => {
    (
      attribute(tag, "aria-label").replace("&gt;", ">").replace("&#39;", "'"),
      corners_of(attribute(tag, "d").cut('S').0)[0],
    )
  })
}

// The box around the strokes of these words, if they're on the page.
pub fn extent_of_words(svg: Str, words: Str) -> Bounds? {
  label = "aria-label=\"{words.replace("'", "&#39;").replace(">", "&gt;")}\""
  tag = try svg.lines().first_where(line => line.contains(label))
  path = attribute(tag, "d").replace("S", "L").replace("M", "L")
  Bounds.around(corners_of(path))
}

// The paper, which has to fill the picture.
pub fn paper_in(svg: Str) -> Bounds {
  ["0", "0", width, height] =
    attribute(svg, "viewBox").words().map(word => "{word}") else panic("it's not a view")
  expect svg.contains("<rect width=\"{width}\" height=\"{height}\" fill=\"{Colour.paper.code}\"")
  Bounds.around(corners_of("M0 0L{width} {height}"))
}

// The squares, two pixels wide, that one tag's strokes pass through.
pub fn squares_inked(tag: Str) -> Set<(Int, Int)> {
  var squares = Set<(Int, Int)>()
  for stroke in attribute(tag, "d")[1..].split('M') {
    corners = corners_of("M" + stroke.replace("S", "L"))
    for index in 1..corners.size {
      (from, to) = (corners[index - 1], corners[index])
      steps = 1 + (to.minus(from).length().to_int() else panic("finite"))
      for step in 0..=steps {
        point = from.toward(to, F64(step) / F64(steps)).times(0.5)
        squares.add(
          (
            point.x.floor().to_int() else panic("finite"),
            point.y.floor().to_int() else panic("finite"),
          )
        )
      }
    }
  }

  squares
}

// The shafts of the arrows, in the order that they were drawn, each from its tail to its tip.
pub fn arrows_in(svg: Str) -> List<List<Vec>> {
  marks_in(svg)
    .filter(mark => mark.is_in(:bare, :red_ink) and mark.corners.size == 9)
    .map(mark => mark.corners)
}

// Whether a line through these corners enters the box, judging by a point at every pixel or so.
pub fn crosses(corners: [Vec], box: Bounds) -> Bool {
  for index in 1..corners.size {
    (from, to) = (corners[index - 1], corners[index])
    steps = 1 + (to.minus(from).length().to_int() else panic("finite"))
    for step in 0..=steps {
      if box.has(from.toward(to, F64(step) / F64(steps))) { return true }
    }
  }

  false
}

// Where a point in the street belongs on the page: east is right, and up is up.
pub fn on_page(view: View, point: Vec) -> Vec {
  vec(view.origin.x + view.scale * point.x, view.origin.y - view.scale * point.y)
}

// The SVG rounds each coordinate to a tenth.
pub fn is_at(corner: Vec, point: Vec) -> Bool { corner.minus(point).length() < 0.08 }

// By counting the edges that a ray crosses.
pub fn is_inside(outline: [Vec], point: Vec) -> Bool {
  var crossings = 0
  for index, a in outline {
    b = outline[(index + 1) % outline.size]
    if (a.y > point.y) != (b.y > point.y)
        and point.x < a.x + (b.x - a.x) * (point.y - a.y) / (b.y - a.y) {
      crossings += 1
    }
  }

  crossings % 2 == 1
}

// Evenly spread points, `count` to a side.
pub fn grid_over(area: Bounds, count: Size = 11) -> List<Vec> {
  step = area.size().times(1.0 / F64(count))
  List.filled_by(count * count, at => {
    area.low.plus(vec(step.x * (F64(at % count) + 0.5), step.y * (F64(at / count) + 0.5)))
  })
}

pub fn Mark.is_in(self, fill: Colour, stroke: Colour) -> Bool {
  @fill == fill.code and @stroke == stroke.code
}

// Whether this is that shape from the street, in its place and its colours.
pub fn Mark.shows(self, shape: Shape, view: View) -> Bool {
  points = shape.points + if shape.is_closed { shape.points[..1] } else { shape.points[..0] }
  if @corners.size != points.size { return false }
  for index, point in points {
    if not is_at(@corners[index], on_page(view, point)) { return false }
  }

  @stroke == shape.stroke.code
    and @fill == if shape.is_shaded { shape.fill.shaded_code } else { shape.fill.code }
}

// From 0 to 1.
pub fn red_green_blue(code: Str) -> List<F64> {
  [1, 3, 5].map(at => F64(code[at..at + 2].parse_digits(16) else panic("not a colour")) / 255.0)
}

// The ratio that's used to judge text on the web. Lines need 3 or more.
pub fn contrast(one: Str, other: Str) -> F64 {
  [darker, lighter] = [one, other]
      .map(code => {
        [red, green, blue] = red_green_blue(code).map(part => ((part + 0.055) / 1.055).pow(2.4))
          else panic("there are three")
        0.2126 * red + 0.7152 * green + 0.0722 * blue + 0.05
      })
      .sorted_by(light => light)
    else panic("there are two")
  lighter / darker
}

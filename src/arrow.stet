// The engineer's curved red arrows, and the room that they take on the page.
import ./ink { Sheet, curve, line }
import ./vec { Bounds, Vec }

pub const head_length = 13.0

fn bend(from: Vec, to: Vec) -> Vec {
  from.toward(to, 0.5).plus(to.minus(from).turned(90.0).times(0.18))
}

// Boxes that together cover an arrow.
pub fn track(from: Vec, to: Vec) -> List<Bounds> {
  shaft = curve(from, bend(from, to), to)
  List.filled_by(shaft.size - 1, index => Bounds.around(shaft[index..index + 2]))
    + [Bounds.around([to]).grown(head_length)]
}

// Whether an arrow's track overlaps any of the boxes.
pub fn meets(from: Vec, to: Vec, boxes: [Bounds]) -> Bool {
  track(from, to).any(part => boxes.any(box => box.overlaps(part)))
}

// Whether an arrow's shaft enters the box. This is slower than `meets`, but has no slack.
pub fn crosses(from: Vec, to: Vec, box: Bounds) -> Bool {
  curve(from, bend(from, to), to, 500).any(point => box.has(point))
}

pub fn draw(edit sheet: Sheet, from: Vec, to: Vec) {
  control = bend(from, to)
  back = control.minus(to).times(head_length / control.minus(to).length())
  sheet.stroke(line(curve(from, control, to)).inked(:red_ink, 1.8))
  sheet.stroke(
    line([to.plus(back.turned(25.0)), to, to.plus(back.turned(-25.0))]).inked(:red_ink, 1.8)
  )
}

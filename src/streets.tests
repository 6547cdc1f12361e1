// Streets that several modules' tests use.
import ./cathedral { Overhead }
import ./street { Hazard }

// A street of any length, which grows slowly because every third hazard is out of reach.
pub fn gentle(length: Size) -> List<Hazard> {
  cycle: List<Hazard> = [
    :underfoot(:crossing, none),
    :overhead(:wires, 9999),
    :underfoot(:manhole, none),
  ]
  List.filled_by(length, index => if index == 17 {
    :overhead(:bridge, none)
  } else {
    cycle[index % 3]
  })
}

// Any hazards, but few enough that a journey is quick.
pub type Short = List<Hazard> where 1 <= it.size <= 7

// Few of all the heights are below 24.0 m, so these are generated by themselves.
pub type LowHeight = Int where 30 <= it < 240
pub type LowObstacles = List<(Overhead, LowHeight)> where 1 <= it.size <= 3

// Each has two bumps before it, and the seed chooses the height of a last bridge.
pub fn low(obstacles: LowObstacles) -> List<Hazard> {
  var hazards = List<Hazard>()
  for (overhead, height) in obstacles {
    hazards += [:underfoot(:pothole, none), :underfoot(:kerb, none), :overhead(overhead, height)]
  }

  hazards + [:overhead(:bridge, none)]
}

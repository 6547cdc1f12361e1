# Notes

## Open questions about the spec
- The spec doesn't say what a lean is. Here the cathedral is seen from the side, with west on the
  left, and any bump tips it toward the side where its weight lies, measured from the average
  position of the wheels that touch the road. A building that's exactly level counts as heavy to the
  east.
- Edited rules may offer nothing that helps. Then nothing sprouts and the note says so, since a
  branch that came from no rule would be worse than a dull page.
- A pruning could take away so much counterweight that the building would fall. Then the convoy
  goes round, nothing is cut, and the note says so.
- Should every rule be usable? Two upright pieces on one tip often can't both fit, so about 1 in 10
  two-piece rules, such as `arch -> tower tower`, is accepted and never grows. The only sign is ×0
  on the page. They could fan out, as regrowth does, or the program could warn.
- Should a bridge judge a piece by its outline? It goes by the centre line, so at 1 obstacle in 8 a
  survivor's wing or coping is drawn up to 2 m too high (street 664, trial 7), and with edited rules
  the note may say "Lost nothing". Going by outlines would change most pages.
- Should wires cut towers and arches? They pass through them, on most streets. With rules that have
  nothing pointed, a building of any height loses nothing to wires at 24 m.
- Must the weight be over the wheels during a wobble? It's judged on the level. With
  `chapel -> chapel` and no buttresses, a tall building can lean 35°, which would really topple it.
  The lean could be capped, or such growth refused.
- Must every street open as the spec's story does? On about 1 in 400, such as 878 and 1810, the third
  trial isn't the spire's two buttresses, since none was found that had room and helped. Forcing
  them would mean a branch that's crowded in, or that answers no lean.

## Rules that must always hold
1. The building has its weight over its wheels.
2. Every piece is attached, and the bishop's nave is never lost.
3. Every branch comes from one of my rules, and answers a real lean or a real pruning.
4. The notes tell the truth.
5. A bridge or a wire cuts what's in its way, and with the standard rules it comes back bushier.
6. The same seed and rules give the same page.
7. `--out` never overwrites the file that `--rules` names.

## Other rules that a user would notice
- A street has 14 hazards. The first is a pothole, and two bridges and one set of wires come among
  trials 6 to 13. Each of those is set to the height of the building that meets it, but never so low
  as to touch the cathedral that left the yard.
- A bridge cuts every piece whose centre line reaches above it. Wires cut only spires, pinnacles,
  roses and gargoyles. Regrowth starts after the obstacle, so it may be taller.
- One use of a rule is judged as a whole: its pieces together have to work against the lean. The
  engineer keeps going past level, which causes the next wobble.
- "Found nothing in the rules that helped" means that every rule was tried on every piece that it
  applies to, in 360 random shapes, and none both had room and helped. A rarer shape may still turn
  up in a later trial.
- A rule whose pieces can't all fit on one host is never used.
- A buttress that's too high, or too near another wheel, keeps its wheel in the air. That wheel bears
  no weight.
- A lone piece is "counterweight" only if it's on the raised side of the wheels' average position.
  If it helps from the low side, by lying nearer to that than the centre of gravity, it's "ballast".
- "Added gargoyle to correct previous gargoyle" means that it grew on one, in answer to a lean.
- Each note ends with a remark, which is the engineer's mood and not a measurement.
- A sketch leans by the true angle, but its bump is drawn larger than life.
- The page lists at most 24 rules, and shortens long ones. All of them still apply.
- The seed is 1 if none is given. A line of the rules may end with LF, CR LF or CR.

# Notes

## Open questions about the spec
- The spec doesn't say what a lean is. Here the cathedral is seen from the side, with west on the
  left, and any bump tips it toward the side where its weight lies, measured from the average
  position of the wheels that touch the road.
- Edited rules may offer nothing that helps. Then nothing sprouts and the note says so, since a
  branch that came from no rule would be worse than a dull page.
- A pruning could take away so much counterweight that the building would fall. Then the convoy
  goes round, nothing is cut, and the note says so.

## Rules that must always hold
1. The building has its weight over its wheels.
2. Every piece is attached, and the bishop's nave is never lost.
3. Every branch comes from one of my rules, and answers a real lean or a real pruning.
4. The notes tell the truth.
5. A bridge or a wire cuts what's in its way, and with the standard rules it comes back bushier.
6. The same seed and rules give the same page.

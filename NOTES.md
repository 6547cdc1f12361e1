# Notes

## Open questions about the spec
None.

## Rules that must always hold
1. The building has its weight over its wheels.
2. Every piece is attached, and the bishop's nave is never lost. It never passes under a bridge
   that's lower than its gable.
3. Every branch comes from one of my rules, and answers a real lean or a real pruning.
4. The notes tell the truth.
5. A bridge or a wire cuts what's in its way, and with the standard rules it comes back bushier
   while the stone lasts.
6. The same seed, rules and street give the same page.
7. `--out` never overwrites the file that `--rules` or `--street` names.
8. No rule of three pieces or fewer is impossible to use: it can grow on a host or stump that has
   free space around it.
9. With the standard rules and no street file, each seed keeps giving the same page.
10. Every callout points at what it names, and no arrow crosses a callout's words.
11. A street file's hazards are met in order, and a figure that it gives is used exactly.
12. Changing, adding or removing hazards from some line on never changes the trials before that
    line: they have the same building and the same notes.
13. A printed street, given back with the same seed and rules, gives the same page, byte for byte.
14. No journey builds more than 1,000 new pieces, counting any that are later lost. A trial that
    this stops or cuts short says "Out of stone.", and doesn't blame the rules.
15. The page has one sketch and one note for each hazard, and none overlaps another or runs off it.
16. In the large drawing, each gargoyle can be told from the one that it sits on.
17. Each piece that grows from a stump on the nave is at least partly in view.

## Other rules that a user would notice
- A seed's own street has 14 hazards. The first is a pothole, and two bridges and one set of wires
  come among trials 6 to 13.
- A bridge or wire with no height given is set to the height of the building that meets it, but
  never below 24.0 m, even once the yard's tower has gone. Nor is it set above 999.9 m, since the
  printed street couldn't then be given back.
- A height that's given may be as low as 3.0 m. The tower that left the yard is cut like any other,
  and its stump follows the `cut tower` rules.
- A street's figure is plain digits, with no sign or unit. `--print-rules` reads neither file.
- The aim for a bump above its range is rounded to the nearest piece. It's only an aim: the engineer
  still stops when nothing more helps. A bump below its range gets the usual aim.
- Size counts at the first three bumps too. The next rule in the book is tried first, and the usual
  aim of one piece is scaled up like any other, so a 60 cm pothole at the start aims for two.
- A lean has no limit, and may pass 90°. The note and the sketch give that angle, and it carries on.
- When stone is short, a smaller rule may be used in place of one that needs too much. "Out of
  stone." means that growth stopped where a rule that applied needed more than was left. So a rule
  of more than 1,000 pieces can bring it on at any time.
- A buttress that slopes down is lost only with its host, and leaves no stump. So a `cut buttress`
  rule needs one that rises, and the standard `cut buttress` line always shows ×0.
- A rare street opens differently from the spec's story: on about 1 in 400, such as 878 and 1810, the
  third trial isn't the spire's two buttresses, since none was found that had room and helped.
- The cathedral is seen from the side, with west on the left. Any bump leans it toward the side where
  its weight lies, measured from the average position of the wheels that touch the road. Exactly
  level counts as heavy to the east.
- Weight over wheels is judged on the level, however far the building leans at a bump.
- An obstacle judges any piece but the nave by its centre line, so a survivor's wing or coping may
  be drawn above it. A bridge cuts every piece that reaches above it. Wires, however low, snag
  only spires, pinnacles, roses and gargoyles, and pass the rest. Regrowth starts after the obstacle,
  so it may be taller.
- If a pruning would take the nave or topple the building, the convoy goes round, nothing is cut,
  and the note says which.
- One use of a rule is judged as a whole: its pieces together have to work against the lean. The
  engineer keeps going past level, which causes the next wobble.
- If no rule helps, nothing sprouts. "Found nothing in the rules that helped" means that every rule
  was tried on every piece that it applies to, in 360 random shapes, and none both had room and
  helped. A rarer shape may still turn up in a later trial.
- A rule of up to three pieces fans out if its usual shapes have room less than 1 time in 5 on some
  lone host, large or small, steep or flat. Its pieces then swing apart, and may lengthen, until each
  can be made out. Whether a rule fans out depends on that rule alone, and no standard rule does.
- The road, the trailers and the nave's body aren't free space. So a rule may go unused on a host
  that's low down or sunk in the nave's roof, and now and then on one that leans far over. The stump
  of the yard's tower is sunk in the nave, so a `cut tower` rule with two buttresses may not fit there.
- A piece from a stump on the nave is in view if about 0.4 m² of it shows. A bell needs 1.25 m², not
  counting its bracket. If a pruning would otherwise grow nothing back because every shape is hidden,
  the shoots lengthen until they show. That keeps the standard rules bushier.
- A buttress on a buttress rises as steeply as it would have fallen. Nothing else rises to clear the
  road, so a rule that hangs a bell or a gargoyle on a low buttress may still go unused.
- A buttress that's too high, or too near another wheel, keeps its wheel in the air. That wheel bears
  no weight.
- A lone piece is "counterweight" only if it's on the raised side of the wheels' average position.
  If it helps from the low side, by lying nearer to that than the centre of gravity, it's "ballast".
- "Added gargoyle to correct previous gargoyle" means that it grew on one, in answer to a lean.
- Each note ends with a remark, which is the engineer's mood and not a measurement. The mood and the
  handwriting go by the trial's number, however long the street is.
- A sketch leans by the true angle, but its bump is drawn larger than life. Only its new pieces
  are red, and a bridge's deck is blank so that they and the lost ones show against it.
- A bridge or wire that's far above the building is sketched lower, with a break in its supports.
  The caption gives its true height.
- A bridge or wire below 24.0 m is sketched at its true height, with that height in its caption, even
  if the convoy went round. It crosses in front of the building, in outline, so both can be made out.
  Going round a higher one shows just the building.
- Beside such a low obstacle, a building that's over 50 m tall, and taller than the obstacle is drawn
  wide, is sketched only up to 33 m, with a break. What's new or lost above that isn't shown.
- Dark and pale gargoyles alternate along a chain, in three hues each. The sketches show no coats.
  A very large building is drawn with a finer pen.
- A callout is left out only if there's no such piece, if every one is hidden behind other
  stonework, or if there's no gap for its words.
- A drop of tea may miss the paper.
- The foot of the page shortens a rule of more than 44 letters, and keeps its count.
- The seed is 1 if none is given. A line of the rules may end with LF, CR LF or CR.

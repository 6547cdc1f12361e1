# Notes

## Rules that must always hold
1. The building has its weight over its wheels.
2. Every piece is attached, and the bishop's nave is never lost. It never passes under a bridge
   that's lower than its gable.
3. Every branch comes from one of my rules, and answers a real lean or a real pruning.
4. The notes tell the truth.
5. A bridge or a wire cuts what's in its way, and with the standard rules it comes back bushier
   while the stone lasts.
6. The same seed, rules and street give the same page, byte for byte, and so does a printed street
   that's given back. With the standard rules and no street file, a seed's page never changes.
7. `--out` never overwrites the file that `--rules` or `--street` names.
8. No rule of three pieces or fewer is impossible to use: it can grow on a host or stump that has
   free space around it.
9. A street file's hazards are met in order, and a figure that it gives is used exactly. Changing,
   adding or removing hazards from some line on never changes the building or the notes of the
   trials before that line.
10. No journey builds more than 1,000 new pieces, counting any that are later lost. A trial that
    this stops or cuts short says "Out of stone.", and doesn't blame the rules.
11. Each piece that grows from a stump on the nave is at least partly in view.
12. The page has one sketch and one note for each hazard, and none overlaps another or runs off it.
13. Every callout points at what it names, and no arrow crosses a callout's words.
14. In the large drawing, each gargoyle can be told from the one that it sits on.

## Other rules that a user would notice

### Files and options
- A street's figure is plain digits, with no sign or unit. A line of the rules may end with LF, CR LF
  or CR. `--print-rules` reads neither file, and `--print-street` can't go with it or with `--notes`.

### The street
- A seed's own street starts with a pothole, and has two bridges and one set of wires among trials
  6 to 13.
- A height that's left out is set by the building that meets it, between 24.0 and 999.9 m. That holds
  even once the yard's tower has gone, and a printed street can always be given back.
- An obstacle judges any piece but the nave by its centre line, so a survivor's wing or coping may
  be drawn above it. Wires, however low, snag only spires, pinnacles, roses and gargoyles. The yard's
  tower is 23.5 m tall, so a bridge at 23.4 takes it off, and its stump follows the `cut tower`
  rules. Regrowth starts after the obstacle, so it may be taller.

### Leaning
- The cathedral is seen from the side, with west on the left. Any bump leans it toward the side where
  its weight lies, measured from the average position of the wheels that touch the road. Exactly
  level counts as heavy to the east.
- A lean has no limit, and may pass 90°. The note and the sketch give that angle, and the journey
  carries on, since weight over wheels is judged on the level.
- A buttress that's too high, or too near another wheel, keeps its wheel in the air. That wheel bears
  no weight.

### Growing
- Each of the first three bumps tries the next of the first three rules, and usually aims for one
  piece. So on about 1 street in 400, such as 878 and 1810, the third trial isn't the spec's spire
  with two buttresses, since none was found that had room and helped.
- At any bump above its range, the aim grows in proportion, to the nearest piece, so a 60 cm pothole
  at the start aims for two. A smaller bump gets the usual aim. It's only an aim, and the engineer
  stops when nothing more helps.
- One use of a rule is judged as a whole: its pieces together have to work against the lean. The
  engineer keeps going past level, which causes the next wobble.
- If no rule helps, nothing sprouts. "Found nothing in the rules that helped" means that every rule
  was tried on every piece that it applies to, in 360 random shapes, and none both had room and
  helped. A rarer shape may still turn up in a later trial.
- When stone is short, a smaller rule may be used in place of one that needs too much. "Out of
  stone." means that growth stopped where a rule that applied needed more than was left. So a rule
  of more than 1,000 pieces can bring it on at any time.
- A rule of up to three pieces fans out if its usual shapes have room less than 1 time in 5 on some
  lone host, large or small, steep or flat. Its pieces then swing apart, and may lengthen, until each
  can be made out. Whether a rule fans out depends on that rule alone, and no standard rule does.
- The road, the trailers and the nave's body aren't free space. So a rule may go unused on a host
  that's low down or sunk in the nave's roof, and now and then on one that leans far over. The stump
  of the yard's tower is sunk in the nave, so a `cut tower` rule with two buttresses may not fit there.
- Where a buttress on a buttress would slope too near the road, it rises as steeply as it would have
  fallen. No other piece does. A buttress that slopes down is lost only with its host, and leaves no
  stump. So a `cut buttress` rule needs one that has risen or fanned upward, and with the standard
  rules that line always shows ×0.
- A piece from a stump on the nave is in view if about 0.4 m² of it shows. A bell needs 1.25 m², not
  counting its bracket. Where there's no such place, fewer grow, and the notes count only those. If a
  pruning would otherwise grow nothing back because every shape is hidden, the shoots lengthen until
  they show. Other regrowth may crowd in behind older stonework.

### The notes
- A lone piece is "counterweight" only if it's on the raised side of the wheels' average position.
  If it helps from the low side, by lying nearer to that than the centre of gravity, it's "ballast".
- "Added gargoyle to correct previous gargoyle" means that it grew on one, in answer to a lean.
- Each note ends with a remark, which is the engineer's mood and not a measurement. The mood and the
  handwriting go by the trial's number, however long the street is.

### The page
- A sketch leans by the true angle, but its bump is drawn larger than life. Only its new pieces
  are red, and a bridge's deck is blank so that they and the lost ones show against it.
- A bridge or wire is sketched at its true height, which its caption gives, with these differences:
  - Below 24.0 m, it crosses in front of the building, in outline, even if the convoy went round. A
    building that's over 50 m tall, and taller than the obstacle is drawn wide, is then sketched only
    up to 33 m, with a break. What's new or lost above that isn't shown.
  - From 24.0 m up, it's left out if the convoy went round. If it's far above the building, it's
    sketched lower, with a break in its supports.
- Dark and pale gargoyles alternate along a chain, in three hues each. The sketches show no coats.
  A very large building is drawn with a finer pen.
- A callout is left out only if there's no such piece, if every one is hidden behind other
  stonework, or if there's no gap for its words.
- The foot of the page lists up to 48 rules, in order, and the paper grows to hold them. A longer
  book lists its first 47 and then "and N more", though all of them apply. A rule of more than 44
  letters is shortened, and keeps its count.
- A drop of tea may miss the paper.

# One More Buttress Should Do

Tows a modest cathedral down a bumpy street. Each wobble sprouts stonework that causes the next
wobble, and low bridges and tram wires only make it bushier. You get an SVG page from the engineer's
notebook: a small sketch of each trial, one enormous stone thicket on casters, and the notes.

## Running it

Build it with `stet build`, which writes tmp/main.

    tmp/main 9 --out page.svg     # any 64-bit whole number is a seed; without --out, it prints
    tmp/main 9 --notes            # just the notes, as text

To change what sprouts from what:

    tmp/main --print-rules > my.rules
    echo 'gargoyle -> gargoyle rose' >> my.rules
    tmp/main 9 --rules my.rules --out page.svg

`spire -> buttress buttress` lets a spire sprout two buttresses. `cut spire -> pinnacle pinnacle`
says what grows from the stump where a spire was pruned. The pieces are nave, tower, spire, buttress,
arch, chapel, pinnacle, gargoyle, rose and bell. It starts as a nave with a tower, heavy at the
tower's end, and a rule is used only where it has room and helps, so keep a rule for the nave. The
foot of the page lists up to 48 rules, in order, with how often each was used, and the paper grows
to hold them. A longer book lists its first 47 and then "and N more", though all of them apply.

Any rule with one, two or three pieces after the arrow can grow where there's free space, and its
pieces fan out if they'd crowd each other. A rule of four or more is accepted, but may never fit. A
buttress on a buttress rises if sloping down would take it too near the road. A `cut buttress` rule
needs a buttress that has risen or fanned upward, since no other leaves a stump.

To lay out your own street, write a file or start from a seed's fourteen hazards:

    tmp/main 9 --print-street > my.street
    echo 'low bridge 31.5' >> my.street
    tmp/main 9 --street my.street --out page.svg

A street has 1 to 20 hazards, one to a line, and `#` starts a comment. Each may be followed by a
figure, and the seed chooses any that's left out. `low bridge` and `tram wires` take a height from
3.0 to 999.9 metres, with at most one decimal. A bump takes a whole number of centimetres from 1 to
100:

| Bump           | Usual range, in cm |
|----------------|--------------------|
| pothole        | 12 to 30           |
| cobbles        | 5 to 12            |
| kerb           | 10 to 18           |
| open manhole   | 20 to 40           |
| level crossing | 6 to 15            |
| road hump      | 10 to 25           |

Above its range, the engineer aims for more pieces in proportion: twice as many for a 60 cm pothole
as for a 30 cm one. The first three bumps each try the next of the first three rules. A journey has
stone for 1,000 new pieces, counting any that are lost, and the notes say when it's "Out of stone."

A height that's left out is never below 24.0. However low they are, wires snag only pointed pieces,
and a bridge cuts what reaches above it. The tower that left the yard is 23.5 m tall, so a bridge at
23.4 takes it off, and its stump follows the `cut tower` rules. But the nave is never lost, so the
convoy goes round a bridge below 16.4 m, the tip of the nave's gable, and the note says why.

Each piece that grows from a stump on the nave is at least partly in view, and never wholly behind
the nave or other stonework. Where there's no such place, fewer grow, and the notes count only those.
Other regrowth may crowd in behind older stonework.

Editing a street from some line on leaves the trials before it as they were. A printed street, given
back with the same seed and rules, gives the same page. `--print-street` can't go with `--notes` or
`--print-rules`.

It exits with 2 for a mistake in the options, the rules or the street, and 1 if it can't write its
output.

## What's proved

The program first works out a record of the journey, and then writes and draws the page from it. The
journey's proofs cover that record, but not the words, the drawings or the reading of your files.
They take on trust what each piece weighs, where that weight acts, and which wheels reach the road.

For any seed, rules and street, at every stage of the journey, provided that the program doesn't crash:

- While the building stands level, there's a wheel on the road to each side of its centre of gravity.
  That's checked on every change. The proof is that the check can't be skipped, and that it refuses
  exactly the changes that would topple the building.
- Every standing piece starts on the centre line of an older standing piece, and so back to the nave,
  which is never lost.
- Every new piece comes from one of the rules, on a piece or a stump of the kind that the rule names.
  Nothing else is added, and what's already built never moves.
- After a bump, the building leans toward its weight. If all else is equal, a bigger bump, or weight
  further off centre, never gives a smaller lean. The formula is in src/street.stet.
- Each use of a rule after a bump shifts the balance against the lean. That's checked before it's
  built, and the proof is that the check can't be skipped.
- A pruning removes exactly the pieces that are in the way, and those that they carried. A piece is
  in the way if its centre line reaches above a bridge, or above wires if it's pointed. The nave is
  judged by its gable, and never passes under a bridge below 16.4 m.
- What grows back comes from that pruning's stumps, or from that same regrowth.
- The convoy goes round an obstacle exactly when the nave is in the way or the pruning would topple
  the building, and the right reason is recorded. It passes under with no loss only if nothing is in
  the way.
- A street that's given gets one trial for each hazard, in order, and a figure that's given is used
  exactly. A size that's left out is within the bump's usual range. A height that's left out is at
  least 24.0 m, which clears the cathedral that left the yard.
- No more than 1,000 new pieces are ever built. A trial is recorded as out of stone only if some
  rule needs more than is left. It's only tested that this rule applied to the building, and that a
  trial is always recorded so when the stone stops it.

Whatever the options, nothing is saved to `--out` if it's the file that `--rules` or `--street`
names, as checked just before saving.

The compiler also checks that the journey and the page can't use a clock, a file or any randomness
but the seed's.

## What's only tested

- What each piece weighs, where that weight acts, and which wheels reach the road, against sums done
  by hand. Also the offset, height and wheelbase that go into a lean's angle, against a separate
  calculation from the pieces.
- The files of rules and streets are read as they're written, and the journey is that of your seed,
  rules and street.
- A street's later hazards don't change its earlier trials, and a printed street gives the same
  page.
- The first three bumps try the first three rules, and a big bump gets more pieces in proportion.
- Anything grows at all. With the standard rules it's a thicket, and a pruning comes back bushier
  while the stone lasts.
- Every rule of up to three pieces can grow on a lone host or stump, with at least a quarter of each
  piece in view. No standard rule fans out, and a few standard streets are pinned.
- With `nave -> buttress` and `buttress -> buttress`, seeds 1 to 100 arrive with at least 50 pieces.
- Each piece from a stump on the nave is partly in view.
- A wobble goes unanswered only if no rule has a place where it would often fit and help, or the
  stone has run out.
- Each trial meets the hazard of the seed's own street, and every bump gives some lean.
- The nave, as it's drawn, fits under exactly those bridges that it's let through.
- Casters keep clear of the trailers and of each other.
- Each fact in the notes matches the street and the buildings before and after its trial, and is on
  the page. So does the count beside each rule.
- The list of rules is complete up to its limit, in order, on the paper, and overlaps nothing.
- The large drawing, read back from its SVG, has every standing piece and no lost one. Its centre of
  gravity, span of wheels, weight and callouts are the building's. Each sketch shows its own trial.
- Each callout's arrow ends on a part of what it names that's in view, and no arrow crosses its
  words. A callout is there if its subject is in plain view.
- In a sketch, only new pieces are red, and new and lost ones contrast with any obstacle behind them.
- On short and long streets, each sketch stays in its own cell, no line of the notes touches
  another, and no drawing runs off the paper. A building stays legible under a very high bridge.
- An obstacle below 24.0 m is sketched and captioned at its true height, and neither it nor the
  building hides the other. It stays plain however tall the building is, which may then be sketched
  only to its foot, with a break.
- In the large drawing, each gargoyle's colour contrasts with that of the one it sits on.
- As drawn, each joint is inside both of its pieces, and rolling wheels touch the road.
- The same seed, rules and street give the same page, byte for byte, on one machine.

# One More Buttress Should Do

Tows a modest cathedral down a bumpy street. Each wobble sprouts stonework that causes the next
wobble, and low bridges and tram wires only make it bushier. You get an SVG page from the engineer's
notebook: fourteen small trials, one enormous stone thicket on casters, and the notes.

## Running it

Build it with `stet build`, which writes tmp/main.

    tmp/main 9 --out page.svg     # any 64-bit whole number is a seed; without --out, it prints
    tmp/main 9 --notes            # just the notes, as text

To change what sprouts from what:

    tmp/main --print-rules > my.rules
    echo 'gargoyle -> gargoyle rose' >> my.rules
    tmp/main 9 --rules my.rules --out page.svg

`spire -> buttress buttress` lets a spire sprout two buttresses. `cut spire -> pinnacle pinnacle`
says what grows from the stump where a spire was pruned. The pieces are nave, tower, spire, buttress,
arch, chapel, pinnacle, gargoyle, rose and bell. It starts as a nave with a tower, heavy at the
tower's end, and a rule is used only where it has room and helps, so keep a rule for the nave. The
foot of the page shows how often each rule was used.

Any rule with one, two or three pieces after the arrow can grow where there's free space, and its
pieces fan out if they'd crowd each other. A rule of four or more is accepted, but may never fit. A
`cut buttress` rule needs a buttress that has fanned upward, since no other leaves a stump.

It exits with 2 for a mistake in the options or the rules, and 1 if it can't write its output.

## What's proved

For any seed and rules, at every stage of the journey, provided that the program doesn't crash:

- While the building stands level, there's a wheel on the road to each side of its centre of gravity.
  That's checked on every change, and a change that would topple it isn't made. The proof is that
  the check can't be skipped, and that it refuses exactly the changes that would topple it.
- Every standing piece starts on the centre line of an older standing piece, and so back to the nave,
  which is never lost.
- Every new piece comes from one of the rules, on a piece or a stump of the kind that the rule names.
  Nothing else is added, and what's already built never moves.
- After a bump, the building leans toward its weight, and each use of a rule shifts the balance the
  other way. That's checked for each proposal, and the proof is that none can be built without
  doing so. The angle follows the formula in src/street.stet, by which a bigger bump, or weight
  further off centre, never gives a smaller lean if all else is equal.
- A pruning removes exactly the pieces whose centre lines are in the way, and those that they
  carried. What grows back comes from those stumps, or from that same regrowth.
- The journey's record has it going round an obstacle only if the pruning would have toppled it, and
  clearing one only if nothing was in the way. No obstacle touches the cathedral that left the yard.

Whatever the options, nothing is saved to `--out` if it's the file that `--rules` names, as checked
just before saving.

The compiler also checks that the journey and the page can't use a clock, a file or any randomness
but the seed's.

The journey's proofs stop at its record, so they say nothing of the words or the drawings. They take
on trust what each piece weighs, where that weight acts, and which wheels reach the road.

## What's only tested

- Those three figures, against sums done by hand, and the offset, height and wheelbase that go into
  a lean's angle, against a separate calculation from the pieces.
- The rules file is read as it's written, and the journey is that of your seed and rules.
- Anything grows at all. With the standard rules it's a thicket, and a pruning comes back bushier.
- Every rule of up to three pieces can grow on a lone host or stump, with at least a quarter of each
  piece in view. No standard rule fans out, and a few standard streets are pinned.
- A wobble goes unanswered only if no rule has a place where it would often fit and help.
- Each trial meets the street's hazard, and every bump gives some lean.
- Casters keep clear of the trailers and of each other.
- Each fact in the notes matches the street and the buildings before and after its trial, and is on
  the page. So does the count beside each rule.
- The large drawing, read back from its SVG, has every standing piece and no lost one. Its centre of
  gravity, span of wheels, weight and callouts are the building's. Each sketch shows its own trial.
- Each callout's arrow ends on a part of what it names that's in view, and no arrow crosses its
  words. A callout is there if its subject is in plain view.
- In a sketch, only new pieces are red, and new and lost ones contrast with any obstacle behind them.
- As drawn, each joint is inside both of its pieces, and rolling wheels touch the road.
- The same seed and rules give the same page, byte for byte, on one machine.

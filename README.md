# One More Buttress Should Do

Tows a modest cathedral down a bumpy street. Each wobble sprouts stonework that causes the next
wobble, and low bridges and tram wires only make it bushier. You get an SVG page from the engineer's
notebook: fourteen small trials, one enormous stone thicket on casters, and the notes.

## Running it

Build it with `stet build`, which writes tmp/main.

    tmp/main 9 --out page.svg     # any whole number is a seed; without --out, it prints
    tmp/main 9 --notes            # just the notes, as text

To change what sprouts from what:

    tmp/main --print-rules > my.rules
    echo 'gargoyle -> gargoyle rose' >> my.rules
    tmp/main 9 --rules my.rules --out page.svg

`spire -> buttress buttress` lets a spire sprout two buttresses. `cut spire -> pinnacle pinnacle`
says what grows from the stump where a spire was pruned. The pieces are nave, tower, spire, buttress,
arch, chapel, pinnacle, gargoyle, rose and bell. It starts as a nave with a tower, heavy at the
tower's end, and a rule is used only where it has room and helps, so keep a rule for the nave. The
foot of the page shows how often each rule was used.

It exits with 2 for a mistake in the options or the rules, and 1 if it can't write its output.

## What's proved

For any seed and rules, at every stage of the journey:

- There's a wheel on the road to each side of the centre of gravity. That's checked on every change,
  and a change that would topple the building isn't made. The proof is that the check is right and
  can't be skipped, given each piece's weight and which wheels reach the road, which are only tested.
- Every standing piece starts on the centre line of an older standing piece, and so back to the nave,
  which is never lost.
- A pruning removes exactly the pieces that were struck and those that they carried, and moves
  nothing. Which pieces a bridge or a wire strikes is only tested.

## What's only tested

- Every new piece comes from a rule, and either works against the lean just measured or regrows from
  a pruning. The tests work out the balance again for themselves.
- Each fact in the notes matches the buildings before and after its trial, and is on the page.
- With the standard rules, a pruning comes back bushier.
- As drawn, each joint is inside both of its pieces, and rolling wheels touch the road.
- The same seed and rules give the same page.

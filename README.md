# One More Buttress Should Do

This program tows a modest cathedral down a bumpy street, and draws what becomes of it. Each wobble
sprouts stonework that causes the next wobble, and low bridges and tram wires only make it bushier.
You give it a seed, and you get an SVG page from the engineer's notebook. The page has a small sketch
of each trial, one enormous stone thicket on casters, and the notes.

## Drawing a page

Build the program, and then give it a seed:

    stet build
    tmp/main 9 --out page.svg

Open page.svg in a browser to see the result. The seed can be any 64-bit whole number, and is 1 if
you leave it out. Without `--out`, the page is printed. With `--notes`, you get just the notes:

    $ tmp/main 664 --notes | head -2
    Trial 1. Pothole, 27 cm. Leaned 8.2° west. Added buttress, with small wheel. Now heavy to the east. A simple matter.
    Trial 2. Road hump, 15 cm. Leaned 2.8° east. Added spire to buttress as counterweight. Now heavy to the west. Quite usual.

The program exits with 2 for a mistake in the options, the rules or the street, and with 1 if it
can't write its output.

## Changing what sprouts from what

Print the standard rules, edit them, and give them back:

    tmp/main --print-rules > my.rules
    echo 'gargoyle -> gargoyle rose' >> my.rules
    tmp/main 9 --rules my.rules --out page.svg

`spire -> buttress buttress` lets a spire sprout two buttresses. `cut spire -> pinnacle pinnacle`
says what grows from the stump where a spire was pruned. The pieces are nave, tower, spire, buttress,
arch, chapel, pinnacle, gargoyle, rose and bell.

The building starts as a nave with a tower, heavy at the tower's end. A rule is used only where it
has room and helps, so keep a rule for the nave. Put one, two or three pieces after the arrow, since
a longer rule is accepted but may never fit. The foot of the page shows how often each rule was used,
for a book of up to 48.

## Laying out your own street

Write a file of hazards, or start from a seed's own fourteen:

    tmp/main 9 --print-street > my.street
    echo 'low bridge 31.5' >> my.street
    tmp/main 9 --street my.street --out page.svg

A street has 1 to 20 hazards, one to a line, and `#` starts a comment. Each may be followed by a
figure, and the seed chooses any that's left out. A bump takes a whole number of centimetres from 1
to 100, and one that's above its usual range makes more grow.

| Bump           | Usual range, in cm |
|----------------|--------------------|
| pothole        | 12 to 30           |
| cobbles        | 5 to 12            |
| kerb           | 10 to 18           |
| open manhole   | 20 to 40           |
| level crossing | 6 to 15            |
| road hump      | 10 to 25           |

`low bridge` and `tram wires` take a height from 3.0 to 999.9 metres, with at most one decimal. A
bridge cuts whatever reaches above it, and wires snag only pointed pieces. If that would take the
nave or topple the building, the convoy goes round instead, and the note says why.

NOTES.md has the finer rules of growing, pruning and drawing.

## Limits that you may meet

- A journey has stone for 1,000 new pieces, counting any that are lost. The notes say "Out of stone."
  when it runs short.
- A crowded book of buttresses on a rough street can take tens of seconds, with no sign of progress.
  This book takes about 20 seconds, with seed 16 and a street of twenty lines of `cobbles 100`:

      nave -> buttress
      buttress -> buttress buttress buttress
      buttress -> bell buttress buttress
      buttress -> buttress buttress gargoyle

- A rule that hangs a bell or a gargoyle on a low buttress can stall, since those pieces can't rise
  to clear the road. With `nave -> buttress` and `buttress -> buttress bell`, seeds 1 to 12 arrive
  with fewer than 10 pieces.

## What's proved

The program first works out a record of the journey, and then writes and draws the page from it. The
journey's proofs cover that record, but not the words, the drawings or the reading of your files.
They take on trust what each piece weighs, where that weight acts, and which wheels reach the road.

For any seed, rules and street, at every stage of the journey, provided that the program doesn't crash:

- While the building stands level, there's a wheel on the road to each side of its centre of gravity.
  That's checked on every change. The proof is that the check can't be skipped, and that it refuses
  exactly the changes that would topple the building.
- Every standing piece starts on the centre line of an older standing piece, and so back to the nave,
  which is never lost.
- Every new piece comes from one of the rules, on a piece or a stump of the kind that the rule names.
  Nothing else is added, and what's already built never moves.
- After a bump, the building leans toward its weight. If all else is equal, a bigger bump, or weight
  further off centre, never gives a smaller lean. The formula is in src/street.stet.
- Each use of a rule after a bump shifts the balance against the lean. That's checked before it's
  built, and the proof is that the check can't be skipped.
- A pruning removes exactly the pieces that are in the way, and those that they carried. A piece is
  in the way if its centre line reaches above a bridge, or above wires if it's pointed. The nave is
  judged by its gable, and never passes under a bridge below 16.4 m.
- What grows back comes from that pruning's stumps, or from that same regrowth.
- The convoy goes round an obstacle exactly when the nave is in the way or the pruning would topple
  the building, and the right reason is recorded. It passes under with no loss only if nothing is in
  the way.
- A street that's given gets one trial for each hazard, in order, and a figure that's given is used
  exactly. A size that's left out is within the bump's usual range. A height that's left out is at
  least 24.0 m, which clears the cathedral that left the yard.
- No more than 1,000 new pieces are ever built. A trial is recorded as out of stone only if some
  rule needs more than is left. It's only tested that this rule applied to the building, and that a
  trial is always recorded so when the stone stops it.

Whatever the options, nothing is saved to `--out` if it's the file that `--rules` or `--street`
names, as checked just before saving.

The compiler also checks that the journey and the page can't use a clock, a file or any randomness
but the seed's.

## What's only tested

Tests check the following on chosen and generated examples, and nothing proves it for every input.

**Your files.** The rules and the street are read as they're written, and the journey is that of your
seed, rules and street. The same three give the same page, byte for byte, on one machine, and so does
a printed street that's given back. A street's later hazards don't change its earlier trials. With no
street file, each trial meets the hazard of the seed's own street.

**The physics.** Each piece's weight, where that weight acts, and which wheels reach the road all
match sums done by hand. The offset, height and wheelbase that go into a lean's angle match a separate
calculation from the pieces, and every bump gives some lean. Casters keep clear of the trailers and
of each other.

**The growth.** No proof says that anything grows at all, so these are all tests:

- The standard rules grow a thicket, and a pruning comes back bushier while the stone lasts. None of
  those rules fans its pieces out, and a few seeds are checked to give the buildings they always have.
- The first three bumps try the first three rules, and a big bump gets more pieces in proportion.
- A wobble goes unanswered only if no rule has a place where it would often fit and help, or the
  stone has run out.
- Every rule of up to three pieces can grow on a lone host or stump, with at least a quarter of each
  piece in view. Each piece from a stump on the nave is partly in view.
- With `nave -> buttress` and `buttress -> buttress`, seeds 1 to 100 arrive with at least 50 pieces.

**The words.** Each fact in the notes matches the street and the buildings before and after its trial,
and is on the page. So does the count beside each rule. The list of rules is complete up to its limit
and in order, and it stays on the paper and overlaps nothing. No line of the notes touches another.

**The large drawing.** The tests read it back from its SVG.

- It has every standing piece and no lost one. Its centre of gravity, span of wheels and weight are
  the building's.
- Each joint is inside both of its pieces, and rolling wheels touch the road. The nave, as it's drawn,
  fits under exactly those bridges that it's let through.
- Each gargoyle's colour contrasts with that of the one it sits on.
- Each callout's arrow ends on a visible part of what it names, and no arrow crosses its words. A
  callout is there if its subject is in plain view.

**The sketches.** Each shows its own trial.

- On short and long streets, each stays in its own cell, and no drawing runs off the paper.
- Only new pieces are red, and new and lost ones contrast with any obstacle behind them.
- A building stays legible under a very high bridge.
- An obstacle below 24.0 m is sketched and captioned at its true height, and neither it nor the
  building hides the other. It stays plain however tall the building is, though the building may then
  be sketched only to its foot, with a break.

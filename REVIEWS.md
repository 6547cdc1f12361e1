# Reviews

## 2027-01-07, at a966b6a: no bug found

### What was tried
- All the given cases pass, apart from old case 13, which the ticket replaces.
- 2,400 random journeys, half with random rules, with heights from 3.0 m and bumps up to 100 cm. The
  counts and sides in the notes add up, and none crashed or built more than 1,000 pieces. On half of
  them, the printed street gave the same page, and a shortened street gave the same first notes.
- 30,000 short streets of low obstacles, with the standard rules. Every pruning came back bushier or
  said "Out of stone."
- 3,000 pages from small, lopsided books of rules. No writing ran off the paper, and none overlapped
  outside the column of notes. On 2,600 pages no arrow crossed a callout. Nine were looked at by eye.
- 1,495 journeys that the build before the ticket accepts give its page, byte for byte.
- Odd figures and line ends, the limits of a seed, a file cut short, the wrong kind of file, the
  program piped into itself, and `--out` reaching the street by a hard link, a symbolic link or
  /dev/stdin. Each was read rightly or refused, and no input was overwritten.
- The slowest run was 21 s, for a book of all 15,561 short rules on twenty lines of `cobbles 100`.

### For the owner to decide
README.md or NOTES.md allows each of these, but a user could be let down by it.

1. **No bridge of a real height cuts anything.** With seed 5 and the street `pothole`, `kerb`,
   `road hump`, `low bridge 4.5`, the note is "That would have taken the nave, so went round." The
   same goes for every bridge up to 10.9 m, though the ticket says "A low one is met like any
   other." This is the open question in NOTES.md.
2. **The nave's roof goes through a bridge uncut.** With seed 5 and `low bridge 11`, only the tower
   is lost. The sketch has the gable 5.4 m above the bridge's underside, and standing clear of its
   deck. So the nave stops the convoy at 10.9 m, but is seen to pass through the deck at 11.0 m.
3. **Regrowth can be hidden inside the nave.** With seed 4, the street `low bridge 20` and the one
   rule `cut tower -> bell`, the page says "5 grew back", "6 pieces" and "×5". Both drawings show one
   bell, since the other four are wholly behind the nave. At least one was hidden on each of seeds 1
   to 60. NOTES.md allows for pieces that are hidden behind others, but README.md says that a rule is
   used "only where it has room", and neither says that regrowth does without it.
4. **Two buttresses grow from the yard's stump only by luck.** With `low bridge 20` and the one rule
   `cut tower -> buttress buttress`, seed 1 gives "2 grew back" and seed 2 gives "Nothing grew back",
   on the very same building. Nothing grew on 48 of seeds 1 to 100. The eight rules that add a third
   piece other than a buttress fail about as often, or more. No other short `cut tower` rule failed
   on as many as 8 of 20 seeds.
5. **The standard rules can stall for good after a low bridge.** Take seed 19650 and the street
   `low bridge 17.2`, `tram wires 27.1`, `tram wires 11.2`, `cobbles 20`, `cobbles 20`, and then 15
   lines of `kerb`. Trials 5 to 20 all say "Found nothing in the rules that helped", so there's no
   thicket. It's rare: only 2 of the 30,000 short streets had such a note.
6. **A late, low bridge can leave almost nothing.** With seed 1, ten lines of `cobbles 100` and then
   `low bridge 11`, the note is "Lost 999 pieces. Nothing grew back. Out of stone." It arrives with 3
   pieces, since lost ones still count against the stone.

## 2027-01-07, at 5d81565: one small bug

This looked where the review above didn't: long streets, very tall or crowded buildings, running
time, and more kinds of file.

### Bug
1. **A low obstacle can't be made out beside a very tall building.**
   - Input: seed 4, the two rules `nave -> chapel` and `chapel -> chapel`, and a street of 18 lines
     of `pothole`, then `low bridge 4.5`, then `tram wires 5.8`.
   - Right answer: sketches 19 and 20 show a bridge and wires that can be seen. The ticket says "both
     it and the building can be made out", and NOTES.md says so of any obstacle below 24.0 m.
   - What it did: each sketch is a thin mast with a speck at its foot. The wires' poles are 1.8 units
     high and 8 apart, on a page that's 2,400 wide. At full size neither obstacle can be seen, and
     only the captions tell the two sketches apart. Seeds 2 and 16 are as bad, and on seeds 1 to 20
     the poles are never 6 units high. With the standard rules, on the same street and seeds, they're
     about 18 high and 201 apart.

### What was tried
- About 500 books and streets, bred to be slow, and about 400 runs of books that sprout mostly one
  kind of piece. None of the bred ones crashed. The slowest runs are in item 1 below.
- 400 pages of tall chains of one or two kinds, with heights from 3.0 to 999.9 m and leans up to
  248°. Each is well-formed XML, and no writing or stonework runs off the paper. Eight pages of huge
  or tall buildings were looked at by eye, one of them with the longest seed in its heading.
- 600 streets of twenty hazards, a quarter of them low, with the standard rules. Every pruning came
  back bushier or said "Out of stone.", and no bump was answered with "Found nothing".
- The spec's opening story on 2,000 seeds. Only the third trial ever differed, on 3, as NOTES.md allows.
- `--out` as a folder, a pipe, a dangling link, a private file, `-` and /dev/stdout, a full or closed
  output, and files in Latin-1 or UTF-16 or with escape codes. Each worked or was refused with the
  right exit code, and nothing was lost.

### For the owner to decide
1. **A book of buttresses can take a minute, with no sign of progress.** Take seed 16, twenty lines
   of `cobbles 100`, and the rules `nave -> buttress`, `buttress -> buttress buttress buttress`,
   `buttress -> bell buttress buttress` and `buttress -> buttress buttress gargoyle`. It takes 48 s
   to build 440 pieces, where the standard rules take 1.2 s. A like book of eleven rules took 65 s,
   and one of six took about 30 s on twenty plain potholes. Nothing took two minutes.
2. **The page leaves out the counts for rules that I add.** There are 22 standard rules, and README.md
   says to add mine at the end and that "The foot of the page shows how often each rule was used."
   Add three, and the second and third become "and 2 more", while `cut buttress ... ×0` keeps its
   place. NOTES.md gives the limit of 24, but README.md doesn't, and `--notes` has no counts.
3. **`buttress -> buttress` hardly grows.** With that rule and `nave -> buttress`, seeds 1 to 100 all
   arrive with 4 to 10 pieces. On seed 2, every bump after the second says "Found nothing in the
   rules that helped". Yet `buttress -> buttress buttress buttress` in its place gives 213 pieces.
   NOTES.md allows a rule to go unused on a host that's low down, but the title invites this one.

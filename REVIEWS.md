# Reviews

## 2027-01-07, at a966b6a: no bug found

### What was tried
- All the given cases pass, apart from old case 13, which the ticket replaces.
- 2,400 random journeys, half with random rules, with heights from 3.0 m and bumps up to 100 cm. The
  counts and sides in the notes add up, and none crashed or built more than 1,000 pieces. On half of
  them, the printed street gave the same page, and a shortened street gave the same first notes.
- 30,000 short streets of low obstacles, with the standard rules. Every pruning came back bushier or
  said "Out of stone."
- 3,000 pages from small, lopsided books of rules. No writing ran off the paper, and none overlapped
  outside the column of notes. On 2,600 pages no arrow crossed a callout. Nine were looked at by eye.
- 1,495 journeys that the build before the ticket accepts give its page, byte for byte.
- Odd figures and line ends, the limits of a seed, a file cut short, the wrong kind of file, the
  program piped into itself, and `--out` reaching the street by a hard link, a symbolic link or
  /dev/stdin. Each was read rightly or refused, and no input was overwritten.
- The slowest run was 21 s, for a book of all 15,561 short rules on twenty lines of `cobbles 100`.

### For the owner to decide
README.md or NOTES.md allows each of these, but a user could be let down by it.

1. **No bridge of a real height cuts anything.** With seed 5 and the street `pothole`, `kerb`,
   `road hump`, `low bridge 4.5`, the note is "That would have taken the nave, so went round." The
   same goes for every bridge up to 10.9 m, though the ticket says "A low one is met like any
   other." This is the open question in NOTES.md.
2. **The nave's roof goes through a bridge uncut.** With seed 5 and `low bridge 11`, only the tower
   is lost. The sketch has the gable 5.4 m above the bridge's underside, and standing clear of its
   deck. So the nave stops the convoy at 10.9 m, but is seen to pass through the deck at 11.0 m.
3. **Regrowth can be hidden inside the nave.** With seed 4, the street `low bridge 20` and the one
   rule `cut tower -> bell`, the page says "5 grew back", "6 pieces" and "×5". Both drawings show one
   bell, since the other four are wholly behind the nave. At least one was hidden on each of seeds 1
   to 60. NOTES.md allows for pieces that are hidden behind others, but README.md says that a rule is
   used "only where it has room", and neither says that regrowth does without it.
4. **Two buttresses grow from the yard's stump only by luck.** With `low bridge 20` and the one rule
   `cut tower -> buttress buttress`, seed 1 gives "2 grew back" and seed 2 gives "Nothing grew back",
   on the very same building. Nothing grew on 48 of seeds 1 to 100. The eight rules that add a third
   piece other than a buttress fail about as often, or more. No other short `cut tower` rule failed
   on as many as 8 of 20 seeds.
5. **The standard rules can stall for good after a low bridge.** Take seed 19650 and the street
   `low bridge 17.2`, `tram wires 27.1`, `tram wires 11.2`, `cobbles 20`, `cobbles 20`, and then 15
   lines of `kerb`. Trials 5 to 20 all say "Found nothing in the rules that helped", so there's no
   thicket. It's rare: only 2 of the 30,000 short streets had such a note.
6. **A late, low bridge can leave almost nothing.** With seed 1, ten lines of `cobbles 100` and then
   `low bridge 11`, the note is "Lost 999 pieces. Nothing grew back. Out of stone." It arrives with 3
   pieces, since lost ones still count against the stone.

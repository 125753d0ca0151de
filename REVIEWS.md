# Reviews

## 2027-01-07, at cb36fee

**No bug found.**

### What I tried, on the built program

- 3,000 random surveys with up to three names for each monument, with `--adjust` and without, against
  a separate solver. The fits, residuals, corners, routes, names, warnings and exit codes all agreed.
- 300 files that mix six surveys, in both modes. Each survey's report was the one that it gets alone.
- Odd bearings, dates, numbers, names and encodings. Files that are empty, doubled, swapped, cut
  short, linked or piped, the report fed back in, and an output that's closed or full.
- Dead ends, loops, hubs, doubled lines and many small surveys, at 200,000 lines: under 2 s each.

### For the owner to decide

Each of these is a stated limit, or input that the spec doesn't cover, so I don't count it as a bug.
But each exits with 0 and no warning. The cases use the monuments and Hale's lines in example/.

Not in README.md's limits:

1. **A bearing typed as four digits is misread if it's under 1°.** `N4215E` is refused, but `N0001W`,
   meant as N 0°01' W, is read as N 1°00' W. At the end of a 40-chain line, the corner is 45 ft off.
   The report does show the bearing as it was read. Should degrees of four digits be refused?
2. **A monument's name holds for every survey.** Crews reuse names such as `Cor 1`. Call Hale's lost
   Post `Cor 1`, and list another crew's `Cor 1` at 4370,2520, which is 10 ft away. Hale's corner is
   then taken as found and isn't predicted, and his chain goes from 66.1336 to 66.2958. The only way
   around it is to retype a name. Should a name be able to belong to one survey?
3. **A file that's cut off inside its last number is accepted.** With row 5's `12,34` cut to `12,3`,
   Post moves 20 ft. Only a missing final line break shows it, and many good files lack that too.

In README.md's limits:

4. **A wrong fit can have no warning.** Take monuments A at 0,0, B at 2640,0 and C at 5280,0, lines
   A to B and B to C of `N 0 E`, and B to Post of `N 90 E`, all of 40 chains. Swap the northings and
   eastings, and the fit is perfect, with a declination of 90° E and Post on the wrong side of the
   line, a mile off. This holds whenever the fit's lines are parallel. Should a declination or a
   chain that's far from any real one get a warning?
5. **Two measurements of one stone pass for two monuments.** List `Cor 1` at 5000.01,2000, and enter
   Stone to Oak again as Cor 1 to Oak. Those two rows alone give a fit, with an RMS residual of
   0.005, in both modes. At 5000,2000 they rightly give none. Now that a stone is listed once for
   each name, that slip is easier to make. Should monuments that are very close get a warning?
6. **`--adjust` can hide a whole chain's blunder.** With row 4 as 21 chains for 20, Post moves 24 ft
   and the chain becomes 65.3097. Without `--adjust`, neither changes.
7. **A misspelling may be invisible.** Paste U+200E, a direction mark, after `Stone` in row 5. Post
   moves 1.9 ft, as it does for `Stoen`. But the report leaves the mark out, so it shows `Stone` both
   as a monument and as a predicted corner.
8. **Row order settles a tie between routes.** With two routes of 10 chains whose bearings disagree,
   swapping the rows moved a corner by 5.7 ft, without `--adjust`.

Two more limits that I tried give no wrong answer. Coordinates that differ only past the 16th digit
are one monument, as NOTES.md's open question says. And with `--adjust`, a grid of 19,800 lines takes
0.6 s, but 29 s with 1,000 more lines between random corners.

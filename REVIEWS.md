# Reviews

## 2027-01-07, at cb36fee

**No bug found.**

### What I tried, on the built program

- 3,000 random surveys with up to three names for each monument, with `--adjust` and without, against
  a separate solver. The fits, residuals, corners, routes, names, warnings and exit codes all agreed.
- 300 files that mix six surveys, in both modes. Each survey's report was the one that it gets alone.
- Odd bearings, dates, numbers, names and encodings. Files that are empty, doubled, swapped, cut
  short, linked or piped, the report fed back in, and an output that's closed or full.
- Dead ends, loops, hubs, doubled lines and many small surveys, at 200,000 lines: under 2 s each.

### For the owner to decide

Each of these is a stated limit, or input that the spec doesn't cover, so I don't count it as a bug.
But each exits with 0 and no warning. The cases use the monuments and Hale's lines in example/.

Not in README.md's limits:

1. **A bearing typed as four digits is misread if it's under 1°.** `N4215E` is refused, but `N0001W`,
   meant as N 0°01' W, is read as N 1°00' W. At the end of a 40-chain line, the corner is 45 ft off.
   The report does show the bearing as it was read. Should degrees of four digits be refused?
2. **A monument's name holds for every survey.** Crews reuse names such as `Cor 1`. Call Hale's lost
   Post `Cor 1`, and list another crew's `Cor 1` at 4370,2520, which is 10 ft away. Hale's corner is
   then taken as found and isn't predicted, and his chain goes from 66.1336 to 66.2958. The only way
   around it is to retype a name. Should a name be able to belong to one survey?
3. **A file that's cut off inside its last number is accepted.** With row 5's `12,34` cut to `12,3`,
   Post moves 20 ft. Only a missing final line break shows it, and many good files lack that too.

In README.md's limits:

4. **A wrong fit can have no warning.** Take monuments A at 0,0, B at 2640,0 and C at 5280,0, lines
   A to B and B to C of `N 0 E`, and B to Post of `N 90 E`, all of 40 chains. Swap the northings and
   eastings, and the fit is perfect, with a declination of 90° E and Post on the wrong side of the
   line, a mile off. This holds whenever the fit's lines are parallel. Should a declination or a
   chain that's far from any real one get a warning?
5. **Two measurements of one stone pass for two monuments.** List `Cor 1` at 5000.01,2000, and enter
   Stone to Oak again as Cor 1 to Oak. Those two rows alone give a fit, with an RMS residual of
   0.005, in both modes. At 5000,2000 they rightly give none. Now that a stone is listed once for
   each name, that slip is easier to make. Should monuments that are very close get a warning?
6. **`--adjust` can hide a whole chain's blunder.** With row 4 as 21 chains for 20, Post moves 24 ft
   and the chain becomes 65.3097. Without `--adjust`, neither changes.
7. **A misspelling may be invisible.** Paste U+200E, a direction mark, after `Stone` in row 5. Post
   moves 1.9 ft, as it does for `Stoen`. But the report leaves the mark out, so it shows `Stone` both
   as a monument and as a predicted corner.
8. **Row order settles a tie between routes.** With two routes of 10 chains whose bearings disagree,
   swapping the rows moved a corner by 5.7 ft, without `--adjust`.

Two more limits that I tried give no wrong answer. Coordinates that differ only past the 16th digit
are one monument, as NOTES.md's open question says. And with `--adjust`, a grid of 19,800 lines takes
0.6 s, but 29 s with 1,000 more lines between random corners.

## 2027-01-07, second review, at 6684410

**One bug found.**

### Bug: some dittos are taken as names

NOTES.md says that a name that's just quote marks is refused. But `" "`, which is how a name of two
words is dittoed, is accepted. So are `“ ”`, `' '`, `»`, `«`, `‟`, `‚` and `＂`. Use
example/monuments.csv and these lines, in which `""" """` is how a spreadsheet saves `" "`:

    crew,date,from,to,bearing,chains,links
    Hale,1887-06-14,Stone,Oak,N42-15E,20,0
    Hale,1887-06-14,""" """,Pipe,N73-56E,23,50
    Hale,1887-06-14,Pipe,Oak,N47-45W,12,34
    Hale,1887-06-14,""" """,Post,S42-15W,20,3

- **The right answer** is exit code 2 and no report, with `from is a ditto mark` at row 3, as for a
  single `"`. With Stone and Pipe written out, Post is at 4375.837, 2526.083.
- **The program** takes both dittos for one lost corner, and puts Post at 4144.099, 989.348, which
  is **1,554 ft off. It exits with 0,** with no warning and no misclosure, though the report does
  list a corner called `" "`. The same happens with `--adjust`, and with `»`.

In the crew column, it gives **one fit from two crews' lines,** which SPEC.md rules out. Take
monuments A at 0,0, B at 2640,0, C at 2640,2640 and D at 0,2640:

    crew,date,from,to,bearing,chains,links
    J. Hale,1887-06-14,A,B,N7W,40,0
    """ """,1887-06-14,B,C,N83E,40,0
    T. Ward,1887-06-14,C,D,S6E,40,0
    """ """,1887-06-14,D,A,S84W,40,0
    """ """,1887-06-14,D,Post,N84E,40,0

This should be refused too. Written out, Hale's declination is 7° E and Ward's is 6° E. The program
reports a crew `" "` with 6°30.0' E and no warning, and Post 23 ft off. It does exit with 1, since
Hale and Ward are left with one line each.

### What else I tried, on the built program

All of this gave the right answer.

- 2,000 random surveys, half of them on a grid so that routes can tie, and half with lines from a
  link to millions of links long:
  - Against builds from before the last two tickets (e9fe18e and ff27a30), the reports, messages and
    exit codes were the same, byte for byte.
  - The 1,884 that have an adjusted fit, against a solver in exact fractions. Every corner agreed to
    the printed digit.
  - Shuffling and reversing the rows changed no adjusted fit or corner. Second names changed no
    figure or route, in either mode.
- Row numbers in reports and messages, after blank lines, empty rows, CRLF and a byte-order mark.
  Misused options, and routes of more than 2^32 links.
- Shuffled grids, braced grids, townships and ties to distant peaks, of 20,000 lines or more, and a
  million empty rows or 16,384 columns: under a second each. 202,500 monuments: 6 s with `--adjust`.

### For the owner to decide

These go on from the eight above. Each exits with 0 and no warning.

9. **Other ways to write a ditto are names too,** such as `do` with no period, `-do-`, `-"-` and
   `same`. With `do` in the bug's first file, Post is 1,554 ft off. NOTES.md doesn't promise to
   refuse these. Should it?
10. **A short line counts as the second independent line, but checks almost nothing.** Take A at
    0,0, B at 5280,0 and Tree at 5280,33. The lines are A to B, `N7W`, 80 chains; B to Tree, `N83E`,
    50 links; and B to Post, `N83E`, 40 chains. Mistype the first as `N7E`, and the declination is
    7° W for 7° E, and Post is about 640 ft off, in both modes. README.md's list of the mistakes
    that raise no warning leaves this kind out: it's large, in the fit, and not shared. Should each
    line's residual also be judged against its own length?
11. **A fit from short ties is applied to lines of any length.** Fit just two ties to bearing trees,
    of 20 and 30 links, with the trees measured 0.2 and 0.3 ft too far out. The RMS residual is
    0.000, the chain is 67 for 66, and a corner 80 chains away is 80 ft off.
12. **Without `--adjust`, no misclosure is too large.** Type `E` for `W` in row 5 of
    example/lines.csv, and Post moves 1,208 ft. The report shows a misclosure of about that size,
    on a line of 1,325 ft. Should that get a warning, and exit code 1?
13. **Latitude and longitude pass for northing and easting** if the fit's lines run north and south.
    At 44° N the fit is perfect, and a corner 40 chains east is about 800 ft off. Only the chain
    length, 0.0002, shows it. A warning for an unlikely chain, as in case 4, would catch this too.
14. **One accented name can be two corners.** `Peña` with its tilde as a separate character, as
    pasted text may have it, isn't the monument `Peña`. It's predicted as a lost corner, and its
    line is left out of the fit. As in case 7, the two names look the same in the report.

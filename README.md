# compass

compass helps a land surveyor to find the lost corners of an old survey. You give it the lines that
the old plats record, and modern coordinates for the monuments that you've recovered, which are the
stones, pipes and trees that still mark some of the corners. It works out how each crew measured,
and predicts where the other corners lie.

Old crews measured with a compass and a chain. A compass needle points east or west of north, by an
angle that's called the **declination**. A **chain** should be 66 feet, or 20.1168 meters, and has
100 **links**, but a real one was stretched or worn.

A **survey** here is one crew's lines of one date. For each survey, compass fits a declination and a
chain length to the lines that join recovered monuments. Then it rotates and scales that survey's
other lines, and runs them out to the lost corners.

## Running it

    stet build
    tmp/main example/lines.csv example/monuments.csv

Both files are UTF-8 CSV with a header. Their columns may be in any order, and any others are
ignored. example/lines.csv has the record lines:

    crew,date,from,to,bearing,chains,links
    Hale,1887-06-14,Stone,Oak,N 42°15' E,20,0
    Hale,1887-06-14,Oak,Pipe,S 47°45' E,12,34
    Hale,1887-06-14,Pipe,Post,S 42°15' W,20,3
    Hale,1887-06-14,Post,Stone,N 47°45' W,12,34

A bearing may also be typed as `N42-15E`, `n 42 15 e` or `N 42° E`. Degrees and minutes may have
at most two digits each, so `N07-05E` is accepted and `N0045E` is refused. A line has to join two
different corners.

example/monuments.csv has the recovered monuments, whose coordinates may be in any one unit. Every
corner that it doesn't list is lost, as Post is here:

    name,northing,easting
    Stone,5000.00,2000.00
    Oak,5854.76,3009.35
    Pipe,5232.08,3536.92

The report has a part for each survey. The example has only one, so this is all that it prints:

    Crew          Hale
    Survey date   1887-06-14
    Declination   7°29.2' E
    Chain length  66.1336
    RMS residual  0.122

    Lines in the fit
    Row  From   To    Record      Links  Corrected     Length  Resid N  Resid E
      2  Stone  Oak   N 42°15' E   2000  N 49°44' E  1322.672   -0.082    0.040
      3  Oak    Pipe  S 47°45' E   1234  S 40°16' E   816.089    0.064    0.133

    Other lines
    Row  From  To     Record      Links  Corrected     Length  Result
      4  Pipe  Post   S 42°15' W   2003  S 49°44' W  1324.656  misclosure N 1.300 E 1.342
      5  Post  Stone  N 47°45' W   1234  N 40°16' W   816.089  locates Post

    Predicted corners
    Corner  Northing   Easting  Run from  Links
    Post    4377.256  2527.437  Stone      1234

## Reading the report

- The **declination** is east if it has to be added to a record azimuth, which is a bearing as an
  angle clockwise from north. It's measured from the north of your coordinates, so on a map grid it
  includes the grid's convergence.
- The **chain length** and all other lengths, apart from links, are in your coordinates' unit.
- The **lines in the fit** are those with a recovered monument at each end. A fit needs two
  independent lines, which means that they join different pairs of monuments. So a line that was
  recorded twice, or run back the other way, counts once. Without two, the report says "No fit".
- Each **predicted corner** is placed by its shortest record route from a monument. "Run from" gives
  that monument, under the name that the route's first line uses.
- A **residual** or a **misclosure** is where a line's end is, less where the corrected line puts
  it. A line in the fit has a residual, and the RMS residual is their root mean square. A line that
  wasn't needed to place a corner has a misclosure. Read these before you trust a prediction.
- Any **monuments that no line names** are listed last, since one of them may be misspelled.

A survey can have two warnings, which follow its RMS residual. It's still reported in full.

- It has a **poor fit** if its RMS residual is more than one fiftieth of the root mean square of the
  corrected lengths of the lines in the fit.
- It has a **large misclosure** if one of its misclosures, in the crew's fitted links, is more than
  10 links and also more than one fiftieth of its run. The run is the line's record links, plus
  those of the route to each of its ends, which is 0 for a monument. That line's row ends with
  `, too large`. A marked row needn't be the wrong one, since the mistake may be on the route to
  either end, or in a monument.

The command exits with 0 if all went well. It exits with 1 if a survey has a warning or no fit, or
a corner has no position. The rest is then still reported, and standard error says what was wrong.
It exits with 2 for bad input, and with 3 if the report couldn't be written.

## Names

Names of crews and corners have to match exactly, except that spaces around a name, invisible
characters in it, and how its accents are encoded make no difference. `Pena` is still not `Peña`.

If the plats give one stone different names, give it a row for each, all with the same coordinates:

    name,northing,easting
    Stone,5000.00,2000.00
    Cor 1,5000.00,2000.00

Any line of any survey may then use either name, and the report shows each line under the names in
its own row. Coordinates are compared as numbers, so `5000` is `5000.00`.

- The stone is still one monument, so a line that's entered again under other names isn't a second
  independent line.
- A line straight from `Stone` to `Cor 1` is bad input, like a line from a name to itself.
- Each name may be listed only once, and no two may differ only in case.
- The report lists each name that no line uses, even if the stone's other names are used.

## Adjusting a whole survey

Use `--adjust` when the monuments that you found aren't neighbors, or to have misclosures shared
out. Each survey is still one crew and one date, and the monuments stay where you measured them.

    tmp/main --adjust example/lines.csv example/monuments.csv

That prints:

    Crew          Hale
    Survey date   1887-06-14
    Method        adjusted
    Declination   7°30.0' E
    Chain length  66.1116
    RMS residual  0.556

    Lines in the fit
    Row  From   To     Record      Links  Corrected     Length  Resid N  Resid E
      2  Stone  Oak    N 42°15' E   2000  N 49°45' E  1322.231    0.430    0.185
      3  Oak    Pipe   S 47°45' E   1234  S 40°15' E   815.817   -0.025    0.448
      4  Pipe   Post   S 42°15' W   2003  S 49°45' W  1324.214    0.543    0.545
      5  Post   Stone  N 47°45' W   1234  N 40°15' W   815.817    0.334    0.336

    Predicted corners
    Corner  Northing   Easting
    Post    4377.011  2526.786

- A **traverse** is one or more lines, end to end and in either direction, from a monument to a
  different one. It passes only through lost corners, and through none twice. A route back to the
  same monument, under any of its names, is a loop and not a traverse.
- Every line that's on a traverse is in the fit. A fit needs two traverses that join different pairs
  of monuments, though they may share lines.
- The declination, the chain length and the lost corners are found together. Each line's residual is
  measured in the crew's links, squared, and divided by its record links, and the answer makes the
  sum of those least. So a lone traverse shares out its misclosure by record length, as the compass
  rule does. A loop that's on no traverse is closed the same way, but doesn't change the fit.
- Any line that's on no traverse is under "Other lines". Its result is its `residual` if it's part
  of a closed loop, `no check` if it's the only way to a corner, or `no route from a monument`.
- The warnings and the exit codes are as above. The RMS residual is over the lines in the fit,
  unweighted and in your coordinates' unit. A residual under "Other lines" is judged as a misclosure
  is, but its run is just the line's own record links.

## Limits

### A report with no warning can still be wrong

- **The warnings only say that lines disagree.** A mistake that's small, that they all share, or
  that's in a line which nothing checks raises neither.
- **A short line checks almost nothing.** It counts as a second independent line, but the fit and
  the limit for a poor fit both go by the long lines. Fit an 80-chain line, mistyped as `N7E` for
  `N7W`, with only a line of 50 links, and there's no warning, though a corner 40 chains away is 640
  feet off.
- **A fit of only short lines magnifies their errors,** since it's applied to lines of any length.
  Lines of 20 and 30 links, to trees that are measured 0.2 and 0.3 feet too far out, fit perfectly,
  and put a corner 80 chains away 80 feet off. So fit two or more long lines where you can.
- **Swapped northings and eastings fit perfectly if the fit's lines are all parallel.** The lost
  corners then come out on the wrong side of those lines.
- **Latitude and longitude aren't northing and easting, and may raise no warning.** If the fit's
  lines run north and south, only a tiny chain length shows the mistake.
- **Adjusting spreads a blunder over the lines near it.** One wrong bearing or distance shows as
  smaller residuals on many lines, moves the corners around it, and may raise no warning. The line
  with the largest residual needn't be the wrong one.
- **Without `--adjust`, row order settles a tie between routes.** If two routes to a corner are
  equally short, as they are to a corner halfway between two monuments, sorting the file can move
  the corner by the whole misclosure.

### Names and files

- **A monument's name holds for every survey.** If you list one crew's `Cor 1`, another crew's
  `Cor 1` has to be renamed, or it's taken for the same monument.
- **Give all of a stone's names exactly the same coordinates.** Monuments at different coordinates
  are different monuments, however close, up to the 16 or so significant digits that are read. So
  two measurements of one stone can let one line pass for two independent ones.
- **Only one kind of misspelling is caught.** Two corners' names that differ only in the case of A
  to Z, such as `Stone` and `stone`, are refused, whichever files and surveys they're in. But
  `Stoen` is taken for a lost corner, `PEÑA` isn't `Peña`, and the crew `hale` isn't `Hale`.
- **Only some dittos are caught.** A crew or corner is refused, and never filled in from the row
  above, if its name has no word other than `do`, `ditto` or `same`, in any case. Words are runs of
  letters and numbers, so `" "`, `»` and `-Do-` are refused, and `¼` and `Same Oak` aren't. Other
  dittos, such as `id.`, pass as names, and make one crew or one corner of all that they stand for.
- **A note has to stay on one line.** Any cell with a line break is refused, even in the header or
  in a column that's ignored, since that's also how two rows read when a stray quote or a ditto mark
  has joined them.
- **A file that's cut off inside its last number is accepted.** If the example's last `12,34` is cut
  to `12,3`, Post moves 20 feet, with no warning.

### Speed

`--adjust` is quick only when lines join nearby corners. A grid of 20,000 lines takes under a
second, and one of 200,000 takes about half a minute. But 20,000 lines that join corners at random,
as no plat's do, take minutes.

## What's proved

`stet prove` shows that these rules hold for every input. In all of them, names with the same
coordinates count as one monument, and a name is as it's printed. The proofs rely on what Stet's
libraries claim, and they don't rule out a crash or running out of memory.

- **Surveys aren't mixed.** Each fit is computed from one crew's lines of one date, and is given no
  other survey's lines to correct. Crews are told apart by name.
- **A fit has two independent lines.** Without `--adjust`, a fit uses all of its survey's lines that
  join two monuments, and no others. At least two of them join different pairs of monuments. A
  survey is refused for too few lines only if it has no such two.
- **An adjusted survey has two traverses.** With `--adjust`, a survey has a fit only if its own
  lines make traverses that join two different pairs of monuments. It's refused for too few lines
  only if they don't.
- **A line has two ends.** No report is made from a line that starts and ends at the same corner,
  and the check for that refuses no other line.
- **A corner has one spelling.** No report is made if two corners' names differ only in the case of
  A to Z, and the check for that refuses no other names.
- **Every name is checked for dittos.** No report is made with a crew or corner whose name was
  judged a ditto.
- **Bearings are read correctly.** A bearing that's accepted is read as the right azimuth, from 0 to
  21,599 minutes, taking its first number as degrees and any second one as minutes, and neither has
  more than two digits. It's written back in the standard form, such as N 42°15' E, and that form is
  always accepted.
- **A distance is chains times 100 plus links.**
- **Nothing is dropped.** In a file that's accepted, no cell has a line break, and each CSV row
  below the header that isn't blank gives one line, or one name of a monument. Each line goes into
  exactly one survey. If that survey has a fit, the line is either in the fit or among the other
  lines, and each lost corner has an entry, located or not.
- **Exit code 0 hides no trouble that was found.** It means that every survey has a fit, no fit was
  judged poor, no misclosure or residual was judged too large, every lost corner has a position, and
  the whole report was written, unless you only asked for help.

## What's only tested

Reading the cells, all of the fit's arithmetic, and printing the report are only tested, and every
rule above depends on them. `stet test --scripts` checks the following.

- **The files are read correctly.** Valid files are accepted, each CSV row is one line of text, and
  each cell is read into the right field. A bearing with a fraction, such as 42.5°, is refused and
  not misread. An invalid file gets the right message.
- **Names are judged correctly.** A name is a ditto just when it has no word but `do`, `ditto` or
  `same`. Invisible characters, and how accents are encoded, change nothing. Using a monument's
  other names changes no figure.
- **The figures are right.** For made-up crews whose true compass, chain and corners are known, the
  report recovers them. On generated surveys whose lines disagree, every figure and the choice of
  routes match a plain model. Both of those are tried with `--adjust` and without. A survey with
  enough lines gets a fit unless they cancel out, and is refused if they do.
- **An adjusted fit uses the right lines.** Which lines are on a traverse or in a loop is compared
  with a list of every walk. Neither the rows' order nor a line's direction changes a fit or a
  corner.
- **The warnings are right.** Just the poor fits, and just the misclosures and residuals that are
  too large, give a warning, and those rows are marked.
- **The report is complete.** It prints every line, fit and corner under its own survey and its own
  names, in the right layout and order. A good run exits with 0, and the others with 1, 2 or 3.
- **Hard inputs are handled.** Damaged files and extreme numbers cause no panic. The built program
  reports a file of 220,000 lines, and monuments with 50,000 names. It adjusts grids and traverses
  of 20,000 lines in under ten seconds.

## Finding your way in the code

src/main.stet reads the two files with `input`, checks them against each other with `checks`, and
prints what `report` makes of them. Each survey is solved by one of two methods, `direct` or
`adjustment`. Both give a `Solution`, and `trouble` lists what can be wrong with one.

Each file in src/rules has the tests of one rule, and names any others that are elsewhere. A
module's own tests are beside it, the plain model is src/model.tests, and the scripts in test/ run
the built program. NOTES.md has the finer rules.

# compass

Works out how an old survey crew measured. For each crew and survey date, it fits a compass
declination and a chain length to the record lines that join recovered monuments. Then it rotates
and scales that survey's other lines to predict where its lost corners lie. With `--adjust`, it
also uses traverses through lost corners, and solves each survey as a whole.

## Running it

    stet build
    tmp/main example/lines.csv example/monuments.csv

Both files are UTF-8 CSV with a header. Columns may be in any order, and others are ignored. The
first has the record lines:

    crew,date,from,to,bearing,chains,links
    Hale,1887-06-14,Stone,Oak,N 42°15' E,20,0
    Hale,1887-06-14,Oak,Pipe,S 47°45' E,12,34
    Hale,1887-06-14,Pipe,Post,S 42°15' W,20,3
    Hale,1887-06-14,Post,Stone,N 47°45' W,12,34

A bearing may also be typed as `N42-15E`, `n 42 15 e` or `N 42° E`. Degrees and minutes may have
at most two digits each, so `N07-05E` is accepted and `N0045E` is refused. The second file has the
recovered monuments, in any one unit. Every corner that it doesn't list is lost.

    name,northing,easting
    Stone,5000.00,2000.00
    Oak,5854.76,3009.35
    Pipe,5232.08,3536.92

Spaces around a name, invisible characters in it, and how its accents are encoded make no
difference, to a crew or a corner. `Pena` is still not `Peña`.

The report has a part like this for each crew and date:

    Crew          Hale
    Survey date   1887-06-14
    Declination   7°29.2' E
    Chain length  66.1336
    RMS residual  0.122

    Lines in the fit
    Row  From   To    Record      Links  Corrected     Length  Resid N  Resid E
      2  Stone  Oak   N 42°15' E   2000  N 49°44' E  1322.672   -0.082    0.040
      3  Oak    Pipe  S 47°45' E   1234  S 40°16' E   816.089    0.064    0.133

    Other lines
    Row  From  To     Record      Links  Corrected     Length  Result
      4  Pipe  Post   S 42°15' W   2003  S 49°44' W  1324.656  misclosure N 1.300 E 1.342
      5  Post  Stone  N 47°45' W   1234  N 40°16' W   816.089  locates Post

    Predicted corners
    Corner  Northing   Easting  Run from  Links
    Post    4377.256  2527.437  Stone      1234

- **Declination** is east if it's added to a record azimuth. It's measured from the north of your
  coordinates, so on a map grid it includes the grid's convergence.
- **Chain length** and all other lengths, apart from links, are in your coordinates' unit. A true
  chain is 66 feet, or 20.1168 meters.
- A **residual** or a **misclosure** is where a line's end is, less where the corrected line puts
  it. Read these before you trust a prediction.
- A fit is **poor** if its RMS residual is more than one fiftieth of the root mean square of the
  corrected lengths of the lines in that fit. It's still reported in full, but its RMS residual is
  followed by the line `Warning       poor fit, so check the lines and monuments`.
- Under "Other lines", a misclosure is **too large** if its length, in the crew's fitted links, is
  more than 10 links and also more than one fiftieth of its run. The run is the line's record links,
  plus those of the route to each of its ends, which is 0 for a monument. The row then ends with
  `, too large`, and the survey's RMS residual and any other warning are followed by the line
  `Warning       large misclosure, so check the lines and monuments`. **A marked row needn't be the
  wrong one,** since the mistake may be on the route to either end, or in a monument.
- **Run from** is the monument with the shortest record route to the corner, under the name that the
  route's first line uses.

It exits with 0 if all went well, 1 if a survey has a poor fit, no fit or a misclosure that's too
large, or a corner has no position (the rest is still reported), 2 for bad input, and 3 if the
report couldn't be written. With 1, standard error says which.

## Listing a stone under several names

If the plats give one stone different names, give it a row for each, all with the same coordinates:

    name,northing,easting
    Stone,5000.00,2000.00
    Cor 1,5000.00,2000.00

Any line of any survey may then use either name, with `--adjust` or without, and the report shows
each line under the names in its own row. Coordinates are compared as numbers, so `5000` is
`5000.00`.

- **It's still one monument.** A line that's entered again under other names isn't a second
  independent line, and a route from `Stone` back to `Cor 1` is a loop and not a traverse.
- **A line straight from `Stone` to `Cor 1` is bad input,** like a line from a name to itself.
- Each name may be listed only once, and no two may differ only in case.
- "Monuments that no line names" lists each unused name, even if the stone's other names are used,
  since it may be misspelled.

## Adjusting a whole survey

    tmp/main --adjust example/lines.csv example/monuments.csv

Use this when the monuments that you found aren't neighbors, or to have misclosures shared out. Each
survey is still one crew and one date, and the monuments stay where you measured them.

- A **traverse** is one or more lines, end to end and in either direction, from a monument to a
  different one. It passes only through lost corners, and through none twice. Every line that's on a
  traverse is in the fit.
- A fit needs **two traverses that join different pairs of monuments.** They may share lines.
- The declination, the chain length and the lost corners are **found together.** Each line's
  residual is measured in the crew's links, squared, and divided by its record links, and the answer
  makes the sum of those least. So a lone traverse shares out its misclosure by record length, as
  the compass rule does. A loop that's on no traverse is closed the same way, but doesn't change the
  fit.
- The **RMS residual** and the warning of a poor fit are as above, over the lines in the fit,
  unweighted and in your coordinates' unit. So are the exit codes.

**Adjusting spreads a blunder over the lines near it.** One wrong bearing or distance shows as
smaller residuals on many lines, moves the corners around it, and may raise no warning. The line
with the largest residual needn't be the wrong one.

    Crew          Hale
    Survey date   1887-06-14
    Method        adjusted
    Declination   7°30.0' E
    Chain length  66.1116
    RMS residual  0.556

    Lines in the fit
    Row  From   To     Record      Links  Corrected     Length  Resid N  Resid E
      2  Stone  Oak    N 42°15' E   2000  N 49°45' E  1322.231    0.430    0.185
      3  Oak    Pipe   S 47°45' E   1234  S 40°15' E   815.817   -0.025    0.448
      4  Pipe   Post   S 42°15' W   2003  S 49°45' W  1324.214    0.543    0.545
      5  Post   Stone  N 47°45' W   1234  N 40°15' W   815.817    0.334    0.336

    Predicted corners
    Corner  Northing   Easting
    Post    4377.011  2526.786

Any line that's on no traverse is under "Other lines". Its result is its `residual` if it's part of
a closed loop, `no check` if it's the only way to a corner, or `no route from a monument`. Such a
residual is marked `too large` as a misclosure is, with the same warning and exit code, but its run
is just the line's own record links.

## Limits

- **A note stays on one line.** Any cell with a line break is refused, since that's also how two
  rows read when a stray quote or a ditto mark has joined them.
- **Only some dittos are caught.** A crew or corner is refused if its name has no word other than
  `do`, `ditto` or `same`, in any case. Words are runs of letters and numbers, so `" "`, `»` and
  `-Do-` are refused, and `¼` and `Same Oak` aren't. Other dittos, such as `id.`, pass as names, and
  make one crew or one corner of all that they stand for.
- **A fit with no warning can still be wrong.** The warnings only say that lines disagree. A mistake
  that's small, that they all share, or that's in a line which nothing checks raises neither.
- **A short line checks almost nothing.** It counts as a second independent line, but the fit and the
  limit for a poor fit both go by the long lines. Fit an 80-chain line, mistyped as `N7E` for `N7W`,
  with only a 50-link tie, and there's no warning, though a corner 40 chains away is 640 feet off.
- **A fit of only short ties magnifies their errors,** since it's applied to lines of any length.
  Ties of 20 and 30 links, to trees that are measured 0.2 and 0.3 feet too far out, fit perfectly,
  and put a corner 80 chains away 80 feet off. So fit two or more long lines where you can.
- **Only one kind of misspelling is caught.** Two corners' names that differ only in the case of A
  to Z, such as `Stone` and `stone`, are refused. Other misspellings aren't caught: `Stoen` is taken
  for a lost corner, and the crew `hale` isn't `Hale`.
- **Give all of a stone's names exactly the same coordinates.** Monuments at different coordinates
  are different monuments, however close, up to the 16 or so significant digits that are read. So
  two measurements of one stone can let one line pass for two independent ones.
- **Without `--adjust`, row order settles a tie between routes.** If two routes to a corner are
  equally short, as they are to a quarter corner, sorting the file can move the corner by the whole
  misclosure.
- **`--adjust` is quick when lines join nearby corners.** A grid of 20,000 lines takes under a
  second, and one of 200,000 about half a minute. 20,000 lines that join corners at random, as no
  plat does, take minutes.

## What's proved, and what's tested

The rules below are proved for every input. Reading the cells, the fit's arithmetic and printing the
report are only tested, and that goes for every rule.

- **No mixing.** Each fit is computed from one crew's lines of one date, and is given no other
  survey's lines to correct. Crews are told apart by name.
- **Two independent lines.** Without `--adjust`, a fit uses all of its survey's lines that join two
  monuments, and no others. At least two of them join different pairs of monuments. A survey is
  refused for too few lines only if it has no such two.
- **Two traverses.** With `--adjust`, a survey has a fit only if its own lines make traverses that
  join two different pairs of monuments. It's refused for too few lines only if they don't. That the
  fit then uses those traverses is only tested.
- **Two ends.** No report is made from a line that starts and ends at the same corner, and the check
  for that refuses no other line.
- **One spelling.** No report is made if two corners' names differ only in the case of A to Z, and
  the check for that refuses no other names.
- **No dittos.** No report is made with a crew or corner whose name was judged a ditto. Which names
  are judged so is only tested.
- **Bearings.** A bearing that's accepted is read as the right azimuth, from 0 to 21,599 minutes,
  taking its first number as degrees and any second one as minutes, and neither has more than two
  digits. It's written back in the standard form, such as N 42°15' E, and that form is always
  accepted. That a fraction such as 42.5° is refused, and not misread, is only tested.
- **Distances.** Chains and links convert to chains times 100 plus links.
- **Nothing dropped.** In a file that's accepted, no cell has a line break, and each CSV row below
  the header that isn't blank gives one line, or one name of a monument. Each line goes into exactly
  one survey. If that survey has a fit, the line is either in the fit or among the other lines, and
  each lost corner has an entry, located or not.
- **Exit code 0** means that every survey has a fit, no fit was judged poor, no misclosure or
  residual was judged too large, every lost corner has a position, and the whole report was written,
  unless you only asked for help. The judging itself is only tested.

In all of these, names with the same coordinates count as one monument, and a name is as it's
printed. The proofs rely on what Stet's libraries claim. They don't rule out a crash or running out
of memory.

Only tested:

- That each CSV row is one line of text, that each cell is read correctly and into the right field,
  and that a name is judged a ditto just when it has no word but `do`, `ditto` or `same`.
- That invisible characters in names, and how their accents are encoded, change nothing.
- That the report prints every line, fit and corner, each under its own survey.
- That valid files are accepted, that a survey with enough lines gets a fit unless they cancel out,
  and that a good run exits with 0.
- The declination, the chain length and the predicted coordinates, on made-up crews whose true
  compass, chain and corners are known, with `--adjust` and without.
- Every figure in the report, and the choice of routes, against a plain model (src/model.tests), on
  generated surveys whose lines disagree. With `--adjust`, that includes which lines are on a
  traverse or in a loop, against a list of every walk.
- That with `--adjust`, neither the rows' order nor a line's direction changes a fit or a corner.
- That each line is shown under its own names, that "Run from" has the first line's, and that using
  a monument's other names changes no figure. Also monuments with 50,000 names (test/names.sh).
- That just the poor fits have a warning, that they're still reported in full, and that lines which
  cancel out are refused.
- That just the misclosures and residuals that are too large are marked, and give their survey a
  warning.
- The messages for invalid files, the other exit codes, and the report's layout and order.
- That damaged files and extreme numbers cause no panic, and a file of 220,000 lines (test/run.sh).
- That `--adjust` solves grids and traverses of 20,000 lines in under ten seconds (test/adjust.sh).

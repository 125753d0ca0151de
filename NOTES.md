# Notes

## Open questions about the spec

- Should `PEÑA` and `Peña` be refused, as differing only in case? Only A to Z have a case here, and
  with its tilde as a separate character, `Ñ` is an `N`. But the encoding mustn't matter, so names
  are compared with their accents composed, and those are two corners in either encoding. `peña` and
  `Peña` are refused in either.

## Rules that must always hold

1. A fit never uses lines from more than one crew or more than one survey date, and it never
   corrects another crew's or date's lines.
2. I'm never shown a fit that rests on fewer than two independent lines. With `--adjust`, a whole
   traverse counts as one line, so I'm never shown an adjusted fit unless traverses of that one crew
   and date join two different pairs of monuments.
3. A bearing reads as the right minutes of azimuth, from 0 up to but not including 21,600, and
   writing it back gives the same normalized text.
4. A distance is chains times 100 plus links, in whole links.
5. If a crew's only errors were its compass and its chain, I get back that declination, that chain
   length and the true place of each lost corner that has a route. With `--adjust`, that's so even
   when no line joins two monuments directly.
6. None of my lines is dropped or guessed at without my being told.
7. In a file that's accepted, each line of text below the header that isn't blank or an empty row is
   one record line or one name of a monument.
8. Exit code 0 means that every survey has a fit, no fit is poor, no misclosure is too large, every
   lost corner has a position, and the whole report was written.
9. No report has two corners whose names differ only in the case of A to Z.
10. With `--adjust`, neither the order of the rows nor the end from which a line is written changes
    a fit or moves a corner, beyond rounding in the last printed digit.
11. The report shows each line under the names that I gave it.
12. No report has a crew or corner named by a ditto, which is a name with no word other than `do`,
    `ditto` or `same`, in any case. A name's words are its runs of letters and numbers, in any
    script, and it may have none.
13. Invisible characters in names (Unicode's default ignorables), and how their accents are encoded
    (canonical equivalence), change no figure or exit code. Names that differ only in those ways are
    one name, in every rule here.

## Other rules

- Rows with the same coordinates are one monument, under several names. That holds wherever these
  notes count monuments, so a second name never makes a second independent line, or a traverse of a
  loop. Which of the names a line uses changes no figure, beyond rounding in the last printed digit,
  and doesn't settle a tie between routes.
- Two lines are independent if they join different pairs of monuments. A line that was recorded
  twice, or run back the other way, counts once. Parallel lines do count, such as the two halves of
  a section line.
- Without `--adjust`, only a line with a recovered monument at each end goes into a fit. A traverse
  through lost corners doesn't.
- Without `--adjust`, a lost corner is placed by its shortest record route from a recovered
  monument, and the order of the rows settles a tie. The lines left over show their misclosure, and
  nothing is adjusted or proportioned.
- With `--adjust`, traverses that join different pairs of monuments may share lines, as when three
  monuments are each tied to one lost corner. Any number of routes between one pair counts once.
- With `--adjust`, a loop that leaves a monument and comes back to it isn't a traverse. A line
  that's entered twice makes a closed loop with itself, so on a dead end both rows show a residual.
- With `--adjust`, a survey with no fit has "Joins monuments" as `yes` for each line on a traverse.
- A survey date is one day, as in 1887-06-14. Lines that were run over several days are fitted
  together only if they're all given one date.
- Monuments at different coordinates are different monuments, however close. But coordinates that
  differ only past about the 16th significant digit are read as one number, and so as one monument.
- Without `--adjust`, the fit is by least squares on the lines' north and east residuals, with equal
  weights. So a long line has more say than a short one. With it or without, a line that's entered
  twice has its say twice.
- A fit's RMS residual is compared with its limit in floating point, before rounding for print, and
  with no tolerance. So decimal coordinates that land exactly on the limit may fall on either side.
- A misclosure has to pass its limit by more than a billionth of that limit to be too large. Records
  are in whole links, so one of exactly 10 links is common, and rounding error mustn't mark it.
- A run prints one message for each kind of trouble that it has: a poor fit, then a large
  misclosure, and then a survey or a corner that's unsolved.
- A survey whose lines cancel out, to within a billionth, gets no fit, since no declination is best.
  With `--adjust`, that's judged by the adjustment's own weights, over the lines on traverses. It
  also refuses traverses that wander a billion times as far as their monuments are apart.
- A survey's routes start only at recovered monuments, and never at a corner that another survey
  predicted. A corner that two surveys reach is predicted by each.
- Due north and south are written with E, as in S 0°00' E, and due east and west with N. Minutes
  have two digits, and degrees aren't padded.
- A bearing with seconds or a fraction is refused, and so is a fraction of a chain or a link.
- Links may be 100 or more. A line is from 1 to 4,294,967,295 links long, between two different
  corners. One from a monument's name to another of its names is refused, with both names.
- A coordinate is from -1e12 to 1e12, and -0 is 0. A name can't be listed twice, or in two cases,
  even at the same coordinates.
- Reports and messages give a name with its accents composed (NFC), and without its invisible
  characters. A cell of only invisible characters isn't blank, and as a name it's refused as a
  ditto.
- Names of crews and corners have to match exactly, apart from that and spaces around them. Two
  corners' names that differ only in the case of A to Z are refused, in either file or one in each,
  and in one survey or two. The message gives both, and the row of the later one, where the
  monuments count as coming first. Crews' names that differ in case are different crews.
- The report lists monuments that no line names, which shows up many other misspellings. It goes
  name by name, so an unused name is listed even if another name for that monument is used.
- A column that's read can't be in the header twice. Other columns can.
- A ditto is never filled in from the row above. A blank cell is refused too, but as a missing name
  and not as a ditto.
- A cell with a line break (LF or CR) is refused, in any column and in the header, even if it's a
  real note. The message gives the row on which that cell's row starts, unless the row is refused
  for something else, such as text after a closing quote.
- The first mistake in a file, or a file with no record lines, stops the run with no report. Once
  both files have been read, the lines are checked for one that joins two names of one monument, and
  last for the case of their corners.
- Surveys are reported by date, and then by crew. Corrected bearings are rounded to the minute only
  for printing.

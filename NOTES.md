# Notes

There are no open questions about the spec.

## Rules that must always hold

1. A fit never uses lines from more than one crew or more than one survey date, and it never
   corrects another crew's or date's lines.
2. I'm never shown a fit that rests on fewer than two independent lines, which are lines that join
   different pairs of monuments. With `--adjust`, a whole traverse of that one crew and date counts
   as one line. Names that have the same coordinates count as one monument.
3. A bearing reads as the right minutes of azimuth, from 0 up to but not including 21,600, and
   writing it back gives the same normalized text.
4. A distance is chains times 100 plus links, in whole links.
5. If a crew's only errors were its compass and its chain, I get back that declination, that chain
   length and the true place of each lost corner that has a route. With `--adjust`, that's so even
   when no line joins two monuments directly.
6. None of my lines is dropped or guessed at without my being told. In a file that's accepted, each
   line of text below the header that isn't blank or an empty row is one record line or one name of
   a monument.
7. Exit code 0 means that every survey has a fit, no fit is poor, no misclosure is too large, every
   lost corner has a position, and the whole report was written.
8. With `--adjust`, neither the order of the rows nor the end from which a line is written changes
   a fit or moves a corner, beyond rounding in the last printed digit.
9. A name stands for one crew or one corner.
   - The report shows each line under the names that I gave it.
   - Invisible characters (Unicode's default ignorables), and how accents are encoded (canonical
     equivalence), change no figure or exit code. Names that differ only in those ways are one name,
     in every rule here.
   - No report has two corners whose names differ only in case. Only A to Z have a case, so `PEÑA`
     and `Peña` are two corners.
   - No report has a crew or corner named by a ditto, which is a name with no word other than `do`,
     `ditto` or `same`, in any case. A name's words are its runs of letters and numbers, in any
     script, and it may have none.

## Other rules

### Input

- A survey date is one day, as in 1887-06-14. Lines that were run over several days are fitted
  together only if they're all given one date.
- A bearing with seconds or a fraction is refused, and so is a fraction of a chain or a link.
- Links may be 100 or more. A line is from 1 to 4,294,967,295 links long.
- A coordinate is from -1e12 to 1e12, and -0 is 0.
- A column that's read can't be in the header twice. Other columns can.
- A blank name is refused as missing. One of only invisible characters is refused as a ditto.
- The first mistake stops the run with no report. The lines are read first, and a file with none is
  refused. The monuments are read next. Then the lines are checked for one that joins two names of
  one monument, and last for the case of their corners.
- A message about two names gives both. If they differ only in case, it gives the row of the later
  one, where the monuments count as coming first.
- A message about a line break (LF or CR) gives the row on which that cell's row starts, unless the
  row is refused for something else, such as text after a closing quote.

### Fits and corners

- Parallel lines can be independent, as the two halves of a section line are.
- Without `--adjust`, the fit is by least squares on the lines' north and east residuals, with equal
  weights. So a long line has more say than a short one.
- A line that's entered twice has its say twice. With `--adjust`, it makes a closed loop with
  itself, so on a dead end both rows show a residual.
- A survey whose lines cancel out, to within a billionth, gets no fit, since no declination is best.
  With `--adjust`, that's judged by the adjustment's own weights, over the lines on traverses. It
  also refuses traverses that wander a billion times as far as their monuments are apart.
- A survey's routes start only at recovered monuments, and never at a corner that another survey
  predicted. A corner that two surveys reach is predicted by each.
- Which of a monument's names a line uses changes no figure, beyond rounding in the last printed
  digit, and doesn't settle a tie between routes.
- A fit's RMS residual is compared with its limit in floating point, before rounding for print, and
  with no tolerance, so a fit that's exactly on the limit may fall on either side. A misclosure has
  to pass its limit by more than a billionth of that limit, since records are in whole links, and
  one of exactly 10 links is common.

### The report

- Surveys are reported by date, and then by crew.
- Due north and south are written with E, as in S 0°00' E, and due east and west with N. Minutes
  have two digits, and degrees aren't padded. Corrected bearings are rounded to the minute only for
  printing.
- Reports and messages give a name with its accents composed (NFC), and without its invisible
  characters.
- With `--adjust`, a survey with no fit has "Joins monuments" as `yes` for each line on a traverse.
- A run prints one message for each kind of trouble that it has: a poor fit, then a large
  misclosure, and then a survey or a corner that's unsolved.

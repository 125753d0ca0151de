// compass [--adjust] LINES MONUMENTS
//
// This is the only module that reads files or prints.
import cli
import io
import system
import ./checks
import ./input
import ./method { Method }
import ./mistake { Mistake }
import ./report { Report }

// Fits each survey crew's compass declination and chain length, and predicts where its lost corners
// lie. Exits with 1 if a survey has a poor fit, no fit or a misclosure that's too large, or a
// corner can't be located, and with 2 for bad input. A misclosure is too large if it's more than 10
// links and more than a fiftieth of its run. Its row is then marked, and its survey has a warning.
data Options {
  lines: cli.File,      // CSV with the columns crew, date, from, to, bearing, chains and links
  monuments: cli.File,  // CSV with the columns name, northing and easting

  // solve each survey as a whole: fit its traverses through lost corners too, and share
  // out their misclosures. This spreads a blunder over the lines near it
  adjust: Bool,
}

Options is cli.Cli { lines as "LINES", monuments as "MONUMENTS" }

type BadInput { message: Text }

fn load<T: Owned>(file: cli.File, parse: fn(Str) -> T fails Mistake) -> T {
  text = io.read_text(file.path()) catch e { fail BadInput { message: "{e.unquoted()}" } }
  parse(text) catch e { fail bad_row(file, e) }
}

fn bad_row(file: cli.File, mistake: Mistake) -> BadInput {
  BadInput { message: "{file.path()}:{mistake.row}: {mistake.message}" }
}

fn make_report(options: Options) -> Report {
  lines = load(options.lines, input.read_lines)
  monuments = load(options.monuments, input.read_monuments)
  checks.check_ends(lines, monuments) catch e { fail bad_row(options.lines, e) }
  checks.check_spellings(lines, monuments) catch e { fail bad_row(options.lines, e) }
  Report.of(lines, monuments, if options.adjust { Method.adjusted } else { Method.direct })
}

fn stop(exit_code: u8, message: Str) -> u8 {
  io.report(exit_code, "compass: {system.unquoted_line(message)}")
}

fn main() -> u8 {
  claim if result == 0 {
    cli.report returned 0
      or any Report.of returned made { made.troubles.is_empty() and io.printed() == made.text }
  }

  // The report is made from all that was read.
  claim before Report.of(lines, monuments, _) {
    any input.read_lines returned read { read == lines }
      and any input.read_monuments returned found { identical(found, monuments) }
  }

  claim before Report.of(_, _, method) {
    any cli.read<Options> returned given { given.adjust == (method is :adjusted) }
  }

  options = cli.read<Options>("compass") catch e { return cli.report(e) }
  made = make_report(options) catch e { return stop(2, e.message) }
  io.write_stdout(made.text) catch e { return stop(3, "the report is cut short: {e}") }

  var exit_code: u8 = 0
  for trouble in made.troubles { exit_code = stop(1, trouble.message) }
  exit_code
}

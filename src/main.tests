// Runs the real main on a simulated machine, for these tests of its exit codes and its help, and
// for the tests of each rule in src/rules.
import server/scenarios { CommandResult, run_command }
import ./samples {
  four_monuments, hale_lines, hale_monuments, hale_report, two_reports, two_surveys,
}

// What standard error says of each kind of trouble, and the report of a poor fit.
pub const poor = "compass: a survey has a poor fit\n"
pub const misclosed = "compass: a survey has a large misclosure\n"
pub const incomplete = "compass: a survey has no fit, or a corner has no position\n"
pub const poor_warning = "Warning       poor fit, so check the lines and monuments"

pub fn with_files(lines: Str, monuments: Str, scene: fn()) {
  files = [("lines.csv", lines), ("monuments.csv", monuments)]
  scenarios.run(main, autostart: false, files: files.map(x => (x.0, x.1.bytes)), scene)
}

pub fn run_compass() -> CommandResult { run_command("lines.csv monuments.csv") }

pub fn run_adjusted() -> CommandResult { run_command("--adjust lines.csv monuments.csv") }

pub fn expect_refusal(lines: Str, monuments: Str, message: Str) {
  with_files(lines, monuments, () => {
    expect run_compass() == CommandResult { exit_code: 2, stderr: "compass: {message}\n" }
  })
}

const readme: Str = embed "../README.md"

// Whether README.md has an indented block with just this text.
fn is_in_readme(text: Str) -> Bool {
  block = text.lines().map(line => if line.is_empty() { "" } else { "    {line}" }).join("\n")
  readme.cut_text(":\n\n{block}\n\n").1 is some(after) and not after.starts_with(" ")
}

test "the example runs as README.md shows it" with scenarios {
  with_files(hale_lines, hale_monuments, () => {
    expect run_compass() == CommandResult { stdout: hale_report }
    for shown in [hale_lines, hale_monuments, hale_report, run_adjusted().stdout[..]] {
      expect is_in_readme(shown)
    }
  })
}

test "bad input prints no report, and says where it is" with scenarios {
  with_files(two_surveys + "Ward,1902-09-03,Oak,Oak,N1E,1,0\n", four_monuments, () => {
    expect run_compass() == CommandResult {
      exit_code: 2,
      stderr: "compass: lines.csv:9: the line starts and ends at Oak\n",
    }

    expect run_command("monuments.csv lines.csv") == CommandResult {
      exit_code: 2,
      stderr: "compass: monuments.csv:1: the header has no crew column\n",
    }

    expect run_command("x monuments.csv")
      == CommandResult { exit_code: 2, stderr: "compass: x: no such file or folder\n" }
    expect run_command("lines.csv").exit_code == 2
  })
}

test "one survey's trouble gives exit code 1, wherever it comes in the report" with scenarios {
  // The other surveys are of 1887 and 1902.
  who = "Moss,{each(1850, 1890, 1950)}-01-01"
  one_line = "{who},Stone,Oak,N42-15E,20,0\n"
  trouble = each(
    "",
    "{who},Oak,Stone,N42-15E,20,0\n{who},Oak,Pipe,N1E,1,0\n{who},Pipe,Oak,N1E,1,0\n",
    "{who},Oak,Pipe,S47-45E,12,34\n{who},Elm,Ash,N1E,1,0\n{who},Oak,Fir,N1E,1,0\n",
  )
  with_files(two_surveys + one_line + trouble, four_monuments, () => {
    ran = run_compass()
    expect (ran.exit_code, ran.stderr) == (1, incomplete)
    for section in two_reports.split_text("\n\n\n") { expect ran.stdout.contains(section) }
  })
}

test "a poor fit anywhere gives exit code 1, and hides no other trouble" with scenarios {
  // The other surveys are of 1887 and 1902.
  who = "Moss,{each(1850, 1890, 1950)}-01-01"
  both = poor + incomplete
  (trouble, stderr) = each(
    ("", poor),
    ("{who},Elm,Ash,N1E,1,0\n", both),
    ("Lee,1895-01-01,Stone,Oak,N42-15E,20,0\n", both),
  )
  lines = two_surveys + "{who},Stone,Oak,N42-15E,20,0\n{who},Oak,Pipe,N47-45W,12,34\n" + trouble
  with_files(lines, four_monuments, () => {
    ran = run_compass()
    expect (ran.exit_code, ran.stderr) == (1, stderr)
    expect ran.stdout.count(poor_warning) == 1
    for section in two_reports.split_text("\n\n\n") { expect ran.stdout.contains(section) }
  })
}

test "a large misclosure hides no other trouble" with scenarios {
  lines = hale_lines.replace("N 47°45' W", "N 47°45' E")
    + "Moss,1850-01-01,Stone,Oak,N42-15E,20,0\n"
    + "Moss,1850-01-01,Oak,Pipe,N47-45W,12,34\n"
    + "Lee,1895-01-01,Stone,Oak,N42-15E,20,0\n"
  with_files(lines, hale_monuments, () => {
    ran = run_compass()
    expect (ran.exit_code, ran.stderr) == (1, poor + misclosed + incomplete)
  })
}

test "the help explains --adjust, and warns that it spreads a blunder" with scenarios {
  with_files(two_surveys, four_monuments, () => {
    help = run_command("--help").stdout.words().list().join(" ")
    expect help.contains("--adjust") and help.contains("spreads a blunder over the lines near it")
  })
}

test "the help says when a misclosure gives exit code 1" with scenarios {
  with_files(two_surveys, four_monuments, () => {
    help = run_command("--help").stdout.words().list().join(" ")
    expect help.contains(
      "Exits with 1 if a survey has a poor fit, no fit or a misclosure that's too"
    )
    expect help.contains("more than 10 links and more than a fiftieth of its run")
  })
}

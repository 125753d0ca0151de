import ./bearing { Azimuth }
import ./helpers { is_near, record_line }

fn fit_line(course: Str, links: distance.Links, north: F64, east: F64) -> FitLine {
  FitLine { line: record_line("A", "B", course, links), ground: vec2(north, east) }
}

test "a needle that pointed east gives a positive declination" {
  // Both lines are turned clockwise by the small angle of a 3-4-5 triangle.
  found = least_squares([
    fit_line("N 0° E", 1000, 536.0, 402.0),
    fit_line("N 90° E", 100, -40.2, 53.6),
  ]) else panic("the lines agree")
  expect (found.declination.to_degrees() - 36.869897646).abs() < 1e-8
  expect (found.chain_length - 67.0).abs() < 1e-9
  expect is_near(found.apply(record_line("B", "C", "S 90° W", 200)), vec2(80.4, -107.2))
}

test "lines on either side of north average to north" {
  found = least_squares([fit_line("N 1° E", 100, 66.0, 0.0), fit_line("N 1° W", 100, 66.0, 0.0)])
    else panic("the lines nearly agree")
  expect found.declination.abs() < 1e-12
}

test "lines that cancel out have no correction" {
  lines = [fit_line("N 30° E", 100, 66.0, 0.0), fit_line("S 30° W", 100, 66.0, 0.0)]
  expect least_squares(lines) is none and least_squares_in_links(lines) is none
}

test "rounding error isn't taken for a correction, whatever the direction and the size" {
  (links, north) = (each(1, 4_294_967_295), each(0.001, 2e12))
  for azimuth in 0..7200 {
    thirds =
      [0, 7200, 14_400].map(turn => fit_line(bearing.write(azimuth + turn), links, north, 0.0))
    expect least_squares(thirds) is none and least_squares_in_links(thirds) is none
  }
}

test "lines that miss cancelling out by a minute or a link still have a correction" {
  first = fit_line("N 30° E", 100_000_000, 66.0, 0.0)
  second = each(
    fit_line("S 30°01' W", 100_000_000, 66.0, 0.0),
    fit_line("S 30° W", 100_000_001, 66.0, 0.0),
  )
  expect least_squares([first, second]) is not none
}

data Measured { azimuth: Azimuth, links: u8, north: i8, east: i8 }

fn squared_residuals(correction: Correction, lines: [FitLine]) -> F64 {
  lines.sum(one => (one.ground - correction.apply(one.line)).length_squared())
}

fn fit_lines_of(measured: [Measured]) -> List<FitLine> {
  measured.map(one => FitLine {
    line: record_line("A", "B", bearing.write(one.azimuth), Int(one.links) + 1),
    ground: vec2(F64(one.north), F64(one.east)),
  })
}

fn corrections_near(best: Correction) -> List<Correction> {
  [(0.001, 1.0), (-0.001, 1.0), (0.0, 1.001), (0.0, 0.999)].map(((turn, stretch)) => Correction {
    declination: best.declination + turn,
    chain_length: best.chain_length * stretch,
  })
}

test "no nearby correction leaves smaller residuals" (measured: List<Measured>) {
  lines = fit_lines_of(measured)
  best = least_squares(lines) else return
  for nearby in corrections_near(best) {
    expect squared_residuals(best, lines) <= squared_residuals(nearby, lines) + 1e-7
  }
}

fn squares_in_links(correction: Correction, lines: [FitLine]) -> F64 {
  link = correction.chain_length / 100.0
  lines.sum(one => (correction.residual(one) / link).length_squared() / F64(one.line.links))
}

test "no nearby correction leaves smaller weighted residuals in links" (measured: List<Measured>) {
  lines = fit_lines_of(measured)
  best = least_squares_in_links(lines) else return
  for nearby in corrections_near(best) {
    expect squares_in_links(best, lines) <= squares_in_links(nearby, lines) + 1e-7
  }
}

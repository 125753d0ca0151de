// Finds the rotation and scale that take a crew's record lines to the ground, and judges what they
// leave over: whether the fit is poor, and whether a line's miss is too large.
import vectors { Vec2, vec2 }
import extra/space
import ./distance { links_per_chain }
import ./survey { Line }

// A position or an offset in the monuments' units. As in surveying, x is the northing and y is the
// easting, so an angle from the x axis is an azimuth, and a positive rotation is clockwise on a
// map.
pub type Vector = Vec2<F64>

// A record line that's in a fit, and the offset between its ends on the ground.
pub data FitLine { line: Line, ground: Vector }

// `declination` is in radians, and is positive if the needle pointed east of north.
// `chain_length` is in the monuments' units.
pub data Correction { declination: F64, chain_length: F64 }

// If the lines agree no better than this, their mean direction is only rounding error.
const least_agreement = 1e-9

// Returns the correction with the least sum of squared residuals, or none if the lines cancel each
// other out, so that no declination is better than another.
pub fn least_squares(fit_lines: [FitLine]) -> Correction? {
  // The best z in `ground = z * record` is the products over the records' squares.
  sums = try Sums.of(fit_lines, _ => 1.0)
  sums.with_chain(sums.products.length() / sums.record_squares)
}

// Like `least_squares`, but each residual is measured in the crew's links, and its square is
// divided by the line's record length.
pub fn least_squares_in_links(fit_lines: [FitLine]) -> Correction? {
  // The residual is then `ground / z - record`, which is linear in 1 / z. So the best z is the
  // grounds' squares over the products' conjugate.
  sums = try Sums.of(fit_lines, line => F64(line.links))
  sums.with_chain(sums.ground_squares / sums.products.length())
}

// Treating vectors as complex numbers, a correction is a number z that multiplies each record.
// These are the sums of `conjugate(record) * ground`, and of the two vectors' squared lengths.
data Sums { products: Vector = Vec2.zero(), record_squares: F64 = 0.0, ground_squares: F64 = 0.0 }

// Each line's terms are divided by its divisor. Returns none if the products cancel out.
fn Sums.of(fit_lines: [FitLine], divisor_of: fn(Line) -> F64) -> Sums? {
  var sums = Sums {}, product_lengths = 0.0
  for fitted in fit_lines {
    (record, divisor) = (in_chains(fitted.line), divisor_of(fitted.line))
    product = vec2(record.dot(fitted.ground), record.cross(fitted.ground)) / divisor
    product_lengths += product.length()
    sums.products += product
    sums.record_squares += record.length_squared() / divisor
    sums.ground_squares += fitted.ground.length_squared() / divisor
  }

  if sums.products.length() <= least_agreement * product_lengths { none } else { sums }
}

// In both kinds of fit, the best declination is the direction of the products.
fn Sums.with_chain(self, chain_length: F64) -> Correction {
  Correction { declination: space.angle_of(@products), chain_length }
}

// Returns the offset on the ground from the line's start to its end.
pub fn Correction.apply(self, line: Line) -> Vector {
  in_chains(line).rotate(space.direction(@declination)) * @chain_length
}

// Returns how far the line's end is from where the corrected line puts it.
pub fn Correction.residual(self, fitted: FitLine) -> Vector { fitted.ground - @apply(fitted.line) }

// How well a correction fits some lines.
pub data Quality { rms_residual: F64, is_poor: Bool }

// A fit is poor if it misses by more than one part in this many of its corrected lines' length.
const poor_fit_ratio = 50.0

pub fn Correction.quality(self, fit_lines: [FitLine]) -> Quality {
  rms_residual = rms_length(fit_lines.map(fitted => @residual(fitted)))
  limit = rms_length(fit_lines.map(fitted => @apply(fitted.line))) / poor_fit_ratio
  Quality { rms_residual, is_poor: rms_residual > limit }
}

// The misclosure or the residual of a line that isn't in the fit.
pub data Miss { offset: Vector, is_too_large: Bool }

// A miss is too large if it's more than this many of the crew's links, and also more than one part
// in `large_miss_ratio` of its run.
const large_miss_links = 10.0
const large_miss_ratio = 50.0

// Records are in whole links, so a miss can be exactly on its limit. This keeps rounding error from
// tipping it over.
const rounding_allowance = 1e-9

// `run` is the record links that the offset built up over.
pub fn Correction.judge(self, offset: Vector, run: Int) -> Miss {
  links = (offset / @chain_length).length() * F64(links_per_chain)
  limit = max(large_miss_links, F64(run) / large_miss_ratio)
  Miss { offset, is_too_large: links > limit * (1.0 + rounding_allowance) }
}

fn rms_length(offsets: [Vector]) -> F64 {
  // This keeps a tiny offset's square from rounding to 0. As a power of two, it changes no digits.
  scale = 2.0.powi(200)
  (offsets.sum(offset => (offset * scale).length_squared()) / F64(offsets.size)).sqrt() / scale
}

fn in_chains(line: Line) -> Vector {
  space.direction_from_degrees(F64(line.azimuth) / 60.0) * (F64(line.links) / F64(links_per_chain))
}

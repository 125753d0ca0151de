// The rotation and scale that take a crew's record lines to the ground.
import vectors { Vec2, vec2 }
import extra/space
import ./distance { links_per_chain }
import ./survey { Line }

// A position or an offset in the monuments' units. As in surveying, x is the northing and y is the
// easting, so an angle from the x axis is an azimuth, and a positive rotation is clockwise on a
// map.
pub type Vector = Vec2<F64>

// A record line, and the offset between its ends on the ground.
pub data Tie { line: Line, ground: Vector }

// `declination` is in radians, and is positive if the needle pointed east of north.
// `chain_length` is in the monuments' units.
pub data Correction { declination: F64, chain_length: F64 }

// If the lines agree no better than this, their mean direction is only rounding error.
const least_agreement = 1e-9

// Returns the correction with the least sum of squared residuals, or none if the ties cancel each
// other out, so that no declination is better than another.
pub fn least_squares(ties: [Tie]) -> Correction? {
  // Treating vectors as complex numbers, the best z in `ground = z * record` is the sum of
  // `conjugate(record) * ground` over the sum of the records' squared lengths.
  var products: Vector = Vec2.zero(), product_lengths = 0.0, squares = 0.0
  for tie in ties {
    record = in_chains(tie.line)
    product = vec2(record.dot(tie.ground), record.cross(tie.ground))
    products = products + product
    product_lengths += product.length()
    squares += record.length_squared()
  }

  if products.length() <= least_agreement * product_lengths { return none }
  Correction { declination: space.angle_of(products), chain_length: products.length() / squares }
}

// Like `least_squares`, but each residual is measured in the crew's links, and its square is
// divided by the line's record length.
pub fn least_squares_in_links(ties: [Tie]) -> Correction? {
  // The residual is then `ground / z - record`, which is linear in 1 / z. So the best z is the
  // weighted sum of the grounds' squared lengths over that of `conjugate(ground) * record`.
  var products: Vector = Vec2.zero(), product_lengths = 0.0, squares = 0.0
  for tie in ties {
    record = in_chains(tie.line)
    product = vec2(record.dot(tie.ground), record.cross(tie.ground)) / F64(tie.line.links)
    products = products + product
    product_lengths += product.length()
    squares += tie.ground.length_squared() / F64(tie.line.links)
  }

  if products.length() <= least_agreement * product_lengths { return none }
  Correction { declination: space.angle_of(products), chain_length: squares / products.length() }
}

// Returns the offset on the ground from the line's start to its end.
pub fn Correction.apply(self, line: Line) -> Vector {
  in_chains(line).rotate(space.direction(@declination)) * @chain_length
}

// Returns how far the tie's end is from where the corrected line puts it.
pub fn Correction.residual(self, tie: Tie) -> Vector { tie.ground - @apply(tie.line) }

// How well a correction fits some ties.
pub data Quality { rms_residual: F64, is_poor: Bool }

// A fit is poor if it misses by more than a fiftieth of its corrected lines' length.
pub fn Correction.quality(self, ties: [Tie]) -> Quality {
  rms_residual = rms_length(ties.map(tie => @residual(tie)))
  limit = rms_length(ties.map(tie => @apply(tie.line))) / 50.0
  Quality { rms_residual, is_poor: rms_residual > limit }
}

// The misclosure or the residual of a line that isn't in the fit.
pub data Miss { offset: Vector, is_too_large: Bool }

// Records are in whole links, so a miss can be exactly on its limit. This keeps rounding error from
// tipping it over.
const rounding_allowance = 1e-9

// A miss is too large if it's more than 10 of the crew's links, and more than a fiftieth of `run`,
// which is the record links that it built up over.
pub fn Correction.judge(self, offset: Vector, run: Int) -> Miss {
  links = (offset / @chain_length).length() * F64(links_per_chain)
  limit = max(10.0, F64(run) / 50.0)
  Miss { offset, is_too_large: links > limit * (1.0 + rounding_allowance) }
}

fn rms_length(offsets: [Vector]) -> F64 {
  // This keeps a tiny offset's square from rounding to 0. As a power of two, it changes no digits.
  scale = 2.0.powi(200)
  (offsets.sum(offset => (offset * scale).length_squared()) / F64(offsets.size)).sqrt() / scale
}

fn in_chains(line: Line) -> Vector {
  space.direction_from_degrees(F64(line.azimuth) / 60.0) * (F64(line.links) / F64(links_per_chain))
}

// What can be wrong with a survey that's reported. Any of these gives exit code 1.
import ./solution { Solution }

// `warning` goes in the survey's heading, and `message` to standard error, each in this order. An
// unsolved survey needs no warning, since its report says "No fit" or "unknown".
pub table Trouble  | warning: Str?      | message: Str {
  poor_fit         | "poor fit"         | "a survey has a poor fit"
  large_misclosure | "large misclosure" | "a survey has a large misclosure"
  unsolved         | none               | "a survey has no fit, or a corner has no position"
}

pub fn Trouble.is_in(self, found: Solution) -> Bool {
  match self {
    :poor_fit => found.quality.is_poor
    :large_misclosure =>
      found.outcomes.any(outcome => outcome is :checks(miss) and miss.is_too_large)
    :unsolved => found.lost_corners.any((_, location) => location is none)
  }
}

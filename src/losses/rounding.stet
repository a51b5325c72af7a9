// Rounds a day's losses to whole tonnes.

// Losses are worked out in parts of a tonne, and only rounded at the end. A part is what a rate of
// one tonne a day makes in a microsecond, so a rate times a duration is exact.
pub const parts_per_tonne = 86_400_000_000

pub type Parts = Int where it >= 0

pub fn nearest_tonne(parts: Parts) -> Size {
  claim -parts_per_tonne < 2 * (result * parts_per_tonne - parts) <= parts_per_tonne
  claim result == rounded(parts)

  (parts + parts_per_tonne / 2) / parts_per_tonne
}

// The same for claims, whose sums have no limit. A half rounds up.
pub spec fn rounded(parts: Int) -> Int { (2 * parts + parts_per_tonne) / (2 * parts_per_tonne) }

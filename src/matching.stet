// The terms on which patches are matched, for both the plain filter and the fast one.
import ./flat { grain_per_level }
import ./noise { Curve }

// A pixel's search area is 11 by 11, and its patch is 3 by 3. Larger patches find fewer matches in
// hair and fabric.
pub const search_radius = 5
pub const search_side = 2 * search_radius + 1
pub const search_area = search_side * search_side
pub const patch_radius = 1

// The distance between two patches is the sum of their samples' differences.
pub const max_distance = (2 * patch_radius + 1).pow(2) * 3 * 255

// A patch's noise limit, which is the greatest distance at which another patch can still count.
pub type Limit = Int where 0 <= it <= max_distance

// A pixel gives itself this weight, and no neighbor more.
pub const max_weight = 31

// What one sample adds to its patch's noise limit, in eighths of a level.
pub const tolerance_per_level = 8
const max_tolerance = 255 * tolerance_per_level
pub type Tolerance = u16 where it <= max_tolerance

// A tolerance for each channel and level. A gray picture only uses the first channel's.
pub type Tolerances = [[Tolerance; 256]; 3]

// Two patches of the same thing differ by the grain on average, and seldom by this much of it.
const limit_percent = 175

pub fn tolerances(curves: [Curve], strength_percent: u16) -> Tolerances {
  require curves.size <= 3

  // Each level tolerates 175% of its own channel's grain at that level, times the strength.
  claim every channel, curve in curves {
    are_tolerances_of(result[channel], curve, strength_percent, 256)
  }

  var all: Tolerances = [[0; 256]; 3]
  for channel, curve in curves {
    for level in 0..256 {
      scaled = curve.grain_at(u8(level)) * limit_percent * strength_percent * tolerance_per_level

      // No two samples can differ by more than the largest tolerance.
      all[channel][level] = u16(min(scaled / (100 * 100 * grain_per_level), max_tolerance))
    }
  }

  all
}

// A grain is in 256ths of a level and a tolerance is in eighths, which is 32 times as coarse.
spec fn are_tolerances_of(
  found: [Tolerance; 256],
  curve: Curve,
  strength_percent: Int,
  levels: Int,
) -> Bool {
  every level, tolerance in found {
    if level < levels {
      tolerance == min(curve.grain_at(u8(level)) * 7 * strength_percent / (4 * 100 * 32), 255 * 8)
    }
  }
}

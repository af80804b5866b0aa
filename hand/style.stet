// How the hand draws.
import ../geometry/contour { max_magnitude }

// The least that a spacing can be. Any closer, and the rows or waves across the largest shape
// couldn't be counted in an Int.
pub const min_spacing = 1e-6

// Lengths are in the shapes' own units, and the defaults suit pixels.
pub data Style {
  // The most that a stroke curves away from its line, in one slow arc.
  bow: F64 = 2.5,
  // The most that a stroke shakes, and the distance from one shake to the next.
  tremor: F64 = 0.5,
  tremor_spacing: F64 = 9.0,
  // The most that a stroke runs past a corner or an end.
  overshoot: F64 = 5.0,
  // About how far the pen goes along an outline before it's lifted and put down again.
  lift_spacing: F64 = 260.0,
  // No point is ever farther than this from its ideal line, whatever the settings above ask for.
  max_stray: F64 = 8.0,
  // Nor is it farther than this fraction of the length of the feature that it's on.
  max_stray_fraction: F64 = 0.1,
  // The pen's usual width, for outlines and for hatching.
  width: F64 = 1.8,
  hatching_width: F64 = 0.9,
  // The fraction of its width that changes in pressure may add to a stroke or take away.
  pressure_variation: F64 = 0.45,
  // An outline is broken wherever it turns by more than this many degrees.
  corner_angle: F64 = 30.0,
}

// The farthest that the hand would stray if nothing limited it.
pub fn Style.reach(self) -> F64 { @bow + @tremor + @overshoot }

// The farthest that the pen may stray on a feature of this length.
pub fn Style.stray_limit(self, length: F64) -> F64 { min(@max_stray, @max_stray_fraction * length) }

pub data BadSetting { name: Text, low: F64, high: F64 }

pub BadSetting is Shown {
  fn text(self) -> Text { "{@name} must be from {@low} to {@high}" }
}

pub fn check_setting(name: Str, value: F64, low: F64, high: F64 = max_magnitude) -> BadSetting? {
  if low <= value <= high { none } else { BadSetting { name, low, high } }
}

// The first setting that's out of its range, if there is one.
pub fn Style.bad_setting(self) -> BadSetting? {
  claim (result is none) == @is_valid()

  check_setting("bow", @bow, 0.0)
    else check_setting("tremor", @tremor, 0.0)
    else check_setting("tremor_spacing", @tremor_spacing, min_spacing)
    else check_setting("overshoot", @overshoot, 0.0)
    else check_setting("lift_spacing", @lift_spacing, min_spacing)
    else check_setting("max_stray", @max_stray, 0.0)
    else check_setting("max_stray_fraction", @max_stray_fraction, 0.0, 1.0)
    else check_setting("width", @width, 0.0)
    else check_setting("hatching_width", @hatching_width, 0.0)
    else check_setting("pressure_variation", @pressure_variation, 0.0, 1.0)
    else check_setting("corner_angle", @corner_angle, 0.0, 180.0)
}

// The limits are written out, so that a slip in a constant doesn't change the claim too.
pub spec fn Style.is_valid(self) -> Bool {
  lengths = [@bow, @tremor, @overshoot, @max_stray, @width, @hatching_width]
  (every length in lengths { 0.0 <= length <= 1e12 })
    and 1e-6 <= @tremor_spacing <= 1e12
    and 1e-6 <= @lift_spacing <= 1e12
    and 0.0 <= @max_stray_fraction <= 1.0
    and 0.0 <= @pressure_variation <= 1.0
    and 0.0 <= @corner_angle <= 180.0
}

// The thresholds that a statistician can choose.
import ./calendar { Days, max_days }
import ./history { handful }

pub type GroupSize = Int where it > handful, "should be at least 6: a handful never links employers"
pub type Majority = Int where 51 <= it <= 100
pub type Window = Int where 1 <= it <= max_days

pub const default_min_group = 10
pub const default_window = 32  // Both ends count, so 1 March and 1 April need this many.
pub const default_min_share = 80
pub const default_max_gap = 14
pub const default_min_off_season = 60
pub const default_max_off_season = 400  // A season needn't begin on the same day each year.

// main's Options says what each of these means.
pub data Criteria {
  min_group: GroupSize = default_min_group,
  window: Window = default_window,
  min_share: Majority = default_min_share,
  max_gap: Days = default_max_gap,
  min_off_season: Days = default_min_off_season,
  max_off_season: Days = default_max_off_season,
}

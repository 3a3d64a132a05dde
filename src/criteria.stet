// The thresholds that a statistician can choose.
import ./calendar { Days }
import ./history { handful }

pub type GroupSize = Int where it > handful, "should be at least 6: a handful never links employers"
pub type Majority = Int where 51 <= it <= 100
pub type Window = Days where it >= 1

pub data Criteria {
  min_group: GroupSize = 10,  // the fewest workers who make a large group
  min_share: Majority = 80,  // the percentage of an employer's jobs that counts as its workforce
  window: Window = 31,  // a group's workers all start within this many days
  max_gap: Days = 14,  // the longest break, or overlap in a move, that doesn't end a job, in days
}

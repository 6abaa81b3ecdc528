// How the coordinator has chosen to check the work.
import ../rules/routing { Route }
import ../rules/spelling { Strictness }

pub type Patience = Int where 2 <= it <= 28

pub type TestsPerPage = Int where 0 <= it <= 4
pub type SpotCheckPercent = Int where 0 <= it <= 50

pub data Policy {
  route: Route = :expert_first,
  strictness: Strictness = :known_variants,
  // A reader gets this many test entries for each page's worth of lines that they hand in.
  tests_per_page: TestsPerPage = 1,
  // The share of the agreed entries that experts look at again, after they're published.
  spot_check_percent: SpotCheckPercent = 0,
  checks_riskiest_first: Bool = false,
  // Whether experts read pages when nothing is waiting for them.
  experts_read: Bool = false,
  // A page is taken back once it has lain untouched for this many days.
  patience: Patience = 21,
}

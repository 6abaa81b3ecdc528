// How the coordinator has chosen to check the work.
import ../rules/routing { Route }
import ../rules/spelling { Strictness }

pub type Patience = Int where 2 <= it <= 28

pub data Policy {
  route: Route = :expert_first,
  strictness: Strictness = :known_variants,
  // Whether experts read pages when nothing is waiting for them.
  experts_read: Bool = false,
  // A page is taken back once it has lain untouched for this many days.
  patience: Patience = 21,
}

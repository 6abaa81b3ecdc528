// Ready-made ways to spend the experts' time, for comparing side by side.
import ../rules/routing { Route }
import ./policy { Policy, SpotCheckPercent }

pub table Plan | letter: Str | title: Str | route: Route | checks: SpotCheckPercent | by_risk: Bool
    | reads: Bool {
  settle_all   | "A" | "Settle every dispute"       | :expert_first | 0  | false | false
  settle_large | "B" | "Settle the larger disputes" | :by_size      | 0  | false | false
  last_resort  | "C" | "Step in as a last resort"   | :more_readers | 0  | false | false
  read_too     | "D" | "Read pages with the others" | :third_reader | 0  | false | true
  random_tenth | "E" | "Check a tenth at random"    | :third_reader | 10 | false | false
  risky_tenth  | "F" | "Check the riskiest tenth"   | :third_reader | 10 | true  | false
  risky_fifth  | "G" | "Check the riskiest fifth"   | :third_reader | 20 | true  | false
}

// A plan leaves the rest of the policy as it is.
pub fn Plan.applied_to(self, policy: Policy) -> Policy {
  Policy {
    ..policy,
    route: @route,
    spot_check_percent: @checks,
    checks_riskiest_first: @by_risk,
    experts_read: @reads,
  }
}

// Stories for the tests, in which all is decided on the day of the takeover.
import ./plan { Plan }
import ./policy { Policy }
import ./session { Dated, Decision, Story, takeover_day }

// The first parish, once this plan is adopted and everyone else is recalled.
pub fn with_only(kept: [Int], plan: Plan = :settle_all) -> Story {
  var decisions: List<Decision> = [:set_policy(plan.applied_to(Policy {}))]
  for volunteer in 0..15 {
    if not kept.has(volunteer) { decisions.push(:recall(volunteer)) }
  }

  Story { decisions: decisions.map(decision => Dated { day: takeover_day, decision }) }
}

// Decisions and stories that the tests share. All are in the first parish.
import ./figures { Figures }
import ./parish { Pages }
import ./plan { Plan }
import ./policy { Policy }
import ./story { Dated, Day, Decision, Story, takeover_day }
import ./volunteer { Newcomers }

pub const a_reader = Decision.take_on(Newcomers { readers: 1 })
pub const an_expert = Decision.take_on(Newcomers { experts: 1 })

// Forecasts of these are quick, since one has just two pages, and the other is nearly done.
pub const small = Story.opening(1, Figures { pages: Pages { births: 2, marriages: 0 }, readers: 4 })
pub const late = Story { day: 160 }

// A first visit, on which these are decided on 1 March, and the clock then runs until that day.
pub fn decided_at_takeover(decisions: [Decision], until: Day = takeover_day) -> Story {
  Story { day: until, decisions: decisions.map(decision => Dated { day: takeover_day, decision }) }
}

// A first visit, once this plan is adopted and everyone else is recalled.
pub fn with_only(kept: [Int], plan: Plan = :settle_all) -> Story {
  var decisions: List<Decision> = [:set_policy(plan.applied_to(Policy {}))]
  for volunteer in 0..15 {
    if not kept.has(volunteer) { decisions.push(:recall(volunteer)) }
  }

  decided_at_takeover(decisions)
}

// The forecasts in Plans' two tables. Each is of the project as it would be after one choice that
// the coordinator could make today. They're kept here, to outlast a look at another screen.
import ./console
import ./lens
import ./outlook
import ./sim/forecast { Forecast }
import ./sim/plan { Plan }
import ./sim/policy { Policy }
import ./sim/project { Project }
import ./sim/staffing { choices_for }
import ./sim/story { Dated }
import ./sim/volunteer { Newcomers }

live todays_policy = console.session.project.policy

// Adopting a plan changes none of the plans' forecasts, so they're all filed under the first.
pub live plans = forecaster(Plan.all, Plan.settle_all.applied_to(@todays_policy), with_plan)

pub live possible_newcomers = choices_for(console.session.project)
pub live newcomers = forecaster(@possible_newcomers, @todays_policy, with_newcomers)

fn with_plan(take project: Project, plan: Plan) -> Project {
  project.set_policy(plan.applied_to(project.policy))
  project
}

fn with_newcomers(take project: Project, newcomers: Newcomers) -> Project {
  project.take_on(newcomers)
  project
}

// All that a forecast from today depends on. Within a run, the earlier days' policies can't change.
data Basis { run_number: Int, day: Int, policy: Policy, other_decisions: List<Dated> }

// Forecasts each choice in turn, while Plans is open and the clock is paused. `policy` is the
// checking that the forecasts depend on, and `after` gives the project once a choice is made.
pub helper forecaster<Choice: Key + Owned + Copy>(
  choices: List<Choice>,
  policy: Policy,
  after: fn(Project, Choice) -> Project,
) {
  var kept = Map<Choice, Forecast>()
  var kept_basis: Basis? = none

  live basis = Basis {
    run_number: console.run_number,
    day: console.session.story.day,
    policy,
    other_decisions: console.session.story.decisions.filter(
      it => it.decision is not :set_policy(_)
    ),
  }

  // Those that are worked out so far, which are always those of the first few choices.
  pub live forecasts = if @kept_basis == @basis and not console.is_running { @kept } else { Map() }
  pub live is_complete = @forecasts.size == choices.size
  pub live is_busy = not console.is_running and not @is_complete

  task forecast_the_rest {
    run while lens.screen == :plans and not console.is_running
    restart on @basis

    for choice in choices.filter(it => not @forecasts.has(it)) {
      forecast = await outlook.work_out(after(console.session.project, choice))
      if @kept_basis != @basis { (@kept, @kept_basis) = (Map(), @basis) }
      @kept[choice] = forecast
    }
  }
}

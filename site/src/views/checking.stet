// The panel in which the coordinator sets the policy.
import ../console
import ../rules/routing { Route }
import ../sim/policy { Policy }

table route_words(route: Route) -> (Str, Str) {
  :expert_first => ("An expert, at once", "Surest, but the queue grows")
  :by_size      => ("It depends on the dispute", "One field: a reader. More: an expert")
  :third_reader => ("A third reader", "Then an expert, if no two agree")
  :more_readers => ("Up to five readers", "Spares the experts most")
}

pub view Checking() {
  live policy = console.session.project.policy

  fn adopt(changed: Policy) { console.decide(:set_policy(changed)) }

  <aside class="panel" aria-label="Checking">
    <fieldset>
      <legend class="eyebrow">"Disputes go to"</legend>
      for route in Route.all {
        (title, hint) = route_words(route)
        <label class="route">
          <input
            type="radio"
            name="route"
            aria-label={title}
            checked={route == @policy.route}
            on.change={adopt(Policy { ..@policy, route })}
          />
          <span>{title}<small>{hint}</small></span>
        </label>
      }
      <Switch
        label="Allow known spelling variants"
        is_on={@policy.strictness == :known_variants}
        on.change={adopt(Policy {
          ..@policy,
          strictness: if value { :known_variants } else { :letter_for_letter },
        })}
      />
    </fieldset>
    <fieldset>
      <legend class="eyebrow">"The experts' spare time"</legend>
      <Slider
        label="Spot-check agreed entries"
        shown="{@policy.spot_check_percent}%"
        amount={@policy.spot_check_percent}
        low={0}
        high={50}
        step={5}
        on.change={adopt(Policy { ..@policy, spot_check_percent: value })}
      />
      <Switch
        label="Check the riskiest first"
        is_on={@policy.checks_riskiest_first}
        on.change={adopt(Policy { ..@policy, checks_riskiest_first: value })}
      />
      <Switch
        label="Read pages when idle"
        is_on={@policy.experts_read}
        on.change={adopt(Policy { ..@policy, experts_read: value })}
      />
      if console.session.project.has_lone_expert() {
        <p class="lone-expert">
          "A lone expert reads no new lines, since one is kept back to rule."
        </p>
      }
    </fieldset>
    <fieldset>
      <legend class="eyebrow">"The readers"</legend>
      <Slider
        label="Test entries per page"
        shown="{@policy.tests_per_page}"
        amount={@policy.tests_per_page}
        low={0}
        high={4}
        on.change={adopt(Policy { ..@policy, tests_per_page: value })}
      />
      <Slider
        label="Take a silent page back after"
        shown="{@policy.patience} days"
        amount={@policy.patience}
        low={2}
        high={28}
        on.change={adopt(Policy { ..@policy, patience: value })}
      />
    </fieldset>
  </aside>
}

view Switch(label: Str, is_on: Bool, on.change: Bool) {
  <label class="switch">
    <span>{label}</span>
    <input type="checkbox" role="switch" checked={is_on} on.change={on.change(checked)}/>
  </label>
}

view Slider(
  label: Str,
  shown: Str,
  amount: Int,
  low: Int,
  high: Int,
  step: Int = 1,
  on.change: Int,
) {
  <label class="slider">
    <span>{label}</span>
    <output>{shown}</output>
    <input
      type="range"
      aria-label={label}
      min={low}
      max={high}
      step={step}
      value={amount}
      on.input={on.change(value)}
    />
  </label>
}

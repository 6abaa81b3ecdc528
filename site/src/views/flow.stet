// How many entries are at each stage. It's also the key to the colors of the lines.
import icons { Icon }

import ../console
import ../sim/stage { Stage }

pub view Flow() {
  <div class="flow-chart">
    <Step title="Reading" stages={[Stage.unread, Stage.read_once]}/>
    <Icon name={icons.chevron_right}/>
    <Step title="Disputed" stages={[Stage.with_readers, Stage.with_experts]}/>
    <Icon name={icons.chevron_right}/>
    <Step title="Published" stages={[Stage.agreed, Stage.ruled]}/>
    if console.stages.has(:stranded) { <Step title="Stuck" stages={[Stage.stranded]}/> }
  </div>
}

view Step(title: Str, stages: [Stage]) {
  <section>
    <h3 class="eyebrow">{title}</h3>
    for stage in stages {
      <p class="count stage-{stage.name}">
        <b>"{console.stages.count(it => it == stage).with_commas()}"</b>
        " {stage.label}"
      </p>
    }
  </section>
}

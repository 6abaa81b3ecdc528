// Shows what a recall would do before it's made, since it can't be taken back.
import widgets/toasts

import ../console
import ../lens
import ../outlook
import ../rules/entry { VolunteerId }
import ../rules/transcript { disputed_fields }
import ../sim/calendar { day_text }
import ../sim/desk { TestResult }
import ../sim/forecast { Forecast }
import ./handwriting { WrittenLine }
import ./modal { Modal }
import ./percent { percent_text }

pub view RecallDialog(volunteer: VolunteerId) {
  var forecast_after: Forecast? = none

  live project = console.session.project
  live name = @project.team[volunteer].name
  live touched = @project.index.entries.filter(entry => entry.has_answer_from(volunteer))
  live reopened = @project.index.resting_on(volunteer).size
  live kept = @touched.count(entry => entry.is_published()) - @reopened
  live misses = @project.desks[volunteer].tests.filter(it => not it.is_passed)

  task look_ahead {
    restart on @project.day  // Another tab's clock may be running.

    @forecast_after = none
    var after = copy @project
    after.recall(volunteer)
    @forecast_after = await outlook.work_out(after)
  }

  fn recall() {
    news = "{@name} is recalled. {@reopened.with_noun("entry", "entries")} reopened."
    if console.decide(:recall(volunteer)) { toasts.show(news) }
    lens.close()
  }

  <Modal title="Recall {@name}?">
    <p>
      "Their work stays on the record but no longer counts, and they're given no more. "
      "This can't be undone."
    </p>
    <dl class="effects">
      <div><dt>"Answers withdrawn"</dt><dd>"{@touched.size.with_commas()}"</dd></div>
      <div><dt>"Entries reopened"</dt><dd class="danger">"{@reopened.with_commas()}"</dd></div>
      <div><dt>"Stay published on others' work"</dt><dd>"{@kept.with_commas()}"</dd></div>
    </dl>
    <div class="forecasts">
      <p>
        <b>"If they stay: "</b>
        <Summary forecast={if outlook.is_current { outlook.latest?.forecast } else { none }}/>
      </p>
      <p><b>"If they're recalled: "</b><Summary forecast={@forecast_after}/></p>
    </div>
    if not @misses.is_empty() {
      <h3 class="eyebrow">"The latest tests that they missed"</h3>
      for i, miss in @misses.last_items(3) key i { <Miss result={miss}/> }
    }
    <footer>
      <button autofocus on.click={lens.close()}>"Keep their work"</button>
      <button class="danger" on.click={recall()}>"Recall their work"</button>
    </footer>
  </Modal>
}

view Summary(forecast: Forecast?) {
  if forecast?.finish is some(finish) {
    "finished by about {day_text(finish.likeliest)}, with {percent_text(finish.error_percent)} wrong."
  } else if forecast is none {
    "working it out…"
  } else {
    "no finish in sight."
  }
  if forecast?.warning(console.outcome) is some(odds) {
    <span class="warning odds">" {odds}."</span>
  }
}

view Miss(result: TestResult) {
  <figure>
    <div class="paper"><WrittenLine line={result.line} book={:births}/></div>
    <figcaption>
      for field in disputed_fields([result.line.truth, result.typed], :known_variants) {
        <span class="slip">
          "Read " <b>{result.typed[field]}</b> " for {result.line.truth[field]}. "
        </span>
      }
    </figcaption>
  </figure>
}

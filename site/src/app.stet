import widgets/tooltips

import ./lens
import ./views/books { Books }
import ./views/checking { Checking }
import ./views/entry_dialog { EntryDialog }
import ./views/gauges { Gauges }
import ./views/masthead { Masthead }

view Page() {
  <div class="console">
    <Masthead/>
    <Gauges/>
    <div class="desk">
      <Checking/>
      <main class="panel">
        <div class="bar">
          <label class="truth" data-tip="Reveals what no real coordinator could know">
            <span>"Show the truth"</span>
            <input
              type="checkbox"
              role="switch"
              checked={lens.shows_truth}
              on.change={lens.show_truth(checked)}
            />
          </label>
        </div>
        <Books/>
      </main>
    </div>
    match lens.dialog {
      none => {}
      some(:entry(id)) => <EntryDialog id={id}/>
    }
    <tooltips.Tooltips/>
  </div>
}

// The tabs that fill most of the page.
import widgets/tabs

import ../console
import ../lens { Screen }
import ../sim/evidence
import ./books { Books }
import ./journal { Journal }
import ./plans { Plans }
import ./published { Published }
import ./volunteers { Volunteers }

pub view Workbench() {
  live project = console.session.project
  live doubtful = @project.team.count(
    it => not @project.is_recalled(it.id) and evidence.casts_doubt_on(@project, it.id)
  )

  <main class="panel">
    <div class="bar">
      <tabs.Tabs
        id="screens"
        aria-label="Screens"
        items={Screen.all}
        selected={lens.screen}
        on.select={lens.show(value)}
      >
        view label(screen) {
          <span>{screen.label}</span>
          if screen == :volunteers and @doubtful > 0 {
            <span class="badge danger doubts">"{@doubtful} doubtful"</span>
          }
        }
      </tabs.Tabs>
      <label class="truth">
        <span>"Show the truth"</span>
        <input
          type="checkbox"
          role="switch"
          data-tip="Reveals what no real coordinator could know"
          checked={lens.shows_truth}
          on.change={lens.show_truth(checked)}
        />
      </label>
    </div>
    <tabs.Panel id="screens">
      match lens.screen {
        :books => <Books/>
        :volunteers => <Volunteers/>
        :plans => <Plans/>
        :index => <Published/>
        :journal => <Journal/>
      }
    </tabs.Panel>
  </main>
}

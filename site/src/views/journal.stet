// What has happened lately, newest first.
import ../console
import ../lens
import ../sim/calendar { day_text }
import ../sim/project { Event, Project }

const notes_shown = 80

pub view Journal() {
  live project = console.session.project
  live days = @project.journal.last_items(notes_shown).reversed().group_by(note => note.day)

  <div class="journal">
    if @days.is_empty() { <p class="muted">"Nothing has happened yet."</p> }
    for day, notes in @days {
      <section>
        <h3>{day_text(day)}</h3>
        <ul>
          for i, note in notes key i {
            <li class.is-notable={is_notable(note.event)}>
              <span class="note">{describe(@project, note.event)}</span>
              if note.event is :settled(_, id) | :spot_checked(_, id, _) {
                <button
                  class="link"
                  aria-label="Open {@project.parish.title_of(id)}"
                  on.click={lens.open(:entry(id))}
                >
                  "Open"
                </button>
              }
            </li>
          }
        </ul>
      </section>
    }
  </div>
}

fn is_notable(event: Event) -> Bool {
  event is :taken_back(_, _, _) | :recalled(_, _) | :spot_checked(_, _, true) | :failed_test(_)
    or event is :joined(_) | :promoted(_)
}

fn describe(project: Project, event: Event) -> Text {
  (team, parish) = (project.team, project.parish)
  match event {
    :handed_in(reader, page, lines, disputes) => {
      ending = if disputes == 0 { "" } else { ", with {disputes} in dispute" }
      "{team[reader].name} handed in {lines.with_noun("line", "lines")} of {parish.pages[page].title()}{ending}."
    }
    :taken_back(reader, page, days) => "{parish.pages[page].title()} was taken back from {team[reader].name} after {days} silent days."
    :settled(expert, id) => "{team[expert].name} ruled on {parish.title_of(id)}."
    :spot_checked(expert, id, was_corrected) => {
      finding = if was_corrected { "corrected" } else { "upheld" }
      "{team[expert].name} spot-checked {parish.title_of(id)}, and {finding} it."
    }
    :joined(id) => "{team[id].name} joined as {if team[id].joined_as == :expert { "an expert" } else { "a reader" }}."
    :promoted(reader) => "{team[reader].name} was made an expert."
    :failed_test(reader) => "{team[reader].name} missed a test entry."
    :recalled(reader, reopened) =>
      "{team[reader].name} was recalled, which reopened {reopened.with_noun("entry", "entries")}."
  }
}

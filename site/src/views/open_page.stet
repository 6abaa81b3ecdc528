// The page that's open, in the clerk's handwriting, with the stage of each line in its margin.
import icons { Icon }

import ../console
import ../lens
import ../sim/parish { entries_on, lines_per_page }
import ../sim/truth
import ./handwriting { WrittenLine, WrittenTitle, column_edges }

pub view OpenPage() {
  live parish = console.session.project.parish
  live page = @parish.pages[console.open_page]
  live holders = console.session.project.holders_of(console.open_page)
    .map(id => console.session.project.team[id].name)

  <section class="open-page" aria-label="The open page">
    <header>
      <h3>{@page.title()}</h3>
      <p class="muted">
        {@page.condition.label}
        if not @holders.is_empty() { " · with {@holders.join(", ")}" }
      </p>
      <button
        class="icon ghost small"
        aria-label="Previous page"
        disabled={console.open_page == 0}
        on.click={lens.turn_to(console.open_page - 1)}
      >
        <Icon name={icons.chevron_left}/>
      </button>
      <button
        class="icon ghost small"
        aria-label="Next page"
        disabled={console.open_page == @parish.pages.size - 1}
        on.click={lens.turn_to(console.open_page + 1)}
      >
        <Icon name={icons.chevron_right}/>
      </button>
    </header>
    <div class="scroller">
      <div class="paper paper-{@page.condition.name}">
        <WrittenTitle text="{@page.book.swedish_title} {@page.year}"/>
        <div class="headings" aria-hidden="true">
          for field, heading in @page.book.headings() key field {
            <span style.left="{column_edges(@page.book)[field] / 8.4 + 1.0}%">{heading}</span>
          }
        </div>
        for id in entries_on(console.open_page) {
          stage = console.stages[id]
          is_wrong = lens.shows_truth and truth.is_wrong(console.session.project, id)
          <button
            class="plain entry stage-{stage.name}"
            class.wrong={is_wrong}
            aria-label="Line {id % lines_per_page + 1}: {stage.label}"
            on.click={lens.open(:entry(id))}
          >
            <span class="mark">"{id % lines_per_page + 1}"</span>
            <WrittenLine line={@parish.lines[id]} book={@page.book}/>
          </button>
        }
      </div>
    </div>
    <p class="hint">"Click a line to compare its readings."</p>
  </section>
}

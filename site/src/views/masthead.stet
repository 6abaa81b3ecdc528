// The title, the date and the clock's controls.
import icons { Icon }
import widgets/menus

import ../console { Speed }
import ../lens
import ../sim/calendar { day_text }
import ../sim/parish { Book, Pages, first_year }
import ./restart

pub view Masthead() {
  live is_over = console.outcome != :under_way

  <header>
    <hgroup>
      <h1>"Church Book Indexing Flow"</h1>
      <p>"Lindåsa parish · {books_text(console.figures.pages)}"</p>
    </hgroup>
    <div class="clock">
      <p class="today">{day_text(console.session.project.day)}</p>
      <button
        class="primary run"
        disabled={@is_over}
        on.click={console.set_running(not console.is_running)}
      >
        if console.is_running {
          <Icon name={icons.pause}/>"Pause"
        } else {
          <Icon name={icons.play}/>"Run"
        }
      </button>
      <div class="segmented" role="group" aria-label="Speed">
        for speed in Speed.all {
          <button aria-pressed={speed == console.speed} on.click={console.set_speed(speed)}>
            {speed.label}
          </button>
        }
      </div>
      <button disabled={@is_over} on.click={console.advance(1)}>"+1 day"</button>
      <button disabled={@is_over} on.click={console.advance(7)}>"+1 week"</button>
      <menus.Menu aria-label="More" class="icon">
        view label() { <Icon name={icons.ellipsis}/> }
        <menus.MenuItem on.click={lens.open(:guide)}>"How it works"</menus.MenuItem>
        <menus.MenuItem on.click={lens.open(:planning)}>"Plan our own project…"</menus.MenuItem>
        <menus.MenuItem on.click={restart.same_parish()}>
          "Back to {day_text(console.opening_day)}"
        </menus.MenuItem>
        <menus.MenuItem on.click={restart.new_parish()}>"New books and volunteers"</menus.MenuItem>
      </menus.Menu>
    </div>
  </header>
}

fn books_text(pages: Pages) -> Text {
  books = Book.all.filter(book => pages.in_book(book) > 0).map(book => book.title.lower_ascii())
  last_year = first_year + max(pages.births, pages.marriages) - 1
  years = if last_year == first_year { "{first_year}" } else { "{first_year}–{last_year}" }
  "{books.join(" and ")}, {years}"
}

expect books_text(Pages {}) == "births and marriages, 1811–1850"
expect books_text(Pages { births: 0, marriages: 25 }) == "marriages, 1811–1835"
expect books_text(Pages { births: 1, marriages: 0 }) == "births, 1811"

// Every page of each book, with a stroke for each entry in the color of its stage.
import ../console
import ../lens
import ../sim/parish { Book, entries_on, lines_per_page }
import ../sim/truth

pub view Shelf() {
  live pages = console.session.project.parish.pages

  <div class="shelf">
    for book in Book.all {
      if @pages.all(page => page.book != book) { continue }
      <section aria-label={book.title}>
        <h3 class="eyebrow">{book.title}</h3>
        <div class="pages">
          for position, page in @pages key position {
            if page.book != book { continue }
            <Leaf position={position} title={page.title()}/>
          }
        </div>
      </section>
    }
    <p class="key"><span class="holder"></span>"A reader has this page"</p>
    if lens.shows_truth {
      <p class="key"><span class="line wrong"></span>"Published, and wrong"</p>
    }
  </div>
}

view Leaf(position: Int, title: Str) {
  live holders = console.session.project.holders_of(position)
  live published = entries_on(position).count(id => console.stages[id] is :agreed | :ruled)

  <button
    class="plain leaf"
    aria-label={title}
    aria-pressed={console.open_page == position}
    data-tip="{title}: {@published} of {lines_per_page} published"
    on.click={lens.turn_to(position)}
  >
    for id in entries_on(position) {
      <span
        class="line stage-{console.stages[id].name}"
        class.wrong={lens.shows_truth and truth.is_wrong(console.session.project, id)}
      ></span>
    }
    <span class="holders">
      for holder in @holders { <span class="holder"></span> }
    </span>
  </button>
}

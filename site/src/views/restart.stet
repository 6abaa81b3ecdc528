// Starting over. Unless a project is untouched, it's only thrown out after asking.
import widgets/dialog

import ../console
import ../lens
import ../sim/figures { Figures }
import ../sim/story { max_seed }

type Start = same_parish | new_parish | with_figures(Figures)

pub fn same_parish() { start_over(:same_parish) }

pub fn new_parish() { start_over(:new_parish) }

pub fn with_figures(figures: Figures) { start_over(:with_figures(figures)) }

action start_over(start: Start) {
  skip if running

  console.set_running(false)
  if console.has_anything_to_lose() {
    detail = "The work so far and your decisions will be lost."
    if not await dialog.confirm(
      "Start over?",
      detail: detail,
      accept: "Start over",
      is_destructive: true,
    ) {
      return
    }
  }

  // Another tab may have started a project meanwhile, so this is only looked at now.
  story = console.session.story
  (seed, own_figures) = match start {
    :same_parish => (story.seed, story.own_figures)
    :new_parish => (1 + Random.below(max_seed), story.own_figures)
    :with_figures(figures) => (story.seed, some(figures))
  }

  lens.close()
  console.start(seed, own_figures)
}

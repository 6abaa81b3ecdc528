// Starting over. Unless a project is untouched, it's only thrown out after asking.
import widgets/dialog

import ../console
import ../sim/session { Seed, max_seed }

pub fn same_parish() { start_over(console.session.story.seed) }

pub fn new_parish() { start_over(1 + Random.below(max_seed)) }

action start_over(seed: Seed) {
  skip if running

  console.set_running(false)
  if console.has_anything_to_lose() {
    detail = "The work so far and your decisions will be lost."
    if not await dialog.confirm(
      "Start over?",
      detail: detail,
      accept: "Start over",
      is_destructive: true,
    ) {
      return
    }
  }

  console.start(seed)
}

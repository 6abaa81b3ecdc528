// Asks before a reader is made an expert, since it can't be taken back.
import widgets/toasts

import ../console
import ../lens
import ../rules/entry { VolunteerId }
import ./modal { Modal }

pub view PromotionDialog(volunteer: VolunteerId) {
  live project = console.session.project
  live name = @project.team[volunteer].name

  fn promote() {
    if console.decide(:promote(volunteer)) { toasts.show("{@name} is now an expert.") }
    lens.close()
  }

  <Modal title="Make {@name} an expert?" is_narrow={true}>
    <p>
      "From tomorrow they settle disputes and make spot checks, with the skill and pace that they "
      "have now. They read pages only if experts do. This can't be undone."
    </p>
    if @project.desks[volunteer].sheet is some(sheet) {
      <p>"Their page, {@project.parish.pages[sheet.page].title()}, goes back on the shelf."</p>
    }
    <footer>
      <button autofocus on.click={lens.close()}>"Keep as a reader"</button>
      // Another tab's clock may end the project while this is open.
      <button class="primary" disabled={not @project.can_promote(volunteer)} on.click={promote()}>
        "Make an expert"
      </button>
    </footer>
  </Modal>
}

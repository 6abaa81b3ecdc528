import widgets/dialog
import widgets/toasts
import widgets/tooltips

import ./console
import ./lens
import ./views/checking { Checking }
import ./views/entry_dialog { EntryDialog }
import ./views/gauges { Gauges }
import ./views/guide { Guide }
import ./views/masthead { Masthead }
import ./views/notice { Notice }
import ./views/planning { Planning }
import ./views/promotion_dialog { PromotionDialog }
import ./views/recall_dialog { RecallDialog }
import ./views/workbench { Workbench }

// Starting over throws away every answer and decision, so the coordinator has to have agreed to it.
claim before console.start(_, _) {
  dialog.confirm returned true or console.has_anything_to_lose() returned false
}

view Page() {
  <div class="console">
    <Masthead/>
    <Notice/>
    <Gauges/>
    <div class="desk">
      <Checking/>
      <Workbench/>
    </div>
    match lens.dialog {
      none => {}
      some(:entry(id)) => <EntryDialog id={id}/>
      some(:recall(volunteer)) => <RecallDialog volunteer={volunteer}/>
      some(:promotion(volunteer)) => <PromotionDialog volunteer={volunteer}/>
      some(:guide) => <Guide/>
      some(:planning) => <Planning/>
    }
    <dialog.ConfirmDialog/>
    <toasts.ToastList/>
    <tooltips.Tooltips/>
  </div>
}

import icons { Icon }
import widgets/dialog

import ../lens

// The frame that the page's dialogs share.
pub view Modal(title: Str, is_narrow: Bool = false, children: view()) {
  <dialog.Dialog
    aria-label={title}
    class={if is_narrow { "modal narrow" } else { "modal" }}
    on.close={lens.close()}
  >
    <div class="content">
      <header>
        <h2>{title}</h2>
        <button class="icon ghost" aria-label="Close" on.click={lens.close()}>
          <Icon name={icons.x}/>
        </button>
      </header>
      children()
    </div>
  </dialog.Dialog>
}

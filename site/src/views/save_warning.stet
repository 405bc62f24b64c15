// Says that a change wasn't saved. A slot's own notice comes only for the first of several.
import ../state/row_store

pub view SaveWarning() {
  <div>
    if row_store.has_warning {
      <div
        class="save-warning"
        popover="manual"
        data-counts-as-dialog=""
        on.mount={Window.show_above_modals(element)}
      >
        <p role="alert">"Your changes couldn't be saved on this device."</p>
        <button class="small" on.click={row_store.dismiss_warning()}>"Dismiss"</button>
      </div>
    }
  </div>
}

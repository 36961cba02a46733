import icons { Icon }
import ../state

pub view Toolbar() {
  <div class="button-row">
    <button class="small" disabled={not state.can_undo} on.click={state.undo_step()}>
      <Icon name={icons.undo_2}/>"Undo"
    </button>
    <button class="small" disabled={not state.can_redo} on.click={state.redo_step()}>
      <Icon name={icons.redo_2}/>"Redo"
    </button>
  </div>
}

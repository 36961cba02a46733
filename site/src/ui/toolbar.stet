import browser
import icons { Icon }
import ../art/poster { poster }
import ../state

pub view Toolbar() {
  <div class="button-row">
    <button class="small" disabled={not state.can_undo} on.click={state.undo_step()}>
      <Icon name={icons.undo_2}/>"Undo"
    </button>
    <button class="small" disabled={not state.can_redo} on.click={state.redo_step()}>
      <Icon name={icons.redo_2}/>"Redo"
    </button>
  </div>
  <div class="button-row">
    <button class="small" on.click={save_picture()}>
      <Icon name={icons.download}/>"Save picture"
    </button>
    <button class="small" on.click={Window.print()}><Icon name={icons.printer}/>"Print"</button>
  </div>
}

fn save_picture() {
  Files.download(File([poster(state.world, state.position)], "{state.place.title()}.svg"))
}

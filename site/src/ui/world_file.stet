// Saves the world as a file, and opens such a file.
import browser
import icons { Icon }
import json
import uploads
import widgets/toasts
import ../rules/world { World }
import ../state

const refusal = "That file isn't a saved world, or has been damaged. Nothing has changed."

pub view WorldFile() {
  <div class="button-row">
    <button class="small" on.click={save_world()}><Icon name={icons.save}/>"Save world"</button>
    <uploads.FileButton
      class="small"
      accept=".json"
      multiple={false}
      on.files={for file in value { open_world(file) }}
    >
      <Icon name={icons.folder_open}/>"Open world"
    </uploads.FileButton>
  </div>
}

fn save_world() {
  Files.download(File([json.encode(state.world)], "Birds of Nowhere.json"))
}

action open_world(file: File) {
  // This also takes away the last file's refusal.
  restart if running

  if await Files.read_text(file) is some(text) and json.try_decode<World>(text) is some(opened) {
    state.open(opened)
  } else {
    _ = await toasts.show_with_button(refusal, "Dismiss", kind: :error, duration: 0s)
  }
}

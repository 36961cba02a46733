// The buttons that grow new birds, and those that keep old ones.
import icons { Icon }
import ../rules/bird { Bird }
import ../rules/flock { flock_size }
import ../rules/wording { locks_note }
import ../state

pub view Breeding() {
  live locked = state.birds.count(bird => bird.is_locked)
  live locked_plates = state.world.plates_with(bird => bird.is_locked)

  <div class="breeding">
    <button class="primary" disabled={@locked == flock_size} on.click={state.regrow()}>
      <Icon name={icons.egg}/>
      if @locked == 0 {
        "Regrow all twelve"
      } else if @locked == flock_size {
        "All twelve are locked"
      } else {
        "Regrow {(flock_size - @locked).with_noun("cousin", "cousins")}"
      }
    </button>
    <div class="button-row">
      <button
        class="small"
        disabled={not @locked_plates.is_empty()}
        on.click={state.start_new_family()}
      >
        "New ancestor"
      </button>
      <button class="small" disabled={@locked == 0} on.click={state.unlock_all()}>
        "Unlock all"
      </button>
    </div>
    <p class="hint">
      if @locked == 0 {
        "Fond of a bird? Lock it, and it stays while its cousins regrow."
      } else {
        "Locked birds stay as they are, whatever the dials say, and so does their ancestor."
      }
      if locks_note(@locked_plates) is some(note) { " " <span>{note}</span> }
    </p>
  </div>
}

pub view LockButton(bird: Bird) {
  <button
    class="lock ghost icon small"
    aria-label="Lock no. {bird.number}"
    aria-pressed={bird.is_locked}
    data-tip={if bird.is_locked { "Unlock this bird" } else { "Lock this bird" }}
    on.click={state.set_locked(bird.number, not bird.is_locked)}
  >
    <Icon name={if bird.is_locked { icons.lock } else { icons.lock_open }}/>
  </button>
}

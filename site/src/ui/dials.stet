// The controls that describe the habitat.
import icons { Icon }
import ../art/sprites { sprite }
import ../rules/direction { direction_of }
import ../rules/habitat { Dial, foods, top_level }
import ../rules/presets { Preset }
import ../state
import ./drawing { Drawing }

// In pixels.
const finger_wobble = 8.0

pub view Dials() {
  <div class="dials">
    <div class="presets button-row" role="group" aria-label="Habitats to start from">
      for preset in Preset.all {
        <button
          class="small"
          aria-pressed={preset.habitat() == state.habitat}
          on.click={state.move_to(preset.habitat())}
        >
          {preset.label}
        </button>
      }
    </div>
    <fieldset>
      <legend>"Land"</legend>
      <PlaceName/>
      <Slider dial={:water}/>
      <Slider dial={:grass}/>
    </fieldset>
    <fieldset>
      <legend>"Food"</legend>
      for food in foods { <Slider dial={food}/> }
    </fieldset>
    <div class="warnings" role="status">
      if state.habitat.supply(:fish) < state.habitat.fish {
        <p>"With no water, the fish feed nobody."</p>
      }
      if state.habitat.is_barren() { <p>"There's nothing to eat, so only scavengers evolve."</p> }
    </div>
  </div>
}

view PlaceName() {
  <div class="dial">
    <Icon name={icons.feather}/>
    <label for="place-name">"Name"</label>
    <input
      id="place-name"
      maxlength="36"
      autocomplete="off"
      dir={direction_of(state.place.given_name).name}
      placeholder={state.place.made_up_name()}
      value={state.place.given_name}
      on.input={state.name_place(value)}
      on.change={state.end_gesture()}
    />
  </div>
}

// A drag that ends where it began has no change event, so letting go ends the gesture too.
view Slider(dial: Dial) {
  // The browser moves the knob as soon as a finger lands, though it may only have come to scroll.
  // So the dial doesn't follow until the finger has gone sideways.
  var landing = PointerEvent {}
  var may_be_scrolling = false

  <div
    class="dial"
    on.pointermove={if has_gone_sideways(@landing, event) { @may_be_scrolling = false }}
  >
    <svg viewBox="-12 -12 24 24" aria-hidden="true"><Drawing shapes={sprite(dial)}/></svg>
    <label for="dial-{dial.name}">{dial.label}</label>
    <input
      type="range"
      id="dial-{dial.name}"
      min="0"
      max={top_level}
      aria-valuetext={state.habitat.reading(dial)}
      value={state.habitat.level(dial)}
      on.pointerdown={@landing = event}
      on.touchstart={@may_be_scrolling = true}
      on.touchend={@may_be_scrolling = false}
      on.touchcancel={@may_be_scrolling = false}
      on.input={if not @may_be_scrolling { state.turn(dial, value) }}
      on.change={state.end_gesture()}
      on.pointerup={state.end_gesture()}
    />
    <span class="reading" aria-hidden="true">{state.habitat.reading(dial)}</span>
  </div>
}

fn has_gone_sideways(from: PointerEvent, to: PointerEvent) -> Bool {
  (across, down) = (to.client_x - from.client_x, to.client_y - from.client_y)
  to.id == from.id and across.abs() > max(down.abs(), finger_wobble)
}

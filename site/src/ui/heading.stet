// The top of a place's page: its title, and a view of the country.
import ../art/scene { scene }
import ../art/terrain { scene_bounds }
import ../rules/place { title_opening }
import ../state
import ./drawing { Drawing }
import ./figure { ProperName }

pub view Heading() {
  <header>
    <h2 class="sheet-title">
      if state.world.plate_heading(state.position) is some(plate) {
        <span class="plate-number">"{plate} "</span>
      }
      {title_opening}
      <ProperName name={state.place.name()}/>
    </h2>
    <p class="intro">{state.habitat.summary()}</p>
    <svg
      class="scene"
      viewBox={scene_bounds.text()}
      preserveAspectRatio="xMidYMid slice"
      role="img"
      aria-label="The birds in their habitat"
    >
      <Drawing shapes={scene(state.habitat, state.birds)}/>
    </svg>
  </header>
}

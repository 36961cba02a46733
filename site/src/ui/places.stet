// The list of places above the page, and the buttons that add and remove one.
import icons { Icon }
import widgets/tabs
import ../rules/world { max_places }
import ../state
import ./figure { ProperName }

pub view Places() {
  live names = state.world.places.map(place => place.name())
  live items = List.filled_by(@names.size, position => (position, @names[position]))

  <div class="places">
    <tabs.Tabs
      id="places"
      class="place-list"
      aria-label="Places"
      items={@items}
      selected={@items[state.position]}
      on.select={state.show(value.0)}
    >
      view label(item) {
        <span><span class="numeral">"{item.0 + 1} "</span><ProperName name={item.1}/></span>
      }
    </tabs.Tabs>
    <div class="button-row">
      <button class="small" disabled={@names.size == max_places} on.click={state.add_place()}>
        <Icon name={icons.plus}/>"Add a place"
      </button>
      <button class="small" disabled={@names.size == 1} on.click={state.remove_place()}>
        "Remove this place"
      </button>
    </div>
  </div>
}

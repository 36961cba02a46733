// A closer look at one species, beside its nearest lookalike.
import icons { Icon }
import widgets/dialog
import ../rules/account
import ../rules/bird { Bird }
import ../rules/place { Place }
import ../rules/pointers { field_marks, nearest_lookalike }
import ../rules/wording { also_note }
import ../state
import ./figure { Figure, NumberedName, ProperName }
import ./naming { NameField }

var open_number: Int? = none

pub fn show(bird: Bird) { @open_number = bird.number }

pub view SpeciesDialog() {
  if @open_number is some(number) {
    <dialog.Dialog class="species" aria-labelledby="species-name" on.close={@open_number = none}>
      <Account bird={state.birds[number - 1]}/>
    </dialog.Dialog>
  }
}

view Account(bird: Bird) {
  live lookalike = nearest_lookalike(bird.look, state.birds)

  <header>
    <div>
      <h2 id="species-name"><NumberedName bird={bird}/></h2>
      <p class="latin">{bird.name.latin()}</p>
      if also_note(state.world.other_plates(bird, state.position)) is some(note) { <p>{note}</p> }
    </div>
    <button class="ghost icon" aria-label="Close" on.click={@open_number = none}>
      <Icon name={icons.x}/>
    </button>
  </header>
  <NameField key={bird.number} bird={bird}/>
  <div class="pair">
    <div class="subject">
      <Figure bird={bird} marks={field_marks(bird.look, state.birds)}/>
      <div>
        if account.comparison(bird, state.birds) is some(note) { <p class="compare">{note}</p> }
        <p class="habits"><b>"Habits. "</b>{account.habits(bird)}</p>
        <p><b>"Voice. "</b>{account.voice(bird.look)}</p>
      </div>
    </div>
    <div class="rival">
      <Figure bird={@lookalike} marks={[]}/>
      <div>
        <p>
          <b>"Nearest lookalike. "</b>
          <button class="link" on.click={show(@lookalike)}>
            <NumberedName bird={@lookalike}/>
          </button>
        </p>
        <p>"To tell no. {bird.number} from no. {@lookalike.number}, look for:"</p>
        <ul>
          for contrast in account.contrasts(bird.look, @lookalike.look) { <li>{contrast}</li> }
        </ul>
      </div>
    </div>
  </div>
  if state.world.places.size > 1 {
    <section class="sending" aria-labelledby="sending-title">
      <h3 id="sending-title">"Send it to live in another place too"</h3>
      for position, place in state.world.places key position {
        if position != state.position {
          <Destination bird={bird} position={position} place={place}/>
        }
      }
    </section>
  }
}

view Destination(bird: Bird, position: Int, place: Place) {
  live obstacle = place.flock.obstacle_to(bird)

  <div class="destination">
    <button
      class="small"
      aria-describedby="destination-{position + 1}"
      disabled={@obstacle is not none}
      on.click={send(bird, position)}
    >
      "Send to plate {position + 1}"
    </button>
    <span id="destination-{position + 1}">
      <ProperName name={place.name()}/> " "
      if @obstacle is some(obstacle) {
        <span class="obstacle">
          match obstacle {
            :lives_there => "It already lives there."
            :all_locked => "All twelve there are locked."
            :epithet_locked => "{epithet_note(bird, place)}"
          }
        </span>
      }
    </span>
  </div>
}

// The epithet that's in the way may be hidden by her name for either bird.
fn epithet_note(bird: Bird, place: Place) -> Text {
  epithet = bird.name.epithet
  if ([bird] + place.flock.birds).any(
    it => it.name.epithet == epithet and it.given_name is not none
  ) {
    "Its made-up name begins with {epithet}, and so does a locked bird's there."
  } else {
    "A locked bird there is also called {epithet}."
  }
}

fn send(bird: Bird, to: Int) {
  state.send(bird.number, to)
  @open_number = none
  arrived = state.birds.first_where(it => it.look == bird.look) else return
  Window.focus("name-{arrived.number}")
  Window.scroll_into_view("bird-{arrived.number}")
}

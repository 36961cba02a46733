// The plate: every bird with its pointers and its caption.
import ../outing
import ../rules/account { comparison }
import ../rules/bird { Bird }
import ../rules/pointers { field_marks, nearest_lookalike }
import ../rules/wording { also_note, vagrant_note }
import ../state
import ./breeding { LockButton }
import ./figure { Figure, NumberedName }
import ./species

pub view Plate() {
  <ol class="plate" aria-label="The birds">
    for bird in state.birds { <Specimen bird={bird}/> }
  </ol>
}

view Specimen(bird: Bird) {
  live lookalike = nearest_lookalike(bird.look, state.birds)

  <li
    class="specimen"
    id="bird-{bird.number}"
    class.locked={bird.is_locked}
    class.ruled-out={outing.rules_out(bird)}
  >
    <Figure bird={bird} marks={field_marks(bird.look, state.birds)}/>
    <div class="caption">
      <h3>
        <button class="plain name" id="name-{bird.number}" on.click={species.show(bird)}>
          <NumberedName bird={bird}/>
        </button>
      </h3>
      <p class="latin">{bird.name.latin()}</p>
      <p class="habit">"{bird.niche.habit}."</p>
      if bird.is_vagrant_in(state.habitat) {
        <p class="vagrant">{vagrant_note}</p>
      }
      if also_note(state.world.other_plates(bird, state.position)) is some(note) {
        <p class="also">{note}</p>
      }
      <div class="last-line">
        <p class="lookalike">
          "Most like no. {@lookalike.number}."
          if comparison(bird, state.birds) is some(note) { " " <span class="compare">{note}</span> }
        </p>
        <LockButton bird={bird}/>
      </div>
    </div>
  </li>
}

// The plate: every bird with its pointers and its caption.
import ../art/figure { figure, figure_bounds }
import ../art/labels { font_size, labels_for }
import ../outing
import ../rules/bird { Bird }
import ../rules/look { Feature }
import ../rules/pointers { field_marks, nearest_lookalike }
import ../rules/wording
import ../state
import ./breeding { LockButton }
import ./drawing { Drawing }

pub view Plate() {
  <ol class="plate" aria-label="The birds">
    for bird in state.birds { <Specimen bird={bird}/> }
  </ol>
}

view Specimen(bird: Bird) {
  live lookalike = nearest_lookalike(bird.look, state.birds)

  <li
    class="specimen"
    id="bird-{bird.number}"
    class.locked={bird.is_locked}
    class.ruled-out={outing.rules_out(bird)}
  >
    <Figure bird={bird} marks={field_marks(bird.look, state.birds)}/>
    <div class="caption">
      <h3><span class="numeral">"{bird.number} "</span>{bird.name.english()}</h3>
      <p class="latin">{bird.name.latin()}</p>
      <p class="habit">"{bird.niche.habit}."</p>
      if bird.niche.living(state.habitat) == 0 {
        <p class="vagrant">"A vagrant, with no living here."</p>
      }
      <div class="last-line">
        <p class="lookalike">"Most like no. {@lookalike.number}."</p>
        <LockButton bird={bird}/>
      </div>
    </div>
  </li>
}

pub view Figure(bird: Bird, marks: [Feature]) {
  <svg
    class="figure"
    viewBox={figure_bounds(bird.look).text()}
    role="img"
    aria-label="{wording.description(bird.look)}. Pointers mark: {wording.labels(marks)}."
  >
    <Drawing shapes={figure(bird)}/>
    for i, label in labels_for(bird.look, marks) key i {
      <g class="pointer">
        <Drawing shapes={label.arrow()}/>
        <text x={label.center.x} y={label.center.y} dy="0.3em" font-size={font_size}>
          {label.text()}
        </text>
      </g>
    }
  </svg>
}

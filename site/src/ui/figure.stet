import ../art/figure { figure, figure_bounds }
import ../art/labels { font_size, labels_for }
import ../rules/bird { Bird }
import ../rules/direction { direction_of, without_steering }
import ../rules/look { Feature }
import ../rules/wording
import ./drawing { Drawing, Paper }

// A bird with a labeled pointer to each of these marks.
pub view Figure(bird: Bird, marks: [Feature]) {
  live pointed = if marks.is_empty() { "" } else { " Pointers mark: {wording.labels(marks)}." }

  <svg
    class="figure"
    viewBox={figure_bounds(bird.look).text()}
    role="img"
    aria-label="{wording.description(bird.look)}.{@pointed}"
  >
    <Paper bounds={figure_bounds(bird.look)}/>
    <Drawing shapes={figure(bird)}/>
    for i, label in labels_for(bird.look, marks) key i {
      <g class="pointer">
        <Drawing shapes={label.arrow()}/>
        <text x={label.center.x} y={label.center.y} dy="0.3em" font-size={font_size}>
          {label.text()}
        </text>
      </g>
    }
  </svg>
}

pub view NumberedName(bird: Bird) {
  <span class="numeral">"{bird.number} "</span>
  <ProperName name={bird.shown_name()}/>
}

// The name of a bird or a place runs its own way, and leaves the words around it where they are.
pub view ProperName(name: Str) {
  <bdi dir={direction_of(name).name}>{without_steering(name)}</bdi>
}

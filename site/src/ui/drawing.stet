import ../art/portrait { portrait, portrait_bounds }
import ../art/shapes { Shape }
import ../rules/look { Look }
import ../rules/wording

pub view Drawing(shapes: [Shape]) {
  <g class="drawing" stroke-linecap="round" stroke-linejoin="round">
    for i, shape in shapes key i {
      <path
        d={shape.path}
        fill={shape.fill}
        stroke={shape.stroke}
        stroke-width={shape.width}
        opacity={shape.opacity}
        transform={shape.transform}
      />
    }
  </g>
}

// A bird by itself, as wide as its parent.
pub view Portrait(look: Look) {
  <svg
    class="portrait"
    viewBox={portrait_bounds(look).text()}
    role="img"
    aria-label={wording.description(look)}
  >
    <Drawing shapes={portrait(look)}/>
  </svg>
}

import ../art/portrait { portrait, portrait_bounds }
import ../art/shapes { Bounds, Shape }
import ../rules/look { Look }
import ../rules/wording

pub view Drawing(shapes: [Shape]) {
  <g class="drawing" stroke-linecap="round" stroke-linejoin="round">
    for i, shape in shapes key i {
      <path
        d={shape.path}
        fill={shape.fill}
        stroke={shape.stroke}
        stroke-width={shape.width}
        opacity={shape.opacity}
        transform={shape.transform}
      />
    }
  </g>
}

// What a bird is drawn on if the browser darkens the page. It's a shape, since a browser that
// darkens backgrounds leaves shapes alone. At other times it's clear.
pub view Paper(bounds: Bounds) {
  <rect
    class="paper"
    x={bounds.left}
    y={bounds.top}
    width={bounds.width}
    height={bounds.height}
    fill="none"
  />
}

// A bird by itself, as wide as its parent.
pub view Portrait(look: Look) {
  <svg
    class="portrait"
    viewBox={portrait_bounds(look).text()}
    role="img"
    aria-label={wording.description(look)}
  >
    <Paper bounds={portrait_bounds(look)}/>
    <Drawing shapes={portrait(look)}/>
  </svg>
}

import ../art/shapes { Shape }

pub view Drawing(shapes: [Shape]) {
  <g stroke-linecap="round" stroke-linejoin="round">
    for i, shape in shapes key i {
      <path
        d={shape.path}
        fill={shape.fill}
        stroke={shape.stroke}
        stroke-width={shape.width}
        opacity={shape.opacity}
        transform={shape.transform}
      />
    }
  </g>
}

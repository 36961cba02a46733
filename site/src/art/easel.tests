// Tells what color a person would see at each point of a picture.
import ./shapes { Bounds, Frame, Point, Shape }
import ./tracing { between, trace_path }

pub type Color =
  | blank
  | dark
  | white
  | cream
  | gray
  | red
  | pink
  | russet
  | orange
  | yellow
  | sandy
  | green
  | blue
  | violet

// One path, with the colors of its inside and its edge.
pub data Layer { lines: List<List<Point>>, box: Bounds, fill: Color, stroke: Color, width: F64 }

// What can be seen through is only shading, so it doesn't count.
pub fn Layer.new(
  path: Str,
  transform: Str,
  fill: Str,
  stroke: Str,
  width: F64,
  opacity: F64,
) -> Layer {
  lines = trace_path(path, transform)
  var layer = Layer {
    lines,
    box: box_around(lines.flat_map(line => line)),
    fill: :blank,
    stroke: :blank,
    width,
  }

  if opacity > 0.9 {
    (layer.fill, layer.stroke) = (color_of(fill), color_of(stroke))
  }

  layer
}

pub fn layers_of(shapes: [Shape]) -> List<Layer> {
  shapes.map(it => Layer(it.path, it.transform, it.fill, it.stroke, it.width, it.opacity))
}

fn box_around(points: [Point]) -> Bounds {
  var low = points[0], high = points[0]
  for point in points {
    low = Point(min(low.x, point.x), min(low.y, point.y))
    high = Point(max(high.x, point.x), max(high.y, point.y))
  }

  Bounds { left: low.x, top: low.y, width: high.x - low.x, height: high.y - low.y }
}

fn color_of(paint: Str) -> Color {
  if paint == "none" { return :blank }
  code = paint[1..].parse_digits(16) else panic("{paint} isn't a color")
  (red, green, blue) = (code >> 16, (code >> 8) & 255, code & 255)
  most = max(red, max(green, blue))
  spread = max(1, most - min(red, min(green, blue)))
  hue = if most == red {
    (60 * (green - blue) / spread).floor_mod(360)
  } else if most == green {
    120 + 60 * (blue - red) / spread
  } else {
    240 + 60 * (red - green) / spread
  }

  color_named(hue, 100 * spread / max(1, most), 100 * most / 255)
}

// The hue is in degrees, and the others are percentages.
table color_named(hue: Int, saturation: Int, brightness: Int) -> Color {
  _         | _        | 0..=39   => :dark
  _         | 0..=7    | 90..=100 => :white
  _         | 0..=19   | 90..=100 => :cream
  _         | 0..=19   | _        => :gray
  12..=29   | _        | 0..=79   => :russet
  12..=39   | 65..=100 | _        => :orange
  40..=64   | 65..=100 | _        => :yellow
  12..=64   | _        | _        => :sandy
  65..=169  | _        | _        => :green
  170..=249 | _        | _        => :blue
  250..=319 | _        | _        => :violet
  _         | 65..=100 | _        => :red
  _         | _        | _        => :pink
}

pub fn color_at(layers: [Layer], point: Point) -> Color {
  for layer in reverse layers {
    if not layer.is_near(point) { continue }
    if layer.stroke != :blank and layer.edge_covers(point) { return layer.stroke }
    if layer.fill != :blank and layer.surrounds(point) { return layer.fill }
  }

  :blank
}

fn Layer.is_near(self, point: Point) -> Bool {
  -@width <= point.x - @box.left <= @box.width + @width
    and -@width <= point.y - @box.top <= @box.height + @width
}

fn Layer.edge_covers(self, point: Point) -> Bool {
  for line in @lines {
    for i in 1..line.size {
      (a, b) = (line[i - 1], line[i])
      (across, down) = (b.x - a.x, b.y - a.y)
      if (point.y - a.y).abs() > down.abs() + @width or a == b { continue }
      share = ((point.x - a.x) * across + (point.y - a.y) * down) / (across * across + down * down)
      if point.distance_to(between(a, b, share.clamp(0.0, 1.0))) <= @width / 2.0 { return true }
    }
  }

  false
}

// By SVG's rule, a point is inside a path that winds around it.
fn Layer.surrounds(self, point: Point) -> Bool {
  var winding = 0
  for line in @lines {
    var a = line[line.size - 1]
    for b in line {
      is_level = (a.y <= point.y) != (b.y <= point.y)
      if is_level and between(a, b, (point.y - a.y) / (b.y - a.y)).x > point.x {
        winding += if b.y > a.y { 1 } else { -1 }
      }

      a = b
    }
  }

  winding != 0
}

// An unbroken piece of one color.
pub data Blot { color: Color, area: Int, width: F64, height: F64 }

// The blots inside a window, which is given by its left, top, right and bottom in the frame.
pub fn blots(layers: [Layer], frame: Frame, window: (Int, Int, Int, Int)) -> List<Blot> {
  var unvisited = Map<(Int, Int), Color>(), found = List<Blot>()
  for x in window.0..=window.2 {
    for y in window.1..=window.3 {
      unvisited[(x, y)] = color_at(layers, frame.point(F64(x), F64(y)))
    }
  }

  for start in unvisited.keys() {
    color = unvisited.swap_remove(start) else continue
    var waiting: List<(Int, Int)> = [start], inside = List<Point>()
    while waiting.pop() is some((x, y)) {
      inside.push(Point(F64(x), F64(y)))
      for next in [(x - 1, y), (x + 1, y), (x, y - 1), (x, y + 1)] {
        if unvisited.get(next) != color { continue }
        _ = unvisited.swap_remove(next)
        waiting.push(next)
      }
    }

    box = box_around(inside)
    found.push(Blot { color, area: inside.size, width: box.width + 1.0, height: box.height + 1.0 })
  }

  found
}

// These are CSS's gold, crimson, tan, sienna, pink, rebeccapurple, black and white.
expect ["#ffd700", "#dc143c", "#d2b48c", "#a0522d", "#ffc0cb", "#663399", "#000000", "#ffffff"].map(
  paint => color_of(paint)
) == [:yellow, :red, :sandy, :russet, :pink, :violet, :dark, :white]

test "later paint hides earlier paint, unless it can be seen through" {
  layers = layers_of([
    shapes.patch("M0.5 0.5 h9 v4 h-9Z", "#ff0000"),
    shapes.line("M4 0 V9", "#0000ff"),
    shapes.patch("M0 0 h20 v20 h-20Z", "#00ff00", opacity: 0.3),
  ])

  expect [2.0, 4.0, 12.0].map(x => color_at(layers, Point(x, 2.0))) == [:red, :blue, :blank]
  seen = blots(layers, Frame { origin: Point(0.0, 0.0) }, (1, 1, 9, 4))
  expect seen.map(blot => (blot.color, blot.area)) == [(:red, 12), (:blue, 4), (:red, 20)]
}

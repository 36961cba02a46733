// Reads SVG's paths and transforms as a browser does, so that tests can tell where paint lands.
import math { pi }
import ./shapes { Point }

const steps_in_a_curve = 8

// Each subpath, as the corners of a line that follows it closely.
pub fn trace_path(path: Str, transform: Str) -> List<List<Point>> {
  var lines = List<List<Point>>(), pen = Point(0.0, 0.0)
  for (letter, numbers) in commands(path) {
    origin = if letter is 'a'..='z' { pen } else { Point(0.0, 0.0) }
    corners: List<Point> = match letter {
      'Z' | 'z' => [lines[lines.size - 1][0]]
      'H' | 'h' => numbers.map(x => Point(origin.x + x, pen.y))
      'V' | 'v' => numbers.map(y => Point(pen.x, origin.y + y))
      'M' | 'm' | 'L' | 'l' => points(numbers, origin)
      'Q' | 'q' if numbers.size == 4 => curve([pen] + points(numbers, origin))
      'C' | 'c' if numbers.size == 6 => curve([pen] + points(numbers, origin))
      'A' | 'a' if numbers.size == 7 => arc(pen, points(numbers[5..], origin)[0], numbers)
      else => panic("can't trace {path}")
    }

    if letter is 'M' | 'm' { lines.push([]) }
    lines[lines.size - 1].extend(corners)
    pen = corners[corners.size - 1]
  }

  for step in transform.split(')').list().reversed() {
    (name, some(arguments)) = step.trim().cut('(') else continue
    numbers = numbers_in(arguments)
    lines = lines.map(line => line.map(point => transformed(point, name, numbers)))
  }

  lines
}

fn commands(path: Str) -> List<(u8, List<F64>)> {
  var found = List<(u8, List<F64>)>(), end = path.size
  for i in reverse 0..path.size {
    if path[i] is 'A'..='Z' | 'a'..='z' {
      found.push((path[i], numbers_in(path[i + 1..end])))
      end = i
    }
  }

  found.reversed()
}

fn numbers_in(text: Str) -> List<F64> {
  text.words().list().map(word => word.to_float() else panic("{word} isn't a number"))
}

fn points(numbers: [F64], origin: Point) -> List<Point> {
  List.filled_by(
    numbers.size / 2,
    i => Point(origin.x + numbers[2 * i], origin.y + numbers[2 * i + 1]),
  )
}

pub fn between(a: Point, b: Point, share: F64) -> Point {
  Point(a.x + (b.x - a.x) * share, a.y + (b.y - a.y) * share)
}

fn curve(controls: [Point]) -> List<Point> {
  List.filled_by(steps_in_a_curve, i => on_curve(controls, F64(i + 1) / F64(steps_in_a_curve)))
}

fn on_curve(controls: [Point], share: F64) -> Point {
  if controls is [only] { return only }
  on_curve(
    List.filled_by(controls.size - 1, i => between(controls[i], controls[i + 1], share)),
    share,
  )
}

// This works on a circle of radius 1, and then stretches that into the ellipse.
fn arc(from: Point, to: Point, numbers: [F64]) -> List<Point> {
  (across, down, is_large, is_clockwise) =
    (numbers[0], numbers[1], numbers[3] > 0.0, numbers[4] > 0.0)
  (a, b) = (Point(from.x / across, from.y / down), Point(to.x / across, to.y / down))
  chord = a.distance_to(b)
  side = if is_large == is_clockwise { -1.0 } else { 1.0 }
  offset = side * max(0.0, 1.0 - chord * chord / 4.0).sqrt() / chord
  center = Point((a.x + b.x) / 2.0 - offset * (b.y - a.y), (a.y + b.y) / 2.0 + offset * (b.x - a.x))

  start = (a.y - center.y).atan2(a.x - center.x)
  var turn = (b.y - center.y).atan2(b.x - center.x) - start
  if is_clockwise and turn < 0.0 { turn += 2.0 * pi }
  if not is_clockwise and turn > 0.0 { turn -= 2.0 * pi }
  List.filled_by(steps_in_a_curve, i => {
    angle = start + turn * F64(i + 1) / F64(steps_in_a_curve)
    Point(across * (center.x + angle.cos()), down * (center.y + angle.sin()))
  })
}

fn transformed(point: Point, name: Str, numbers: [F64]) -> Point {
  match name {
    "translate" => Point(point.x + numbers[0], point.y + numbers[1])
    "scale" => Point(point.x * numbers[0], point.y * numbers[1])
    "rotate" => {
      (sin, cos) = ((numbers[0] * pi / 180.0).sin(), (numbers[0] * pi / 180.0).cos())
      Point(point.x * cos - point.y * sin, point.x * sin + point.y * cos)
    }
    else => panic("can't follow {name}")
  }
}

fn traced(path: Str, transform: Str = "") -> List<List<Text>> {
  trace_path(path, transform).map(line => line.map(point => point.text()))
}

expect traced("M1 2 h3 V5Z m1 1 l2 2")
  == [["1.0 2.0", "4.0 2.0", "4.0 5.0", "1.0 2.0"], ["2.0 3.0", "4.0 5.0"]]

expect traced("M1 1", "translate(10 20) rotate(90) scale(2 3) ") == [["7.0 22.0"]]

// These are the middles of a curve, a half circle and three quarters of one.
expect traced("M0 0 Q4 8 8 0")[0][4] == "4.0 4.0"
expect traced("M0 0 A5 3 0 0 0 10 0")[0][4] == "5.0 3.0"
expect traced("M0 10 A10 10 0 1 1 10 0")[0][4] == "-7.1 -7.1"

// Pictures are lists of shapes, so that they can be tested, shown or saved without a browser.
import math { pi }

pub const ink: Literal = "#33291f"
pub const white: Literal = "#fffdf6"
pub const paper: Literal = "#faf4e4"

// As in SVG, y points down.
pub data Point { x: F64, y: F64 }

pub fn Point.new(x: F64, y: F64) -> Point { Point { x, y } }
pub fn Point.distance_to(self, other: Point) -> F64 { (@x - other.x).hypot(@y - other.y) }
pub fn Point.text(self) -> Text { "{@x.to_fixed(1)} {@y.to_fixed(1)}" }

pub data Bounds { left: F64, top: F64, width: F64, height: F64 }

// This is the form that a viewBox takes.
pub fn Bounds.text(self) -> Text { "{@left} {@top} {@width} {@height}" }

pub data Shape {
  path: Text,
  fill: Literal = "none",
  stroke: Literal = "none",
  width: F64 = 1.0,
  opacity: F64 = 1.0,
  transform: Text = "",
}

pub fn patch(path: Str, fill: Literal, opacity: F64 = 1.0) -> Shape {
  Shape { path, fill, opacity }
}

pub fn outlined(path: Str, fill: Literal) -> Shape { Shape { path, fill, stroke: ink } }

pub fn line(path: Str, stroke: Literal = ink, width: F64 = 1.0, opacity: F64 = 1.0) -> Shape {
  Shape { path, stroke, width, opacity }
}

// A faint pen stroke, such as the edge of a feather.
pub fn hairline(path: Str) -> Shape { line(path, width: 0.7, opacity: 0.55) }

pub fn oval(x: F64, y: F64, across: F64, down: F64) -> Text {
  half = "A{across} {down} 0 0 0"
  (left, right) = (Point(x - across, y).text(), Point(x + across, y).text())
  "M{left} {half} {right} {half} {left}Z"
}

pub fn circle(x: F64, y: F64, radius: F64) -> Text { oval(x, y, radius, radius) }

pub fn dots(centers: [(Int, Int)], radius: F64) -> Text {
  centers.map(((x, y)) => circle(F64(x), F64(y), radius)).join(" ")
}

// Where a drawing goes inside a larger one.
pub data Frame { origin: Point, degrees: F64 = 0.0, scale: F64 = 1.0, is_mirrored: Bool = false }

fn Frame.scale_across(self) -> F64 {
  if @is_mirrored { -@scale } else { @scale }
}

pub fn Frame.point(self, x: F64, y: F64) -> Point {
  angle = @degrees * pi / 180.0
  (across, down) = (x * @scale_across(), y * @scale)
  Point(
    @origin.x + across * angle.cos() - down * angle.sin(),
    @origin.y + across * angle.sin() + down * angle.cos(),
  )
}

pub fn Frame.place(self, take shapes: List<Shape>) -> List<Shape> {
  outer = "translate({@origin.text()}) rotate({@degrees}) scale({@scale_across()} {@scale}) "
  for edit shape in shapes { shape.transform = outer + shape.transform }
  shapes
}

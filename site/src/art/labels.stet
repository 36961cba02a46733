// Lays out the pointers around a bird.
import math { pi }
import ../rules/look { Feature, Look }
import ../rules/wording { words }
import ./pose { Pose }
import ./shapes { Frame, Point, Shape, ink, line, paper, patch }

pub const font_size = 19.0

pub data Label { feature: Feature, center: Point, target: Point }

// The spot on the bird that a pointer to this feature touches.
pub fn target_of(feature: Feature, look: Look) -> Point {
  pose = Pose(look)
  has_long_neck = look.neck == :long
  match feature {
    :plumage(_) => pose.body.point(0.0, -28.0)
    :bill(:fine) => pose.head.point(26.0, -1.0)
    :bill(:cone | :hooked | :flat) => pose.head.point(32.0, 0.0)
    :bill(:huge) => pose.head.point(50.0, -8.0)
    :bill(_) => pose.head.point(48.0, 3.0)
    :legs(_) => Point(8.0 - pose.leg_length / 16.0, -0.6 * pose.leg_length)
    :leg_color(_) => Point(-11.0 - pose.leg_length / 32.0, -0.35 * pose.leg_length)
    :neck(:long) => pose.body.point(43.0, -54.0)
    :neck(:short) => pose.body.point(21.0, -35.0)
    :tail(:cocked) => pose.tail.point(-22.0, -38.0)
    :tail(:streamers) => pose.tail.point(-74.0, -33.0)
    :tail(:pointed) => pose.tail.point(-52.0, 0.0)
    :tail(_) => pose.tail.point(-31.0, 0.0)
    :crest(:bare) => pose.head.point(0.0, -20.0)
    :crest(:plumes) => pose.head.point(-30.0, -23.0)
    :crest(:curl) => pose.head.point(-1.0, -36.0)
    :crest(_) => pose.head.point(0.0, -32.0)
    :throat(_) => if has_long_neck {
      pose.body.point(55.0, -58.0)
    } else {
      pose.body.point(50.0, -9.0)
    }
    :wing(:barred) => pose.body.point(-19.0, -8.0)
    :wing(_) => pose.body.point(-14.0, -4.0)
    :breast(_) => pose.body.point(39.0, 12.0)
    :face(:cheek) => pose.head.point(-11.0, 3.0)
    :face(:mask) => pose.head.point(-11.0, -4.0)
    :face(_) => pose.head.point(-1.0, -7.0)
  }
}

// The spots around a bird that are clear of it, whatever its bill, tail and crest.
fn clearings(look: Look) -> List<Point> {
  pose = Pose(look)
  (body, head) = (pose.body.origin, pose.head.origin)
  low = if look.legs == :stilts { -42.0 } else { 29.0 }
  [
    Point(-108.0, body.y - 66.0),
    Point(head.x - 100.0, head.y - 48.0),
    Point(116.0, head.y - 48.0),
    Point(118.0, body.y + 12.0),
    Point(92.0, low),
    Point(-92.0, low),
  ]
}

// Gives each mark a clearing of its own, with no arrow through another's words, and then with as
// little line as possible in all.
pub fn labels_for(look: Look, marks: [Feature]) -> List<Label> {
  all_layouts(look, marks, clearings(look)).min_by(
    layout => (
      layout.any(label => layout.any(other => other != label and label.runs_through(other))),
      layout.sum(label => label.awkwardness()),
    )
  ) else panic("there are more marks than clearings")
}

fn all_layouts(look: Look, marks: [Feature], free: [Point]) -> List<List<Label>> {
  feature = marks.first() else return [[]]
  target = target_of(feature, look)
  free.flat_map(center => {
    others = all_layouts(look, marks[1..], free.filter(other => other != center))
    others.map(rest => [Label { feature, center, target }] + rest)
  })
}

// The arrow misses the other's words if it stays to one side of them, across, down or along itself.
fn Label.runs_through(self, other: Label) -> Bool {
  reach = other.reach()
  half = Point((@target.x - @center.x) / 2.0, (@target.y - @center.y) / 2.0)
  gap = Point(@center.x + half.x - other.center.x, @center.y + half.y - other.center.y)
  gap.x.abs() <= reach.x + half.x.abs()
    and gap.y.abs() <= reach.y + half.y.abs()
    and (gap.x * half.y - gap.y * half.x).abs() <= reach.x * half.y.abs() + reach.y * half.x.abs()
}

// A pointer that would cover the eye, cross the bill or be too short to see counts as a long one.
fn Label.awkwardness(self) -> F64 {
  is_in_the_way = match @feature {
    :face(_) => @center.x > @target.x
    :throat(_) => @center.x < @target.x or @center.y < @target.y
    else => false
  }

  length = @center.distance_to(@target)
  is_cramped = length - @center.distance_to(@edge()) < 20.0
  length + (if is_in_the_way or is_cramped { 200.0 } else { 0.0 })
}

pub fn Label.text(self) -> Literal { words(@feature).label }

// Half the width and half the height of the words. Fonts differ, so it's an estimate.
fn Label.reach(self) -> Point {
  Point(F64(@text().size) * font_size * 0.22 + 4.0, font_size * 0.62)
}

// Where the line from the middle of the words to the target comes out of them.
fn Label.edge(self) -> Point {
  (across, down) = (@target.x - @center.x, @target.y - @center.y)
  share = 1.0 / max(across.abs() / @reach().x, down.abs() / @reach().y)
  Point(@center.x + across * share, @center.y + down * share)
}

// The arrow has a pale edge, so that it shows against black feathers.
pub fn Label.arrow(self) -> List<Shape> {
  degrees = (@target.y - @center.y).atan2(@target.x - @center.x) * 180.0 / pi
  shaft = "M{(-@edge().distance_to(@target)).to_fixed(1)} 0 H-5"
  tip = "M0 0 L-9 -3 L-7 0 L-9 3Z"
  Frame { origin: @target, degrees: degrees.round() }.place([
    line("{shaft} {tip}", paper, 2.6, opacity: 0.85),
    line(shaft, width: 1.1),
    patch(tip, ink),
  ])
}

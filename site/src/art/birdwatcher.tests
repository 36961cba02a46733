// Identifies a bird's features from its picture alone, as someone using the key has to. It goes by
// what the words mean, and shares no table with the drawings or the wording.
import math { pi }
import ../rules/look { Part }
import ./easel { Blot, Color, Layer, blots, color_at }
import ./shapes { Frame, Point }

// A feature, in the words of a pointer and in those of a question.
pub data Sighting { label: Text, phrase: Text }

// Each feature is judged by itself, so a drawing that could be taken for two forms gives both.
pub fn sightings(layers: [Layer]) -> List<Sighting> {
  bird = Watched(layers)
  signs = bird.back_signs()
    + bird.bill_signs()
    + bird.build_signs()
    + bird.tail_signs()
    + bird.crest_signs()
    + bird.throat_signs()
    + bird.wing_signs()
    + bird.breast_signs()
    + bird.face_signs()
    + bird.leg_color_signs()
  signs.filter(sign => sign.is_seen).map(sign => sign.sighting)
}

// The part of the bird that an arrow touches, if its tip is here.
pub fn part_at(layers: [Layer], tip: Point) -> Part? {
  if blots(layers, Frame { origin: tip }, (-2, -2, 2, 2)).all(it => it.color == :blank) {
    return none
  }

  bird = Watched(layers)
  (on_head, on_body) = (seen_from(bird.head, tip), seen_from(bird.body, tip))
  if on_head.x > 20.0 and on_head.y.abs() < 20.0 { return :bill }
  if on_head.y < -18.0 { return :crest }
  if on_head.x.hypot(on_head.y) < 16.0 { return :face }
  if on_head.x > -8.0 and on_head.y < 40.0 { return :throat }
  if on_body.x < -60.0 { return :tail }
  if on_body.y > 33.0 { return :legs }
  if on_body.x > 12.0 and on_body.y < -30.0 { return :neck }
  if on_body.y < -23.0 { return :plumage }
  if on_body.x < 20.0 and on_body.y < 12.0 { :wing } else { :breast }
}

fn seen_from(frame: Frame, point: Point) -> Point {
  Frame { origin: Point(0.0, 0.0), degrees: -frame.degrees, scale: 1.0 / frame.scale }.point(
    point.x - frame.origin.x,
    point.y - frame.origin.y,
  )
}

data Sign { sighting: Sighting, is_seen: Bool }

fn Sign.new(label: Str, phrase: Str, is_seen: Bool) -> Sign {
  Sign { sighting: Sighting { label, phrase }, is_seen }
}

data Watched { layers: List<Layer>, head: Frame, body: Frame, tail: Frame, belly_height: F64 }

// The bird stands at the origin, facing right. Its head is found by its iris, and its body by the
// cream of its belly.
fn Watched.new(layers: [Layer]) -> Watched {
  iris = layers.last_where(layer => layer.fill == :sandy and layer.box.width < 9.0)?.box
    else panic("it has no eye")
  scale = iris.width / 8.0
  head = Frame { origin: Point(iris.left - 2.0 * scale, iris.top + 9.0 * scale), scale }

  belly_height = List
      .filled_by(100, i => 13.0 + F64(i))
      .first_where(height => color_at(layers, Point(4.0, -height)) == :cream)
    else panic("it has no belly")
  body = Frame { origin: Point(0.0, -belly_height - 30.0), degrees: -15.0 }
  Watched { layers, head, body, tail: Frame { origin: body.point(-57.0, 0.0) }, belly_height }
}

fn Watched.color(self, point: Point) -> Color { color_at(@layers, point) }

// A stretch of a line that has paint on it.
data Stretch { from: Int, to: Int }

fn Stretch.size(self) -> Int { @to - @from + 1 }
fn Stretch.middle(self) -> Int { (@from + @to) / 2 }

fn Watched.stretches(self, from: Int, to: Int, point_at: fn(F64) -> Point) -> List<Stretch> {
  var found = List<Stretch>()
  for at in from..=to {
    if @color(point_at(F64(at))) == :blank { continue }
    if found.last()?.to == at - 1 {
      found[found.size - 1].to = at
    } else {
      found.push(Stretch { from: at, to: at })
    }
  }

  found
}

// The degrees go clockwise from straight up.
fn on_circle(frame: Frame, radius: F64, degrees: F64) -> Point {
  frame.point(radius * (degrees * pi / 180.0).sin(), -radius * (degrees * pi / 180.0).cos())
}

// The blots that are too big to be specks.
fn Watched.marks(self, frame: Frame, window: (Int, Int, Int, Int)) -> List<Blot> {
  blots(@layers, frame, window).filter(blot => blot.area >= 5)
}

fn is_spot(blot: Blot) -> Bool { blot.area >= 15 and blot.width <= 7.0 and blot.height <= 7.0 }

fn Watched.back_signs(self) -> List<Sign> {
  color = @color(@body.point(2.0, -27.0))
  [
    Sign("sandy back", "a sandy back", color == :sandy),
    Sign("russet back", "a russet back", color == :russet),
    Sign("green back", "a green back", color == :green),
    Sign("blue back", "a blue back", color == :blue),
    Sign("violet back", "a violet back", color == :violet),
    Sign("pink back", "a pink back", color == :pink),
  ]
}

fn Watched.bill_signs(self) -> List<Sign> {
  // These go from the base to the tip, two units apart.
  slices = List
    .filled_by(36, i => 22.0 + 2.0 * F64(i))
    .filter_map(x => @stretches(-24, 32, y => @head.point(x, y)).first())
  [base, .., tip] = slices else return []
  (length, middle, near_tip) =
    (2 * slices.size, slices[slices.size / 2], slices[slices.size * 4 / 5])
  arch = (base.middle() + tip.middle()) / 2 - middle.middle()
  color = @color(@head.point(22.0, F64(base.from) + 2.0))
  (is_short, is_long, is_straight) = (length < 24, length > 40, arch.abs() <= 2)
  [
    Sign("tiny bill", "a tiny, fine bill", length < 14 and base.size() < 8),
    Sign("conical bill", "a stout, conical bill", is_short and base.size() > 14 and tip.to < 6),
    Sign("hooked bill", "a short, hooked bill", is_short and tip.to > middle.to + 4),
    Sign("huge bill", "a huge, deep bill", is_long and middle.size() > 20),
    Sign("sickle bill", "a thin, down-curved bill", is_long and middle.size() < 14 and arch > 4),
    Sign(
      "dagger bill",
      "a yellow dagger of a bill",
      is_long and is_straight and base.size() > 10 and color == :yellow,
    ),
    Sign(
      "needle bill",
      "a long, red needle of a bill",
      is_long and is_straight and base.size() <= 10 and color == :red,
    ),
    Sign("upturned bill", "an upturned bill", arch < -4 and tip.to < base.from),
    Sign("spoon bill", "a spoon-tipped bill", is_long and near_tip.size() > middle.size() + 6),
    Sign(
      "duck's bill",
      "a flat bill like a duck's",
      not is_short and not is_long and is_straight and near_tip.size() >= 8,
    ),
  ]
}

fn Watched.build_signs(self) -> List<Sign> {
  neck = @body.origin.y - @head.origin.y
  [
    Sign("stilt legs", "very long legs, like stilts", @belly_height > 75.0),
    Sign("stubby legs", "short, stubby legs", @belly_height < 22.0),
    Sign("medium legs", "legs of medium length", 35.0 < @belly_height < 55.0),
    Sign("long neck", "a long neck", neck > 85.0),
    Sign("short neck", "a short neck", neck < 55.0),
  ]
}

fn Watched.tail_slice(self, behind: F64) -> List<Stretch> {
  @stretches(-55, 24, y => @tail.point(-behind, y))
}

fn Watched.tail_signs(self) -> List<Sign> {
  (near, far, farthest) = (@tail_slice(33.0), @tail_slice(54.0), @tail_slice(78.0))
  stump = near.first() else Stretch { from: 0, to: 0 }
  [
    Sign("forked tail", "a forked tail", far.size == 2),
    Sign("tail streamers", "three tail streamers", farthest.size == 3),
    Sign("cocked tail", "a tail that's cocked up", far.is_empty() and stump.to < -25),
    Sign(
      "pointed tail",
      "a tail with a single point",
      far is [only] and only.size() < stump.size() - 3,
    ),
    Sign(
      "square tail",
      "a short, square tail",
      far.is_empty() and stump.size() > 17 and stump.to > 0,
    ),
  ]
}

fn Watched.over_head(self, radius: F64) -> List<Stretch> {
  @stretches(-98, 45, degrees => on_circle(@head, radius, degrees))
}

fn Watched.crest_signs(self) -> List<Sign> {
  (low, high, far) = (@over_head(26.0), @over_head(43.0), @over_head(57.0))
  is_wide = high.sum(stretch => stretch.size()) > 55
  spread = low.sum(stretch => stretch.size())
  [
    Sign(
      "spiky crest",
      "a spiky crest",
      spread > 50 and high.count(it => it.to > -60 and it.size() < 12) >= 2 and not is_wide,
    ),
    Sign("head plumes", "plumes trailing from its head", far.count(it => it.to < -50) >= 2),
    Sign("fan crest", "a crest like a fan", spread > 100 and is_wide),
    Sign("curled topknot", "a curled topknot", spread < 30 and high is [top] and top.to > 20),
    Sign("smooth head", "a smooth, crestless head", low.is_empty()),
  ]
}

fn Watched.throat_signs(self) -> List<Sign> {
  colors = @marks(@head, (-10, 18, 16, 36)).filter(it => it.area > 90).map(it => it.color)
  [
    Sign("scarlet throat", "a scarlet throat", colors.has(:red)),
    Sign("golden throat", "a golden throat", colors.has(:yellow)),
    Sign("black throat", "a black throat", colors.has(:dark)),
    Sign(
      "plain throat",
      "an unmarked throat",
      colors.has(:cream) and not colors.any(it => it is :red | :yellow | :dark),
    ),
  ]
}

fn Watched.wing_signs(self) -> List<Sign> {
  marks = @marks(@body, (-30, -14, 14, 9)).filter(it => it.color is :white | :yellow)
  white = marks.filter(it => it.color == :white)
  [
    Sign(
      "wing bars",
      "two white wing bars",
      white.count(it => it.height > 2.0 * it.width) == 2 and white.size == 2,
    ),
    Sign("wing spots", "white spots on its wing", white.count(is_spot) >= 5),
    Sign(
      "wing patch",
      "a yellow patch on its wing",
      marks.any(it => it.color == :yellow and it.area > 300),
    ),
    Sign("plain wing", "an unmarked wing", marks.is_empty()),
  ]
}

fn Watched.breast_signs(self) -> List<Sign> {
  // The window lies along the breast, between the wing and the outline.
  breast = Frame { origin: @body.point(27.0, 14.0), degrees: -52.0 }
  marks = @marks(breast, (-18, -7, 18, 7)).filter(it => it.color == :dark)
  [
    Sign(
      "breast streaks",
      "a streaked breast",
      marks.count(it => it.width >= 2.0 * it.height and it.width > 6.0) >= 3,
    ),
    Sign("breast spots", "round spots on its breast", marks.count(is_spot) >= 3),
    Sign("breast band", "a dark band across its breast", marks is [band] and band.area > 100),
    Sign("plain breast", "an unmarked breast", marks.is_empty()),
  ]
}

fn Watched.face_signs(self) -> List<Sign> {
  eye = Frame { ..@head, origin: @head.point(6.0, -5.0) }
  ring = List.filled_by(8, i => @color(on_circle(eye, 5.5, 45.0 * F64(i))))
  (temple, cheek) = (@color(@head.point(-7.0, -6.0)), @color(@head.point(-5.0, 8.0)))
  crown = @color(@head.point(0.0, -17.0))
  [
    Sign("black mask", "a black mask", (ring + [temple]).all(it => it == :dark)),
    Sign("eye ring", "a white eye ring", ring.all(it => it == :white)),
    Sign("white cheek", "a white cheek", cheek == :white),
    Sign("plain face", "an unmarked face", (ring + [temple, cheek]).all(it => it == crown)),
  ]
}

fn Watched.leg_color_signs(self) -> List<Sign> {
  shins = Frame { origin: Point(0.0, -@belly_height / 2.0) }
  colors = @marks(shins, (-18, -3, 18, 3)).map(it => it.color)

  // Legs of any color have a dark outline.
  (is_red, is_yellow) = (colors.has(:red), colors.has(:yellow))
  [
    Sign("red legs", "red legs", is_red),
    Sign("yellow legs", "yellow legs", is_yellow),
    Sign("dark legs", "dark legs", colors.has(:dark) and not is_red and not is_yellow),
  ]
}

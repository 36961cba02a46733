// The trunk, with its neck and its markings. It's drawn level, around the origin.
import ../rules/look { Breast, Look, Neck, Throat, Wing }
import ./paints { Coat, black, cream, gold, scarlet }
import ./shapes { Point, Shape, dots, ink, line, outlined, patch, white }

const back = "M-62 -8 C-40 -16 -20 -29 4 -31"
const belly = "C46 18 30 32 4 32 C-26 32 -44 12 -62 6"

// `nape` goes on from the back and over the head, as far as `chin`. `front` goes from there to the
// belly, and `side` is the edge of the pale underparts, on their way back up.
data NeckLines { nape: Str, chin: Str, front: Str, side: Str, bib: Str }

table neck_lines(neck: Neck) -> NeckLines {
  :short => NeckLines {
    nape: "C16 -32 22 -40 29.9 -48.1 A20 20 0 0 1",
    chin: "60.4 -22.5",
    front: "C56 -16 53 -12 51 -4",
    side: "C30 -12 46 -16 57 -27",
    bib: "C56 -16 53 -12 51 -4 L49.4 2 C40 1 33 -6 33 -15 C42 -16 50 -20 57 -28",
  }
  :long  => NeckLines {
    nape: "C16 -32 26 -25 34 -31 C45 -40 37 -62 45.6 -92.4 A17 17 0 1 1",
    chin: "70.5 -73.3",
    front: "C62 -68 57 -66 57 -54 C57 -38 56 -24 51 -4",
    side: "C40 -14 49 -26 49 -52 C49 -70 58 -76 74 -81",
    bib: "C62 -68 57 -66 57 -54 L56.7 -40 C47 -45 43 -58 47 -68 C52 -75 62 -77 75 -82",
  }
}

pub fn trunk(look: Look, coat: Coat) -> List<Shape> {
  neck = neck_lines(look.neck)
  outline = "{back} {neck.nape} {neck.chin} {neck.front} {belly}"
  var shapes: List<Shape> = [
    patch(outline, coat.back),
    patch("M{neck.chin} {neck.front} {belly} L-30 -2 L18 -10 {neck.side}Z", cream),
    patch("M51 -4 {belly} L-20 4 C0 30 36 26 51 -4Z", coat.back, opacity: 0.25),
    line("M-34 -16 Q-14 -27 8 -27", coat.light, 2.5, opacity: 0.6),
  ]

  if throat_color(look.throat) is some(color) {
    shapes.push(patch("M{neck.chin} {neck.bib}Z", color))
  }

  shapes + breast_marking(look.breast) + [line(outline, width: 1.3)] + wing(look.wing, coat)
}

table throat_color(throat: Throat) -> Literal? {
  :scarlet => scarlet
  :golden  => gold
  :black   => black
  :plain   => none
}

const breast_spots: List<(Int, Int)> = [
  (28, -3), (35, 4), (42, 8), (26, 8), (33, 14), (18, 15), (24, 21), (8, 20), (14, 26), (-3, 20),
  (2, 27), (-13, 22),
]

table breast_marking(breast: Breast) -> List<Shape> {
  :streaked => [line(breast_spots.map(((x, y)) => streak(x, y)).join(" "), "#5c3d26", 1.5)]
  :speckled => [patch(dots(breast_spots, 2.5), ink)]
  :banded   => [patch("M46.7 8.2 Q44 14 39.8 18.2 C30 16 20 10 14 3 L20 -7 C27 2 37 7 46.7 8.2Z", ink)]
  :plain    => []
}

// A streak follows the curve of the belly, so it lies square to the line from the body's middle.
fn streak(x: Int, y: Int) -> Text {
  angle = F64(2 * y + 8).atan2(F64(x))
  (across, down) = (-8.0 * angle.sin(), 8.0 * angle.cos())
  "M{Point(F64(x) - across / 2.0, F64(y) - down / 2.0).text()} l{Point(across, down).text()}"
}

fn wing(form: Wing, coat: Coat) -> List<Shape> {
  outline =
    "M21 -11 C18 -25 -4 -25 -22 -19 C-40 -13 -56 -4 -72 3 C-54 9 -30 17 -8 14 C11 12 24 3 21 -11Z"
  feathers: List<Shape> = [
    patch(outline, coat.wing),
    line(
      "M-24 -12 Q-42 -6 -58 0 M-22 -4 Q-42 2 -64 3 M-20 3 Q-36 8 -52 7 M-14 9 Q-26 12 -38 11",
      coat.light,
      0.9,
      opacity: 0.6,
    ),
    line(
      "M8 -18 q-9 4 -1 8 q-9 5 0 8 q-7 6 2 8 M-8 -18 q-12 6 -2 8 q-12 7 0 8 q-10 8 2 9",
      coat.light,
      0.9,
      opacity: 0.4,
    ),
  ]

  feathers + wing_marking(form) + [line(outline)]
}

const wing_spots: List<(Int, Int)> = [
  (10, -13), (11, -1), (-2, -16), (0, -6), (0, 6), (-13, -12), (-11, -1), (-14, 8), (-25, -9),
  (-24, 2), (-37, -2),
]

table wing_marking(form: Wing) -> List<Shape> {
  :barred  => [
    patch(
      "M3 -22.5 Q-5 -6 4 11.6 L-2 13 Q-11 -6 -3 -22.7Z M-13 -21.4 Q-21 -4 -13 14.4 L-19 14.4 Q-27 -3 -19 -19.9Z",
      white,
    ),
  ]
  :spotted => [patch(dots(wing_spots, 2.7), white)]
  :flash   => [outlined("M2 -10 Q-14 -14 -42 -1 Q-22 10 -2 7 Q7 -1 2 -10Z", gold)]
  :plain   => []
}

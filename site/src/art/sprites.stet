// A small picture for each dial, about 20 across and centered on the origin.
import ../rules/habitat { Dial }
import ./paints { gold }
import ./shapes { Shape, circle, dots, ink, line, oval, patch, white }

pub fn sprite(dial: Dial) -> List<Shape> {
  match dial {
    :water => [patch("M0 -10 C4 -3 7 0 7 4 A7 6.5 0 0 1 -7 4 C-7 0 -4 -3 0 -10Z", "#6ba6bd")]
    :grass => [
      patch(
        "M-4 10 Q-4 0 -10 -6 Q-2 -2 -1 4 Q-2 -4 1 -11 Q2 -3 2 4 Q4 -2 10 -5 Q4 1 4 10Z",
        "#6f9150",
      ),
    ]
    :seeds => [
      line("M0 11 V-6", "#a88a45"),
      patch("M0 -4 Q-4 -8 0 -12 Q4 -8 0 -4", "#c9973a"),
      patch(
        [-2, 2, 6].map(y => "M0 {y} q-6 0 -6 -6 q6 1 6 6 q0 -5 6 -6 q0 6 -6 6").join(" "),
        "#c9973a",
      ),
    ]
    :fruit => [
      line("M0 -10 L-5 1 M0 -10 L5 0 M0 -10 V5", "#5f7a3e"),
      patch(dots([(-5, 1), (5, 0), (0, 6)], 4.3), "#b5384a"),
      patch(dots([(-6, 0), (4, -1), (-1, 5)], 1.0), white, opacity: 0.7),
    ]
    :nectar => [
      patch(dots([(0, -6), (6, -2), (4, 5), (-4, 5), (-6, -2)], 4.0), "#e684a6"),
      patch(circle(0.0, 0.0, 3.0), gold),
    ]
    :insects => [
      patch("M2 0 C-6 -13 4 -13 3 0 C12 -12 13 -3 3 0 C13 3 12 12 3 0 C4 13 -6 13 2 0", "#8fb4c2"),
      line("M-10 0 H7", "#3e5560", 1.8),
      patch(circle(8.0, 0.0, 2.0), "#3e5560"),
    ]
    :worms => [line("M-9 4 C-7 -6 -2 -5 0 1 C2 7 8 5 9 -4", "#c77d72", 3.2)]
    :fish => [
      patch("M11 0 C6 -7 -2 -6 -6 -1 L-11 -5 L-10 0 L-11 5 L-6 1 C-2 6 6 7 11 0Z", "#4f7f93"),
      patch(circle(6.0, -1.0, 1.1), white),
    ]
  }
}

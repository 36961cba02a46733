// Draws a whole bird.
import ../rules/look { LegColor, Look, Tail }
import ./body
import ./head
import ./paints { Coat, coat_of, gold, scarlet }
import ./pose { Pose }
import ./shapes { Bounds, Frame, Point, Shape, ink, line, outlined }

pub fn portrait(look: Look) -> List<Shape> {
  (pose, coat) = (Pose(look), coat_of(look.plumage))
  legs(pose.leg_length, look.leg_color)
    + pose.tail.place(tail(look.tail, coat))
    + pose.head.place(head.crest(look.crest, coat))
    + pose.body.place(body.trunk(look, coat))
    + pose.head.place(head.face(look.face) + head.bill(look.bill))
}

// This has room for the longest tail, bill and crest, so that all portraits are to one scale.
pub fn portrait_bounds(look: Look) -> Bounds {
  top = Pose(look).head.origin.y.round() - 52.0
  Bounds { left: -154.0, top, width: 280.0, height: 8.0 - top }
}

table leg_paint(color: LegColor) -> Literal {
  :red    => scarlet
  :yellow => gold
  :dark   => "#45403b"
}

fn legs(length: F64, color: LegColor) -> List<Shape> {
  [leg(-6.0, -10.0, length), leg(6.0, 14.0, length)].flat_map(path => [
    line(path, ink, 4.6),
    line(path, leg_paint(color), 3.0),
  ])
}

// A bird's leg bends backward at the heel, and has one toe behind.
fn leg(hip: F64, foot: F64, length: F64) -> Text {
  heel = Point((hip + foot) / 2.0 - 3.0 - length / 16.0, -0.6 * length)
  "M{hip} {-length - 6.0} L{heel.text()} L{foot} -2 l13 1 m-13 -1 l9 4 m-9 -4 l-6 2"
}

fn tail(form: Tail, coat: Coat) -> List<Shape> {
  (outline, quills) = tail_drawing(form)
  trailing: List<Shape> = if form == :streamers { streamers(coat) } else { [] }
  trailing + [outlined(outline, coat.wing), line(quills, coat.light, 0.9, opacity: 0.6)]
}

table tail_drawing(form: Tail) -> (Str, Str) {
  :square    => ("M6 -8 L-37 -10 L-38 10 L6 8Z", "M-8 -3 L-35 -4 M-8 3 L-35 4")
  :pointed   => ("M6 -8 Q-30 -10 -74 1 Q-30 11 6 8Z", "M-8 -3 L-58 0 M-8 4 L-42 4")
  :forked    => (
    "M6 -8 Q-30 -7 -66 -19 Q-50 -6 -34 0 Q-48 7 -64 19 Q-30 9 6 8Z",
    "M-8 -2 L-48 -10 M-8 2 L-46 10",
  )
  :cocked    => (
    "M10 -8 C-2 -16 -4 -38 -7 -56 Q-24 -60 -37 -45 C-26 -26 -18 -2 2 7Z",
    "M-4 -8 Q-12 -30 -16 -52 M-8 -6 Q-18 -28 -27 -48",
  )
  :streamers => ("M6 -8 Q-20 -10 -26 0 Q-20 10 6 8Z", "M-8 0 H-22")
}

// There are three, and they're thin, so that nobody takes them for a fork.
fn streamers(coat: Coat) -> List<Shape> {
  [22.0, 10.0, -2.0].flat_map(degrees => Frame { origin: Point(0.0, 0.0), degrees }.place([
    line("M-14 2 C-40 12 -54 6 -72 0", coat.wing, 1.7),
    outlined("M-70 1 C-76 -8 -88 -9 -94 -3 C-88 5 -78 5 -70 1Z", coat.back),
  ]))
}

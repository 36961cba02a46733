// A bird as the plate shows it: on a scrap of its own ground, with its food beside it.
import ../rules/bird { Bird }
import ../rules/look { Look }
import ../rules/niche { Guild }
import ./portrait { portrait }
import ./pose { Pose }
import ./shapes { Bounds, Frame, Point, Shape, line, oval, patch }
import ./sprites { sprite }

pub const figure_width = 350.0

// This has room for the labels too. Every figure is equally wide, so all are drawn to one scale.
pub fn figure_bounds(look: Look) -> Bounds {
  top = Pose(look).head.origin.y.round() - 64.0
  Bounds { left: -172.0, top, width: figure_width, height: 48.0 - top }
}

pub fn figure(bird: Bird) -> List<Shape> {
  var shapes = footing(bird.niche.guild)
  if bird.niche.food is some(food) {
    shapes.append(Frame { origin: Point(62.0, 1.0), scale: 1.1 }.place(sprite(food)))
  }

  shapes + portrait(bird.look)
}

const wash =
  "M-96 2 C-80 -10 -20 -12 30 -11 C70 -12 104 -6 96 4 C84 15 20 14 -20 13 C-60 14 -104 11 -96 2Z"

const ripples = "M-78 1 h26 M-64 7 h30 M20 9 h22 M-46 -5 h18"

table footing(guild: Guild) -> List<Shape> {
  :wader   => [patch(wash, "#cfe2df"), line(ripples, "#8db5b9")]
  :swimmer => [
    patch(wash, "#b5d4d9"),
    line(ripples, "#79a7b1"),
    patch("M-36 7 Q-32 -4 -12 -5 H20 Q36 -4 40 7 Q0 12 -36 7Z", "#b8b09e"),
  ]
  :walker  => [
    patch(wash, "#ebdfb9"),
    line(
      "M-56 5 q-1 -7 -7 -11 m7 11 q0 -9 2 -14 m-2 14 q3 -6 9 -9 M84 4 l-3 -9 m3 9 l5 -8",
      "#8a9a55",
      1.3,
    ),
  ]
  :percher => [
    patch("M-84 8 Q-10 -7 88 -13 Q0 0 -82 14Z", "#94775a"),
    patch("M76 -12 q12 -12 26 -6 q-10 11 -26 6 M40 -6 q-2 14 -14 18 q-2 -13 14 -18", "#93ad68"),
  ]
}

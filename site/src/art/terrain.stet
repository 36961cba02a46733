// The land and the water in the picture of the habitat, from the back to the front.
import random
import ../rules/habitat { Habitat, Level }
import ./shapes { Bounds, Point, Shape, circle, line, oval, patch, white }

pub const scene_bounds = Bounds { left: 0.0, top: 0.0, width: 1200.0, height: 200.0 }

// The grass is rooted along this line.
pub const meadow_y = 134.0

pub fn grass_height(grass: Level) -> F64 { [0.0, 12.0, 28.0, 50.0, 78.0][grass] }

// The country grows greener as it gets wetter.
data Colors { sky: Literal, hills: Literal, ground: Literal, grass: Literal }

table colors_for(water: Level) -> Colors {
  0 => Colors { sky: "#f5e3bd", hills: "#dcb98a", ground: "#e8d19c", grass: "#b39a4c" }
  1 => Colors { sky: "#eeead0", hills: "#c3c397", ground: "#ddd39f", grass: "#9ca055" }
  _ => Colors { sky: "#e2ece2", hills: "#a9c4b4", ground: "#cdd4a0", grass: "#7a9c5c" }
}

pub fn backdrop(habitat: Habitat) -> List<Shape> {
  colors = colors_for(habitat.water)
  clouds = [
    oval(250.0, 34.0, 70.0, 7.0), oval(290.0, 25.0, 40.0, 7.0), oval(760.0, 30.0, 80.0, 6.0),
  ]
  [
    patch("M0 0 H1200 V200 H0Z", colors.sky),
    patch(circle(1010.0, 46.0, 24.0), "#f6d98a", opacity: 0.8),
    patch(clouds.join(" "), white, opacity: 0.7),
    patch("M0 90 Q120 50 260 84 T520 72 T820 84 T1200 70 V200 H0Z", colors.hills, opacity: 0.45),
    patch("M0 104 Q200 122 400 100 T800 106 T1200 98 V200 H0Z", colors.hills, opacity: 0.6),
    patch("M0 122 Q300 114 600 121 T1200 119 V200 H0Z", colors.ground),
    patch(pebbles(), "#9c8b66", opacity: 0.35),
  ]
}

fn pebbles() -> Text {
  var rng = random.new(1), path = ""
  for _ in 0..70 {
    (x, nearness) = (rng.float() * scene_bounds.width, rng.float())
    size = (1.0 + 3.0 * nearness * rng.float()).round()
    path += oval(x, 146.0 + 50.0 * nearness, 2.0 * size, size)
  }

  path
}

// The count of blades is their seed too, so that they stay in place as they grow.
pub fn grass_row(habitat: Habitat, y: F64, blades: Size, opacity: F64) -> Shape {
  var rng = random.new(blades), path = ""
  for _ in 0..blades {
    root = Point(rng.float() * scene_bounds.width, y + rng.float() * 5.0)
    height = grass_height(habitat.grass) * (0.55 + 0.5 * rng.float())
    lean = height * (rng.float() - 0.4) * 0.5
    path += "M{root.text()} q{Point(0.0, -0.6 * height).text()} {Point(lean, -height).text()}"
      + " q{Point(2.0 - lean, 0.4 * height).text()} {Point(2.6 - lean, height).text()}Z"
  }

  patch(path, colors_for(habitat.water).grass, opacity)
}

pub table water_color(water: Level) -> Literal {
  0..=3 => "#b2d4d6"
  _     => "#8dbccb"
}

// A little water lies in pools, which are centered on `pools`. More of it covers the foreground.
pub fn waters(water: Level, pools: [Point]) -> List<Shape> {
  outline = match water {
    0 => return []
    1 => pools.map(pool => pool_outline(pool, 0.5)).join(" ")
    2 => pools.map(pool => pool_outline(pool, 1.0)).join(" ")
    3 => "M0 164 Q150 152 320 160 T660 159 T960 158 T1200 160 V200 H0Z"
    else => "M0 148 Q150 142 320 146 T660 146 T960 145 T1200 147 V200 H0Z"
  }

  ripples = pools.map(pool => "M{pool.text()} m-20 2 h12 m14 -3 h14").join(" ")
  [patch(outline, water_color(water)), line(ripples, white, opacity: 0.7)]
}

// Nearer pools look larger.
fn pool_outline(center: Point, scale: F64) -> Text {
  across = scale * (46.0 + 2.0 * (center.y - 174.0))
  oval(center.x, center.y, across, across / 5.0)
}

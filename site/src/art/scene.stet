// The picture of the habitat, with its food and its birds.
import random
import ../rules/bird { Bird }
import ../rules/flock { flock_size }
import ../rules/habitat { Dial, Habitat }
import ./portrait { portrait }
import ./shapes { Frame, Point, Shape, dots, line, oval, patch, white }
import ./sprites { sprite }
import ./terrain { backdrop, grass_height, grass_row, meadow_y, scene_bounds, water_color, waters }

const morsels_per_level = 3

pub fn scene(habitat: Habitat, birds: [Bird]) -> List<Shape> {
  (ashore, afloat) = (birds.filter(bird => not is_in_water(bird)), birds.filter(is_in_water))
  backdrop(habitat)
    + food(:fruit, habitat)
    + [grass_row(habitat, meadow_y - 8.0, blades: 700, opacity: 0.55)]
    + [Dial.seeds, :nectar, :insects].flat_map(dial => food(dial, habitat))
    + ashore.flat_map(bird => resident(bird, habitat))
    + [grass_row(habitat, meadow_y + 4.0, blades: 240, opacity: 0.9)]
    + waters(habitat.water, List.filled_by(flock_size, i => pool(i + 1)))
    + [Dial.worms, :fish].flat_map(dial => food(dial, habitat))
    + afloat.flat_map(bird => resident(bird, habitat))
}

fn is_in_water(bird: Bird) -> Bool { bird.niche.guild is :wader | :swimmer }

// Each number has a strip of the scene. Stepping by five scatters those that are next to each
// other.
fn strip_x(number: Int) -> F64 {
  scene_bounds.width * F64(number * 5 % flock_size + 1) / F64(flock_size + 1)
}

fn pool(number: Int) -> Point { Point(strip_x(number), 174.0 + F64(number * 7 % 5) * 3.5) }

fn resident(bird: Bird, habitat: Habitat) -> List<Shape> {
  water = pool(bird.number)
  match bird.niche.guild {
    :wader => standing(bird, water)
    :walker | :swimmer if habitat.water == 0 => standing(bird, water)
    :walker => standing(bird, Point(water.x, meadow_y + 2.0))
    :swimmer => standing(bird, Point(water.x, water.y + 5.0)) + [
      patch(oval(water.x, water.y + 1.0, 30.0, 7.0), water_color(habitat.water)),
      line("M{water.text()} m-24 -4 q24 3 48 0", white, opacity: 0.8),
    ]
    :percher => {
      perch = Point(water.x, 66.0 + F64(bird.number % 3) * 10.0)
      sapling(perch) + standing(bird, perch)
    }
  }
}

fn standing(bird: Bird, feet: Point) -> List<Shape> {
  scale = if bird.niche.guild == :percher { 0.34 } else { 0.42 }
  Frame { origin: feet, scale, is_mirrored: bird.number % 3 == 0 }.place(portrait(bird.look))
}

fn sapling(perch: Point) -> List<Shape> {
  Frame { origin: perch }.place([
    line("M-24 {meadow_y - perch.y} Q-26 12 -12 2 L20 0 M-22 24 q-4 -8 -12 -10", "#8a6f52", 2.2),
    patch(
      "M20 0 q7 -8 15 -4 q-6 8 -15 4 M-33 14 q-10 0 -12 -9 q10 0 12 9 M-22 32 q6 -9 15 -6 q-5 9 -15 6",
      "#7f9f5c",
    ),
  ])
}

fn food(dial: Dial, habitat: Habitat) -> List<Shape> {
  var rng = random.new(Int(dial)), shapes = List<Shape>()
  for count in 0..morsels_per_level * habitat.supply(dial) {
    spot = food_spot(dial, habitat, 1 + (count + 2 * Int(dial)) % flock_size, rng.float())
    shapes.append(plant_under(dial, spot))
    shapes.append(
      Frame { origin: spot, scale: 0.7, is_mirrored: count % 2 == 0 }.place(sprite(dial))
    )
  }

  shapes
}

// `chance`, from 0 to 1, moves a morsel about within its strip.
fn food_spot(dial: Dial, habitat: Habitat, strip: Int, chance: F64) -> Point {
  x = strip_x(strip) + 20.0 + 45.0 * chance
  match dial {
    :fish => Point(pool(strip).x + 18.0, pool(strip).y + 1.0)
    :worms => Point(x, meadow_y + 9.0)
    :insects => Point(x, 14.0 + 50.0 * chance)
    :fruit => Point(x, 78.0 - 6.0 * F64(habitat.grass) + 14.0 * chance)
    else => Point(x, meadow_y - 12.0 - grass_height(habitat.grass) * (0.7 + 0.3 * chance))
  }
}

fn plant_under(dial: Dial, spot: Point) -> List<Shape> {
  stem = "M{spot.text()} V{meadow_y}"
  match dial {
    :seeds | :nectar => [line(stem, "#869450")]
    :fruit => [line(stem, "#a08a6a", 3.0)]
      + Frame { origin: spot }.place([patch(dots([(0, -8), (-14, 3), (14, 2)], 16.0), "#a3bd88")])
    else => []
  }
}

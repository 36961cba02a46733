// A place's page as one SVG file, with the habitat, the plate and the key.
import markup
import ../rules/account { comparison }
import ../rules/bird { Bird }
import ../rules/couplets { Couplet, Lead, key_to, letter }
import ../rules/direction { direction_of, without_steering }
import ../rules/place { Place, title_opening }
import ../rules/pointers { field_marks, nearest_lookalike }
import ../rules/wording
import ../rules/world { World }
import ./figure { figure, figure_bounds }
import ./labels { font_size, labels_for }
import ./lettering { name_size, title_size }
import ./scene { scene }
import ./shapes { Shape, ink, paper }
import ./terrain { scene_bounds }

const width = 1600.0
const margin = 50.0
const number_height = 36.0
const heading_height = 410.0
const plate_columns = 4
const caption_height = 135.0
const note_height = 22.0
const key_rows = 4
const key_size = 20.0
const couplet_width = 510.0
const couplet_height = 100.0
const name_width = 335.0
const answer_width = 410.0

pub fn poster(world: World, position: Int) -> Text {
  require 0 <= position < world.places.size

  // This covers the scene, the figures and the layout of the labels, which the page draws too.
  claim terminates

  place = world.places[position]
  var parts = List<Html>(), y = 0.0
  if world.plate_heading(position) is some(plate) {
    parts.push(centered(width / 2.0, 54.0, 26.0, "{plate}"))
    y += number_height
  }

  parts.push(heading(place, top: y))
  y += heading_height
  for row in place.flock.birds.chunks(plate_columns) {
    y += row.map(bird => -figure_bounds(bird.look).top).max() else 0.0
    for column, bird in row {
      x = margin + (width - 2.0 * margin) * (F64(column) + 0.5) / F64(plate_columns)
      parts.push(moved(x, y, specimen(bird, place.flock.birds, notes(bird, world, position))))
    }

    lines = row.map(bird => notes(bird, world, position).size).max() else 0
    y += caption_height + F64(lines) * note_height
  }

  parts.push(centered(width / 2.0, y + 55.0, 36.0, "Key to the species"))
  y += 110.0
  for index, couplet in key_to(place.flock.birds) {
    (column, row) = (F64(index / key_rows), F64(index % key_rows))
    x = 2.0 * margin + column * couplet_width
    parts.push(moved(x, y + row * couplet_height, key_entry(index, couplet)))
  }

  document(parts, height: y + F64(key_rows) * couplet_height + 20.0).xml()
}

fn document(parts: [Html], height: F64) -> Html {
  """
    <svg xmlns="http://www.w3.org/2000/svg" viewBox="0 0 {width} {height}" fill="{ink}"
      font-family="Palatino, Georgia, serif" stroke-linecap="round" stroke-linejoin="round">
    <rect width="{width}" height="{height}" fill="{paper}"/>{parts}</svg>
    """
}

fn heading(place: Place, top: F64) -> Html {
  words = with_name(title_opening, place.name())
  size = title_size(place.title(), usual: 54.0, room: width - 2.0 * margin)
  title = centered(width / 2.0, top + 85.0, size, words)
  summary =
    centered(width / 2.0, top + 122.0, 22.0, "{place.run.habitat.summary()}", slant: "italic")
  """
    {title}{summary}
    <svg x="{margin}" y="{top + 145.0}" width="1500" height="250" viewBox="{scene_bounds.text()}">
    {paths(scene(place.run.habitat, place.flock.birds))}</svg>
    """
}

fn specimen(bird: Bird, birds: [Bird], lines: [Text]) -> Html {
  var parts = paths(figure(bird))
  for label in labels_for(bird.look, field_marks(bird.look, birds)) {
    parts.append(paths(label.arrow()))
    baseline = label.center.y + 0.3 * font_size
    parts.push(centered(label.center.x, baseline, font_size, "{label.text()}", slant: "italic"))
  }

  lookalike = nearest_lookalike(bird.look, birds)
  number = "{bird.number} "
  size = size_for(bird, number, 24.0, name_width)
  parts.push(centered(0.0, 68.0, size, with_name(number, bird.shown_name())))
  parts.push(centered(0.0, 91.0, 18.0, "{bird.name.latin()}", slant: "italic"))
  parts.push(centered(0.0, 113.0, 16.0, "{bird.niche.habit}. Most like no. {lookalike.number}."))
  for i, note in lines {
    parts.push(centered(0.0, 113.0 + F64(i + 1) * note_height, 16.0, "{note}", slant: "italic"))
  }

  "{parts}"
}

// Each of these adds a line to the caption.
fn notes(bird: Bird, world: World, position: Int) -> List<Text> {
  place = world.places[position]
  var lines = List<Text>()
  if comparison(bird, place.flock.birds) is some(note) { lines.push(note) }
  if bird.is_vagrant_in(place.run.habitat) { lines.push(wording.vagrant_note) }
  if wording.also_note(world.other_plates(bird, position)) is some(note) { lines.push(note) }
  lines
}

fn key_entry(position: Int, couplet: Couplet) -> Html {
  """
    <g font-size="{key_size}"><text font-weight="bold">{letter(position)}</text>
    <text x="28">{wording.question(couplet.feature)}</text>
    {answer(28.0, "Yes", couplet.yes)}
    {answer(56.0, "No", couplet.no)}</g>
    """
}

fn answer(y: F64, word: Str, lead: Lead) -> Html {
  match lead {
    :couplet(position) => answer_line(y, key_size, "{word}: go to {letter(position)}")
    :bird(bird) => {
      opening = "{word}: {bird.number} "
      size = size_for(bird, opening, key_size, answer_width)
      answer_line(y, size, with_name(opening, bird.shown_name()))
    }
  }
}

fn answer_line(y: F64, size: F64, words: Html) -> Html {
  "<text x='28' y='{y}' font-size='{size}'>{words}</text>"
}

// Only her own names are ever set smaller, since a made-up one always fits.
fn size_for(bird: Bird, opening: Str, usual: F64, room: F64) -> F64 {
  if bird.given_name is none { usual } else { name_size(opening + bird.shown_name(), usual, room) }
}

// A name ends its line, so it needs setting apart only if it runs the other way.
fn with_name(opening: Str, name: Str) -> Html {
  plain = without_steering(name)
  if direction_of(name) == :ltr { return "{opening}{plain}" }
  "{opening}<tspan direction='rtl' unicode-bidi='embed'>{plain}</tspan>"
}

fn moved(x: F64, y: F64, content: Html) -> Html {
  "<g transform='translate({x} {y})'>{content}</g>\n"
}

fn centered(x: F64, y: F64, size: F64, words: Html, slant: Literal = "normal") -> Html {
  "<text x='{x}' y='{y}' font-size='{size}' font-style='{slant}' text-anchor='middle'>{words}</text>"
}

fn paths(shapes: [Shape]) -> List<Html> { shapes.map(path) }

fn path(shape: Shape) -> Html {
  """
    <path d="{shape.path}" fill="{shape.fill}" stroke="{shape.stroke}" stroke-width="{shape.width}"
      opacity="{shape.opacity}" transform="{shape.transform}"/>
    """
}

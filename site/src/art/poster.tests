import html
import json
import ../rules/habitat { Habitat }
import ../rules/look { Part }
import ../rules/presets { Preset }
import ../rules/world { from_storage }
import ../testing/old_saves { old_lagoon }
import ../testing/proofreading { Entry, compared_in, expect_true_pointers, lookalike_in }
import ../testing/specimens { six_places_of }
import ./birdwatcher { Sighting, part_at, sightings }
import ./easel { Layer }
import ./shapes { Point }

// Some words in the file, with the paths that were drawn just before them. `top` is how far down
// the file their group starts.
data Piece {
  words: Text = "",
  top: F64 = 0.0,
  size: F64 = 0.0,
  point: Point = Point(0.0, 0.0),
  layers: List<Layer> = [],
}

// What's in each of the file's outermost groups, which are the birds and then the couplets.
fn groups_in(svg: Str) -> List<List<Piece>> {
  var groups = List<List<Piece>>(), piece = Piece {}, depth = 0, top = 0.0
  for token in html.tokens(svg) {
    match token {
      :start(tag) if tag.name == "g" => {
        if depth == 0 {
          groups.push([])
          offset = tag.get("transform") else panic("a group has no offset")
          top = offset.cut(' ').1?.strip_suffix(")")?.to_float() else panic("{offset}")
        }

        depth += 1
      }
      _ if depth == 0 => continue
      :start(tag) if tag.name == "path" => piece.layers.push(layer_from(tag))
      :start(tag) if tag.name == "text" => {
        piece.words.clear()
        piece.top = top
        piece.size = number_in(tag, "font-size")
        piece.point = Point(number_in(tag, "x"), number_in(tag, "y"))
      }
      :text(words) => piece.words.add(words)
      :end("text") => groups[groups.size - 1].push(replace(edit piece, Piece {}))
      :end("g") => depth -= 1
      else => continue
    }
  }

  groups
}

fn layer_from(tag: html.Tag) -> Layer {
  values = ["d", "transform", "fill", "stroke"].map(name => "{tag.get(name) else ""}")
  (thickness, opacity) = (number_in(tag, "stroke-width"), number_in(tag, "opacity"))
  Layer(values[0], values[1], values[2], values[3], thickness, opacity)
}

fn number_in(tag: html.Tag, name: Str) -> F64 {
  (tag.get(name) else "0").to_float() else panic("{name} isn't a number")
}

// A bird as the file has it. All that's `seen` comes from its drawing.
data Printed { name: Text, seen: List<Sighting>, pointers: List<Text>, caption: List<Text> }

fn read_bird(pieces: [Piece]) -> Printed {
  // An arrow is three paths, which are its edge, its shaft and its tip.
  drawing = pieces[0].layers[..pieces[0].layers.size - 3]
  seen = sightings(drawing)
  pointers = pieces.filter(piece => not piece.layers.is_empty())
  for pointer in pointers {
    position =
      seen.find_where(it => it.label == pointer.words) else panic("{pointer.words} isn't drawn")
    part = if Part.all[position] == :leg_color { Part.legs } else { Part.all[position] }
    [.., shaft, tip] = pointer.layers else panic("{pointer.words} has no arrow")
    expect part_at(drawing, tip.lines[0][0]) == part
    start = shaft.lines[0][0]
    expect (start.x - pointer.point.x).abs() < 70.0 and (start.y - pointer.point.y).abs() < 20.0
  }

  caption = pieces[pointers.size..].map(piece => piece.words)
  Printed { name: caption[0], seen, pointers: pointers.map(it => it.words), caption }
}

// Takes these birds through the key, by what their drawings show.
fn follow_key(couplets: [List<Piece>], lead: Str, birds: [Printed]) {
  wanted = lead.strip_prefix("go to ") else {
    expect birds.map(bird => bird.name) == [lead]
    return
  }

  couplet = couplets.first_where(it => it[0].words == wanted) else panic("there's no {wanted}")
  for answer in couplet[2..] {
    (word, some(next)) = answer.words.cut_text(": ") else panic("{answer.words}")
    fitting = birds.filter(bird => bird.answer_to(couplet[1].words) == word)
    follow_key(couplets, next, fitting)
  }

  expect couplet[2..].map(answer => "{answer.words.cut(':').0}") == ["Yes", "No"]
}

fn Printed.answer_to(self, question: Str) -> Text {
  if @seen.any(it => question == "Does it have {it.phrase}?") { "Yes" } else { "No" }
}

fn poster_of(place: Place) -> Text {
  poster(from_storage(json.encode(place)) else panic("it isn't a world"), 0)
}

fn expect_true_poster(place: Place) {
  groups = groups_in(poster_of(place))
  expect groups.size == 12 + 11
  birds = groups[..12].map(pieces => read_bird(pieces))
  follow_key(groups[12..], "go to A", birds)

  entries = birds.map(bird => Entry {
    features: bird.seen.map(it => it.label),
    pointers: bird.pointers,
    lookalike: lookalike_in(bird.caption[2]),
    compared: compared_in(bird.caption.join(" ")),
  })

  expect_true_pointers(entries)
  for i, bird in place.flock.birds {
    expect entries[i].features.join(", ") == wording.description(bird.look)
    expect birds[i].caption[..3] == [
      "{i + 1} {bird.name.english()}",
      bird.name.latin(),
      "{bird.niche.habit}. Most like no. {entries[i].lookalike}.",
    ]

    is_vagrant = bird.niche.living(place.run.habitat) == 0
    notes = birds[i].caption[if entries[i].compared.is_empty() { 3 } else { 4 }..]
    expect notes.join("") == if is_vagrant { "A vagrant, with no living here." } else { "" }
  }
}

test "the saved picture's key, pointers and captions are true of the birds that it draws" {
  set_time_limit(2m)
  (first, seed) = (each(0..4), u32(each(1..=3)))
  var place = Place(Preset.all[first].habitat(), seed)
  expect_true_poster(place)

  for number in [1, 6, 12] { place.flock.set_locked(number, true) }
  place.move_to(Preset.all[(first + 1) % 4].habitat(), [])
  expect_true_poster(place)
}

test "that holds too when all twelve are of one genus, and ties are common" {
  expect_true_poster(Place(Habitat {}, u32(each(1..=3))))
}

test "and when a bird is caught" { expect_true_poster(json.decode<Place>(old_lagoon)) }

test "a caught vagrant's two notes are clear of each other, and of the row below" {
  var place = json.decode<Place>(old_lagoon)
  for number in [5, 6, 8] { place.flock.set_locked(number, true) }
  place.move_to(Preset.orchard.habitat(), [])
  expect_true_poster(place)

  groups = groups_in(poster_of(place))
  [.., habit, compare, vagrant] = groups[7] else panic("the caption is too short")
  expect [habit, compare, vagrant].map(line => line.words)
    == ["Dives for fish. Most like no. 5.", "Compare no. 6.", "A vagrant, with no living here."]
  expect compare.point.y - habit.point.y >= 20.0 and vagrant.point.y - compare.point.y >= 20.0
  for i in 8..12 {
    figure_top = groups[i][0].top + figure_bounds(place.flock.birds[i].look).top
    expect figure_top - (vagrant.top + vagrant.point.y) >= 20.0
  }
}

test "a vagrant that's on every plate has a line for that, which is clear of the row below" {
  var world = six_places_of(Habitat { seeds: 3 }, 1)
  for to in 1..6 { world.send(0, 1, to) }
  world.move_to(0, Habitat { fruit: 1 })
  groups = groups_in(poster(world, 0))
  [.., vagrant, also] = groups[0] else panic("the caption is too short")
  expect vagrant.words == "A vagrant, with no living here."
  expect also.words == "Also on plates 2, 3, 4, 5 and 6." and also.point.y - vagrant.point.y >= 20.0
  for i in 4..8 {
    figure_top = groups[i][0].top + figure_bounds(world.places[0].flock.birds[i].look).top
    expect figure_top - (also.top + also.point.y) >= 20.0
  }
}

test "the plate's number stands clear above the title" {
  var lines = List<(F64, F64)>()
  for token in html.tokens(poster(six_places_of(Habitat {}, 1), 3)) {
    if token is :start(tag) and tag.name == "text" {
      lines.push((number_in(tag, "y"), number_in(tag, "font-size")))
    }
  }

  [(number_y, number_size), (title_y, size), ..] = lines else panic("there's no heading")
  expect number_size < number_y and number_y + 0.3 * number_size < title_y - size
}

// With one place, the title is the first text in the file.
fn title_size_for(name: Str) -> F64 {
  for token in html.tokens(poster_of(Place { ..Place(Habitat {}, 1), given_name: name })) {
    if token is :start(tag) and tag.name == "text" { return number_in(tag, "font-size") }
  }

  panic("there's no title")
}

test "a long name in Japanese fits across the picture" {
  // Each of these 31 letters is as wide as it's tall.
  expect 31.0 * title_size_for("はるかなきたのうみにうかぶ、かぜときりとわたりどりのちいさな島")
    <= 1600.0
}

test "so does any name that the field allows, and no title is needlessly small" {
  set_time_limit(2m)

  // The widths are in ems, for a font like Times.
  birds_of = 3.5
  (glyph, ems) = each(("n", 0.5), ("m", 0.78), ("W", 0.95), ("Ж", 0.9), ("島", 1.0), ("⭐", 1.25))
  for count in [1, 18, 27, 36] {
    size = title_size_for(glyph.repeat(count))
    across = size * (birds_of + ems * F64(count))
    expect across <= 1600.0 and (size == 54.0 or across > 1000.0)
  }
}

// The sizes of no. 12's name in its caption and in the key, if she calls it this.
fn name_sizes(name: Str) -> (F64, F64) {
  var world = World(Preset.marsh.habitat(), 7)
  expect world.rename(0, 12, name) is none
  shown = if name.is_empty() { "12 Gold-throated Stemwren" } else { "12 {name}" }
  [caption, answer] = groups_in(poster(world, 0))
      .flat_map(pieces => pieces)
      .filter(piece => piece.words.ends_with(shown))
    else panic("it isn't there twice")
  (caption.size, answer.size)
}

test "a made-up name, or an ordinary one of hers, is set at the usual size" {
  expect name_sizes(each("", "Widow's Lantern", `<b>"Söhne"</b>`)) == (24.0, 20.0)
}

test "her longest names fit their columns, and aren't needlessly small" {
  set_time_limit(2m)

  // The widths are in ems, for a wide font such as DejaVu Serif.
  (number, yes) = (1.6, 2.4)
  (letter, ems) = each(
    ("t", 0.41),
    ("n", 0.65),
    ("W", 1.03),
    ("Ж", 1.13),
    ("島", 1.0),
    ("ஔ", 2.1),
    ("W\u{302}", 1.03),
    ("🐦\u{200d}⬛", 1.25),
  )

  for count in [1, 12, 30] {
    (caption, answer) = name_sizes(letter.repeat(count))
    across = number + ems * F64(count)

    // A bird's column is 375 wide, and the key's last column has 452 to the edge of the paper.
    expect caption * across <= 365.0 and (caption == 24.0 or caption * across > 280.0)
    expect answer * (yes + across) <= 442.0 and (answer == 20.0 or answer * (yes + across) > 330.0)
  }
}

test "a control character that's pasted into a name doesn't spoil the file" {
  var world = World(Preset.marsh.habitat(), 7)
  expect world.rename(0, 1, "Mud\u{1}Piper") is none
  expect poster(world, 0).contains(">1 Mud\u{fffd}Piper<")
}

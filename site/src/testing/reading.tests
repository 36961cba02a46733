// Reads the page as a person would, for the tests to compare with answers of their own.
import test_tabs { BrowserTab, css }
import ../rules/look { Part }
import ../rules/wording { words }
import ./proofreading { Entry, compared_in, lookalike_in }

// The features of a drawn bird, as its description lists them.
pub fn features_in(tab: BrowserTab, selector: Str) -> List<Text> {
  label = tab.attribute(css(selector), "aria-label") else panic("{selector} isn't described")
  label.cut('.').0.split_text(", ").list().map(feature => "{feature}")
}

pub fn plate_features(tab: BrowserTab) -> List<List<Text>> {
  List.filled_by(12, i => features_in(tab, "#bird-{i + 1} .figure"))
}

pub fn plate_entries(tab: BrowserTab) -> List<Entry> {
  (features, captions) = (plate_features(tab), tab.texts(css(".specimen .lookalike")))
  List.filled_by(12, i => Entry {
    features: features[i],
    pointers: tab.texts(css("#bird-{i + 1} .pointer text")),
    lookalike: lookalike_in(captions[i]),
    compared: compared_in(captions[i]),
  })
}

pub fn plate_names(tab: BrowserTab) -> List<Text> { tab.texts(css(".specimen h3")) }

// The feature that a question is about, in the words that a bird's description would use.
pub fn feature_asked_in(tab: BrowserTab, selector: Str) -> Text {
  asked = tab.texts(css(selector))[0]
  features = Part.all.flat_map(part => part.forms())
  words(features.first_where(it => wording.question(it) == asked) else panic("{asked}")).label
}

pub fn place_list(tab: BrowserTab) -> List<Text> { tab.texts(css(".places [role=tab]")) }

pub fn shown_plate(tab: BrowserTab) -> Int {
  label = tab.texts(css(".places [aria-selected=true]"))[0]
  label.cut(' ').0.to_int() else panic("{label}")
}

pub fn go_to_plate(tab: BrowserTab, number: Int) {
  tab.click(css(".places [role=tab]:nth-child({number})"))
}

pub data Seen { english: Text, latin: Text, features: List<Text>, caption: Text }

pub fn birds_on(tab: BrowserTab, plate: Int) -> List<Seen> {
  go_to_plate(tab, plate)
  (names, features) = (plate_names(tab), plate_features(tab))
  (latin, captions) = (tab.texts(css(".plate .latin")), tab.texts(css(".caption")))
  List.filled_by(12, i => Seen {
    english: names[i].strip_prefix("{i + 1} ") else panic("{names[i]}"),
    latin: latin[i],
    features: features[i],
    caption: captions[i],
  })
}

pub fn all_birds(tab: BrowserTab) -> List<Seen> {
  var birds = List<Seen>()
  for plate in 1..=place_list(tab).size { birds.append(birds_on(tab, plate)) }
  birds
}

// Reads the page as a person would, for the tests to compare with answers of their own.
import test_tabs { BrowserTab, css }

// The features of a drawn bird, as its description lists them.
pub fn features_in(tab: BrowserTab, selector: Str) -> List<Text> {
  label = tab.attribute(css(selector), "aria-label") else panic("{selector} isn't described")
  label.cut('.').0.split_text(", ").list().map(feature => "{feature}")
}

pub fn plate_features(tab: BrowserTab) -> List<List<Text>> {
  List.filled_by(12, i => features_in(tab, "#bird-{i + 1} .figure"))
}

pub fn plate_names(tab: BrowserTab) -> List<Text> { tab.texts(css(".specimen h3")) }

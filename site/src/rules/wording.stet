// What the guide calls each feature.
import ./look { Feature, Look }

// `label` goes on a pointer, and `phrase` follows "it has". The other two begin a bird's English
// name and end its Latin one.
pub data Words { label: Literal, phrase: Literal, epithet: Literal, latin: Literal }

fn Words.new(label: Literal, phrase: Literal, epithet: Literal, latin: Literal) -> Words {
  Words { label, phrase, epithet, latin }
}

pub table words(feature: Feature) -> Words {
  :plumage(:sandy)    => Words("sandy back", "a sandy back", "Sandy", "arenaria")
  :plumage(:russet)   => Words("russet back", "a russet back", "Russet", "rufa")
  :plumage(:green)    => Words("green back", "a green back", "Moss", "viridis")
  :plumage(:blue)     => Words("blue back", "a blue back", "Azure", "caerulea")
  :plumage(:violet)   => Words("violet back", "a violet back", "Violet", "violacea")
  :plumage(:pink)     => Words("pink back", "a pink back", "Rosy", "rosea")
  :bill(:fine)        => Words("tiny bill", "a tiny, fine bill", "Fine-billed", "tenuirostris")
  :bill(:cone)        => Words("conical bill", "a stout, conical bill", "Stout-billed", "conirostris")
  :bill(:hooked)      => Words("hooked bill", "a short, hooked bill", "Hook-billed", "uncinata")
  :bill(:huge)        => Words("huge bill", "a huge, deep bill", "Great-billed", "magnirostris")
  :bill(:sickle)      => Words("sickle bill", "a thin, down-curved bill", "Sickle-billed", "falcata")
  :bill(:dagger)      => Words("dagger bill", "a yellow dagger of a bill", "Dagger-billed", "ensifera")
  :bill(:probe)       => Words("needle bill", "a long, red needle of a bill", "Needle-billed", "acicula")
  :bill(:upturned)    => Words("upturned bill", "an upturned bill", "Awl-billed", "recurva")
  :bill(:spoon)       => Words("spoon bill", "a spoon-tipped bill", "Spoon-billed", "spatulata")
  :bill(:flat)        => Words("duck's bill", "a flat bill like a duck's", "Flat-billed", "latirostris")
  :legs(:stilts)      => Words("stilt legs", "very long legs, like stilts", "Stilted", "grallaria")
  :legs(:stubby)      => Words("stubby legs", "short, stubby legs", "Low", "brevipes")
  :legs(:middling)    => Words("medium legs", "legs of medium length", "Striding", "ambulans")
  :neck(:long)        => Words("long neck", "a long neck", "Long-necked", "longicollis")
  :neck(:short)       => Words("short neck", "a short neck", "Short-necked", "brevicollis")
  :tail(:forked)      => Words("forked tail", "a forked tail", "Fork-tailed", "furcata")
  :tail(:streamers)   => Words("tail streamers", "three tail streamers", "Ribbon-tailed", "taeniura")
  :tail(:cocked)      => Words("cocked tail", "a tail that's cocked up", "Flag-tailed", "vexillaria")
  :tail(:pointed)     => Words("pointed tail", "a tail with a single point", "Pin-tailed", "acuta")
  :tail(:square)      => Words("square tail", "a short, square tail", "Square-tailed", "truncata")
  :crest(:spike)      => Words("spiky crest", "a spiky crest", "Tufted", "cristata")
  :crest(:plumes)     => Words("head plumes", "plumes trailing from its head", "Plumed", "plumifera")
  :crest(:fan)        => Words("fan crest", "a crest like a fan", "Crowned", "coronata")
  :crest(:curl)       => Words("curled topknot", "a curled topknot", "Topknot", "cincinnata")
  :crest(:bare)       => Words("smooth head", "a smooth, crestless head", "Smooth-headed", "glabra")
  :throat(:scarlet)   => Words("scarlet throat", "a scarlet throat", "Ruby-throated", "rubrigula")
  :throat(:golden)    => Words("golden throat", "a golden throat", "Gold-throated", "aurigula")
  :throat(:black)     => Words("black throat", "a black throat", "Black-bibbed", "atrogularis")
  :throat(:plain)     => Words("plain throat", "an unmarked throat", "Plain-throated", "simplex")
  :wing(:barred)      => Words("wing bars", "two white wing bars", "Bar-winged", "bifasciata")
  :wing(:spotted)     => Words("wing spots", "white spots on its wing", "Starry", "stellata")
  :wing(:flash)       => Words("wing patch", "a yellow patch on its wing", "Sun-winged", "chrysoptera")
  :wing(:plain)       => Words("plain wing", "an unmarked wing", "Plain-winged", "inornata")
  :breast(:streaked)  => Words("breast streaks", "a streaked breast", "Streaked", "striata")
  :breast(:speckled)  => Words("breast spots", "round spots on its breast", "Speckled", "guttata")
  :breast(:banded)    => Words("breast band", "a dark band across its breast", "Belted", "cincta")
  :breast(:plain)     => Words("plain breast", "an unmarked breast", "Clear-breasted", "immaculata")
  :face(:mask)        => Words("black mask", "a black mask", "Masked", "personata")
  :face(:spectacles)  => Words("eye ring", "a white eye ring", "Spectacled", "conspicillata")
  :face(:cheek)       => Words("white cheek", "a white cheek", "White-cheeked", "leucotis")
  :face(:plain)       => Words("plain face", "an unmarked face", "Plain-faced", "modesta")
  :leg_color(:red)    => Words("red legs", "red legs", "Red-legged", "rubripes")
  :leg_color(:yellow) => Words("yellow legs", "yellow legs", "Yellow-legged", "flavipes")
  :leg_color(:dark)   => Words("dark legs", "dark legs", "Dark-legged", "nigripes")
}

pub const vagrant_note = "A vagrant, with no living here."

pub fn compare_note(numbers: [Int]) -> Text? { "Compare {try listed("no.", "nos.", numbers)}." }

pub fn also_note(plates: [Int]) -> Text? { "Also on {try listed("plate", "plates", plates)}." }

pub fn locks_note(plates: [Int]) -> Text? {
  "For a new ancestor, unlock the birds on {try listed("plate", "plates", plates)}."
}

fn listed(one: Str, several: Str, numbers: [Int]) -> Text? {
  last = try numbers.last()
  others = numbers[..numbers.size - 1].map(number => "{number}").join(", ")
  if others.is_empty() { "{one} {last}" } else { "{several} {others} and {last}" }
}

pub fn question(feature: Feature) -> Text { "Does it have {words(feature).phrase}?" }

pub fn labels(features: [Feature]) -> Text {
  features.map(feature => "{words(feature).label}").join(", ")
}

// Says all that the drawing shows, so that the key can be followed without seeing it.
pub fn description(look: Look) -> Text { labels(look.features()) }

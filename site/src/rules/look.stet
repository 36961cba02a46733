// All that can be seen of a bird. The drawings, the key and the pointers are made from this alone,
// so the key can't ask about something that isn't drawn.
import json { Json }

pub type Plumage = sandy | russet | green | blue | violet | pink
pub type Bill = fine | cone | hooked | huge | sickle | dagger | probe | upturned | spoon | flat
pub type Legs = stilts | stubby | middling
pub type Neck = long | short
pub type Tail = forked | streamers | cocked | pointed | square
pub type Crest = spike | plumes | fan | curl | bare
pub type Throat = scarlet | golden | black | plain
pub type Wing = barred | spotted | flash | plain
pub type Breast = streaked | speckled | banded | plain
pub type Face = mask | spectacles | cheek | plain
pub type LegColor = red | yellow | dark

// The parts are listed from the most eye-catching to the least.
pub type Part =
  | plumage
  | bill
  | legs
  | neck
  | tail
  | crest
  | throat
  | wing
  | breast
  | face
  | leg_color

// One thing that a bird either has or lacks, such as a forked tail.
pub type Feature =
  | plumage(Plumage)
  | bill(Bill)
  | legs(Legs)
  | neck(Neck)
  | tail(Tail)
  | crest(Crest)
  | throat(Throat)
  | wing(Wing)
  | breast(Breast)
  | face(Face)
  | leg_color(LegColor)

// The defaults make the plainest bird that there is.
pub data Look {
  plumage: Plumage = :sandy,
  bill: Bill = :fine,
  legs: Legs = :stubby,
  neck: Neck = :short,
  tail: Tail = :square,
  crest: Crest = :bare,
  throat: Throat = :plain,
  wing: Wing = :plain,
  breast: Breast = :plain,
  face: Face = :plain,
  leg_color: LegColor = :dark,
}

pub table Feature.part(self) -> Part {
  :plumage(_)   => :plumage
  :bill(_)      => :bill
  :legs(_)      => :legs
  :neck(_)      => :neck
  :tail(_)      => :tail
  :crest(_)     => :crest
  :throat(_)    => :throat
  :wing(_)      => :wing
  :breast(_)    => :breast
  :face(_)      => :face
  :leg_color(_) => :leg_color
}

pub fn Look.feature(self, part: Part) -> Feature {
  claim result.part() == part

  match part {
    :plumage => :plumage(@plumage)
    :bill => :bill(@bill)
    :legs => :legs(@legs)
    :neck => :neck(@neck)
    :tail => :tail(@tail)
    :crest => :crest(@crest)
    :throat => :throat(@throat)
    :wing => :wing(@wing)
    :breast => :breast(@breast)
    :face => :face(@face)
    :leg_color => :leg_color(@leg_color)
  }
}

pub fn Look.features(self) -> List<Feature> { Part.all.map(part => @feature(part)) }

pub fn Look.has(self, feature: Feature) -> Bool { @feature(feature.part()) == feature }

pub fn Look.gain(edit self, feature: Feature) {
  claim @has(feature)
  claim every part: Part {
    part == feature.part() or @feature(part) == (old self).feature(part)
  }

  match feature {
    :plumage(form) => @plumage = form
    :bill(form) => @bill = form
    :legs(form) => @legs = form
    :neck(form) => @neck = form
    :tail(form) => @tail = form
    :crest(form) => @crest = form
    :throat(form) => @throat = form
    :wing(form) => @wing = form
    :breast(form) => @breast = form
    :face(form) => @face = form
    :leg_color(form) => @leg_color = form
  }
}

pub spec fn parts_unlike(a: Look, b: Look) -> Int {
  Part.all.count(part => not b.has(a.feature(part)))
}

// The features that this look has and the other lacks.
pub fn Look.differences(self, other: Look) -> List<Feature> {
  claim every feature in result { @has(feature) and not other.has(feature) }
  claim every feature: Feature {
    if @has(feature) and not other.has(feature) { result.has(feature) }
  }

  claim result.is_empty() == (self == other)
  claim result.size == parts_unlike(self, other)

  Part.all.filter(part => not other.has(@feature(part))).map(part => @feature(part))
}

pub fn Part.forms(self) -> List<Feature> {
  match self {
    :plumage => Plumage.all.map(form => Feature.plumage(form))
    :bill => Bill.all.map(form => Feature.bill(form))
    :legs => Legs.all.map(form => Feature.legs(form))
    :neck => Neck.all.map(form => Feature.neck(form))
    :tail => Tail.all.map(form => Feature.tail(form))
    :crest => Crest.all.map(form => Feature.crest(form))
    :throat => Throat.all.map(form => Feature.throat(form))
    :wing => Wing.all.map(form => Feature.wing(form))
    :breast => Breast.all.map(form => Feature.breast(form))
    :face => Face.all.map(form => Feature.face(form))
    :leg_color => LegColor.all.map(form => Feature.leg_color(form))
  }
}

// A plain feature is only the lack of an ornament, so it makes a poor question, pointer or name.
pub fn Feature.is_plain(self) -> Bool {
  self is :crest(:bare) | :throat(:plain) | :wing(:plain) | :breast(:plain) | :face(:plain)
    or self is :tail(:square) | :leg_color(:dark)
}

Look is Json
Plumage is Json
Bill is Json
Legs is Json
Neck is Json
Tail is Json
Crest is Json
Throat is Json
Wing is Json
Breast is Json
Face is Json
LegColor is Json

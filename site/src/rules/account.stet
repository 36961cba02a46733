// The field notes on a species.
import random
import ./bird { Bird }
import ./look { Look }
import ./made_up_names { one_of }
import ./niche { Niche }
import ./pointers { birds_to_compare }
import ./wording { compare_note, words }

table bill_story(niche: Niche) -> Str {
  :spearer   => "standing still for an hour and then striking once"
  :sifter    => "with a bill that snaps shut at the lightest touch"
  :sweeper   => "swinging its bill from side to side like a scythe"
  :prober    => "feeling for them with the soft tip of its bill"
  :diver     => "chasing them down with its neck stretched out"
  :dabbler   => "straining them through the edges of its bill"
  :stalker   => "with a mask to cut the glare and a hook to hold on"
  :digger    => "hooking them from their burrows after dark"
  :forager   => "turning each in its bill until it finds the seam"
  :gulper    => "tossing each one up to catch it"
  :peeler    => "and drops the rest on whoever is below"
  :sipper    => "with a bill that's curved to fit them"
  :hawker    => "steering by its forked tail"
  :gleaner   => "first flashing its wing to make them jump"
  :scavenger => "and isn't particular about it"
}

pub fn habits(bird: Bird) -> Text {
  legs = match (bird.niche.guild, bird.look.legs) {
    (:wader, :stilts) => "Its long legs take it well out from the shore."
    (:wader, _) => "Its legs are just long enough for a pool."
    (:walker, :stilts) => "It has grown tall to see over the grass."
    (:walker, :middling) => "It strides easily through short grass."
    (:walker, :stubby) => "On bare ground, it has never needed long legs."
    (:swimmer, _) => "Its short legs paddle well and walk badly."
    (:percher, _) => "Its short legs keep it steady on a swaying stem."
  }

  "{bird.niche.habit}, {bill_story(bird.niche)}. {legs}"
}

// The call follows from the look, so a locked bird keeps it.
pub fn voice(look: Look) -> Text {
  var seed = 0
  for feature in look.features() {
    seed = 10 * seed + (feature.part().forms().find(feature) else panic("it isn't listed"))
  }

  var rng = random.new(seed)
  tone = one_of("thin hoarse liquid nasal ringing mournful scolding creaky", edit rng)
  note = one_of("tsip kree plok chur wik zeet prrt kwa", edit rng)
  flourish = one_of("oo weet kaa lee tchak hoo", edit rng)
  time = one_of("dawn dusk noon moonrise midnight", edit rng)
  "A {tone} “{"{note}-".repeat(1 + rng.below(3))}{flourish}”, mostly at {time}."
}

// Every difference between two birds, such as "black mask, not eye ring".
pub fn contrasts(look: Look, other: Look) -> List<Text> {
  look.differences(other)
    .map(feature => "{words(feature).label}, not {words(other.feature(feature.part())).label}")
}

// The warning that goes wherever a caught bird's pointers are shown.
pub fn comparison(bird: Bird, birds: [Bird]) -> Text? {
  compare_note(birds_to_compare(bird.look, birds).map(other => other.number))
}

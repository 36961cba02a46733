// The identification key, as a tree of yes-or-no questions.
import ./bird { Bird, all_look_different }
import ./look { Feature, Look }
import ./splitting { is_most_even, leaves_birds_on_both_sides, most_even_feature }

pub type Key = answer(Bird) | question(feature: Feature, yes: Key, no: Key)

// Where someone ends up who answers truthfully about a bird that looks like this.
pub spec fn identify(key: Key, look: Look) -> Bird {
  match key {
    :answer(bird) => bird
    :question(feature, yes, no) => if look.has(feature) {
      identify(yes, look)
    } else {
      identify(no, look)
    }
  }
}

// No feature would have split the birds that reach any question more evenly than it does.
pub spec fn asks_evenly(key: Key, birds: [Bird]) -> Bool {
  :question(feature, yes, no) = key else return true
  is_most_even(birds, feature)
    and asks_evenly(yes, birds.filter(bird => bird.look.has(feature)))
    and asks_evenly(no, birds.filter(bird => not bird.look.has(feature)))
}

pub spec fn endings(key: Key) -> Int {
  claim result >= 1

  :question(_, yes, no) = key else return 1
  endings(yes) + endings(no)
}

pub fn build(birds: [Bird]) -> Key {
  proved require birds.size > 0 and all_look_different(birds)
  claim every bird in birds { identify(result, bird.look) == bird }
  claim asks_evenly(result, birds)

  // Every bird has an ending, so this leaves none over for a repeat or a stranger.
  claim endings(result) == birds.size
  claim terminates
  decreases birds.size

  if birds is [only] { return :answer(only) }
  feature = most_even_feature(birds)
  proof leaves_birds_on_both_sides(birds, feature)
  having = birds.filter(bird => bird.look.has(feature))
  lacking = birds.filter(bird => not bird.look.has(feature))
  :question(feature, build(having), build(lacking))
}

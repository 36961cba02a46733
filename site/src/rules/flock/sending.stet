// How a plate takes in a bird that's sent from another.
part of flock

// Why a plate can't take in a bird from another.
pub type Obstacle = lives_there | all_locked | epithet_locked

pub fn Flock.obstacle_to(self, visitor: Bird) -> Obstacle? {
  claim (result is none) == can_take_in(@birds, visitor)

  if @birds.any(bird => bird.look == visitor.look) { return :lives_there }
  if @birds.all(bird => bird.is_locked) { return :all_locked }
  if @birds.any(bird => bird.is_locked and bird.name.epithet == visitor.name.epithet) {
    return :epithet_locked
  }

  none
}

pub spec fn can_take_in(birds: [Bird], visitor: Bird) -> Bool {
  (any bird in birds { not bird.is_locked }) and every bird in birds {
    bird.look != visitor.look and not (bird.is_locked and bird.name.epithet == visitor.name.epithet)
  }
}

pub fn Flock.take_in(edit self, visitor: Bird) {
  proved require can_take_in(@birds, visitor)
  claim has_taken_in(old @birds, @birds, visitor)
  claim every i, bird in old @birds {
    @birds[i] == bird or (not bird.is_locked and is_same_bird(@birds[i], visitor))
  }

  claim if obeys(:epithets, old @birds, []) { obeys(:epithets, @birds, []) }

  leaving = @birds
      .filter(bird => not bird.is_locked)
      .min_by(
        bird => (
          bird.name.epithet != visitor.name.epithet,
          visitor.look.differences(bird.look).size,
          -bird.number,
        )
      )
    else panic("all twelve are locked")
  number = leaving.number
  @birds[number - 1] = Bird { ..visitor, number, is_locked: true }
}

// The visitor has the number of the bird that gives way, and the other eleven stay.
pub spec fn has_taken_in(before: [Bird], after: [Bird], visitor: Bird) -> Bool {
  after.size == before.size and any leaving in before {
    gives_way(leaving, visitor, before) and every i, bird in before {
      after[i]
        == if bird == leaving {
          Bird { ..visitor, number: bird.number, is_locked: true }
        } else {
          bird
        }
    }
  }
}

spec fn gives_way(leaving: Bird, visitor: Bird, birds: [Bird]) -> Bool {
  if leaving.is_locked { return false }
  if any bird in birds { bird.name.epithet == visitor.name.epithet } {
    return leaving.name.epithet == visitor.name.epithet
  }

  least = parts_unlike(visitor.look, leaving.look)
  every bird in birds {
    unlike = parts_unlike(visitor.look, bird.look)
    bird.is_locked or unlike > least or (unlike == least and bird.number <= leaving.number)
  }
}

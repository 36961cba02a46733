// Someone's progress through the key, one answer at a time.
import ./bird { Bird }
import ./couplets { Couplet, Lead, follow }
import ./look { Feature, Look }

pub data Step { key position: Int, feature: Feature, answer: Bool }

pub fn Step.fits(self, look: Look) -> Bool { look.has(@feature) == @answer }

pub type Walk { pub readonly steps: List<Step>, pub readonly lead: Lead }

// For as long as the answers are true of this bird, the walk is bound to end at it.
spec fn is_bound_for(walk: Walk, couplets: [Couplet], bird: Bird) -> Bool {
  can_go_back = every count, step in walk.steps {
    if every earlier in 0..count { walk.steps[earlier].fits(bird.look) } {
      follow(couplets, step.position, bird.look) == bird
    }
  }

  can_go_on = match walk.lead {
    :bird(found) => found == bird
    :couplet(position) => follow(couplets, position, bird.look) == bird
  }

  can_go_back and (can_go_on or not walk.allows(bird.look))
}

pub fn Walk.new() -> Walk { Walk { steps: [], lead: :couplet(0) } }

pub proof fn starts_out_right(couplets: [Couplet], bird: Bird) {
  claim if follow(couplets, 0, bird.look) == bird { is_bound_for(Walk(), couplets, bird) }
}

pub fn Walk.answer(edit self, couplets: [Couplet], answer: Bool) {
  claim every bird: Bird {
    if is_bound_for(old self, couplets, bird) { is_bound_for(self, couplets, bird) }
  }

  claim if old @lead is :couplet(asked) {
    @steps == old @steps + [Step { position: asked, feature: couplets[asked].feature, answer }]
      and @lead == if answer { couplets[asked].yes } else { couplets[asked].no }
  }

  :couplet(position) = @lead else return
  @steps.push(Step { position, feature: couplets[position].feature, answer })
  @lead = couplets[position].lead(answer)
}

// Takes back every answer after the first `count`.
pub fn Walk.go_back_to(edit self, count: Size) {
  claim if (old @steps).get(count) is some(undone) {
    @steps == (old @steps)[..count] and @lead == :couplet(undone.position)
  } else {
    self == old self
  }

  step = @steps.get(count) else return
  @lead = :couplet(step.position)
  @steps.truncate(count)
}

// A claim can't call a method that edits, so the lemma below calls this.
fn gone_back(take walk: Walk, count: Size) -> Walk {
  walk.go_back_to(count)
  walk
}

pub proof fn can_take_answers_back(walk: Walk, count: Size, couplets: [Couplet], bird: Bird) {
  claim if is_bound_for(walk, couplets, bird) {
    is_bound_for(gone_back(walk, count), couplets, bird)
  }
}

pub fn Walk.allows(self, look: Look) -> Bool {
  claim result == every step in @steps { step.answer == look.has(step.feature) }

  @steps.all(step => step.fits(look))
}

// Counts the answers that came before the first untrue one, if there is one.
pub fn Walk.first_mistake(self, look: Look) -> Size? {
  claim (result is none) == @allows(look)

  @steps.find_where(step => not step.fits(look))
}

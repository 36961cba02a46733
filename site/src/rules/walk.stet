// Someone's progress through the key, one answer at a time.
import ./couplets { Couplet, Lead }
import ./look { Feature, Look }

pub data Step { key position: Int, feature: Feature, answer: Bool }

pub fn Step.fits(self, look: Look) -> Bool { look.has(@feature) == @answer }

pub type Walk { pub readonly steps: List<Step>, pub readonly lead: Lead }

pub fn Walk.new() -> Walk { Walk { steps: [], lead: :couplet(0) } }

pub fn Walk.answer(edit self, couplets: [Couplet], answer: Bool) {
  :couplet(position) = @lead else return
  @steps.push(Step { position, feature: couplets[position].feature, answer })
  @lead = couplets[position].lead(answer)
}

// Takes back every answer after the first `count`.
pub fn Walk.go_back_to(edit self, count: Size) {
  step = @steps.get(count) else return
  @lead = :couplet(step.position)
  @steps.truncate(count)
}

pub fn Walk.allows(self, look: Look) -> Bool { @steps.all(step => step.fits(look)) }

// Counts the answers that came before the first untrue one, if there is one.
pub fn Walk.first_mistake(self, look: Look) -> Size? {
  claim (result is none) == @allows(look)

  @steps.find_where(step => not step.fits(look))
}

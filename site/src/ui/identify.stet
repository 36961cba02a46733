// Asks the key's questions one at a time.
import ../art/labels { target_of }
import ../art/portrait { portrait }
import ../art/shapes { Bounds }
import ../outing
import ../rules/bird { Bird }
import ../rules/couplets { letter }
import ../rules/look { Feature, Look }
import ../rules/wording
import ../state
import ./drawing { Drawing, Portrait }

pub view Identify() {
  <div class="identify" tabindex="-1">
    <p class="hint">"Think of any bird on the plate, and the key will find it."</p>
    <div class="slip" aria-live="polite">
      match outing.progress.lead {
        :couplet(position) => <Question position={position}/>
        :bird(bird) => <Verdict bird={bird}/>
      }
    </div>
    <Trail/>
  </div>
}

view Question(position: Int) {
  live feature = state.printed_key[position].feature

  <div class="asking">
    <Sample feature={@feature}/>
    <div>
      <p class="question">{wording.question(@feature)}</p>
      <p class="hint remaining">"{outing.candidates.size} birds left"</p>
    </div>
  </div>
  <div class="button-row">
    <button class="primary" on.click={outing.answer(true)}>"Yes"</button>
    <button class="primary" on.click={outing.answer(false)}>"No"</button>
  </div>
}

// Shows what a feature looks like, on an otherwise plain bird.
view Sample(feature: Feature) {
  live look = plain_but_for(feature)

  <svg class="sample" viewBox={close_up(feature, @look).text()} aria-hidden="true">
    <Drawing shapes={portrait(@look)}/>
  </svg>
}

fn plain_but_for(feature: Feature) -> Look {
  var look = Look {}
  look.gain(feature)
  look
}

fn close_up(feature: Feature, look: Look) -> Bounds {
  radius = match feature.part() {
    :legs | :neck => 85.0
    :tail | :bill | :plumage | :crest => 55.0
    else => 38.0
  }

  center = target_of(feature, look)
  Bounds {
    left: center.x - radius,
    top: center.y - radius,
    width: 2.0 * radius,
    height: 2.0 * radius,
  }
}

view Verdict(bird: Bird) {
  <div class="found"><Portrait look={bird.look}/></div>
  <p class="verdict">"It's no. {bird.number}, the " <b>{bird.name.english()}</b> "."</p>
  <button class="small" on.click={outing.go_back_to(0)}>"Start again"</button>
}

view Trail() {
  <ol class="trail" aria-label="Your answers">
    for count, step in outing.progress.steps {
      <li>
        <span class="letter">{letter(step.position)}</span>
        <span class="step">
          "{wording.words(step.feature).label}? "
          <b>
            if step.answer { "Yes" } else { "No" }
          </b>
        </span>
        <button
          class="link"
          aria-label="Change answer {letter(step.position)}"
          on.click={outing.go_back_to(count)}
        >
          "Change"
        </button>
      </li>
    }
  </ol>
}

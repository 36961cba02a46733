// Asks the key's questions one at a time.
import icons { Icon }
import ../art/labels { target_of }
import ../art/portrait { portrait }
import ../art/shapes { Bounds }
import ../outing
import ../rules/bird { Bird }
import ../rules/couplets { letter }
import ../rules/look { Feature, Look }
import ../rules/wording
import ../state
import ./drawing { Drawing, Paper, Portrait }
import ./figure { ProperName }

pub view Identify() {
  <div class="identify" tabindex="-1">
    if outing.mystery is some(bird) {
      <div class="spyglass" id="spyglass" key={bird.number}><Portrait look={bird.look}/></div>
    } else {
      <p class="hint">"Think of any bird on the plate, and the key will find it."</p>
    }
    <div class="slip" aria-live="polite">
      match outing.progress.lead {
        :couplet(position) => <Question position={position}/>
        // The walk has the bird as it was when it was found, and she may have renamed it since.
        :bird(found) => <Verdict bird={state.birds[found.number - 1]}/>
      }
    </div>
    <Trail/>
    <div class="button-row">
      <button class="small" on.click={raise_spyglass()}>
        <Icon name={icons.binoculars}/>"Spot a mystery bird"
      </button>
      <button
        class="small"
        disabled={outing.progress.steps.is_empty() and outing.mystery is none}
        on.click={outing.start_again()}
      >
        "Start again"
      </button>
    </div>
  </div>
}

// On a phone, the button may be a scroll away from the bird.
fn raise_spyglass() {
  outing.spot_a_bird()
  Window.scroll_into_view("spyglass")
}

view Question(position: Int) {
  live feature = state.printed_key[position].feature

  <div class="asking">
    <Sample feature={@feature}/>
    <div>
      <p class="question">{wording.question(@feature)}</p>
      <p class="hint remaining">"{outing.candidates.size} birds left"</p>
    </div>
  </div>
  <div class="button-row">
    <button class="primary" on.click={outing.answer(true)}>"Yes"</button>
    <button class="primary" on.click={outing.answer(false)}>"No"</button>
  </div>
}

// Shows what a feature looks like, on an otherwise plain bird.
view Sample(feature: Feature) {
  live look = plain_but_for(feature)
  live bounds = close_up(feature, @look)

  <div class="sample">
    <svg viewBox={@bounds.text()} aria-hidden="true">
      <Paper bounds={@bounds}/>
      <Drawing shapes={portrait(@look)}/>
    </svg>
  </div>
}

fn plain_but_for(feature: Feature) -> Look {
  var look = Look {}
  look.gain(feature)
  look
}

fn close_up(feature: Feature, look: Look) -> Bounds {
  radius = match feature.part() {
    :legs | :neck => 85.0
    :tail | :bill | :plumage | :crest => 55.0
    else => 38.0
  }

  center = target_of(feature, look)
  Bounds {
    left: center.x - radius,
    top: center.y - radius,
    width: 2.0 * radius,
    height: 2.0 * radius,
  }
}

view Verdict(bird: Bird) {
  seen = outing.mystery else bird

  if outing.progress.first_mistake(seen.look) is some(count) {
    <Correction count={count}/>
  } else {
    if outing.mystery is none {
      <div class="found"><Portrait look={bird.look}/></div>
    }
    <p class="verdict">
      if outing.mystery is not none { "Well spotted! " }
      "It's no. {bird.number}, the " <b><ProperName name={bird.shown_name()}/></b> "."
    </p>
  }
}

view Correction(count: Size) {
  live step = outing.progress.steps[count]
  live verb = if @step.answer { "doesn't have" } else { "does have" }

  <p class="verdict mistaken">"Look again: it {@verb} {wording.words(@step.feature).phrase}."</p>
  <button class="primary" on.click={outing.go_back_to(count)}>
    "Back to question {letter(@step.position)}"
  </button>
}

view Trail() {
  <ol class="trail" aria-label="Your answers">
    for count, step in outing.progress.steps {
      <li>
        <span class="letter">{letter(step.position)}</span>
        <span class="step">
          "{wording.words(step.feature).label}? "
          <b>
            if step.answer { "Yes" } else { "No" }
          </b>
        </span>
        <button
          class="link"
          aria-label="Change answer {letter(step.position)}"
          on.click={outing.go_back_to(count)}
        >
          "Change"
        </button>
      </li>
    }
  </ol>
}

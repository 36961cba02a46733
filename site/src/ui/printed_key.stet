// The whole key, as it would be printed under the plate.
import ../rules/couplets { Lead, letter }
import ../rules/wording
import ../state
import ./figure { NumberedName }

pub view PrintedKey() {
  <section class="chapter" aria-labelledby="key-title">
    <h2 id="key-title">"Key to the species"</h2>
    <p class="intro">"Start at A, and answer each question about the bird in front of you."</p>
    <ol class="couplets">
      for position, couplet in state.printed_key key position {
        <li class="couplet" id="couplet-{letter(position)}">
          <span class="letter">{letter(position)}</span>
          <p class="asks">{wording.question(couplet.feature)}</p>
          <Answer word="Yes" lead={couplet.yes}/>
          <Answer word="No" lead={couplet.no}/>
        </li>
      }
    </ol>
  </section>
}

view Answer(word: Str, lead: Lead) {
  <p class="answer">
    <span class="word">{word}</span>
    match lead {
      :couplet(next) => <a class="lead" href="#couplet-{letter(next)}">"go to {letter(next)}"</a>
      :bird(bird) => <b class="lead">
        <NumberedName bird={bird}/>
      </b>
    }
  </p>
}

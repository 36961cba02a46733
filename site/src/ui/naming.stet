// The field in which she gives a bird a name of her own.
import ../rules/bird { Bird }
import ../rules/direction { direction_of }
import ../rules/given_name { max_name_length, read_alike }
import ../rules/world { Refusal }
import ../state

pub view NameField(bird: Bird) {
  var typed = saved_name(bird)
  var complaint: Text? = none

  fn start_over() {
    @typed = saved_name(state.birds[bird.number - 1])
    @complaint = none
  }

  // Another tab may regrow or rename the bird while this is open.
  task follow_the_bird {
    restart on bird.look, bird.given_name

    start_over()
  }

  fn submit() {
    if state.rename(bird.number, @typed) is some(refusal) {
      @complaint = reason(refusal, @typed)
    } else {
      start_over()
    }
  }

  <form class="naming" on.submit={submit()}>
    <label for="bird-name">"Your name for it"</label>
    <input
      id="bird-name"
      autocomplete="off"
      dir={direction_of(@typed).name}
      aria-invalid={@complaint is not none}
      aria-describedby="bird-name-complaint"
      value={edit @typed}
    />
    <button>"Rename"</button>
    if @complaint is some(complaint) { <p id="bird-name-complaint" role="alert">{complaint}</p> }
  </form>
}

fn saved_name(bird: Bird) -> Text { bird.given_name else "" }

fn reason(refusal: Refusal, typed: Str) -> Text {
  :taken(holder, position) =
    refusal else return "That's too long. A name can have up to {max_name_length} characters."
  plate = if position == state.position { "" } else { " on plate {position + 1}" }
  if read_alike(typed, holder.shown_name()) {
    "No. {holder.number}{plate} already has that name."
  } else {
    "That's the made-up name of no. {holder.number}{plate}, which may need it back."
  }
}

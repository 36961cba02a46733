// How she gives a bird a name of her own.
part of world

// Why a bird can't have a name. `taken` has the bird whose name it reads like, and that one's
// position.
pub type Refusal = too_long | taken(holder: Bird, position: Int)

pub fn World.rename(edit self, position: Int, number: Int, typed: Str) -> Refusal? {
  require 0 <= position < @places.size and 1 <= number <= flock_size
  spec was = old @places[position].flock.birds[number - 1]
  spec wanted = if seen(tidy(typed)).is_empty() { "" } else { tidy(typed) }
  claim if result is not none or wanted == shown_name_of(was) {
    self == old self
  } else {
    has_renamed(was, position, wanted, old self, self)
  }

  // A name is refused only for its length, or because it reads like a different bird's.
  claim match result {
    some(:too_long) => not wanted.is_empty() and GivenName.of(wanted) is none
    some(:taken(holder, at)) => 0 <= at < @places.size
      and @places[at].flock.birds.has(holder)
      and holder.look != was.look
      and holder.given_or_english_reads_like(wanted)
    none => true
  }

  // The key and the pointers are worked out from the looks.
  claim @places.size == old @places.size and every i, place in old @places {
    identical(looks_of(@places[i].flock.birds), looks_of(place.flock.birds))
  }

  claim if is_one_family(old @places) { is_one_family(@places) }

  bird = copy @places[position].flock.birds[number - 1]
  name = if shows(tidy(typed)) { tidy(typed) } else { "" }
  if name == bird.shown_name() { return none }
  if name.is_empty() {
    @name_everywhere(bird.look, none)
    return none
  }

  given = GivenName.of(name) else return :too_long
  if @namesake(bird.look, given) is some((holder, at)) { return :taken(holder, at) }
  @name_everywhere(bird.look, given)
  @set_locked(position, number, true)
  none
}

// A bird with another look whose given or English name reads like this one, and its position.
fn World.namesake(self, look: Look, name: Str) -> (Bird, Int)? {
  claim match result {
    some((holder, at)) => 0 <= at < @places.size
      and @places[at].flock.birds.has(holder)
      and holder.look != look
      and holder.given_or_english_reads_like(name)
    none => reads_like_no_other_bird(name, look, all_birds(@places))
  }

  for at, place in @places {
    holder =
      place.flock.birds.first_where(it => it.look != look and it.given_or_english_reads_like(name))
    if holder is some(found) { return (found, at) }
  }

  none
}

// A bird that lives in several places has the same name in them all.
fn World.name_everywhere(edit self, look: Look, given_name: GivenName?) {
  proved require if given_name is some(name) {
    not seen(name).is_empty() and reads_like_no_other_bird(name, look, all_birds(@places))
  }

  claim @places.size == old @places.size
  claim if is_one_family(old @places) { is_one_family(@places) }
  claim every i, place in old @places {
    @places[i] == Place { ..place, flock: @places[i].flock }
      and every j, bird in place.flock.birds {
        @places[i].flock.birds[j]
          == if bird.look == look { Bird { ..bird, given_name } } else { bird }
      }
  }

  @places =
    @places.map(place => Place { ..place, flock: place.flock.with_given_name(look, given_name) })
}

// Every bird with this one's look has the name, and this one is locked unless the name is nothing.
// Nothing else in the world is different.
spec fn has_renamed(named: Bird, position: Int, name: Text, before: World, after: World) -> Bool {
  after.places.size == before.places.size and every i, place in before.places {
    after.places[i] == Place { ..place, flock: after.places[i].flock }
      and every j, was in place.flock.birds {
        now = after.places[i].flock.birds[j]
        gains_lock = i == position and was == named and not name.is_empty()
        if was.look != named.look {
          now == was
        } else {
          now == Bird { ..was, given_name: now.given_name, is_locked: was.is_locked or gains_lock }
            and if name.is_empty() {
              now.given_name is none
            } else {
              now.given_name is some(given) and given == name
            }
        }
      }
  }
}

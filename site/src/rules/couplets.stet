// The key as a book prints it: a list of questions, whose answers lead to one another.
import ./bird { Bird, all_look_different }
import ./key { Key, identify }
import ./look { Feature, Look }

pub type Lead = bird(Bird) | couplet(position: Int)
pub data Couplet { feature: Feature, yes: Lead, no: Lead }

// The page calls the couplets by letters, since the birds have the numbers.
pub fn letter(position: Int) -> Text { "{Char(u8(position) + 'A')}" }

pub fn Couplet.lead(self, answer: Bool) -> Lead {
  if answer { @yes } else { @no }
}

// Where truthful answers end, from this couplet on. It's none if they lead backward or off the
// list.
pub spec fn follow(couplets: [Couplet], position: Int, look: Look) -> Bird? {
  decreases max(0, couplets.size - position)

  couplet = couplets.get(position) else return none
  match if look.has(couplet.feature) { couplet.yes } else { couplet.no } {
    :bird(bird) => bird
    :couplet(next) => if next > position { follow(couplets, next, look) } else { none }
  }
}

pub fn key_to(birds: [Bird]) -> List<Couplet> {
  proved require birds.size >= 2 and all_look_different(birds)
  claim every bird in birds { follow(result, 0, bird.look) == bird }
  claim result.size == birds.size - 1
  claim any source: Key {
    key.asks_evenly(source, birds) and is_written_out(result, source, 0)
  }

  claim terminates
  claim never panics except ["deep recursion"]

  tree = key.build(birds)
  couplets = write_out(tree, 0)
  prove every bird in birds { follow(couplets, 0, bird.look) == identify(tree, bird.look) } by {
    leads_where_the_tree_does(couplets, tree, 0, couplets.size, bird.look)
  }

  couplets
}

// The couplets for a branch of the key, if the first of them is put at this position.
fn write_out(branch: Key, position: Int) -> List<Couplet> {
  proved require 0 <= position and position + key.endings(branch) <= Int.max_value()
  claim result.size == key.endings(branch) - 1
  claim is_written_out(result, branch, position)

  :question(feature, yes, no) = branch else return []
  after_yes = write_out(yes, position + 1)
  no_position = position + 1 + after_yes.size
  after_no = write_out(no, no_position)
  first = Couplet { feature, yes: lead_to(yes, position + 1), no: lead_to(no, no_position) }
  [first] + after_yes + after_no
}

fn lead_to(branch: Key, position: Int) -> Lead {
  if branch is :answer(bird) { :bird(bird) } else { :couplet(position) }
}

spec fn leads_to(lead: Lead, branch: Key, position: Int) -> Bool {
  match lead {
    :bird(bird) => branch == :answer(bird)
    :couplet(next) => branch is :question(_, _, _) and next == position
  }
}

spec fn is_written_out(couplets: [Couplet], branch: Key, position: Int) -> Bool {
  :question(feature, yes, no) = branch else return true
  split = key.endings(yes)
  1 <= split <= couplets.size
    and couplets[0].feature == feature
    and leads_to(couplets[0].yes, yes, position + 1)
    and leads_to(couplets[0].no, no, position + split)
    and is_written_out(couplets[1..split], yes, position + 1)
    and is_written_out(couplets[split..], no, position + split)
}

proof fn leads_where_the_tree_does(
  couplets: [Couplet],
  branch: Key,
  from: Int,
  to: Int,
  look: Look,
) {
  require 0 <= from <= to <= couplets.size and is_written_out(couplets[from..to], branch, from)
  claim if branch is :question(_, _, _) { follow(couplets, from, look) == identify(branch, look) }

  if branch is :question(_, yes, no) {
    leads_where_the_tree_does(couplets, yes, from + 1, from + key.endings(yes), look)
    leads_where_the_tree_does(couplets, no, from + key.endings(yes), to, look)
  }
}

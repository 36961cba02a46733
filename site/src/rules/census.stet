// Decides how many species each way of feeding gets.
import ./evolution { Evolution }
import ./niche { Niche, somebody_can_live_in }

// Luck is in thousandths, so even the poorest living, shared by a whole flock, doesn't round to
// zero.
const least_luck = 700

// The niches for `count` new species, in the order of the plate. Slots are shared out as seats are
// after an election: each goes to the niche that has the most living left for another species.
pub fn open_niches(run: Evolution, occupied: [Niche], count: Size) -> List<Niche> {
  proved require occupied.size + count <= least_luck
  claim result.size == count
  claim every niche in result { niche.living(run.habitat) > 0 }

  proof somebody_can_live_in(run.habitat)
  livings = Niche.all.map(niche => niche.living(run.habitat) * luck(run, niche))
  var filled: List<Niche> = occupied
  for _ in 0..count {
    invariant every niche in filled[occupied.size..] { niche.living(run.habitat) > 0 }

    best = Niche.all.max_by(niche => livings[Int(niche)] / (1 + filled.count(it => it == niche)))
    filled.push(best else panic("there are no niches"))
  }

  filled[occupied.size..].sorted_by(niche => Int(niche))
}

fn luck(run: Evolution, niche: Niche) -> Int {
  claim result >= least_luck

  var rng = run.dice("luck {niche.name}")
  rng.between(least_luck, 1300)
}

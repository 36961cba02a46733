// Decides how many species each way of feeding gets.
import ./evolution { Evolution }
import ./niche { Niche }

// The niches for `count` new species, in the order of the plate. Places are shared out as seats are
// after an election: each goes to the niche that has the most living left for another species.
pub fn open_niches(run: Evolution, occupied: [Niche], count: Size) -> List<Niche> {
  claim result.size == count

  livings = Niche.all.map(niche => niche.living(run.habitat) * luck(run, niche))
  var filled: List<Niche> = occupied
  for _ in 0..count {
    best = Niche.all.max_by(niche => livings[Int(niche)] / (1 + filled.count(it => it == niche)))
    filled.push(best else panic("there are no niches"))
  }

  filled[occupied.size..].sorted_by(niche => Int(niche))
}

fn luck(run: Evolution, niche: Niche) -> Int {
  var rng = run.dice("luck {niche.name}")
  rng.between(700, 1300)
}

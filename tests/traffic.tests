// Random calls for the tests in this folder. They're drawn from a seed, since a generated list of
// steps is seldom long enough to fill a table and then drain it.
import random

// `finish` holds a position among the open batches.
pub type Step = look_up(List<u64>) | finish(Int) | age

// The identifiers are below `id_count`, and the popular ones drift. Up to three batches are open at
// once, and they finish in any order.
pub fn steps(edit rng: random.Rng, id_count: Int) -> List<Step> {
  var drawn = List<Step>(), open = 0
  for time in 0..60 {
    if rng.chance(0.1) {
      drawn.push(:age)
    } else if open == 3 or (open > 0 and rng.chance(0.65)) {
      drawn.push(:finish(rng.below(open)))
      open -= 1
    } else {
      size = rng.below(40)
      ranks = List.filled_by(size, _ => rng.below(1 + rng.below(1 + rng.below(id_count))))
      drawn.push(:look_up(ranks.map(rank => u64((rank + time) % id_count))))
      open += 1
    }
  }

  drawn
}

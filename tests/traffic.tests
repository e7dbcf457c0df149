// Random calls for the tests in this folder. They're drawn from a seed, since a generated list of
// steps is seldom long enough to fill a table and then drain it.
import admission { Batch, Reset, Settings, Table }
import random
import ./tables { reload }

// `finish` holds a position among the open batches. `restart` saves a checkpoint, and goes on from
// it with no batch open.
pub type Step = look_up(List<u64>) | finish(Int) | age | retire(List<u64>) | restart

pub fn crowded_settings(edit rng: random.Rng) -> Settings {
  Settings {
    private_rows: 1 + rng.below(20),
    shared_rows: 1 + rng.below(9),
    admit_count: u16(1 + rng.below(4)),
    probation_slots: 1 + rng.below(24),
    aging_period: if rng.chance(0.8) { 1 + rng.below(300) } else { none },
    seed: rng.next(),
  }
}

// The identifiers are below `id_count`, and the popular ones drift. Up to three batches are open at
// once, and they finish in any order. Half of the runs have no restart, and half retire nobody.
pub fn steps(edit rng: random.Rng, id_count: Int) -> List<Step> {
  var drawn = List<Step>(), open = 0
  has_restarts = rng.chance(0.5)
  has_retirements = rng.chance(0.5)
  for time in 0..60 {
    if has_retirements and rng.chance(0.25) {
      drawn.push(:retire(draw_ids(edit rng, rng.below(12), id_count, time)))
    }

    if rng.chance(0.1) {
      drawn.push(:age)
    } else if has_restarts and rng.chance(0.15) {
      drawn.push(:restart)
      open = 0
    } else if open == 3 or (open > 0 and rng.chance(0.65)) {
      drawn.push(:finish(rng.below(open)))
      open -= 1
    } else {
      drawn.push(:look_up(draw_ids(edit rng, rng.below(40), id_count, time)))
      open += 1
    }
  }

  drawn
}

fn draw_ids(edit rng: random.Rng, size: Size, id_count: Int, time: Int) -> List<u64> {
  ranks = List.filled_by(size, _ => rng.below(1 + rng.below(1 + rng.below(id_count))))
  ranks.map(rank => u64((rank + time) % id_count))
}

// Replaces the table with what its checkpoint restores, and returns the owed resets.
pub fn restart(edit items: Table, edit open: List<Batch>) -> List<Reset> {
  (restored, owed) = reload(items)
  while open.pop() is some(batch) { items.finish(take batch) }
  items = restored
  owed
}

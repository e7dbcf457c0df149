// Times saving and loading a full table of a million private rows. Run it with `save` and then with
// `load`, in one folder. Each run prints checksums of the answers that follow, which have to match.
import admission { ServingMap, Settings, Table }
import crc
import io
import random
import /test/checks { ensure, timed }

const private_rows = 1_000_000
const batch_size = 4096
const step: u64 = 10

// That's over 40 million sightings, and so more than an aging period.
const batch_count = 10_000

// Two in five sightings are of the top million items, and the rest crowd probation. The
// identifiers use all 64 bits, since small ones are saved in fewer bytes.
fn draw_batch(edit rng: random.Rng) -> List<u64> {
  List.filled_by(batch_size, _ => {
    rank = (rng.float().powi(4) * 3e7).to_int() else panic("a rank is finite")
    u64(rank) *% 0x9e37_79b9_7f4a_7c15
  })
}

fn checksum(before: u64, rows: [u32]) -> u64 {
  var written = List<u8>()
  for row in rows { written.put_le32(row) }
  crc.crc64(before, written)
}

fn serve(peek: fn([u64]) -> List<u32>) {
  var rng = random.new(2), sum: u64 = 0, total = 0s
  for _ in 0..batch_count {
    ids = draw_batch(edit rng)
    start = Clock.monotonic()
    rows = peek(ids)
    total += Clock.monotonic() - start
    sum = checksum(sum, rows)
  }

  Log.line("peeking took {total.micros() * 1000 / (batch_count * batch_size)} ns an identifier")
  Console.print("Served rows: {sum}")
}

// Returns a checksum of the rows and the resets.
fn train(edit items: Table, seed: u64) -> u64 {
  var rng = random.new(seed), sum: u64 = 0
  for _ in 0..batch_count {
    batch = items.look_up(draw_batch(edit rng))
    sum = checksum(sum, batch.rows)
    for reset in batch.resets {
      sum = checksum(crc.crc64(sum, reset.id.le_bytes()), [reset.row])
    }

    items.finish(take batch)
  }

  sum
}

fn save() -> Table {
  var items = Table(Settings(private_rows, 65_536))
  _ = train(edit items, seed: 1)
  ensure(items.resident_count() == private_rows, "the table is full")

  checkpoint = timed("saving the checkpoint", () => items.save_checkpoint(step))
  map = timed("saving the map", () => items.save_serving_map(step))

  Log.line("they take {checkpoint.size} and {map.size} bytes")
  ensure(checkpoint.size <= 40_000_000 and map.size <= 13_000_000, "they keep to their sizes")
  io.save("items.checkpoint", checkpoint)
  io.save("items.map", map)
  serve(ids => items.peek(ids))
  items
}

fn load() -> Table {
  checkpoint = io.read("items.checkpoint")
  saved_map = io.read("items.map")

  (items, owed) = timed("loading the checkpoint", () => Table.restore(checkpoint, step))
  map = timed("loading the map", () => ServingMap.load(saved_map, step))

  ensure(owed.is_empty(), "no reset is owed")
  serve(ids => map.peek(ids))
  items
}

fn main() {
  [job] = Env.args() else panic("expected `save` or `load`")
  ensure(job == "save" or job == "load", "the job is `save` or `load`")
  var items = if job == "save" { save() } else { load() }
  Console.print("Trained rows and resets: {train(edit items, seed: 3)}")

  // Saved bytes end with their CRC-64, so they'd all give the same one.
  Console.print("Next checkpoint: {crc.crc32(0, items.save_checkpoint(step + 1))}")
}

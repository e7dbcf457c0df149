// Counts each item's views in its row of weights. It saves while a batch is open, resumes from the
// files, and serves. The three jobs could each be a process of their own.
import admission { Batch, Reset, ServingMap, Settings, Table }
import io
import json { Json }

const umbrella: u64 = 3_100_000_007
const boots: u64 = 2_400_000_019
const sun_hat: u64 = 3_900_000_041

const monday = [umbrella, umbrella, umbrella, umbrella, umbrella, boots, boots, boots]
const tuesday = [sun_hat, sun_hat, sun_hat, sun_hat]

// The step is saved with the weights, so that a table from another moment is refused.
data Model is Json { step: u64, weights: List<F64> }

fn Model.reset_row(edit self, reset: Reset) { @weights[reset.row] = 0.0 }

fn Model.train(edit self, batch: Batch) {
  for row in batch.rows { @weights[row] += 1.0 }
  @step += 1
}

// The model comes last, so after a crash its step still names tables that were saved in full.
fn save(folder: Path, model: Model, items: Table) {
  io.save("{folder}/items-{model.step}.checkpoint", items.save_checkpoint(model.step))
  io.save("{folder}/items-{model.step}.map", items.save_serving_map(model.step))
  io.save("{folder}/model.json", json.encode(model))
}

fn load_model(folder: Path) -> Model { json.decode<Model>(io.read("{folder}/model.json")) }

fn start_training(folder: Path) {
  var items = Table(Settings(private_rows: 2, shared_rows: 2))
  var model = Model { step: 0, weights: List.filled(items.row_count(), 0.0) }
  items.with_batch(monday, edit model, Model.reset_row, Model.train)

  // Looking ahead gives the boots' row to the sun hat, but it still has the boots' weight.
  ahead = items.look_up(tuesday)
  save(folder, model, items) catch failure { Log.line("couldn't save: {failure}") }
  for reset in ahead.resets { model.reset_row(reset) }
  model.train(ahead)  // This is lost, since the job stops before it saves again.
  items.finish(take ahead)
}

fn resume_training(folder: Path) {
  var model = load_model(folder)
  saved = io.read("{folder}/items-{model.step}.checkpoint")
  var (items, owed) = Table.restore(saved, model.step)

  // Apply these before any other use of the table or the weights. Nothing reports them again.
  for reset in owed {
    model.reset_row(reset)
    Console.print("Resuming resets row {reset.row} for item {reset.id}")
  }

  items.with_batch(tuesday, edit model, Model.reset_row, Model.train)
  save(folder, model, items)
}

fn serve(folder: Path) {
  model = load_model(folder)
  map = ServingMap.load(io.read("{folder}/items-{model.step}.map"), model.step)

  Console.print("Serving step {model.step}")
  catalog = [umbrella, sun_hat]
  for at, row in map.peek(catalog) {
    kind = if map.owner(row) is none { "shared" } else { "private" }
    Console.print("  item {catalog[at]}: {model.weights[row]} in {kind} row {row}")
  }
}

fn main() {
  io.with_temp_folder(folder => {
    start_training(folder)
    serve(folder)
    resume_training(folder)
    serve(folder)
  })
}

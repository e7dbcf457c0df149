// Stands in for a trainer's weight array, and follows whose weights each row has. It goes only
// by what the trainer does, so each test chooses its own moment to apply the resets.
import admission { Reset, Table }

// Who a row was last reset for, and the sightings that it has been trained on since.
pub data Row { reset_for: u64? = none, trained_on: List<u64> = [] }

pub type Weights {
  private_rows: Size,
  pub readonly rows: List<Row>,
  // Every reset so far, in order.
  pub readonly applied: List<Reset> = [],
}

pub fn Weights.new(items: Table) -> Weights {
  Weights {
    private_rows: items.settings.private_rows,
    rows: List.filled(items.row_count(), Row {}),
  }
}

pub fn Weights.reset_row(edit self, reset: Reset) {
  @rows[reset.row] = Row { reset_for: reset.id }
  @applied.push(reset)
}

pub fn Weights.apply(edit self, resets: [Reset]) {
  for reset in resets { @reset_row(reset) }
}

pub fn Weights.train(edit self, ids: [u64], rows: [u32]) {
  for at, row in rows { @rows[row].trained_on.push(ids[at]) }
}

// Expects that each private row was reset for its identifier, and has trained nobody else since.
pub fn Weights.expect_own(self, ids: [u64], rows: [u32]) {
  for at, row in rows {
    if row < @private_rows {
      expect @rows[row].reset_for == ids[at] and @rows[row].trained_on.all(id => id == ids[at])
    }
  }
}

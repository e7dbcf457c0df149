// Remembers the unfinished batches, and the private rows that each one uses.

// Every table numbers its batches from 0, so the token tells whose a batch is. It has to be random,
// since two tables may have had the same settings and calls, and it's drawn for each batch, since
// one table may be a copy of the other.
pub type Ticket { pub readonly number: Size, token: Int }

pub data OpenBatch {
  ticket: Ticket,
  // A row may be listed more than once.
  rows: List<u32>,
  // The rows that got a new owner in this batch, in order.
  reset_rows: List<u32> = [],
}

pub type OpenBatches {
  // The oldest comes first.
  pub readonly list: List<OpenBatch> = [],
  // How many times each private row is listed in them.
  uses: List<Size>,
  next: Size = 0,
}
  claim every at, batch in @list {
    batch.ticket.number < @next
      and every i in 0..at { @list[i].ticket.number < batch.ticket.number }
  }
  claim every batch in @list {
    every row in batch.rows { row < @uses.size }
  }
  claim every row in 0..@uses.size { @uses[row] == times_listed(@list, row) }
  // A batch uses the rows that it resets, and so no row is owed two resets.
  claim every batch in @list {
    every row in batch.reset_rows { batch.rows.has(row) }
  }
  claim have_distinct_resets(@list)

spec fn have_distinct_resets(batches: [OpenBatch]) -> Bool {
  every at, batch in batches {
    batch.reset_rows.all_distinct(row => row) and every i in 0..at {
      every row in batch.reset_rows { not batches[i].reset_rows.has(row) }
    }
  }
}

spec fn times_listed(batches: [OpenBatch], row: Int) -> Int {
  batches.sum(batch => batch.rows.count(used => used == row))
}

// Whether any open batch was given this row. Code asks `is_idle`, which needs no search.
pub spec fn OpenBatches.is_in_use(self, row: Int) -> Bool {
  any batch in @list { batch.rows.any(used => used == row) }
}

// Whether an open batch has this row's reset.
pub spec fn OpenBatches.is_owed(self, row: Int) -> Bool {
  any batch in @list { batch.reset_rows.any(reset => reset == row) }
}

pub fn OpenBatches.new(row_count: Size) -> OpenBatches {
  OpenBatches { uses: List.filled(row_count, 0) }
}

pub fn OpenBatches.row_count(self) -> Size { @uses.size }

pub fn OpenBatches.is_idle(self, row: Size) -> Bool {
  require row < @row_count()
  claim result == not @is_in_use(row)

  @uses[row] == 0
}

// Returns the rows whose resets the caller may not have applied yet, oldest batch first.
pub fn OpenBatches.owed_rows(self) -> List<u32> {
  claim result.all_distinct(row => row)
  claim every row: u32 { result.has(row) == @is_owed(row) }
  claim every row in result { row < @row_count() and @is_in_use(row) }

  proof joined_resets(@list)
  @list.flat_map(batch => batch.reset_rows)
}

proof fn joined_resets(batches: [OpenBatch]) {
  spec joined = batches.flat_map(batch => batch.reset_rows)

  require have_distinct_resets(batches)

  claim joined.all_distinct(row => row)
  claim every row: u32 {
    joined.has(row) == any batch in batches { batch.reset_rows.has(row) }
  }

  if batches.last() is some(newest) {
    earlier = batches[..batches.size - 1]
    joined_resets(earlier)
    prove joined == earlier.flat_map(batch => batch.reset_rows) + newest.reset_rows
  }
}

pub fn OpenBatches.open(edit self, take rows: List<u32>) -> Ticket {
  proved require every row in rows { row < @row_count() }
  claim @list == old @list + [OpenBatch { ticket: result, rows: old rows }]
  claim every earlier in old @list { earlier.ticket != result }

  ticket = Ticket { number: @next, token: Random.below(Int.max_value()) }
  @next += 1
  for row in rows { @uses[row] += 1 }
  @list.push(OpenBatch { ticket, rows })
  ticket
}

// Adds a row that has just got a new owner.
pub fn OpenBatches.add_to_newest(edit self, row: u32) {
  proved require @list.size > 0 and row < @row_count() and not @is_in_use(row)

  edit newest = @list[@list.size - 1]
  newest.rows.push(row)
  newest.reset_rows.push(row)
  @uses[row] += 1
}

pub fn OpenBatches.close(edit self, ticket: Ticket) {
  claim any batch in old @list { batch.ticket == ticket }
  claim @list == (old @list).filter(batch => batch.ticket != ticket)

  at = @list.find_where(batch => batch.ticket == ticket)
    else panic("a batch has to be finished on the table that it came from")
  closed = @list.remove(at)
  for done, row in closed.rows {
    invariant every other in 0..@uses.size {
      @uses[other] == times_listed(@list, other) + closed.rows[done..].count(used => used == other)
    }

    @uses[row] -= 1
  }
}

test "a row is in use until the last batch that lists it is closed" {
  var batches = OpenBatches(3)
  first = batches.open([0, 1, 1])
  second = batches.open([1])
  batches.add_to_newest(2)
  expect batches.uses == [1, 3, 1]
  batches.close(second)
  expect [0, 1, 2].map(row => batches.is_idle(row)) == [false, false, true]
  batches.close(first)
  expect batches.uses == [0, 0, 0]
}

test "a reset is owed until its own batch is closed" {
  var batches = OpenBatches(4)
  first = batches.open([3])
  batches.add_to_newest(2)
  batches.add_to_newest(0)
  _ = batches.open([2])
  batches.add_to_newest(1)
  expect batches.owed_rows() == [2, 0, 1]
  batches.close(first)
  expect batches.owed_rows() == [1]
}

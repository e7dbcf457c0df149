// The stages of `Table.look_up`, in the order that it runs them.
part of admission

// Opens a batch that uses the private rows among these, and counts their residents' sightings.
// Returns its ticket, and the positions of the shared rows.
fn Table.open_batch(edit self, rows: [u32]) -> (Ticket, List<Int>) {
  claim result.1 == (old self).shared_positions(rows)
  claim @batches.list.last() is some(newest)
    and newest.ticket == result.0
    and newest.reset_rows == []
  claim every open in old @batches.list { open.ticket != result.0 }
  claim has_opened(old self, self, rows)

  var private = List.filled(rows.size, u32(0)), positions = List.filled(rows.size, 0)
  var private_count = 0
  for at, row in rows {
    // Each row is written to both lists without a branch, and only one of them keeps it.
    invariant private_count <= at and private.size == rows.size and positions.size == rows.size
    invariant private[..private_count] == rows[..at].filter(seen => seen < @settings.private_rows)

    // The other list has the positions of the shared rows so far.
    invariant positions[..at - private_count]
      == range_list(0, at).filter(i => rows[i] >= @settings.private_rows)

    private[private_count] = row
    positions[at - private_count] = at
    private_count += Int(row < @settings.private_rows)
  }

  private.truncate(private_count)
  positions.truncate(rows.size - private_count)
  @private_rows.record(private)
  (@batches.open(private), positions)
}

// Counts each newcomer, and admits it at the sighting that earns it a row. If that waited for the
// end of the batch, later sightings could crowd its count out of probation, or overfill it.
simd fn Table.count_newcomers(edit self, newcomers: [u64]) -> List<Reset> {
  proved require @batches.list.size > 0
  proved require every id in newcomers { @is_newcomer(id) }
  claim has_counted_newcomers(old self, self, newcomers, result)

  hashes = newcomers.map(id => @settings.hash(id))
  var resets = List<Reset>()
  for at, id in newcomers {
    invariant has_admitted(old self, self, resets)
    invariant are_counts_earned(old self, self, newcomers[..at], resets)

    invariant @private_rows.free_count() == max((old @private_rows).free_count() - resets.size, 0)
    invariant if @private_rows.free_count() > 0 {
      has_turned_nobody_away(old self, self, newcomers[..at], resets)
    }

    // An uncontested newcomer has each sighting counted, until it's admitted.
    invariant if @private_rows.free_count() > 0 {
      every other in newcomers {
        if (old self).is_uncontested(other, newcomers[..at])
            and resets.all(reset => reset.id != other) {
          @has_room(other)
            and @probation_count(other)
              == (old self).probation_count(other) + newcomers[..at].count(seen => seen == other)
        }
      }
    }

    invariant if @private_rows.free_count() > 0 {
      has_admitted_all_due(old self, newcomers[..at], resets)
    }

    if hashes.get(at + prefetch_distance) is some(later) { @probation.prefetch(later) }

    // These all began without a row, so until one is admitted, there's no need to search the index.
    if not resets.is_empty() and @private_row(id) is some(row) {
      @private_rows.record([row])
    } else if @probation.record(hashes[at]) >= @settings.admit_count and @admit(id) is some(row) {
      resets.push(Reset { row, id })
    }
  }

  resets
}

// Gives a newcomer a free row or a weaker resident's, for the newest batch to use. It competes with
// the count that it has in probation, and takes that with it.
fn Table.admit(edit self, id: u64) -> u32? {
  spec before = old self

  proved require @batches.list.size > 0 and @is_newcomer(id)
  proved require @probation_count(id) >= @settings.admit_count
  claim has_same_batches(before, self)
  claim @newest_reset_rows()
    == before.newest_reset_rows() + if result is some(row) { [row] } else { [] }
  claim every row in 0..@settings.private_rows {
    is_given = result is some(given) and given == row
    (is_given or @private_rows.resident(row) == before.private_rows.resident(row))
      and @is_in_use(row) == (is_given or before.is_in_use(row))
      and @is_in_newest_batch(row) == (is_given or before.is_in_newest_batch(row))
  }

  claim if result is some(row) {
    @owner(row) == id
      and not before.is_in_use(row)
      and @count_in(row) == before.probation_count(id)
      and @count_in(row) > before.count_in(row)
  }

  claim every other: u64 {
    is_spent = result is not none and before.shares_count(other, id)
    @probation_count(other) == if is_spent { 0 } else { before.probation_count(other) }
  }

  claim every other: u64 { @has_room(other) or not before.has_room(other) }

  // While a row is free, nobody is displaced or turned away.
  claim if before.private_rows.free_count() > 0 {
    result is some(row) and before.owner(row) is none
  }

  claim @private_rows.free_count() == max(before.private_rows.free_count() - 1, 0)

  hash = @settings.hash(id)
  newcomer = Resident { id, count: @probation.count(hash) }
  Placement { row, displaced } = try @private_rows.place(newcomer, @batches)
  if displaced is some(resident) { @index.remove(@settings.hash(resident.id), row) }
  @index.insert(hash, row)
  @probation.forget(hash)
  @batches.add_to_newest(row)
  row
}

// Writes each newcomer's current row at its position in the batch.
fn Table.settle_rows(self, edit rows: [u32], positions: [Int], newcomers: [u64]) {
  proved require positions.size == newcomers.size and positions.all_distinct(at => at)
  claim every k, at in positions { @is_row_of(rows[at], newcomers[k]) }
  claim every at, row in rows { row == (old rows)[at] or positions.has(at) }

  for done, row in @peek(newcomers) { rows[positions[done]] = row }
}

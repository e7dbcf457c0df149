// The exact entry of each private row. Only this module changes who owns a row.
import ./layout { max_rows }
import ./open_batches { OpenBatches }

// A newcomer challenges this many residents. Finding the weakest of them all would mean keeping
// them in order, which every lookup would pay for.
const sample_size = 8

pub data Resident { id: u64, count: Size }

pub type PrivateRows {
  residents: List<Resident?>,
  // The last one is given out first.
  pub readonly free: List<u32>,
  // The next row to be challenged. It goes round the rows like a clock's hand.
  pub readonly hand: Size = 0,
} where 1 <= residents.size <= max_rows
  claim @hand < @residents.size
  // The free list has no row that somebody owns, and no row twice.
  claim every row in @free { row < @residents.size and @residents[row] is none }
  claim every i in 0..@free.size {
    every j in 0..i { @free[i] != @free[j] }
  }
  // It has all the other rows, so none is ever lost.
  claim @free.size == @residents.count(resident => resident is none)

pub fn PrivateRows.new(size: Size) -> PrivateRows {
  require 1 <= size <= max_rows

  PrivateRows {
    residents: List.filled(size, none),
    free: List.filled_by(size, at => u32(size - 1 - at)),  // Row 0 is given out first.
  }
}

// What a checkpoint holds of the rows, before anything in it has been checked.
pub data SavedRows { residents: List<Resident?>, free: List<u32>, hand: Size }

pub spec fn PrivateRows.is_saved_in(self, saved: SavedRows) -> Bool {
  saved.residents == @residents and saved.free == @free and saved.hand == @hand
}

pub fn PrivateRows.saved(self) -> SavedRows {
  SavedRows { residents: @residents, free: @free, hand: @hand }
}

// Returns none unless the hand is at a row, and the free list has just the unowned rows, once each.
pub fn PrivateRows.restore(take saved: SavedRows) -> PrivateRows? {
  claim if result is some(rows) { rows.is_saved_in(old saved) }
  claim every rows: PrivateRows {
    if rows.is_saved_in(old saved) { result == rows }
  }

  SavedRows { residents, free, hand } = take saved
  if not hand < residents.size <= max_rows { return none }
  if free.size != residents.count(resident => resident is none) { return none }

  var is_listed = List.filled(residents.size, false)
  for row in free {
    if row >= residents.size or residents[row] is not none or is_listed[row] { return none }
    is_listed[row] = true
  }

  PrivateRows { residents, free, hand }
}

pub fn PrivateRows.size(self) -> Size { @residents.size }

pub fn PrivateRows.free_count(self) -> Size {
  claim result == range_list(0, @size()).count(row => @resident(row) is none)

  @free.size
}

pub fn PrivateRows.resident(self, row: Int) -> Resident? { try @residents.get(row) }

pub fn PrivateRows.owners(self) -> List<u64?> { @residents.map(resident => resident?.id) }

pub fn PrivateRows.is_owned_by(self, row: Int, id: u64) -> Bool {
  @resident(row) is some(resident) and resident.id == id
}

pub spec fn PrivateRows.has_distinct_owners(self) -> Bool {
  every row in 0..@size() {
    every other in 0..@size() {
      if @resident(row) is some(resident) and @is_owned_by(other, resident.id) { other == row }
    }
  }
}

pub inline fn PrivateRows.prefetch(self, row: u32) { @residents.prefetch(row) }

// Counts a sighting of each row's resident.
pub inline fn PrivateRows.record(edit self, rows: [u32]) {
  claim every row, before in old @residents {
    is_recorded(before, @residents[row], rows.count(seen => seen == row))
  }

  for row in rows {
    edit resident = @residents[row] else panic("a lookup never returns a free row")
    resident.count += 1
  }
}

spec fn is_recorded(before: Resident?, after: Resident?, sightings: Int) -> Bool {
  if sightings == 0 { return after == before }
  before is some(was)
    and after is some(now)
    and now.id == was.id
    and now.count == was.count + sightings
}

pub data Placement { row: u32, displaced: Resident? }

// Gives the newcomer a free row, or else tries to displace a weaker resident.
pub fn PrivateRows.place(edit self, newcomer: Resident, batches: OpenBatches) -> Placement? {
  proved require batches.row_count() == @size()
  claim if old @free.size > 0 { result is some(placed) and placed.displaced is none }
  claim if result is some(placed) {
    @resident(placed.row) == newcomer and placed.displaced == (old self).resident(placed.row)
  }

  claim every row, before in old @residents {
    @residents[row] == before or (result is some(placed) and placed.row == row)
  }

  // A resident loses its row only if it's idle, and only to a strictly higher count.
  claim every row, before in old @residents {
    if before is some(resident) and @residents[row] != before {
      not batches.is_in_use(row) and newcomer.count > resident.count
    }
  }

  row = try (@free.pop() else @find_weaker(newcomer.count, batches))
  Placement { row, displaced: replace(edit @residents[row], newcomer) }
}

// Looks at the next few rows, and returns the idle one with the lowest count below `count`.
fn PrivateRows.find_weaker(edit self, count: Size, batches: OpenBatches) -> u32? {
  var weakest: u32? = none, lowest = count
  for _ in 0..min(sample_size, @size()) {
    invariant lowest <= count

    // Whichever row is chosen so far is one that the newcomer may displace.
    invariant if weakest is some(row) {
      @resident(row) is some(found) and found.count < count and not batches.is_in_use(row)
    }

    if @residents[@hand] is some(resident) and resident.count < lowest and batches.is_idle(@hand) {
      weakest = u32(@hand)
      lowest = resident.count
    }

    @hand = if @hand + 1 < @size() { @hand + 1 } else { 0 }
  }

  weakest
}

pub data Freed { row: u32, id: u64 }

// Takes a resident's count to 0, and frees its row unless that's in use. Returns whether it did.
pub fn PrivateRows.retire(edit self, row: u32, batches: OpenBatches) -> Bool {
  proved require batches.row_count() == @size() and @resident(row) is not none
  claim result == not batches.is_in_use(row)
  claim every at, before in old @residents {
    @residents[at] == if at == row { retired(before, batches.is_in_use(row)) } else { before }
  }

  claim @free == old @free + if result { [row] } else { [] }
  claim never panics

  if not batches.is_idle(row) {
    edit resident = @residents[row] else panic("only a resident is retired")
    resident.count = 0
    return false
  }

  @residents[row] = none
  @free.push(row)
  true
}

spec fn retired(before: Resident?, is_in_use: Bool) -> Resident? {
  if is_in_use { Resident { ..try before, count: 0 } } else { none }
}

// Halves every count, rounding down, and frees each idle row whose count is then 0.
pub fn PrivateRows.age(edit self, batches: OpenBatches) -> List<Freed> {
  proved require batches.row_count() == @size()
  claim every row, before in old @residents {
    @residents[row] == aged(before, batches.is_in_use(row))
  }

  // It returns each row that it freed, once, with the owner that it had.
  claim every entry in result {
    (old self).is_owned_by(entry.row, entry.id) and @resident(entry.row) is none
  }

  claim result.all_distinct(entry => entry.row)
  claim every row, before in old @residents {
    if before is not none and @residents[row] is none {
      any entry in result { entry.row == row }
    }
  }

  var freed = List<Freed>()
  for row in 0..@size() {
    edit resident = @residents[row] else continue
    resident.count /= 2
    if resident.count == 0 and batches.is_idle(row) {
      freed.push(Freed { row: u32(row), id: resident.id })
      @residents[row] = none
      @free.push(u32(row))
    }
  }

  freed
}

// A row that's in use keeps its owner, however low its count is.
spec fn aged(before: Resident?, is_in_use: Bool) -> Resident? {
  resident = try before
  if resident.count < 2 and not is_in_use { return none }
  Resident { ..resident, count: resident.count / 2 }
}

// The exact entry of each private row. Only this module changes who owns a row.

pub data Resident { id: u64, count: Size }

pub type PrivateRows { residents: List<Resident?>, free: List<u32> }
  where 1 <= residents.size <= 1 << 31

pub fn PrivateRows.new(size: Size) -> PrivateRows {
  require 1 <= size <= 1 << 31

  PrivateRows {
    residents: List.filled(size, none),
    free: List.filled_by(size, at => u32(size - 1 - at)),  // Row 0 is given out first.
  }
}

pub fn PrivateRows.size(self) -> Size { @residents.size }

pub fn PrivateRows.free_count(self) -> Size { @free.size }

pub fn PrivateRows.resident(self, row: Int) -> Resident? { try @residents.get(row) }

pub fn PrivateRows.holds(self, row: Int, id: u64) -> Bool {
  @resident(row) is some(resident) and resident.id == id
}

pub inline fn PrivateRows.prefetch(self, row: u32) { @residents.prefetch(row) }

// Counts a sighting of the row's resident.
pub inline fn PrivateRows.record(edit self, row: u32) {
  edit resident = @residents[row] else panic("a lookup never returns a free row")
  resident.count += 1
}

// Gives the newcomer a free row, if there is one.
pub fn PrivateRows.take_free(edit self, newcomer: Resident) -> u32? {
  row = try @free.pop()
  @residents[row] = newcomer
  row
}

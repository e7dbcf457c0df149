data ForgedMap is Bytes { owners: List<u64?>, shared_rows: Int, seed: u64 }

fn load_forged(owners: [u64?], shared_rows: Int) -> ServingMap {
  body = bytes.encode(ForgedMap { owners, shared_rows, seed: 0 })
  ServingMap.load(envelope.wrap(:serving_map, 10, body), 10)
}

test "a map that gives one identifier two rows is refused" {
  expect load_forged([7, none, 8], 4).peek([8, 7]) == [2, 0]
  expect load_forged([7, none, 7], 4) fails :damaged
}

test "a map with a shape that no table has is refused" {
  expect load_forged([7], 1 << 31).row_count() == 1 + (1 << 31)
  expect load_forged([7], each(-1, 0, 1 + (1 << 31))) fails :damaged
  expect load_forged([], 4) fails :damaged
}

// In Stet's binary format (`stet doc BYTES.binary`), a list's first byte is a tag plus its size. A
// size of 24 or more comes after that byte, and a code for its width takes its place.
const list_tag: u8 = 96
const size_in_four_bytes: u8 = 27

test "a map that claims two billion rows and holds two is refused" {
  body = bytes.encode(ForgedMap { owners: [7, 8], shared_rows: 4, seed: 0 })
  huge_list = concat([[list_tag + size_in_four_bytes], u32(max_rows).le_bytes(), [7, 8]])
  forged = body.replace([list_tag + 2, 7, 8], huge_list)
  expect ServingMap.load(envelope.wrap(:serving_map, 10, forged), 10) fails :damaged
}

// Numbers the batches, and remembers which are unfinished.
//
// A row counts as in use if it was last used by the oldest unfinished batch or a later one. So
// finishing a batch doesn't have to visit its rows.

pub type OpenBatches { pub readonly numbers: List<Size>, next: Size }
  claim every number in @numbers { number < @next }

pub fn OpenBatches.new() -> OpenBatches { OpenBatches { numbers: [], next: 0 } }

pub fn OpenBatches.open(edit self) -> Size {
  claim @numbers == old @numbers + [result]
  claim every earlier in old @numbers { earlier < result }

  number = @next
  @next += 1
  @numbers.push(number)
  number
}

pub fn OpenBatches.close(edit self, number: Size) {
  require @numbers.has(number)

  @numbers.retain(open => open != number)
}

// Every batch with a lower number than this one is finished.
pub fn OpenBatches.oldest(self) -> Size {
  claim every number in @numbers { result <= number }

  @numbers.min() else @next
}

test "the oldest batch holds the mark until it's closed" {
  var batches = OpenBatches()
  for number in 0..3 { expect batches.open() == number }
  batches.close(1)
  expect batches.oldest() == 0
  batches.close(0)
  expect batches.oldest() == 2
  batches.close(2)
  expect batches.oldest() == 3
}

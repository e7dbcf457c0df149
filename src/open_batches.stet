// Numbers the batches, and remembers which are unfinished.
//
// A row counts as in use if it was last used by the oldest unfinished batch or a later one. So
// finishing a batch doesn't have to visit its rows.

// Every table numbers its batches from 0, so the token tells whose a batch is. It has to be random,
// since two tables may have had the same settings and calls, and it's drawn for each batch, since
// one table may be a copy of the other.
pub type Ticket { pub readonly number: Size, token: Int }

pub type OpenBatches { pub readonly tickets: List<Ticket>, pub readonly next: Size }
  claim every ticket in @tickets { ticket.number < @next }

pub fn OpenBatches.new() -> OpenBatches { OpenBatches { tickets: [], next: 0 } }

pub fn OpenBatches.open(edit self) -> Ticket {
  claim @tickets == old @tickets + [result]
  claim every earlier in old @tickets { earlier.number < result.number }

  ticket = Ticket { number: @next, token: Random.below(Int.max_value()) }
  @next += 1
  @tickets.push(ticket)
  ticket
}

pub fn OpenBatches.close(edit self, ticket: Ticket) {
  if not @tickets.has(ticket) {
    panic("a batch has to be finished on the table that it came from")
  }

  @tickets.retain(open => open != ticket)
}

// Every batch with a lower number than this one is finished.
pub fn OpenBatches.oldest(self) -> Size {
  claim every ticket in @tickets { result <= ticket.number }

  @tickets.min_by(ticket => ticket.number)?.number else @next
}

test "the oldest batch holds the mark until it's closed" {
  var batches = OpenBatches()
  tickets = List.filled_by(3, _ => batches.open())
  expect tickets.map(ticket => ticket.number) == [0, 1, 2]
  batches.close(tickets[1])
  expect batches.oldest() == 0
  batches.close(tickets[0])
  expect batches.oldest() == 2
  batches.close(tickets[2])
  expect batches.oldest() == 3
}

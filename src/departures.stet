// The moves whose first half has been heard of, and whose second may be yet to come.
import ./marks { Mark }
import ./nodes { Id, Place }

// How long the first half of a move waits for the second, unless there's a question to answer.
pub const departure_grace = 100ms

// The first half of a move. `id` is none if the entry hadn't been looked at yet.
pub data Departure { id: Id?, from: Place, mark: Mark, at: MonotonicTime }

// They're kept by the number that both halves carry.
pub type Departures { by_move: Map<Int, Departure> = Map() }

pub fn Departures.new() -> Departures { Departures {} }

pub fn Departures.add(edit self, move_id: Int, id: Id?, take from: Place, take mark: Mark) {
  @by_move[move_id] = Departure { id, from, mark, at: Clock.monotonic() }
}

// Takes out the first half of a move, now that the second has come.
pub fn Departures.complete(edit self, move_id: Int) -> Departure? { @by_move.swap_remove(move_id) }

// Gives up on the moves whose second half is overdue, and returns the entries of the rest.
pub fn Departures.still_on_the_move(edit self) -> Set<Id> {
  now = Clock.monotonic()
  @by_move.retain((_, departure) => now - departure.at < departure_grace)
  Set.of(@by_move.filter_map((_, departure) => departure.id))
}

pub fn Departures.give_up_on_all(edit self) { @by_move.clear() }

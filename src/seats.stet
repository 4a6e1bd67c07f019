// Limits each group's open connections. They never time out, so one group could otherwise take all
// of the listener's slots. They're counted by token, since a connection that's stuck in a write
// outlives its token for a while.
import ./groups { Badge }
import ./rejection { Rejection }

const max_per_group = 16

pub shared port Seats = Room { occupy, release }

pub type Room { occupants: Map<Int, Badge> = Map(), last_id: Int = 0 }

// However the connection ends, its Seat is dropped, and that frees it.
pub unique type Seat { id: Int } cleanup Seats.release(id)

pub fn Room.new() -> Room { Room {} }

fn Room.occupy(edit self, badge: Badge) -> Seat? {
  // Nobody is shut out by connections that were made with another token.
  claim if (old @occupants).count((_, occupant) => occupant == badge) == 0 { result is not none }

  if @occupants.count((_, occupant) => occupant == badge) >= max_per_group { return none }
  @last_id += 1
  @occupants[@last_id] = badge
  Seat { id: @last_id }
}

fn Room.release(edit self, id: Int) { @occupants.swap_remove(id) }

pub fn claim_for(badge: Badge) -> Seat { Seats.occupy(badge) else fail Rejection.crowded }

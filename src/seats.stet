// Limits each group's open connections. They never time out, so one group could otherwise take all
// of the listener's slots.
import ./names { Name }
import ./rejection { Rejection }

const max_per_group = 16

pub shared port Seats = Room { occupy, release }

pub type Room { occupants: Map<Int, Name> = Map(), last_id: Int = 0 }

// However the connection ends, its Seat is dropped, and that frees it.
pub unique type Seat { id: Int } cleanup Seats.release(id)

pub fn Room.new() -> Room { Room {} }

fn Room.occupy(edit self, group: Name) -> Seat? {
  if @occupants.count((_, occupant) => occupant == group) >= max_per_group { return none }
  @last_id += 1
  @occupants[@last_id] = group
  Seat { id: @last_id }
}

fn Room.release(edit self, id: Int) { @occupants.swap_remove(id) }

pub fn claim_for(group: Name) -> Seat { Seats.occupy(group) else fail Rejection.crowded }

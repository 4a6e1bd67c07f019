// The fullest board takes megabytes to work through, and a whole class may want it at once. So its
// readers take turns, each in a task whose memory is freed afterward.
import server/listener
import server/slots
import server/store
import ./state { database, State }

// Each kind of reader has its own queue, so a request never waits behind a class's batches.
pub type Queue = news | progress | comparisons

// Waits for a turn, and then reads `as_of`, or else the state that's on disk by then.
pub fn read<T: Copy + Owned, E: Copy>(
  queue: Queue,
  as_of: Frozen<State>? = none,
  reader: pure fn(State) -> T fails E,
) -> T {
  slots.run_when_free(queue.name, () => 1, forever, () => {
    store.read_state(as_of else database.state(), reader)
  }) else fail listener.EndReason.aborted
}

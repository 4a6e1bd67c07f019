// One connection's subscriptions. A feed has no queue. It remembers how far it has got in each
// experiment, and reads the rest from the store, so a slow client holds up nobody else.
import server/listener
import server/rules
import server/slots
import server/store
import ./groups { Caller }
import ./names { Name }
import ./report
import ./state { database, State }
import ./trials { Tick }

const max_write_size = 64 << 10

// All that a subscriber holds while it waits for its client to read, however full the experiment.
type Unsent = Text where it.size <= 512 << 10

pub type Feed { caller: Caller, sent_through: Map<Name, Tick> = Map() }

pub fn Feed.new(caller: Caller) -> Feed { Feed { caller } }

// Subscribing again starts over from the first result.
pub fn Feed.subscribe(edit self, name: Name) {
  _ = database.state().experiment(name)
  @sent_through[name] = 0
}

pub fn Feed.unsubscribe(edit self, name: Name) {
  _ = database.state().experiment(name)
  @sent_through.swap_remove(name)
}

pub fn Feed.has_news(self, state: State) -> Bool {
  @sent_through.any((name, tick) => state.has_news(@caller, name, tick))
}

pub fn Feed.send_news(edit self, edit connection: listener.Connection) {
  for name in @sent_through.keys() {
    lines = @take_news(name) else continue
    for piece in lines.bytes.chunks(max_write_size) { connection.send(piece) }
  }
}

fn Feed.take_news(edit self, name: Name) -> Frozen<Unsent>? {
  since = @sent_through[name]
  loop {
    // This is the state that's on disk, so no crash can lose a sighting after its results are sent.
    state = database.state()
    if not state.has_news(@caller, name, since) { return none }

    if build_news(state, @caller, name, since) is some(lines) {
      @sent_through[name] = state.experiment(name).changed_at
      return lines
    }

    database.change(rules.no_caller(), (draft, _) => draft.record_sighting(@caller, name))
  }
}

// The fullest board takes over 20 MB to work through, and one result wakes every subscriber. So
// they take turns, each in a task whose memory is freed afterward.
fn build_news(state: Frozen<State>, caller: Caller, name: Name, since: Tick) -> Frozen<Unsent>? {
  slots.run_when_free("news", () => 1, forever, () => {
    store.read_state(state, saved => news(saved, caller, name, since))
  }) else fail listener.EndReason.aborted
}

// Returns none if a sighting has to be recorded first.
fn news(state: State, caller: Caller, name: Name, since: Tick) -> Frozen<Unsent>? {
  experiment = state.experiment(name)

  // After a change of links, every result is sent again with its present standing.
  start = if experiment.relinked_at > since { 0 } else { since }
  match state.view(caller, name) {
    :closed => panic("there's only news for a caller that the results are open to")
    :unrecorded => none
    :open(board) => Frozen.of(Unsent(report.news(name, experiment, board, start)))
  }
}

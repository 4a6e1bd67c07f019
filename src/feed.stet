// One connection's subscriptions. A feed has no queue. It remembers how far it has got in each
// experiment, and reads the rest from the store, so a slow client holds up nobody else.
import server/listener
import server/rules
import server/slots
import server/store
import ./groups { Caller }
import ./input
import ./names { Name }
import ./report
import ./state { database, State }
import ./trials { Tick }

const max_write_size = 64 << 10

// A long batch is built and sent a page at a time. A line is at most about 200 bytes.
const max_page_entries = 2_500

// All that a subscriber holds while it waits for its client to read, however full the experiment.
type Unsent = Text where it.size <= 512 << 10

// How far a subscriber has got, and the change of links from which its standings date.
data Progress { sent_through: Tick = 0, relinked_at: Tick = 0 }

data Page { lines: Frozen<Unsent>, progress: Progress, ends_batch: Bool }

pub type Feed { caller: Caller, subscriptions: Map<Name, Progress> = Map() }

pub fn Feed.new(caller: Caller) -> Feed { Feed { caller } }

// Subscribing again starts over from the first result.
pub fn Feed.subscribe(edit self, name: Name) {
  _ = database.state().experiment(name)
  @subscriptions[name] = Progress {}
}

pub fn Feed.unsubscribe(edit self, name: Name) {
  _ = database.state().experiment(name)
  @subscriptions.swap_remove(name)
}

pub fn Feed.has_news(self, state: State) -> Bool {
  @subscriptions.any((name, progress) => state.has_news(@caller, name, progress.sent_through))
}

// A batch doesn't begin while a trial or a correction is next in turn, since it could make that
// value late. It stays due, so call this again after each reply.
pub fn Feed.send_news(edit self, edit connection: listener.Connection) {
  for name in @subscriptions.keys() {
    var has_begun = false
    while @take_page(edit connection, name, has_begun) is some(page) {
      has_begun = true
      for piece in page.lines.bytes.chunks(max_write_size) { connection.send(piece) }
      if page.ends_batch { break }
    }
  }
}

fn Feed.take_page(
  edit self,
  edit connection: listener.Connection,
  name: Name,
  has_begun: Bool,
) -> Page? {
  progress = @subscriptions[name]
  var gives_way = not has_begun
  loop {
    // This is the state that's on disk, so no crash can lose a sighting after its results are sent.
    state = database.state()
    if not state.has_news(@caller, name, progress.sent_through) { return none }

    // A page can wait seconds for its turn. A trial shouldn't wait too, and one may come meanwhile.
    if gives_way { input.read_ahead(edit connection) }
    if gives_way and input.is_commit_next(connection) { return none }
    built = build_page(state, @caller, name, progress)
    if gives_way { input.read_ahead(edit connection) }
    if gives_way and input.is_commit_next(connection) { return none }

    if built is some(page) {
      @subscriptions[name] = page.progress
      return page
    }

    // The batch begins with its sighting, unless a REQUIRE has just closed the experiment.
    gives_way = database.change(rules.no_caller(), (draft, _) => {
      draft.record_sighting(@caller, name, :all_groups)
      not draft.has_news(@caller, name, progress.sent_through)
    })
  }
}

// The fullest board takes megabytes to work through, and one result wakes every subscriber. So
// they take turns, each in a task whose memory is freed afterward.
fn build_page(state: Frozen<State>, caller: Caller, name: Name, progress: Progress) -> Page? {
  slots.run_when_free("news", () => 1, forever, () => {
    store.read_state(state, saved => next_page(saved, caller, name, progress))
  }) else fail listener.EndReason.aborted
}

// Returns none if a sighting has to be recorded first.
fn next_page(state: State, caller: Caller, name: Name, progress: Progress) -> Page? {
  experiment = state.experiment(name)
  board = match state.view(caller, name, :all_groups) {
    :closed => panic("there's only news for a caller that the results are open to")
    :unrecorded => return none
    :open(opened) => opened
  }

  // After a change of links, every result is sent again with its present standing.
  since = if progress.relinked_at == experiment.relinked_at { progress.sent_through } else { 0 }
  through = board.ticks_after(since).get(max_page_entries - 1) else experiment.changed_at
  ends_batch = through == experiment.changed_at

  var lines = report.results(name, experiment, board.entries_between(since, through))
  if ends_batch { lines += report.summaries(name, experiment, board) }

  Page {
    lines: Frozen.of(Unsent(lines)),
    progress: Progress { sent_through: through, relinked_at: experiment.relinked_at },
    ends_batch,
  }
}

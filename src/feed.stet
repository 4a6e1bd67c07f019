// One connection's subscriptions, and the batches that they're sent. A batch is an experiment's new
// values, and then its two summaries. A feed has no queue. It remembers how far it has got in each
// experiment, and reads the rest from the store, so a slow client holds up nobody else.
import server/listener
import server/rules
import ./groups { Caller }
import ./input
import ./names { Name }
import ./report
import ./state { database, State }
import ./trials { Tick }
import ./turns

const max_write_size = 64 << 10

// A long batch is built and sent a page at a time. A line is at most about 200 bytes.
const max_page_entries = 2_500

// All that a subscriber holds while it waits for its client to read, however full the experiment.
type Unsent = Text where it.size <= 512 << 10

// How far a subscriber has got, and the change of links from which its standings date.
data Bookmark { sent_through: Tick = 0, relinked_at: Tick = 0 }

data Page { lines: Frozen<Unsent>, bookmark: Bookmark, ends_batch: Bool }

pub type Feed { caller: Caller, subscriptions: Map<Name, Bookmark> = Map() }

pub fn Feed.new(caller: Caller) -> Feed { Feed { caller } }

// Subscribing again starts over from the first result.
pub fn Feed.subscribe(edit self, name: Name) {
  _ = database.state().experiment(name)
  @subscriptions[name] = Bookmark {}
}

pub fn Feed.unsubscribe(edit self, name: Name) {
  _ = database.state().experiment(name)
  @subscriptions.swap_remove(name)
}

pub fn Feed.has_news(self, state: State) -> Bool {
  @subscriptions.any((name, bookmark) => state.has_news(@caller, name, bookmark.sent_through))
}

fn Feed.is_due(self, state: State, name: Name) -> Bool {
  state.has_news(@caller, name, @subscriptions[name].sent_through)
}

// Sends a batch for each subscription that has news. One that gives way to a trial or a correction
// stays due, so call this again after each reply.
pub fn Feed.send_news(edit self, edit connection: listener.Connection) {
  for name in @subscriptions.keys() {
    first = @begin_batch(edit connection, name) else continue
    var has_ended = @send_page(edit connection, name, first)
    while not has_ended and @continue_batch(name) is some(page) {
      has_ended = @send_page(edit connection, name, page)
    }
  }
}

// Returns a batch's first page, or none if there's no news or the batch has to give way. It gives
// way to a trial or a correction that's next in turn, since it could make that value late.
fn Feed.begin_batch(self, edit connection: listener.Connection, name: Name) -> Page? {
  loop {
    // This is the state that's on disk, so no crash can lose a sighting after its results are sent.
    state = database.state()
    if not @is_due(state, name) { return none }

    // A page can wait seconds for its turn. A trial shouldn't wait too, and one may come meanwhile.
    input.read_ahead(edit connection)
    if input.is_commit_next(connection) { return none }
    built = @build_page(state, name)
    input.read_ahead(edit connection)
    if input.is_commit_next(connection) { return none }

    // **The batch begins here,** and no longer gives way.
    if built is some(page) { return page }
    if @save_sighting(name) { return @continue_batch(name) }

    // The teacher got in first, with a REQUIRE or a new token. Nothing was saved, so start over.
  }
}

// Returns false if the experiment has just closed to the caller, who then has no sighting to save.
fn Feed.save_sighting(self, name: Name) -> Bool {
  database.change(rules.no_caller(), (draft, _) => {
    draft.record_sighting(@caller, name, :all_groups)
    @is_due(draft, name)
  })
}

// Returns the next page of a batch that has begun, or none if the caller's token has been replaced.
fn Feed.continue_batch(self, name: Name) -> Page? {
  state = database.state()
  if not @is_due(state, name) { return none }

  // A batch that needs no sighting has only one group's values, and those fit on its first page.
  @build_page(state, name) else panic("a batch's sighting is saved as it begins")
}

// Returns whether that was the end of the batch. It takes the page, so that a subscriber doesn't
// hold one while it waits for its next.
fn Feed.send_page(
  edit self,
  edit connection: listener.Connection,
  name: Name,
  take page: Page,
) -> Bool {
  @subscriptions[name] = page.bookmark
  for piece in page.lines.bytes.chunks(max_write_size) { connection.send(piece) }
  page.ends_batch
}

// Returns none if a sighting has to be recorded first.
fn Feed.build_page(self, state: Frozen<State>, name: Name) -> Page? {
  bookmark = @subscriptions[name]
  turns.read(:news, as_of: state, saved => page_after(saved, @caller, name, bookmark))
}

fn page_after(state: State, caller: Caller, name: Name, bookmark: Bookmark) -> Page? {
  experiment = state.experiment(name)
  board = match state.view(caller, name, :all_groups) {
    :closed => panic("there's only news for a caller that the results are open to")
    :unrecorded => return none
    :open(opened) => opened
  }

  // After a change of links, every result is sent again with its present standing.
  since = if bookmark.relinked_at == experiment.relinked_at { bookmark.sent_through } else { 0 }
  through = board.ticks_after(since).get(max_page_entries - 1) else experiment.changed_at
  ends_batch = through == experiment.changed_at

  var lines = report.results(name, experiment, board.entries_between(since, through))
  if ends_batch { lines += report.summaries(name, experiment, board) }

  Page {
    lines: Frozen.of(Unsent(lines)),
    bookmark: Bookmark { sent_through: through, relinked_at: experiment.relinked_at },
    ends_batch,
  }
}

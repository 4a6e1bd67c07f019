// One connection's subscriptions. A feed has no queue. It remembers how far it has got in each
// experiment, and reads the rest from the store, so a slow client holds up nobody else.
import server/listener
import server/rules
import ./groups { Caller }
import ./names { Name }
import ./report
import ./state { database, State }
import ./trials { Tick }

pub type Feed { caller: Caller, sent_through: Map<Name, Tick> = Map() }

pub fn Feed.new(caller: Caller) -> Feed { Feed { caller } }

// Subscribing again starts over from the first result.
pub fn Feed.subscribe(edit self, name: Name) {
  _ = database.state().experiment(name)
  @sent_through[name] = 0
}

pub fn Feed.unsubscribe(edit self, name: Name) {
  _ = database.state().experiment(name)
  @sent_through.swap_remove(name)
}

pub fn Feed.has_news(self, state: State) -> Bool {
  @sent_through.any((name, tick) => state.has_news(@caller, name, tick))
}

pub fn Feed.send_news(edit self, edit connection: listener.Connection) {
  for name in @sent_through.keys() { connection.send(@take_news(name)) }
}

fn Feed.take_news(edit self, name: Name) -> Text {
  since = @sent_through[name]
  loop {
    // This is the state that's on disk, so no crash can lose a sighting after its results are sent.
    state = database.state()
    if not state.has_news(@caller, name, since) { return "" }
    match state.view(@caller, name) {
      :closed => return ""
      :unrecorded =>
        database.change(rules.no_caller(), (draft, _) => draft.record_sighting(@caller, name))
      :open(board) => {
        experiment = state.experiment(name)
        @sent_through[name] = experiment.changed_at

        // After a change of links, every result is sent again with its present standing.
        return report.news(
          name,
          experiment,
          board,
          if experiment.relinked_at > since { 0 } else { since },
        )
      }
    }
  }
}
